// The groups of damaged rows, which are worked out once the verdict is shown.
import worker
import ../rules/groups { Group, group_rows }
import ../rules/study { Study }
import ./workspace

// The groups of the file that's shown, or none until they've been worked out.
pub var groups: Frozen<List<Group>>? = none

pub fn start_over(study: Study) {
  @groups = if study.stretches.is_empty() { Frozen.of([]) } else { none }
}

// Every damaged row has to be diagnosed, which may be slow, so this gives way to any verdict.
task regroup {
  run while @groups is none and not workspace.is_busy

  analysis = workspace.current else return

  // It has a worker of its own, since stopping one that's shared would slow the next verdict. That
  // studies the file again, since sending it a whole Study would hold up the page.
  (bytes, reading) = (analysis.study.sheet.bytes, analysis.reading)
  var study = await worker.keep(() => Study(bytes, reading)) else {
    @groups = Frozen.of(group_rows(analysis.study))
    return
  }

  @groups = Frozen.of(await study.run(it => group_rows(it)))
}
