// Changes to the file that's open: choosing a reading, making a fix, and taking one back.
import ../rules/analysis { Analysis }
import ../rules/batches { Batch }
import ../rules/dialect { Dialect }
import ../rules/fixing { Reversal, make_fixes }
import ../rules/readiness { Mistake }
import ../rules/repairs { Repair }
import ./downloads
import ./grouping
import ./opener
import ./selection
import ./skip_box
import ./workspace { examine }

pub type Revision = read_as(Dialect) | fix(Repair) | fix_group(Mistake) | undo

// How many of a group's rows were fixed, and how many were held back.
pub data Outcome { fixed: Int, held: Int }

// This is set while the latest change is a group's fix.
pub var outcome: Outcome? = none

// What would take back each fix, with the latest last.
var reversals = List<Reversal>()

pub live fix_count = @reversals.size
pub live is_busy = revise.running

// A revision is made to the file as it's shown, so it's ignored while that's being replaced.
pub action revise(revision: Revision) {
  skip if running

  analysis = workspace.current else return
  if opener.is_busy or skip_box.is_busy { return }

  match revision {
    :read_as(dialect) => {
      found = await examine(analysis.whole_file(), dialect, analysis.preamble.count)
      workspace.show_afresh(found)
    }
    :fix(repair) => await fix(Batch.of(repair), analysis)
    :fix_group(mistake) => {
      group = grouping.groups?.first_where(it => it.mistake == mistake) else return
      await fix(group.fixes, analysis)
      @outcome = Outcome { fixed: group.ready.size, held: group.held_count() }
      selection.leave_group()
    }
    :undo => await undo(analysis)
  }
}

fn fix(fixes: Batch, analysis: Analysis) {
  fixed = make_fixes(analysis.preamble, analysis.study.sheet.bytes, fixes)
  found = await examine(fixed.file, analysis.reading.dialect, analysis.preamble.count)
  mended = fixed.mended_at() - found.preamble.bytes.size
  workspace.show(found)
  @reversals.push(take fixed.reversal)
  downloads.forget_all()
  selection.show_mended(mended)
}

fn undo(analysis: Analysis) {
  reversal = @reversals.last() else return
  file = reversal.apply(analysis.whole_file())
  found = await examine(file, analysis.reading.dialect, analysis.preamble.count)

  // The fix may have been in a line that's skipped by now.
  restored = max(reversal.start() - found.preamble.bytes.size, 0)
  workspace.show(found)
  _ = @reversals.pop()
  downloads.forget_all()
  selection.select_from(restored)
}

pub fn forget_outcome() { @outcome = none }

pub fn cancel() { revise.stop() }

pub fn start_over() { @reversals.clear() }
