// The file that's open, the fixes that have been made to it, and what's known about it.
import router
import worker
import widgets/dialog
import widgets/toasts
import ./inputs { Input, Source, load }
import ./rules/analysis { Analysis, analyze }
import ./rules/batches { Batch }
import ./rules/dialect { Dialect }
import ./rules/encoding { pack }
import ./rules/fixing { Reversal, make_fixes }
import ./rules/groups { Group, group_rows }
import ./rules/halves { rejects, sound_rows }
import ./rules/preamble { Unusable, count_to_skip }
import ./rules/readiness { Mistake }
import ./rules/repairs { Repair }
import ./rules/study { Study }
import ./selection

pub type Revision = read_as(Dialect) | fix(Repair) | fix_group(Mistake) | undo

pub table Half | label: Str {
  sound        | "Sound rows"
  rejects      | "Rejects"
}

// How many of a group's rows were fixed, and how many were held back.
pub data Outcome { fixed: Int, held: Int }

pub var source = Source { name: "" }
pub var current: Frozen<Analysis>? = none

// The groups of `current`, or none until they've been worked out.
pub var groups: Frozen<List<Group>>? = none

// This is set while the latest revision is a group's fix.
pub var outcome: Outcome? = none

// What's in the box of lines to skip, which `current` may not have yet, and why the last entry was
// refused.
pub var skip_entry = "0"
pub var skip_refusal: Unusable? = none

// What would take back each fix, with the latest last.
var reversals = List<Reversal>()

// The whole file counts as both halves.
var downloaded = Set<Half>()

pub live fix_count = @reversals.size
pub live is_busy = replace_file.running or revise.running or skip_lines.running

live has_unsaved_fixes =
  @fix_count > 0 and @downloaded.size < Half.all.size and not @source.is_example

task open_first_example { open(:example(:orders)) }

task guard_fixes {
  run while @has_unsaved_fixes

  await router.ask_before_leaving("Leave without downloading your fixes?")
}

// Every damaged row has to be diagnosed, which may be slow, so this gives way to any verdict.
task regroup {
  run while @groups is none and not @is_busy

  analysis = @current else return

  // It has a worker of its own, since stopping one that's shared would slow the next verdict. That
  // studies the file again, since sending it a whole Study would hold up the page.
  (bytes, reading) = (analysis.study.sheet.bytes, analysis.reading)
  var study = await worker.keep(() => Study(bytes, reading)) else {
    @groups = Frozen.of(group_rows(analysis.study))
    return
  }

  @groups = Frozen.of(await study.run(it => group_rows(it)))
}

pub action open(input: Input) {
  restart if running

  if @has_unsaved_fixes {
    detail = "You haven't downloaded your fixes to {@source.name}."
    if not await dialog.confirm("Discard your fixes?", detail: detail, accept: "Discard") { return }
  }

  replace_file(input)
}

// If the input is refused, the file that was open stays open.
action replace_file(input: Input) {
  restart if running

  (opened, bytes) = await load(input) catch refused {
    toasts.show(refused.message, kind: :error, duration: 10s)
    return
  }

  revise.stop()
  skip_lines.stop()
  reset_skip_entry()
  show(await examine(bytes, none, 0))
  reset_skip_entry()
  @source = opened
  @reversals.clear()
  selection.start_over()
  selection.show_panel(:diagnosis)
}

// A revision is made to the file as it's shown, so it's ignored while that's being replaced.
pub action revise(revision: Revision) {
  skip if running

  analysis = @current else return
  if replace_file.running or skip_lines.running { return }

  skipped_lines = analysis.preamble.count
  match revision {
    :read_as(dialect) => show_afresh(await examine(analysis.whole_file(), dialect, skipped_lines))
    :fix(repair) => await make(Batch.of(repair), analysis)
    :fix_group(mistake) => {
      group = @groups?.first_where(it => it.mistake == mistake) else return
      await make(group.fixes, analysis)
      @outcome = Outcome { fixed: group.ready.size, held: group.held_count() }
      selection.leave_group()
    }
    :undo => {
      reversal = @reversals.last() else return
      file = reversal.apply(analysis.whole_file())
      show(await examine(file, analysis.reading.dialect, skipped_lines))
      _ = @reversals.pop()
      @downloaded.clear()

      // The fix may have been in a line that's skipped by now.
      selection.select_from(max(reversal.start() - (@current?.preamble.bytes.size else 0), 0))
    }
  }
}

pub fn enter_skip(typed: Str) {
  @skip_entry = typed
  @skip_refusal = none
}

// The box can be typed in while the page is busy, so a number waits its turn. But it's meant for
// the file that's shown, so it's dropped if that's being replaced.
pub action skip_lines(typed: Text) {
  queue if running

  while revise.running { await sleep(50ms) }
  if @current is some(analysis) and not replace_file.running {
    file = analysis.whole_file()
    count = count_to_skip(typed, file) catch refusal {
      @skip_refusal = refusal
      analysis.preamble.count
    }

    if count != analysis.preamble.count {
      found = await examine(file, none, count)
      if found.lowered_for is some(value) {
        @skip_refusal = :cuts(value)
      } else {
        show_afresh(found)
      }
    }
  }

  if @skip_entry == typed { reset_skip_entry() }
}

fn reset_skip_entry() { @skip_entry = "{@current?.preamble.count else 0}" }

fn show_afresh(take found: Analysis) {
  show(found)

  // The file is now parted in another way, so one half is no use with the other.
  if @downloaded.size < Half.all.size { @downloaded.clear() }
  selection.start_over()
}

fn make(fixes: Batch, analysis: Analysis) {
  fixed = make_fixes(analysis.preamble, analysis.study.sheet.bytes, fixes)
  found = await examine(fixed.file, analysis.reading.dialect, analysis.preamble.count)
  mended = fixed.mended_at() - found.preamble.bytes.size
  show(found)
  @reversals.push(take fixed.reversal)
  @downloaded.clear()
  selection.show_mended(mended)
}

fn examine(file: List<u8>, dialect: Dialect?, skipped_lines: Size) -> Analysis {
  await worker.run(() => analyze(file, dialect, skipped_lines: skipped_lines))
    else analyze(file, dialect, skipped_lines: skipped_lines)
}

fn show(take found: Analysis) {
  // The box follows a number that's been lowered, unless another has been typed there meanwhile.
  if @skip_entry == "{@current?.preamble.count else 0}" and found.lowered_for is not none {
    @skip_entry = "{found.preamble.count}"
  }

  @groups = if found.study.stretches.is_empty() { Frozen.of([]) } else { none }
  @current = Frozen.of(found)
  @outcome = none
  @skip_refusal = none
}

pub fn download() {
  analysis = @current else return
  save(@source.name_with("fixed"), analysis.whole_file())
  @downloaded = Set.of(Half.all)
}

pub fn download_half(half: Half) {
  (some(analysis), some(found)) = (@current, @groups) else return
  match half {
    :sound => save(@source.name_with("sound"), sound_rows(analysis.study))
    :rejects => save(@source.name_with("rejects", extension: "csv"), rejects(analysis.study, found))
  }

  @downloaded.add(half)
}

fn save(name: Str, bytes: [u8]) {
  Files.download(Files.from_bytes(name, "application/octet-stream", pack(@source.encoding, bytes)))
}
