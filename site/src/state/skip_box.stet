// The box of lines to skip: what's typed there, when it takes effect, and why it may be refused.
import ../rules/analysis { Analysis }
import ../rules/cuts { QuotedValue }
import ../rules/preamble { Unusable, count_to_skip }
import ./opener
import ./revisions
import ./workspace

pub type Refusal = unusable(Unusable) | cuts(QuotedValue)

// What's in the box, which may not be in force yet, and why the last entry was refused.
pub var entry = "0"
pub var refusal: Refusal? = none

pub live is_busy = submit.running

live in_force = "{workspace.current?.preamble.count else 0}"

pub fn enter(typed: Str) {
  @entry = typed
  @refusal = none
}

// The box can be typed in while the page is busy, so a number waits its turn. But it's meant for
// the file that's shown, so it's dropped if that's being replaced.
pub action submit(typed: Text) {
  queue if running

  while revisions.is_busy { await sleep(50ms) }
  if workspace.current is some(analysis) and not opener.is_busy { await skip(typed, analysis) }

  // Something else may have been typed meanwhile.
  if @entry == typed { @entry = @in_force }
}

fn skip(typed: Str, analysis: Analysis) {
  file = analysis.whole_file()
  count = count_to_skip(typed, file) catch unusable {
    @refusal = :unusable(unusable)
    return
  }

  if count == analysis.preamble.count { return }

  found = await workspace.examine(file, none, count)
  if found.lowered_for is some(value) {
    @refusal = :cuts(value)
  } else {
    workspace.show_afresh(found)
  }
}

// Called just before `found` is shown. The box follows a number that's been lowered, unless another
// has been typed there meanwhile.
pub fn follow(found: Analysis) {
  if found.lowered_for is not none and @entry == @in_force { @entry = "{found.preamble.count}" }
  @refusal = none
}

// Drops the numbers that are waiting. The old file stays on show while another is read, so the box
// goes back to that one's number.
pub fn cancel() {
  submit.stop()
  @entry = @in_force
}

// A new file has no lines skipped, whatever was typed while it was being read.
pub fn start_over() { @entry = "0" }
