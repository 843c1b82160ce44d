// What the person is looking at in the open file.
import ./rules/diagnosis { Finding, Suspect }
import ./rules/highlighting { Blame }
import ./workspace

pub table Panel | label: Str {
  diagnosis     | "Diagnosis"
  findings      | "Findings"
  readings      | "Readings"
  trace         | "Trace a row"
}

// After a fix the page stays where it was made, so that the text can be seen to heal, and a second
// click can't land on the next finding's fix.
pub type Subject = nothing | stretch(index: Size) | mended(offset: Size)

pub var panel = Panel.diagnosis
pub var subject = Subject.nothing
pub var suspect_index: Size = 0

// Counts the times that the text has been asked to scroll to the blame.
pub var reveals = 0

pub live selected: Size? = if @subject is :stretch(index) { index } else { none }

pub live finding: Finding? = if @selected is some(index) {
  workspace.current?.study.finding(index, skipped: @suspect_index)
} else {
  none
}

pub live suspect: Suspect? = @finding?.suspects.first()

pub live blame = @suspect.map(it => Blame {
  offset: it.place.offset,
  is_gap: it.cause is :missing_value | :cut_off,
})

pub fn show_panel(panel: Panel) { @panel = panel }

pub fn show_suspect(index: Size) {
  @suspect_index = index
  @reveals += 1
}

pub fn show_mended(offset: Size) { @subject = :mended(offset) }

pub fn start_over() {
  @subject = if workspace.current?.study.first_trouble() is some(index) {
    :stretch(index)
  } else {
    :nothing
  }

  show_suspect(0)
}

pub fn select(index: Size) {
  @subject = :stretch(index)
  @panel = :diagnosis
  show_suspect(0)
}

// Selects the first stretch from this byte on, or else goes back to the file's first.
pub fn select_from(offset: Size) {
  if workspace.current?.study.stretch_after(offset) is some(index) {
    select(index)
  } else {
    start_over()
  }
}

pub fn step(by: Int) {
  count = workspace.current?.study.stretches.size else return
  match @subject {
    :stretch(index) => if 0 <= index + by < count { select(index + by) }
    :mended(offset) => if count > 0 { select_from(offset) }
    :nothing => {}
  }
}
