// What the person is looking at in the open file.
import ../rules/diagnosis { Finding, Suspect }
import ../rules/groups { Group }
import ../rules/highlighting { Blame }
import ../rules/readiness { Mistake }
import ./grouping
import ./workspace

pub table Panel | label: Str {
  diagnosis     | "Diagnosis"
  findings      | "Findings"
  readings      | "Readings"
  trace         | "Trace a row"
}

// After a fix the page stays where it was made, so that the text can be seen to heal, and a second
// click can't land on the next finding's fix.
pub type Subject = nothing | stretch(index: Size) | row(first: Size) | mended(offset: Size)

pub var panel = Panel.diagnosis
pub var subject = Subject.nothing
pub var suspect_index: Size = 0

// The mistake whose rows are being stepped through. It outlasts a fix to one of them.
pub var scope: Mistake? = none

// Counts the times that the text has been asked to scroll to the blame.
pub var reveals = 0

pub live selected: Size? = match @subject {
  :stretch(index) => index
  :row(first) => workspace.current?.study.stretch_of(first)
  :nothing | :mended(_) => none
}

pub live finding: Finding? = match @subject {
  :stretch(index) => workspace.current?.study.finding(index, first_suspect: @suspect_index)
  :row(first) => workspace.current?.study.row_finding(first, first_suspect: @suspect_index)
  :nothing | :mended(_) => none
}

pub live group: Group? = grouping.groups?.first_where(it => it.mistake == @scope)
pub live is_regrouping = @scope is not none and grouping.groups is none

pub live suspect: Suspect? = @finding?.suspects.first()

pub live blame = @suspect.map(it => Blame {
  offset: it.place.offset,
  is_gap: it.cause is :missing_value | :cut_off,
})

pub fn show_panel(panel: Panel) { @panel = panel }

pub fn show_suspect(index: Size) {
  @suspect_index = index
  @reveals += 1
}

pub fn show_mended(offset: Size) { @subject = :mended(offset) }

pub fn leave_group() { @scope = none }

pub fn start_over() {
  leave_group()
  @subject = if workspace.current?.study.first_trouble() is some(index) {
    :stretch(index)
  } else {
    :nothing
  }

  show_suspect(0)
}

pub fn select(index: Size) {
  leave_group()
  show(:stretch(index))
}

pub fn select_group(group: Group) {
  @scope = group.mistake
  show(:row(group.rows[0]))
}

fn show(subject: Subject) {
  @subject = subject
  @panel = :diagnosis
  show_suspect(0)
}

// Selects the first stretch from this byte on, or else goes back to the file's first.
pub fn select_from(offset: Size) {
  if workspace.current?.study.stretch_after(offset) is some(index) {
    select(index)
  } else {
    start_over()
  }
}

pub fn step(by: Int) {
  analysis = workspace.current else return
  count = analysis.study.stretches.size
  match (@subject, @group) {
    (:stretch(index), _) => if 0 <= index + by < count { select(index + by) }
    (:row(first), some(group)) => if group.rows.get(group.rows_before(first) + by) is some(row) {
      show(:row(row))
    }
    (:mended(offset), some(group)) => {
      passed = group.rows_before(analysis.study.sheet.record_index(offset))
      show(:row(group.rows.get(passed) else group.rows[0]))
    }
    (:mended(offset), none) => if count > 0 and not @is_regrouping { select_from(offset) }
    (:row(_), none) | (:nothing, _) => {}
  }
}
