// Studies a file as the page does, for the tests of the rules.
import ../rules/analysis { Analysis, analyze }
import ../rules/batches { Batch }
import ../rules/columns { Layout }
import ../rules/diagnosis { Suspect, diagnose }
import ../rules/fixing { make_fixes }
import ../rules/groups { group_rows }
import ../rules/preamble { Preamble }
import ../rules/sheet { Sheet }
import ../rules/stretches { Stretch }
import ../rules/study { Study }
import ../rules/wording { locate }

pub fn study_of(file: [u8]) -> Study { analyze(file, none).study }

pub fn skipping(count: Size, file: [u8]) -> Analysis { analyze(file, none, skipped_lines: count) }

pub fn all_suspects(sheet: Sheet, layout: Layout, stretch: Stretch) -> List<Suspect> {
  count = diagnose(sheet, layout, stretch).suspect_count
  var suspects = List<Suspect>()
  while suspects.size < count {
    suspects.append(diagnose(sheet, layout, stretch, first_suspect: suspects.size).suspects)
  }

  suspects
}

// The number of columns, and then each finding's cause, records, line and character.
pub fn outline_findings(text: Str) -> List<Text> {
  study = study_of(text)
  var lines: List<Text> = ["{study.layout.width()} columns"]
  for index, stretch in study.stretches {
    it = study.finding(index).suspects[0]
    records = "{it.place.record}-{stretch.last + 1}"
    lines.push("{it.cause.name} {records} {it.place.line}:{it.place.character}")
  }

  lines
}

// Each group's cause and column, the record numbers of its rows, and why some are held back.
pub fn outline_groups(text: Str) -> List<Text> {
  study = study_of(text)
  group_rows(study).map(group => {
    column = group.mistake.column.map(index => " in {study.layout.columns[index].name}") else ""
    holds = group.held.map((hold, count) => ", {count} {hold.name}").join("")
    "{group.mistake.cause.name}{column}: {group.rows.map(row => "{row + 1}").join(" ")}{holds}"
  })
}

pub fn findings_in(found: Analysis) -> List<Text> {
  List.filled_by(found.study.stretches.size, index => {
    suspect = found.study.finding(index).suspects[0]
    "{suspect.cause.name} at {locate(suspect.place)}"
  })
}

// Makes fixes as the page does, to a file that has no lines skipped.
pub fn with_fixes(file: [u8], fixes: Batch) -> List<u8> {
  make_fixes(Preamble(file, 0), file, fixes).file
}

// Returns none if the suspect has no fix.
pub fn with_fix(file: [u8], suspect: Suspect) -> List<u8>? {
  with_fixes(file, Batch.of(try suspect.repair))
}

pub fn fix_group(text: Str, index: Size) -> Text {
  with_fixes(text, group_rows(study_of(text))[index].fixes).utf8_lossy()
}
