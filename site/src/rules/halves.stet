// Parts a file into its sound rows, and the rejects that are in some finding.
import ./escapes { in_quotes, is_in_quotes }
import ./groups { Group }
import ./guesses { Cause }
import ./sheet { Sheet }
import ./study { Study }
import ./wording { title }

const rejects_header = "record,line,cause,text\n"

pub fn reject_count(study: Study) -> Int { study.stretches.sum(it => it.last - it.first + 1) }

pub fn is_header_rejected(study: Study) -> Bool {
  header = study.layout.header else return false
  study.stretch_of(study.sheet.record_index(header.start)) is not none
}

pub fn sound_rows(study: Study) -> List<u8> {
  bytes = study.sheet.bytes[..]
  var rows = List<u8>()
  for index, record in study.sheet.records {
    if study.stretch_of(index) is not none { continue }

    // A blank record would be lost if its LF became part of the line break above.
    if bytes[record.start] == '\n' and rows.last() == '\r' { rows.push('\n') }
    rows.extend(bytes[record.start..record.end])
  }

  rows
}

// `groups` has to be the study's own.
pub fn rejects(study: Study, groups: [Group]) -> List<u8> {
  causes = causes_by_record(study, groups)
  var entries = rejects_header.bytes.list()
  for index in 0..study.sheet.records.size {
    if study.stretch_of(index) is none { continue }

    cause = causes[index] else panic("the record is in no group")
    entries.extend(entry(study.sheet, index, cause))
  }

  entries
}

fn causes_by_record(study: Study, groups: [Group]) -> List<Cause?> {
  var causes = List<Cause?>.filled(study.sheet.records.size, none)
  for group in groups {
    for first in group.rows {
      row = study.row_at(first) else panic("the row is in no finding")
      causes[first..=row.last].fill(group.mistake.cause)
    }
  }

  causes
}

// No cause's title has a comma or a double quote, so only the text needs quotes.
fn entry(sheet: Sheet, index: Size, cause: Cause) -> List<u8> {
  fields = sheet.fields(index)
  (start, end) = (fields[0].start, fields[fields.size - 1].end)
  text = in_quotes(sheet.bytes[start..end], :double) else panic("the style has quotes")
  line = sheet.line_index(start) + 1
  concat(["{index + 1},{line},{title(cause, sheet.dialect.separator.noun)},", text, "\n"])
}
