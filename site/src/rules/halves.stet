// Parts a file into its sound rows, and the rejects that are in some finding.
import ./escapes { in_quotes, is_in_quotes }
import ./groups { Group }
import ./guesses { Cause }
import ./line_breaks { lf_left_by_blank_lines, lf_to_keep_apart }
import ./lines { breaks_before }
import ./machine { ends_record }
import ./sheet { Sheet }
import ./study { Study }
import ./wording { title }

const rejects_header = "record,line,cause,text\n"

pub fn reject_count(study: Study) -> Int { study.stretches.sum(it => it.last - it.first + 1) }

pub fn is_header_rejected(study: Study) -> Bool {
  header = study.layout.header else return false
  study.stretch_of(study.sheet.record_index(header.start)) is not none
}

// Whether a record is one of the rejected blank lines that come just below a sound record.
spec fn is_in_gap(study: Study, index: Int) -> Bool {
  record = study.sheet.records.get(index) else return false
  record.is_blank
    and study.is_marked(index)
    and index > 0
    and (not study.is_marked(index - 1) or is_in_gap(study, index - 1))
}

// The bytes of the records before `end` that are in no finding.
spec fn sound_before(study: Study, end: Int) -> [u8] {
  record = study.sheet.records.get(end - 1) else return []
  above = sound_before(study, end - 1)
  if study.is_marked(end - 1) {
    leaves_line_feed = is_in_gap(study, end - 1) and study.sheet.bytes[record.end - 1] == '\n'
    return if leaves_line_feed and above.last() == '\r' { above + "\n" } else { above }
  }

  own = study.sheet.bytes[record.start..record.end]
  if above.last() == '\r' and own[0] == '\n' { above + "\n" + own } else { above + own }
}

pub fn sound_rows(study: Study) -> List<u8> {
  claim result == sound_before(study, study.sheet.records.size)

  bytes = study.sheet.bytes[..]
  var rows = List<u8>(), is_below_sound = false
  for index, record in study.sheet.records {
    invariant rows == sound_before(study, index)
    invariant is_below_sound
      == (index > 0 and (not study.is_marked(index - 1) or is_in_gap(study, index - 1)))

    own = bytes[record.start..record.end]
    if study.stretch_of(index) is not none {
      is_below_sound = is_below_sound and record.is_blank
      proof blank_line_is_one_break(study.sheet, index)
      if is_below_sound { rows.extend(lf_left_by_blank_lines(rows, own)) }
      continue
    }

    // A sound blank line would be lost if it became part of the line break above.
    rows.extend(lf_to_keep_apart(rows, own))
    rows.extend(own)
    is_below_sound = true
  }

  rows
}

// So a blank line has an LF just when it ends in one.
proof fn blank_line_is_one_break(sheet: Sheet, index: Size) {
  require index < sheet.records.size

  spec record = sheet.records[index]
  claim if record.is_blank {
    (every at in record.start..record.end { sheet.bytes[at] is '\r' | '\n' })
      and every at in record.start..record.end - 1 { sheet.bytes[at] == '\r' }
  }

  if record.is_blank {
    prove sheet.bytes[record.start] == '\r' or ends_record(sheet.bytes, sheet.dialect, record.start)
    prove ends_record(sheet.bytes, sheet.dialect, record.start)
      or (sheet.bytes.get(record.start + 1) == '\n'
        and ends_record(sheet.bytes, sheet.dialect, record.start + 1))
  }
}

// An entry for each record before `end` that's in a finding.
spec fn rejects_before(study: Study, causes: [Cause?], end: Int) -> [u8] {
  if not (0 < end <= min(study.sheet.records.size, causes.size)) { return [] }
  above = rejects_before(study, causes, end - 1)
  if not study.is_marked(end - 1) { return above }

  cause = causes[end - 1] else return above
  above + entry(study.sheet, end - 1, cause)
}

// `groups` has to be the study's own.
pub fn rejects(study: Study, groups: [Group]) -> List<u8> {
  spec count = study.sheet.records.size
  spec given = causes_by_record(study, groups)
  claim result == rejects_header.bytes + rejects_before(study, given, count)
  claim every index in 0..count {
    if study.is_marked(index) { given[index] is not none }
  }

  causes = causes_by_record(study, groups)
  var entries = rejects_header.bytes.list()
  for index in 0..study.sheet.records.size {
    invariant entries == rejects_header.bytes + rejects_before(study, causes, index)
    invariant every done in 0..index {
      if study.is_marked(done) { causes[done] is not none }
    }

    if study.stretch_of(index) is none { continue }

    cause = causes[index] else panic("the record is in no group")
    entries.extend(entry(study.sheet, index, cause))
  }

  entries
}

fn causes_by_record(study: Study, groups: [Group]) -> List<Cause?> {
  claim result.size == study.sheet.records.size

  var causes = List<Cause?>.filled(study.sheet.records.size, none)
  for group in groups {
    for first in group.rows {
      row = study.row_at(first) else panic("the row is in no finding")
      causes[first..=row.last].fill(group.mistake.cause)
    }
  }

  causes
}

// No cause's title has a comma or a double quote, so only the text needs quotes.
fn entry(sheet: Sheet, index: Size, cause: Cause) -> List<u8> {
  require index < sheet.records.size
  spec record = sheet.records[index]
  spec own = sheet.fields(index)
  spec end_of_text = own[own.size - 1].end
  spec line_number = sheet.skipped_lines + breaks_before(sheet.bytes, record.start) + 1
  spec lead = "{index + 1},{line_number},{title(cause, sheet.dialect.separator.noun)},"
  claim result.starts_with(lead) and result.ends_with("\n")

  // The last field holds the whole record, but for a line break at its end.
  claim is_in_quotes(
    result[lead.size..result.size - 1],
    sheet.bytes[record.start..end_of_text],
    :double,
  )
  claim every at in end_of_text..record.end { sheet.bytes[at] is '\r' | '\n' }

  fields = sheet.fields(index)
  (start, end) = (fields[0].start, fields[fields.size - 1].end)
  text = in_quotes(sheet.bytes[start..end], :double) else panic("the style has quotes")
  line = sheet.line_number(start)
  concat(["{index + 1},{line},{title(cause, sheet.dialect.separator.noun)},", text, "\n"])
}
