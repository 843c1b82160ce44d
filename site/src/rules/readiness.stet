// What kind of mistake a damaged row has, and whether it can be fixed without being looked at.
import ./diagnosis { Finding }
import ./guesses { Cause }
import ./line_breaks { could_join, would_join }
import ./repairs { Repair }
import ./scanner { read_fields, record_of }
import ./stretches { Stretch, swallower }
import ./study { Study }
import ./wording { duplicate_warning }

// `column` is the one whose value the fix mends.
pub data Mistake { cause: Cause, column: Size? }

// Why a row is held back from its group's fix. It's given the first of these that applies.
pub type Hold =
  | swallows_lines
  | tie
  | no_fix
  | second_mistake
  | duplicate
  | still_damaged
  | joins_breaks

pub type Fate = ready(Repair) | held(Hold)

pub data Judgment { mistake: Mistake, fate: Fate, swallowed_lines: Int }

// Judges the row that a marked record is part of.
pub fn judge(study: Study, record: Size) -> Judgment {
  spec own = study.row_finding(record)
  spec first = own.suspects[0]
  claim result.mistake.cause == first.cause
  claim if own.suspect_count > 1 or first.repair is none { result.mistake.column is none }
  claim if result.fate is :ready(repair) {
    first.repair == repair
      and is_within(study, own.stretch, repair)
      and own.suspect_count <= 1
      and not first.is_doubtful
      and duplicate_warning(study, first.cause) is none
      and result.swallowed_lines <= 0
  }

  finding = study.row_finding(record)
  swallowed_lines = lines_swallowed(study, finding)
  Judgment {
    mistake: Mistake { cause: finding.suspects[0].cause, column: mended_column(study, finding) },
    fate: if swallowed_lines > 0 { :held(:swallows_lines) } else { fate_of(study, finding) },
    swallowed_lines,
  }
}

fn mended_column(study: Study, finding: Finding) -> Size? {
  suspect = finding.suspects[0]
  repair = try suspect.repair
  if finding.suspect_count > 1 or suspect.cause is :extra_separator | :blank | :repeated_header {
    return none
  }

  // A closing quote is added after the blame, and an opening quote before it.
  at = min(repair.start, suspect.place.offset)
  study.sheet.fields(finding.stretch.first).partition_point(field => field.end < at)
}

// How many lines a row's runaway quotes take in. A later piece of the row may have one of its own.
fn lines_swallowed(study: Study, finding: Finding) -> Int {
  (sheet, row) = (study.sheet, finding.stretch)
  var lines = 0
  for index in row.first..=row.last {
    fields = sheet.fields(index)
    if swallower(sheet.bytes, sheet.dialect, study.layout, fields) is some(column) {
      piece = Stretch { first: index, last: index, symptom: :swallowed_rows }
      lines += study.lines_swallowed(piece, sheet.place(fields[column].start))
    } else if fields.first_where(it => it.is_misquoted()) is some(field) {
      blame = if index == row.first { finding.suspects[0].place } else { sheet.place(field.start) }
      piece = Stretch { first: index, last: index, symptom: :broken_quote }
      lines += study.lines_swallowed(piece, blame)
    }
  }

  lines
}

fn fate_of(study: Study, finding: Finding) -> Fate {
  (row, suspect) = (finding.stretch, finding.suspects[0])
  if finding.suspect_count > 1 {
    return :held(if row.symptom is :too_few { :no_fix } else { :tie })
  }

  repair = suspect.repair else return :held(:no_fix)
  if suspect.is_doubtful { return :held(:second_mistake) }
  if duplicate_warning(study, suspect.cause) is not none { return :held(:duplicate) }

  fixed = fixed_row(study, row, repair)
  if not (fixed.is_empty() or is_one_sound_record(study, row, fixed)) {
    return :held(:still_damaged)
  }

  if joins_breaks(study, row, fixed) { :held(:joins_breaks) } else { :ready(repair) }
}

pub spec fn is_within(study: Study, row: Stretch, repair: Repair) -> Bool {
  row.first <= row.last < study.sheet.records.size
    and study.sheet.records[row.first].start <= repair.start
    and repair.end <= study.sheet.records[row.last].end
}

fn fixed_row(study: Study, row: Stretch, repair: Repair) -> List<u8> {
  (start, end) = (study.sheet.records[row.first].start, study.sheet.records[row.last].end)
  moved = Repair { start: repair.start - start, end: repair.end - start, text: repair.text }
  moved.apply(study.sheet.bytes[start..end])
}

// Only the file's last row may go without a line break, or it would run into the next.
fn is_one_sound_record(study: Study, row: Stretch, fixed: [u8]) -> Bool {
  fields = read_fields(fixed, study.sheet.dialect, 0)
  (record, last) = (record_of(fields), fields[fields.size - 1])
  record.end == fixed.size
    and record.field_count == study.layout.width()
    and record.quotes is :sound
    and (last.end < last.next or row.last == study.sheet.records.size - 1)
}

// Whether a fix would leave an LF just after a lone CR, which makes one line break of the two.
fn joins_breaks(study: Study, row: Stretch, fixed: [u8]) -> Bool {
  // A blank line below a blank line is in the same group, and goes with it.
  if row.symptom is :blank { return false }

  (bytes, records) = (study.sheet.bytes[..], study.sheet.records[..])
  following = if fixed.is_empty() { bytes[records[row.last].end..] } else { fixed }
  if not could_join(following) { return false }

  // The repeated headers just above a repeated header go with it too.
  var top = row.first
  while top > 0
      and row.symptom is :repeated_header
      and study.row_at(top - 1) is some(above)
      and above.symptom is :repeated_header {
    top = above.first
  }

  would_join(bytes[..records[top].start], following)
}
