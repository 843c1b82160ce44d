// Finds the damaged stretches of a file, and says what's wrong with each on its face.
import ./columns { Layout }
import ./dialect { Dialect }
import ./lines { has_break, next_line, text_end }
import ./scanner { Field, Record, read_fields }
import ./sheet { Sheet }
import ./values { content, is_jumbled, kind_of, value_of }

// A symptom that `forms_runs` makes a single stretch of neighbors that have it in the same way.
pub table Symptom | forms_runs: Bool {
  broken_quote    | false
  swallowed_rows  | false
  split_row       | false
  too_many        | true
  too_few         | true
  shifted         | true
  repeated_header | false
  loose_quote     | true
  blank           | true
}

// The records from index `first` to `last`, with both included. A repeated header `is_misread` if
// it isn't read as one record with the right count, which a byte order mark can bring about.
pub data Stretch { key first: Size, last: Size, symptom: Symptom, is_misread: Bool = false }

// A row that's split over more lines than this is reported in pieces.
const most_pieces = 30

// A quoted field is judged by no more than this many of its lines.
const most_lines_sampled = 30

pub fn Stretch.has(self, record: Int) -> Bool { @first <= record <= @last }

// A stretch that isn't severe leaves every value in its own column.
pub fn Stretch.is_severe(self) -> Bool {
  match @symptom {
    :broken_quote | :swallowed_rows | :split_row | :too_many | :too_few | :shifted => true
    :repeated_header => @is_misread
    :loose_quote | :blank => false
  }
}

spec fn is_flawed(record: Record, width: Int) -> Bool {
  record.field_count != width or record.quotes is not :sound
}

pub spec fn breaks_an_import(record: Record, width: Int) -> Bool {
  (record.field_count != width and not record.is_blank) or record.quotes is :broken
}

// Each flawed record before `end` is in a stretch, and no short or long row passes as harmless.
pub spec fn account_for(stretches: [Stretch], records: [Record], width: Int, end: Int) -> Bool {
  every index, record in records {
    index >= end or not is_flawed(record, width) or any stretch in stretches {
      stretch.has(index) and (stretch.is_severe() or not breaks_an_import(record, width))
    }
  }
}

// Each record of a stretch shows its symptom.
pub spec fn is_fair(stretch: Stretch, sheet: Sheet, layout: Layout) -> Bool {
  (stretch.symptom is not :split_row or stretch.first < stretch.last)
    and every index in 0..sheet.records.size {
      not stretch.has(index) or shows(sheet, layout, index, stretch)
    }
}

// What has to be true of a record for it to be marked, as the first of its stretch or a later one.
spec fn shows(sheet: Sheet, layout: Layout, index: Size, stretch: Stretch) -> Bool {
  opaque

  require index < sheet.records.size

  (record, fields, width) = (sheet.records[index], sheet.fields(index), layout.width())
  is_first = index == stretch.first
  match stretch.symptom {
    :broken_quote => if is_first { record.quotes is :broken } else { record.field_count != width }
    :swallowed_rows =>
      is_first and swallower(sheet.bytes, sheet.dialect, layout, fields) is not none
    :split_row => if is_first {
      record.field_count <= width
        and sheet.records.get(index + 1) is some(next)
        and next.field_count < width
    } else {
      record.field_count < width
    }
    :too_many => record.field_count > width
    :too_few => record.field_count < width and not record.is_blank
    :shifted => record.field_count == width
      and layout.misfits(sheet.bytes, fields) returns _
      and layout.misfits(sheet.bytes, fields).size >= 2
    :repeated_header => layout.header is some(header)
      and sheet.records.get(stretch.first) is some(top)
      and header.repeat_at(sheet.bytes, top.start) is some(repeat)
      and record.start < repeat.end
      and if stretch.is_misread {
        repeat.has_byte_order_mark
      } else {
        is_first and header.matches(sheet.bytes, fields) and not breaks_an_import(record, width)
      }
    :loose_quote => record.field_count == width and record.quotes is :loose
    :blank => record.is_blank and record.field_count != width
  }
}

pub spec fn is_called_short_or_long(stretches: [Stretch], index: Int) -> Bool {
  any stretch in stretches {
    stretch.has(index) and stretch.symptom is :too_few | :too_many
  }
}

pub spec fn are_in_order(stretches: [Stretch], end: Int) -> Bool {
  (every stretch in stretches { stretch.first <= stretch.last < end })
    and every i in 1..stretches.size { stretches[i - 1].last < stretches[i].first }
}

pub fn find_stretches(sheet: Sheet, layout: Layout) -> List<Stretch> {
  claim account_for(result, sheet.records, layout.width(), sheet.records.size)
  claim are_in_order(result, sheet.records.size)
  claim every stretch in result { is_fair(stretch, sheet, layout) }
  claim every index, record in sheet.records {
    if record.field_count == layout.width() { not is_called_short_or_long(result, index) }
  }

  var stretches = List<Stretch>(), index: Size = 0, repeat = next_repeat(sheet, layout, 0)
  while index < sheet.records.size {
    invariant index <= sheet.records.size and are_in_order(stretches, index)

    // A record is only passed over if it has no flaw, or the stretch before it takes it in.
    invariant account_for(stretches, sheet.records, layout.width(), index)
    invariant every stretch in stretches { is_fair(stretch, sheet, layout) }
    invariant if repeat is some(it) { is_repeat_from(it, sheet, layout, index) }

    // Another file begins at a repeated header, so no damage above one takes it in.
    if repeat is some(it) and it.first == index {
      stretches.push(it)
      index = it.last + 1
      repeat = next_repeat(sheet, layout, index)
      continue
    }

    found = stretch_from(sheet, layout, index, repeat?.first else sheet.records.size) else {
      index += 1
      continue
    }

    if stretches.last() is some(previous) and continues(sheet, previous, found) {
      stretches[stretches.size - 1].last = found.last
    } else {
      stretches.push(found)
    }

    index = found.last + 1
  }

  stretches
}

fn continues(sheet: Sheet, previous: Stretch, next: Stretch) -> Bool {
  next.symptom.forms_runs
    and next.symptom == previous.symptom
    and next.first == previous.last + 1
    and sheet.records[next.first].field_count == sheet.records[previous.last].field_count
}

spec fn is_repeat_from(stretch: Stretch, sheet: Sheet, layout: Layout, from: Int) -> Bool {
  from <= stretch.first <= stretch.last < sheet.records.size and is_fair(stretch, sheet, layout)
}

// The first repeated header from the record at index `from` on.
fn next_repeat(sheet: Sheet, layout: Layout, from: Size) -> Stretch? {
  claim if result is some(found) { is_repeat_from(found, sheet, layout, from) }

  for index in from..sheet.records.size {
    if repeat_from(sheet, layout, index) is some(found) { return found }
  }

  none
}

fn repeat_from(sheet: Sheet, layout: Layout, first: Size) -> Stretch? {
  claim if result is some(found) { is_repeat_from(found, sheet, layout, first) }

  header = try layout.header
  record = sheet.records[first]
  repeat = try header.repeat_at(sheet.bytes, record.start)
  fields = sheet.fields(first)
  is_misread = record.field_count != layout.width()
    or record.quotes is :broken
    or not header.matches(sheet.bytes, fields)

  // With no byte order mark to blame, a flaw is the header's own, and is reported as that flaw.
  if not repeat.has_byte_order_mark {
    if is_misread or record.quotes is :loose { return none }
    if swallower(sheet.bytes, sheet.dialect, layout, fields) is not none { return none }
  }

  last = if is_misread { sheet.record_index(repeat.end - 1) } else { first }
  Stretch { first, last, symptom: :repeated_header, is_misread }
}

// The damage that begins with the record at `first`, if any does. It stops before the one at `end`.
fn stretch_from(sheet: Sheet, layout: Layout, first: Size, end: Size) -> Stretch? {
  require first < end <= sheet.records.size
  claim if result is some(found) { is_fair(found, sheet, layout) }

  if sheet.records[first].quotes is :broken {
    return Stretch {
      first,
      last: end_of_fallout(sheet, layout, first, end),
      symptom: :broken_quote,
    }
  }

  if end_of_split_row(sheet, layout, first, end) is some(last) {
    return Stretch { first, last, symptom: :split_row }
  }

  Stretch { first, last: first, symptom: try symptom_of(sheet, layout, first) }
}

fn symptom_of(sheet: Sheet, layout: Layout, index: Size) -> Symptom? {
  claim if result is some(symptom) {
    shows(sheet, layout, index, Stretch { first: index, last: index, symptom })
  }

  record = sheet.records[index]
  if record.is_blank and record.field_count != layout.width() { return :blank }

  fields = sheet.fields(index)
  if swallower(sheet.bytes, sheet.dialect, layout, fields) is not none { return :swallowed_rows }
  if record.field_count > layout.width() { return :too_many }
  if record.field_count < layout.width() { return :too_few }
  if record.quotes is :loose { return :loose_quote }
  if is_shifted(sheet.bytes, layout, fields) { :shifted } else { none }
}

// A broken quote can turn a quoted field inside out, so that its lines become records. They're part
// of the same damage, as far as the one with the orphaned closing quote. If that one is cut off,
// it's a finding of its own.
fn end_of_fallout(sheet: Sheet, layout: Layout, first: Size, end: Size) -> Size {
  require first < end <= sheet.records.size
  claim first <= result < end
  claim every index in first + 1..=result { sheet.records[index].field_count != layout.width() }

  for index in first + 1..min(first + most_pieces, end) {
    // A long record with broken quotes is another damaged row, and not a piece of this one.
    record = sheet.records[index]
    if record.field_count == layout.width() { break }
    if record.field_count > layout.width() and record.quotes is :broken { break }
    if sheet.fields(index).any(field => is_orphan(sheet, field)) {
      return if sheet.is_cut_in_quote(index) { index - 1 } else { index }
    }
  }

  first
}

fn is_orphan(sheet: Sheet, field: Field) -> Bool {
  not field.opens_quote()
    and field.start < field.end
    and sheet.dialect.style.quote == sheet.bytes[field.end - 1]
}

// Two stray quotes can pair up into one well-formed field. Returns the position of a field like
// that, which shows itself by having what look like whole rows after its line breaks. In two
// columns of text, that takes at least `fewest_pairs` of them.
pub fn swallower(
  bytes: [u8],
  dialect: Dialect,
  layout: Layout,
  fields: [Field],
  fewest_pairs: Int = 2,
) -> Int? {
  claim if result is some(column) {
    fields.get(column) is some(field)
      and field.quoting is :quoted
      and has_break(content(bytes, field))
  }

  // In one column of text, any line would look like a row.
  if layout.width() == 1 and layout.columns[0].kind is :text { return none }

  fields.find_where(field => {
    if field.quoting is not :quoted or not has_break(content(bytes, field)) { return false }

    start = next_line(bytes, field.start)
    has_rows(bytes, dialect, layout, start, field.end, fewest_pairs)
      and is_whole_row(bytes[fields[0].start..start], dialect, layout)
  })
}

// Whether the first of the lines that begin from `start` up to `end` looks like a row, or most do.
fn has_rows(
  bytes: [u8],
  dialect: Dialect,
  layout: Layout,
  start: Size,
  end: Size,
  fewest_pairs: Int,
) -> Bool {
  // Any prose with a comma in it would fit two columns of text, so they need more evidence.
  is_strict = layout.width() == 2 and layout.columns.all(column => column.kind is :text)

  var at = start, lines = 0, rows = 0
  while at < end and lines < most_lines_sampled {
    line = bytes[at..text_end(bytes, at)]
    at = next_line(bytes, at)
    if line.is_empty() { continue }

    row = read_fields(line, dialect, 0)
    fits = row.size == layout.width() and layout.misfits(line, row).is_empty()
    if fits and not (is_strict and may_be_prose(line, dialect, row)) {
      if lines == 0 and not is_strict { return true }
      rows += 1
    }

    lines += 1
  }

  rows * 2 > lines and (rows >= fewest_pairs or not is_strict)
}

// Whether one of a line's two values is empty, or a space follows its separator.
fn may_be_prose(line: [u8], dialect: Dialect, pair: [Field]) -> Bool {
  pair.any(field => value_of(line[field.start..field.end], dialect).is_empty())
    or line[pair[1].start] == ' '
}

pub fn is_whole_row(line: [u8], dialect: Dialect, layout: Layout) -> Bool {
  line.count(byte => byte == dialect.separator.byte) + 1 >= layout.width()
}

// Where the record at `first` would end, if it's one row that unquoted line breaks have split.
fn end_of_split_row(sheet: Sheet, layout: Layout, first: Size, end: Size) -> Size? {
  require end <= sheet.records.size
  claim if result is some(last) {
    first < last < end
      and sheet.records[first].field_count <= layout.width()
      and every index in first + 1..=last { sheet.records[index].field_count < layout.width() }
  }

  if sheet.records[first].is_blank { return none }
  var joined: Int = sheet.records[first].field_count
  for index in first + 1..min(first + most_pieces, end) {
    invariant joined >= sheet.records[first].field_count >= 1
    invariant every earlier in first + 1..index {
      sheet.records[earlier].field_count == 1 or sheet.records[earlier].field_count < layout.width()
    }

    record = sheet.records[index]
    joined += record.field_count - 1
    if joined > layout.width() or record.quotes is :broken { break }
    if joined == layout.width() and not record.is_blank {
      return if fits_when_joined(sheet, layout, first, index) { index } else { none }
    }
  }

  none
}

// Field counts can add up by chance, so the values have to agree.
fn fits_when_joined(sheet: Sheet, layout: Layout, first: Size, last: Size) -> Bool {
  (head, tail) = (sheet.fields(first), sheet.fields(last))
  if head[head.size - 1].opens_quote() or tail[0].opens_quote() { return false }

  if tail.size == layout.width() { return false }

  // Where short rows are usual, a line that fits as it stands is one more of them.
  if layout.is_mostly_short and layout.misfits(sheet.bytes, tail).is_empty() { return false }

  if head.size == layout.width() {
    is_header = first == 0 or layout.is_header(sheet.bytes, head)
    is_footer = sheet.records[last + 1..].all(record => record.is_blank)
    return not is_header and not is_footer and continues_last_column(sheet.bytes, layout, tail[0])
  }

  layout.surprise(sheet.bytes, tail[1..], first_column: layout.width() - tail.size + 1)
    <= layout.surprise(sheet.bytes, tail)
}

// Whether a field that's alone on its line is more like the end of a row than the start of one.
fn continues_last_column(bytes: [u8], layout: Layout, field: Field) -> Bool {
  scrap = content(bytes, field)
  layout.columns.last()?.kind == :text
    and kind_of(scrap) is :text
    and not is_jumbled(scrap)
    and layout.surprise(bytes, [field]) > 0
}

// A row can have one field too many and one too few. Then values sit beside their own columns.
fn is_shifted(bytes: [u8], layout: Layout, fields: [Field]) -> Bool {
  if layout.is_header(bytes, fields) { return false }
  misfits = layout.misfits(bytes, fields)
  misfits.size >= 2 and [-1, 1].any(shift => misfits.all(column => {
    layout.columns.get(column + shift)?.kind == kind_of(content(bytes, fields[column]))
  }))
}
