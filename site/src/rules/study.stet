// Everything that's known about a file under one reading.
import ./columns { Layout }
import ./diagnosis { Finding, diagnose }
import ./readings { Reading }
import ./scoring { weigh }
import ./sheet { Place, Sheet }
import ./stretches {
  Stretch, account_for, are_in_order, find_stretches, is_called_short_or_long, is_fair,
}
import ./voting { has_lone_header }

pub type Study {
  pub readonly sheet: Sheet,
  pub readonly layout: Layout,
  pub readonly stretches: List<Stretch>,
}
  claim account_for(@stretches, @sheet.records, @layout.width(), @sheet.records.size)
  claim are_in_order(@stretches, @sheet.records.size)
  claim every stretch in @stretches { is_fair(stretch, @sheet, @layout) }

// Whether the record at `top` is the header, and the one at `row` agrees with it.
pub spec fn Study.agrees_with_header(self, top: Int, row: Int) -> Bool {
  header = @layout.header else return false
  if not (0 <= top < row < @sheet.records.size) { return false }
  @sheet.records[top].start == header.start
    and header.is_agreed_at(@sheet.bytes, @sheet.dialect, @sheet.records[row].start)
}

// `bytes` and `reading` are those of the file below its skipped lines.
pub fn Study.new(bytes: [u8], reading: Reading, skipped_lines: Size = 0) -> Study {
  claim result.sheet.bytes == bytes and result.sheet.dialect == reading.dialect
  claim result.sheet.skipped_lines == skipped_lines
  claim if weigh(bytes, reading.dialect) returns _ and reading.is_of(bytes) {
    result.follows_header()
  }

  claim if weigh(bytes, reading.dialect) returns _ and reading.is_of(bytes) {
    result.spares_lone_header()
  }

  sheet = Sheet(bytes, reading.dialect, skipped_lines: skipped_lines)
  prove if has_only_broken_rows(sheet) { has_lone_header(bytes, reading.dialect) } by {
    header_is_lone(sheet)
  }

  (width, commonest) = (reading.weighing.evidence.width, reading.weighing.commonest.width)
  layout = Layout(bytes, reading.dialect, width, commonest)
  Study { stretches: find_stretches(sheet, layout), sheet, layout }
}

// If a row agrees with the header, theirs is the right count, and neither is called short or long.
pub spec fn Study.follows_header(self) -> Bool {
  every top, header in @sheet.records {
    every row, record in @sheet.records {
      if @agrees_with_header(top, row) {
        header.field_count == @layout.width()
          and record.field_count == @layout.width()
          and not is_called_short_or_long(@stretches, top)
          and not is_called_short_or_long(@stretches, row)
      }
    }
  }
}

// If every row has broken quotes, a sound header on the first line isn't called short or long.
pub spec fn Study.spares_lone_header(self) -> Bool {
  if has_only_broken_rows(@sheet) {
    @sheet.records[0].field_count == @layout.width() and not is_called_short_or_long(@stretches, 0)
  }
}

spec fn has_only_broken_rows(sheet: Sheet) -> Bool {
  header = sheet.records.first() else return false
  header.field_count >= 2 and header.quotes is not :broken and every row, record in sheet.records {
    row == 0 or record.is_blank or record.quotes is :broken
  }
}

proof fn header_is_lone(sheet: Sheet) {
  require has_only_broken_rows(sheet)
  claim has_lone_header(sheet.bytes, sheet.dialect)

  every_byte_is_in_a_record(sheet, sheet.records.size - 1)
}

proof fn every_byte_is_in_a_record(sheet: Sheet, last: Size) {
  require last < sheet.records.size
  claim every at in 0..sheet.records[last].end {
    any record in sheet.records { record.start <= at < record.end }
  }

  if last > 0 { every_byte_is_in_a_record(sheet, last - 1) }
}

// A file may have thousands of stretches, so each is diagnosed only when it's wanted. Its suspects
// begin with the one at index `first_suspect`.
pub fn Study.finding(self, index: Size, first_suspect: Size = 0) -> Finding {
  claim every suspect in result.suspects { @sheet.is_right(suspect.place) }
  claim result.stretch == @stretches[index]
  claim every suspect in result.suspects { result.stretch.has(suspect.place.record - 1) }
  claim every suspect in result.suspects { suspect.has_safe_fix(@sheet, @layout) }
  claim if result.stretch.symptom is :too_few {
    every suspect in result.suspects { suspect.repair is none }
  }

  // A file that ends inside a quote is said to be cut off there, and nothing else is suspected.
  spec last = result.stretch.last
  claim if @sheet.is_cut_in_quote(last) returns _ and @sheet.is_cut_in_quote(last) {
    every suspect in result.suspects {
      suspect.cause is :cut_off and suspect.place.offset == @sheet.bytes.size
    }
  }

  // No fix can bring back what's lost, so any fix would hide the loss.
  claim if result.suspects.any(suspect => suspect.cause is :cut_off) {
    every suspect in result.suspects { suspect.repair is none }
  }

  diagnose(@sheet, @layout, @stretches[index], first_suspect: first_suspect)
}

pub spec fn Study.first_goes_wrong_in(self, index: Int) -> Bool {
  0 <= index < @stretches.size
    and @stretches[index].is_severe()
    and every earlier in 0..index { not @stretches[earlier].is_severe() }
}

// The stretch where the rows first go wrong, or else the first with a lesser flaw.
pub fn Study.first_trouble(self) -> Size? {
  claim (result is none) == @stretches.is_empty()
  claim every index in 0..@stretches.size {
    if @first_goes_wrong_in(index) { result == index }
  }

  claim if result is some(index) { index == 0 or @first_goes_wrong_in(index) }

  if @stretches.is_empty() { return none }
  @stretches.find_where(stretch => stretch.is_severe()) else 0
}

// The first stretch that isn't over before the given record.
pub fn Study.stretch_from(self, record: Size) -> Size? {
  claim every index, stretch in @stretches {
    (stretch.last < record) == (index < (result else @stretches.size))
  }

  index = @stretches.partition_point(stretch => stretch.last < record)
  if index < @stretches.size { index } else { none }
}

// The same, for the record that has the given byte.
pub fn Study.stretch_after(self, offset: Size) -> Size? {
  if @stretches.is_empty() { none } else { @stretch_from(@sheet.record_index(offset)) }
}

// The stretch that a record is marked with.
pub fn Study.stretch_of(self, record: Size) -> Size? {
  claim every index, stretch in @stretches { stretch.has(record) == (result == index) }
  claim if result is some(index) { index < @stretches.size }

  index = try @stretch_from(record)
  if @stretches[index].has(record) { index } else { none }
}

// The damaged row that a record is part of. In a run of records with the same flaw, each is a row.
pub fn Study.row_at(self, record: Size) -> Stretch? {
  claim (result is none) == not @is_marked(record)
  claim if result is some(row) {
    row.has(record) and row.last < @sheet.records.size and is_fair(row, @sheet, @layout)
  }

  claim every stretch in @stretches {
    if stretch.has(record) {
      result
        == if stretch.symptom.forms_runs {
          Stretch { ..stretch, first: record, last: record }
        } else {
          stretch
        }
    }
  }

  stretch = @stretches[try @stretch_of(record)]
  if not stretch.symptom.forms_runs { return stretch }
  Stretch { ..stretch, first: record, last: record }
}

pub spec fn Study.is_marked(self, record: Int) -> Bool {
  any stretch in @stretches { stretch.has(record) }
}

// Diagnoses just the row that a marked record is part of.
pub fn Study.row_finding(self, record: Size, first_suspect: Size = 0) -> Finding {
  claim @row_at(record) == result.stretch
  claim every suspect in result.suspects {
    @sheet.is_right(suspect.place)
      and result.stretch.has(suspect.place.record - 1)
      and suspect.has_safe_fix(@sheet, @layout)
  }

  claim if result.stretch.symptom is :too_few or result.suspects.any(it => it.cause is :cut_off) {
    every suspect in result.suspects { suspect.repair is none }
  }

  row = @row_at(record) else panic("the record is in no finding")
  diagnose(@sheet, @layout, row, first_suspect: first_suspect)
}

pub fn Study.has_header_in(self, stretch: Stretch) -> Bool {
  @layout.header is some(header) and stretch.has(@sheet.record_index(header.start))
}

// The numbers of the first and the last physical line of a stretch.
pub fn Study.lines_of(self, stretch: Stretch) -> (Int, Int) {
  (start, end) = (@sheet.records[stretch.first].start, @sheet.records[stretch.last].end)
  (@sheet.line_number(start), @sheet.line_number(end - 1))
}

// How many lines a stretch's first record takes in below the blame, if a runaway quote is the
// reason.
pub fn Study.lines_swallowed(self, stretch: Stretch, blame: Place) -> Int {
  runs_on = stretch.symptom is :swallowed_rows or @sheet.fields(stretch.first).any(field => {
    field.is_misquoted() and @sheet.line_number(field.end) > blame.line
  })

  if runs_on {
    @lines_of(Stretch { ..stretch, last: stretch.first }).1 - blame.line
  } else {
    0
  }
}

// Where a strict importer would first notice a broken quote, which may be long after it opened.
pub fn Study.noticed_at(self, stretch: Stretch) -> Place? {
  field = try @sheet.fields(stretch.first).first_where(it => it.is_misquoted())
  @sheet.place(if field.quoting is :closed_early(at) { at } else { field.next - 1 })
}
