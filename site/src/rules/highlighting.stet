// Cuts a physical line into the pieces that the page colors.
import ./encoding { character_start, decode }
import ./lines { next_line, text_end }
import ./sheet { Sheet }

// A `runaway` is in a field whose quotes are broken, and a `line_break` is shown only where it's
// inside a field or to blame. A `gap` is where something is missing.
pub type Role = value(column: Size) | runaway | separator | line_break | gap | ellipsis

pub data Piece { text: Text, role: Role, is_blamed: Bool = false }

// The character at `offset`, or the space just before it.
pub data Blame { offset: Size, is_gap: Bool = false }

// A line longer than `most_bytes` is cut down to the part around the blame, or else to its start.
pub fn highlight(sheet: Sheet, line: Size, blame: Blame?, most_bytes: Size) -> List<Piece> {
  start = sheet.line_starts[line]
  end = text_end(sheet.bytes, start)
  blamed = if blame is some(it) and start <= it.offset <= end { blame } else { none }

  center = blamed?.offset else start
  left = max(start, min(center - most_bytes / 2, end - most_bytes))
  from = character_start(sheet.bytes, left)
  to = character_start(sheet.bytes, min(end, left + most_bytes))
  var cutter = Cutter { bytes: sheet.bytes, from, to, blame: blamed }
  if from > start { cutter.pieces.push(Piece { text: "…", role: :ellipsis }) }

  record = sheet.record_index(start)
  for column, field in sheet.fields(record) {
    if field.start >= to { break }
    cutter.add(field.start, field.end, if field.is_misquoted() { :runaway } else { :value(column) })
    if not field.is_last { cutter.add(field.end, field.next, :separator) }
  }

  if to < end {
    cutter.pieces.push(Piece { text: "…", role: :ellipsis })
  } else if blamed == Blame { offset: end, is_gap: true } {
    cutter.pieces.push(gap())
  } else if blamed?.offset == end or next_line(sheet.bytes, end) < sheet.records[record].end {
    cutter.pieces.push(Piece { text: "↵", role: :line_break, is_blamed: blamed?.offset == end })
  }

  cutter.pieces
}

fn gap() -> Piece { Piece { text: "", role: :gap, is_blamed: true } }

type Cutter { bytes: [u8], from: Size, to: Size, blame: Blame?, pieces: List<Piece> = [] }

fn Cutter.add(edit self, start: Size, end: Size, role: Role) {
  if @blame is some(blame) and start <= blame.offset < min(end, @to) {
    at = blame.offset
    after = if blame.is_gap { at } else { at + (@bytes.decode_char(at)?.1 else 1) }
    @add_text(start, at, role, false)
    if blame.is_gap { @pieces.push(gap()) }
    @add_text(at, after, role, true)
    @add_text(after, end, role, false)
  } else {
    @add_text(start, end, role, false)
  }
}

fn Cutter.add_text(edit self, start: Size, end: Size, role: Role, is_blamed: Bool) {
  (first, last) = (max(start, @from), min(end, @to))
  if first < last {
    @pieces.push(Piece { text: decode(@bytes[first..last]), role, is_blamed })
  }
}
