// Goes through a file's rows to gather evidence. After a quote that goes wrong, it starts again on
// the next line. Otherwise a runaway quote would hide all the rows that it swallows, good and bad.
import ./dialect { Dialect }
import ./lines { next_line }
import ./machine { State, step, symbol_at }
import ./scanner { Field, are_alike, may_be_in, may_start_field, read_fields }

part alike/rows

// The next row starts `at`. That's behind `read_to` if it's a line that a broken record swallowed.
pub data Position { at: Size = 0, read_to: Size = 0 }

// `fields` is none if they can't be counted.
pub data Row { fields: List<Field>?, next: Position }

// Visits each row that has a count, and isn't blank.
pub fn survey(bytes: [u8], dialect: Dialect, visit: fn([Field])) {
  var position = Position {}
  while position.at < bytes.size {
    row = read_row(bytes, dialect, position)
    if row.fields is some(fields) and fields[fields.size - 1].end > position.at { visit(fields) }
    position = row.next
  }
}

pub fn read_row(bytes: [u8], dialect: Dialect, from: Position) -> Row {
  require from.at < bytes.size
  claim may_start_field(bytes, dialect.separator.byte, result.next.at)

  // Each swallowed line may run on to the end of the file, so they can't all be followed there.
  if from.at < from.read_to and overrunning_quote(bytes, dialect, from.at) is some(open) {
    return Row { fields: none, next: Position { ..from, at: next_line(bytes, open) } }
  }

  fields = read_fields(bytes, dialect, from.at)
  end = fields[fields.size - 1].next
  at = match fields.first_where(field => field.is_misquoted()) {
    some(misquoted) => next_line(bytes, misquoted.start)
    none => end
  }

  Row { fields, next: Position { at, read_to: max(from.read_to, end) } }
}

// Where a quote opens, if it closes early and its record goes on past the end of that line.
fn overrunning_quote(bytes: [u8], dialect: Dialect, start: Size) -> Size? {
  var state = State.between, open = start, is_broken = false
  for at in start..bytes.size {
    symbol = symbol_at(bytes, dialect, at)
    after = step(state, symbol)
    if symbol is :line_break and after is :between { return none }
    if symbol is :line_break and is_broken { return open }
    if state is :between and not is_broken { open = at }
    if state is :closed and after is :bare | :bare_escape { is_broken = true }
    state = after
  }

  none
}
