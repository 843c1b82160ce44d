// Splits bytes into fields and records.
import ./dialect { Dialect }
import ./machine { State, step, symbol_at }

// How a field uses quotes. A `loose` quote is in a field that didn't begin with one, and a field
// that's `closed_early` has more text after its closing quote.
pub type Quoting = bare | quoted | loose(at: Size) | closed_early(at: Size) | unclosed

// A field's text is from `start` up to `end`, with its quotes. `next` is past the separator or the
// line break that follows it.
pub data Field { start: Size, end: Size, next: Size, quoting: Quoting, is_last: Bool }

pub fn Field.is_misquoted(self) -> Bool { @quoting is :closed_early(_) | :unclosed }

pub fn Field.opens_quote(self) -> Bool { @quoting is :quoted or @is_misquoted() }

fn read_field(bytes: [u8], dialect: Dialect, start: Size) -> Field {
  require start <= bytes.size

  var state = State.between, flaw: Quoting? = none, end = start
  for at in start..bytes.size {
    symbol = symbol_at(bytes, dialect, at)
    after = step(state, symbol)
    if after is :between {
      quoting = quoting_at_end(state, flaw)
      return Field { start, end, next: at + 1, quoting, is_last: symbol is :line_break }
    }

    if after is :bare | :bare_escape and flaw is none {
      if state is :closed { flaw = :closed_early(at - 1) }
      if state is :bare and symbol is :quote | :doubling_quote { flaw = :loose(at) }
    }

    if symbol is not :half_break { end = at + 1 }
    state = after
  }

  Field { start, end, next: bytes.size, quoting: quoting_at_end(state, flaw), is_last: true }
}

fn quoting_at_end(state: State, flaw: Quoting?) -> Quoting {
  match state {
    :quoted | :quoted_escape => :unclosed
    :closed => :quoted
    :between | :bare | :bare_escape => flaw else :bare
  }
}

// The fields of the record that begins at `start`. The last one's `next` is where it ends.
pub fn read_fields(bytes: [u8], dialect: Dialect, start: Size) -> List<Field> {
  require start <= bytes.size

  var fields = List<Field>(), at = start
  loop {
    field = read_field(bytes, dialect, at)
    fields.push(field)
    if field.is_last { return fields }
    at = field.next
  }
}

// The worst that can be said of a record's quotes.
pub type Quotes = sound | loose | broken

// A record is from `start` up to `end`, with its line break. A blank line is one empty field.
pub data Record { start: Size, end: Size, field_count: Size, quotes: Quotes, is_blank: Bool }

pub fn record_of(fields: [Field]) -> Record {
  require not fields.is_empty()

  (first, last) = (fields[0], fields[fields.size - 1])
  Record {
    start: first.start,
    end: last.next,
    field_count: fields.size,
    quotes: worst_quotes(fields),
    is_blank: first.start == last.end,
  }
}

fn worst_quotes(fields: [Field]) -> Quotes {
  if fields.any(field => field.is_misquoted()) { return :broken }
  if fields.any(field => field.quoting is :loose(_)) { :loose } else { :sound }
}

pub fn read_records(bytes: [u8], dialect: Dialect) -> List<Record> {
  var records = List<Record>(), at: Size = 0
  while at < bytes.size {
    record = record_of(read_fields(bytes, dialect, at))
    records.push(record)
    at = record.end
  }

  records
}
