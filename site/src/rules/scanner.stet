// Splits bytes into fields and records.
import ./dialect { Dialect }
import ./machine {
  State, ends_field, ends_record, separators_in, starts_record, state_after, step, symbol_at,
}

part alike/fields

// How a field uses quotes. A `loose` quote is an unescaped double quote in a field that isn't
// quoted, and a field that's `closed_early` has more text after its closing quote.
pub type Quoting = bare | quoted | loose(at: Size) | closed_early(at: Size) | unclosed

// A field's text is from `start` up to `end`, with its quotes. `next` is past the separator or the
// line break that follows it.
pub data Field { start: Size, end: Size, next: Size, quoting: Quoting, is_last: Bool }

pub fn Field.is_misquoted(self) -> Bool { @quoting is :closed_early(_) | :unclosed }

pub fn Field.opens_quote(self) -> Bool { @quoting is :quoted or @is_misquoted() }

// Whether a field stops at the first place that it can, and is last unless that's a separator.
spec fn is_field(bytes: [u8], dialect: Dialect, field: Field) -> Bool {
  stop = field.next - 1
  (every at in field.start..stop { not ends_field(bytes, dialect, at) })
    and separators_in(bytes, dialect, field.start, field.next)
      == (if field.is_last { 0 } else { 1 })
    and if field.is_last {
      field.next == bytes.size or ends_record(bytes, dialect, stop)
    } else {
      ends_field(bytes, dialect, stop) and not ends_record(bytes, dialect, stop)
    }
}

// Whether all that follows a field's text is one separator, a line break or the end of the file.
pub spec fn is_delimited(bytes: [u8], dialect: Dialect, field: Field) -> Bool {
  field.start <= field.end <= field.next <= bytes.size
    and if field.is_last {
      (field.end < field.next or field.end == bytes.size)
        and every at in field.end..field.next { bytes[at] is '\r' | '\n' }
    } else {
      field.next == field.end + 1 and bytes[field.end] == dialect.separator.byte
    }
}

// Whether a field really has the quote that its `quoting` speaks of.
pub spec fn has_its_quote(bytes: [u8], dialect: Dialect, field: Field) -> Bool {
  opens = field.start < field.end <= bytes.size and dialect.style.quote == bytes[field.start]
  match field.quoting {
    :bare => true
    :loose(at) => field.start <= at < field.end and bytes.get(at) == '"'
    :closed_early(at) => opens and field.start < at < field.end
    :quoted | :unclosed => opens
  }
}

// Whether the fields follow one another from `start` up to `end`, with nothing left out.
pub spec fn fill(fields: [Field], bytes: [u8], dialect: Dialect, start: Int, end: Int) -> Bool {
  fields.first()?.start == start
    and fields.last()?.next == end
    and (every i in 1..fields.size { fields[i].start == fields[i - 1].next })
    and every i, field in fields {
      start <= field.start
        and field.next <= end
        and field.end <= fields[fields.size - 1].end
        and field.is_last == (i == fields.size - 1)
        and is_delimited(bytes, dialect, field)
        and has_its_quote(bytes, dialect, field)
    }
}

// Whether the bytes from `start` up to `end` are just one record.
pub spec fn is_record(bytes: [u8], dialect: Dialect, start: Int, end: Int) -> Bool {
  (every at in start..end - 1 { not ends_record(bytes, dialect, at) })
    and (end == bytes.size or ends_record(bytes, dialect, end - 1))
}

fn read_field(bytes: [u8], dialect: Dialect, start: Size) -> Field {
  require start <= bytes.size
  claim result.start == start <= result.end <= result.next <= bytes.size
  claim start < result.next or (start == bytes.size and result.is_last)
  claim if state_after(bytes, dialect, start) is :between { is_field(bytes, dialect, result) }
  claim is_delimited(bytes, dialect, result) and has_its_quote(bytes, dialect, result)

  var state = State.between, flaw: Quoting? = none, end = start
  for at in start..bytes.size {
    invariant if state_after(bytes, dialect, start) is :between {
      state == state_after(bytes, dialect, at)
        and separators_in(bytes, dialect, start, at) == 0
        and every earlier in start..at { not ends_field(bytes, dialect, earlier) }
    }

    invariant end == at or (end == at - 1 and bytes[end] == '\r' and bytes.get(at) == '\n')
    invariant (state is :between) == (at == start)
    invariant if state is :quoted | :quoted_escape | :closed {
      start < end and dialect.style.quote == bytes[start]
    }

    invariant if state is :closed { start + 1 < at }
    invariant if flaw is some(quoting) {
      has_its_quote(bytes, dialect, Field { start, end, next: end, quoting, is_last: true })
    }

    symbol = symbol_at(bytes, dialect, at)
    after = step(state, symbol)
    if after is :between {
      quoting = quoting_at_end(state, flaw)
      return Field { start, end, next: at + 1, quoting, is_last: symbol is :line_break }
    }

    if after is :bare | :bare_escape and flaw is none {
      if bytes[at] == '"' and state is not :bare_escape { flaw = :loose(at) }
      if state is :closed { flaw = :closed_early(at - 1) }
    }

    if symbol is not :half_break { end = at + 1 }
    state = after
  }

  Field { start, end, next: bytes.size, quoting: quoting_at_end(state, flaw), is_last: true }
}

fn quoting_at_end(state: State, flaw: Quoting?) -> Quoting {
  match state {
    :quoted | :quoted_escape => :unclosed
    :closed => :quoted
    :between | :bare | :bare_escape => flaw else :bare
  }
}

// The fields of the record that begins at `start`. The last one's `next` is where it ends.
pub fn read_fields(bytes: [u8], dialect: Dialect, start: Size) -> List<Field> {
  require start <= bytes.size
  claim not result.is_empty() and result[0].start == start
  spec end = result[result.size - 1].next
  claim end <= bytes.size and (start < end or start == bytes.size)
  claim fill(result, bytes, dialect, start, end)
  claim if state_after(bytes, dialect, start) is :between {
    is_record(bytes, dialect, start, end)
      and result.size == separators_in(bytes, dialect, start, end) + 1
  }

  var fields = List<Field>(), at = start
  loop {
    invariant start <= at <= bytes.size and (fields.first()?.start else at) == start
    invariant if state_after(bytes, dialect, start) is :between {
      state_after(bytes, dialect, at) is :between
        and fields.size == separators_in(bytes, dialect, start, at)
        and every earlier in start..at { not ends_record(bytes, dialect, earlier) }
    }

    invariant (fields.last()?.next else start) == at

    field = read_field(bytes, dialect, at)
    fields.push(field)
    if field.is_last { return fields }
    at = field.next
  }
}

// The worst that can be said of a record's quotes.
pub type Quotes = sound | loose | broken

// A record is from `start` up to `end`, with its line break. A blank line is one empty field.
pub data Record { start: Size, end: Size, field_count: Size, quotes: Quotes, is_blank: Bool }

pub fn record_of(fields: [Field]) -> Record {
  require not fields.is_empty()
  claim (result.quotes is :sound) == every field in fields { field.quoting is :bare | :quoted }
  claim (result.quotes is :broken)
    == any field in fields { field.quoting is :closed_early(_) | :unclosed }

  (first, last) = (fields[0], fields[fields.size - 1])
  Record {
    start: first.start,
    end: last.next,
    field_count: fields.size,
    quotes: worst_quotes(fields),
    is_blank: first.start == last.end,
  }
}

fn worst_quotes(fields: [Field]) -> Quotes {
  if fields.any(field => field.is_misquoted()) { return :broken }
  if fields.any(field => field.quoting is :loose(_)) { :loose } else { :sound }
}

// Whether the records follow one another from the first byte up to `end`, with nothing left out.
pub spec fn cover(records: [Record], end: Int) -> Bool {
  (records.first()?.start else 0) == 0
    and (records.last()?.end else 0) == end
    and (every record in records { record.start < record.end <= end })
    and every i in 1..records.size { records[i].start == records[i - 1].end }
}

// A record has one more field than it has separators, so a short one is never padded.
pub spec fn is_read_right(bytes: [u8], dialect: Dialect, record: Record) -> Bool {
  starts_record(bytes, dialect, record.start)
    and is_record(bytes, dialect, record.start, record.end)
    and record.field_count == separators_in(bytes, dialect, record.start, record.end) + 1
    and read_fields(bytes, dialect, record.start) returns _
    and record == record_of(read_fields(bytes, dialect, record.start))
}

pub fn read_records(bytes: [u8], dialect: Dialect) -> List<Record> {
  claim cover(result, bytes.size)
  claim every record in result { is_read_right(bytes, dialect, record) }

  var records = List<Record>(), at: Size = 0
  while at < bytes.size {
    record = record_of(read_fields(bytes, dialect, at))
    records.push(record)
    at = record.end
  }

  records
}
