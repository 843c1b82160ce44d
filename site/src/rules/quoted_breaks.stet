// Proves that a line break inside a properly quoted field never starts a new record. "Properly
// quoted" is defined here from the bytes, so that it can't share a mistake with the state machine.
import ./dialect { Dialect, Style }
import ./machine { ends_field, starts_record, state_after }
import ./scanner { read_records }

// Whether every quote mark from `start` up to `end` is escaped, and no escape is left hanging.
spec fn is_escaped(bytes: [u8], style: Style, start: Int, end: Int) -> Bool {
  decreases end - start

  if not (0 <= start < end <= bytes.size) { return start == end }
  if style.has_backslash and bytes[start] == '\\' {
    return start + 2 <= end and is_escaped(bytes, style, start + 2, end)
  }

  if style.quote != bytes[start] { return is_escaped(bytes, style, start + 1, end) }
  not style.has_backslash
    and start + 2 <= end
    and style.quote == bytes[start + 1]
    and is_escaped(bytes, style, start + 2, end)
}

// Whether a field opens with the quote at `open`, and ends with its next unescaped one, at `close`.
pub spec fn is_properly_quoted(bytes: [u8], dialect: Dialect, open: Int, close: Int) -> Bool {
  0 <= open < close < bytes.size
    and (open == 0 or ends_field(bytes, dialect, open - 1))
    and dialect.style.quote == bytes[open]
    and dialect.style.quote == bytes[close]
    and is_escaped(bytes, dialect.style, open + 1, close)
    and may_end_field(bytes, dialect, close + 1)
}

pub fn may_end_field(bytes: [u8], dialect: Dialect, at: Int) -> Bool {
  byte = bytes.get(at) else return true
  byte == dialect.separator.byte or byte is '\r' | '\n'
}

// Whether cutting the file before the byte at `cut` would cut such a field in two.
pub spec fn cuts_a_value(bytes: [u8], dialect: Dialect, cut: Int) -> Bool {
  any open in 0..cut {
    any close in cut..bytes.size { is_properly_quoted(bytes, dialect, open, close) }
  }
}

// A field begins with a quote at `open`, and every quote after it is escaped until `close`.
pub proof fn no_record_starts_inside_quotes(
  bytes: [u8],
  dialect: Dialect,
  open: Size,
  close: Size,
) {
  require open < close < bytes.size
  require open == 0 or ends_field(bytes, dialect, open - 1)
  require dialect.style.quote == bytes[open] and is_escaped(bytes, dialect.style, open + 1, close)
  claim every record in read_records(bytes, dialect) { not (open < record.start <= close) }

  stays_quoted(bytes, dialect, open + 1, close)
}

proof fn stays_quoted(bytes: [u8], dialect: Dialect, start: Size, end: Size) {
  require start <= end <= bytes.size and is_escaped(bytes, dialect.style, start, end)

  // A backslash before a CR LF is still waiting when the LF comes.
  spec state = state_after(bytes, dialect, start)

  require state is :quoted or (state is :quoted_escape and bytes.get(start) == '\n')

  claim every at in start..end { not ends_field(bytes, dialect, at) }
  claim every at in start..=end { is_inside_quotes(bytes, dialect, at) }
  claim state_after(bytes, dialect, end) is :quoted or bytes.get(end) == '\n'

  decreases end - start

  if start < end {
    is_pair =
      dialect.style.quote == bytes[start] or (dialect.style.has_backslash and bytes[start] == '\\')
    stays_quoted(bytes, dialect, start + (if is_pair { 2 } else { 1 }), end)
  }
}

pub spec fn is_inside_quotes(bytes: [u8], dialect: Dialect, at: Int) -> Bool {
  state_after(bytes, dialect, at) is :quoted | :quoted_escape | :closed
}

// The same as `is_properly_quoted`, as the state machine sees it.
pub spec fn is_read_as_quoted(bytes: [u8], dialect: Dialect, open: Int, close: Int) -> Bool {
  0 <= open < close < bytes.size
    and state_after(bytes, dialect, open) is :between
    and (every at in open + 1..=close { is_inside_quotes(bytes, dialect, at) })
    and state_after(bytes, dialect, close + 1) is :closed
    and dialect.style.quote == bytes[close]
    and may_end_field(bytes, dialect, close + 1)
}

pub proof fn reads_quotes_right(bytes: [u8], dialect: Dialect) {
  claim every open in 0..bytes.size {
    every close in 0..bytes.size {
      is_properly_quoted(bytes, dialect, open, close)
        == is_read_as_quoted(bytes, dialect, open, close)
    }
  }

  prove every open in 0..bytes.size {
    every close in 0..bytes.size {
      is_properly_quoted(bytes, dialect, open, close)
        == is_read_as_quoted(bytes, dialect, open, close)
    }
  } by {
    if is_properly_quoted(bytes, dialect, open, close) {
      stays_quoted(bytes, dialect, open + 1, close)
    }

    if is_read_as_quoted(bytes, dialect, open, close) {
      was_escaped(bytes, dialect, open + 1, close)
    }
  }
}

proof fn was_escaped(bytes: [u8], dialect: Dialect, start: Size, close: Size) {
  spec state = state_after(bytes, dialect, start)

  require start <= close < bytes.size and dialect.style.quote == bytes[close]
  require state is :quoted or (state is :quoted_escape and bytes[start] == '\n')
  require state_after(bytes, dialect, close + 1) is :closed
  require every at in start..=close { is_inside_quotes(bytes, dialect, at) }

  claim is_escaped(bytes, dialect.style, start, close)

  decreases close - start

  if start < close {
    is_pair =
      dialect.style.quote == bytes[start] or (dialect.style.has_backslash and bytes[start] == '\\')
    was_escaped(bytes, dialect, start + (if is_pair { 2 } else { 1 }), close)
  }
}

pub proof fn no_cut_at_record_start(bytes: [u8], dialect: Dialect, start: Size) {
  require starts_record(bytes, dialect, start)
  claim not cuts_a_value(bytes, dialect, start)

  reads_quotes_right(bytes, dialect)
}
