// The state machine that says what each byte of a file means. It's as forgiving as a spreadsheet
// or Python's csv module, so that a damaged file can be followed to its end.
import ./dialect { Dialect }
import ./lines { ends_line }

// `half_break` is the CR of a CR LF. A quote is a `doubling_quote` if two of them stand for one.
pub type Symbol = separator | line_break | half_break | quote | doubling_quote | backslash | other

pub type State = between | bare | bare_escape | quoted | quoted_escape | closed

pub fn symbol_at(bytes: [u8], dialect: Dialect, at: Size) -> Symbol {
  require at < bytes.size

  byte = bytes[at]
  if byte == dialect.separator.byte { return :separator }
  if byte is '\n' | '\r' {
    return if ends_line(bytes, at) { :line_break } else { :half_break }
  }

  if byte == '\\' and dialect.style.has_backslash { return :backslash }
  if dialect.style.quote != byte { return :other }
  if dialect.style.has_backslash { :quote } else { :doubling_quote }
}

pub table step(state: State, symbol: Symbol) -> State {
  :between       | :half_break               => :bare
  _              | :half_break               => state
  :bare_escape   | _                         => :bare
  :quoted_escape | _                         => :quoted
  :quoted        | :backslash                => :quoted_escape
  :quoted        | :quote or :doubling_quote => :closed
  :quoted        | _                         => :quoted
  _              | :separator or :line_break => :between
  :between       | :quote or :doubling_quote => :quoted
  :closed        | :doubling_quote           => :quoted
  _              | :backslash                => :bare_escape
  _              | _                         => :bare
}

// The state once the first `count` bytes have been read.
pub spec fn state_after(bytes: [u8], dialect: Dialect, count: Int) -> State {
  if not (0 < count <= bytes.size) { return :between }
  step(state_after(bytes, dialect, count - 1), symbol_at(bytes, dialect, count - 1))
}

// Whether the byte at `at` is a separator or a line break that's neither quoted nor escaped.
pub spec fn ends_field(bytes: [u8], dialect: Dialect, at: Int) -> Bool {
  0 <= at < bytes.size and state_after(bytes, dialect, at + 1) is :between
}

pub spec fn ends_record(bytes: [u8], dialect: Dialect, at: Int) -> Bool {
  ends_field(bytes, dialect, at) and ends_line(bytes, at)
}

pub spec fn starts_record(bytes: [u8], dialect: Dialect, at: Int) -> Bool {
  at == 0 or ends_record(bytes, dialect, at - 1)
}

// From the start of a field, the rest of a file reads as it would on its own.
pub proof fn reads_on_alike(bytes: [u8], dialect: Dialect, start: Size) {
  require start <= bytes.size and state_after(bytes, dialect, start) is :between
  claim every at in 0..=bytes.size - start {
    state_after(bytes[start..], dialect, at) == state_after(bytes, dialect, start + at)
  }
}

spec fn separators_before(bytes: [u8], dialect: Dialect, end: Int) -> Int {
  if end <= 0 { return 0 }
  separates = ends_field(bytes, dialect, end - 1) and bytes[end - 1] == dialect.separator.byte
  separators_before(bytes, dialect, end - 1) + (if separates { 1 } else { 0 })
}

// How many separators from `start` up to `end` are neither quoted nor escaped.
pub spec fn separators_in(bytes: [u8], dialect: Dialect, start: Int, end: Int) -> Int {
  separators_before(bytes, dialect, end) - separators_before(bytes, dialect, start)
}
