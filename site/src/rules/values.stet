// What a field holds, and what type of value that is.
import ./dialect { Dialect, Separator }
import ./encoding { decode }
import ./machine { State, step, symbol_at }
import ./scanner { Field }

const digits = ascii_set("0123456789")
const signs = ascii_set("+-$")
const clock_characters = ascii_set("0123456789:.+- ZAPMapmUTC")
const empty_words: List<Text> = ["na", "n/a", "null", "nan", "-", `\N`]
const flag_words: List<Text> = ["true", "false", "yes", "no"]

pub table Kind | label: Str {
  empty        | "empty"
  text         | "text"
  number       | "number"
  date         | "date"
  time         | "time"
  flag         | "yes/no"
  email        | "email"
}

// A field's bytes without the quotes around them. Its escapes are left in.
pub fn content(bytes: [u8], field: Field) -> [u8] {
  if field.quoting is :quoted {
    bytes[field.start + 1..field.end - 1]
  } else {
    bytes[field.start..field.end]
  }
}

// The value that an importer would store for a field that's written as `raw`.
pub fn value_of(raw: [u8], dialect: Dialect) -> Text {
  var value = List<u8>(), state = State.between
  for at, byte in raw {
    symbol = symbol_at(raw, dialect, at)
    after = step(state, symbol)
    opens = state is :between and after is :quoted
    escapes = symbol is :backslash and after is :bare_escape | :quoted_escape
    if not opens and not escapes and after is not :closed { value.push(byte) }
    state = after
  }

  decode(value)
}

pub fn kind_of(cell: [u8]) -> Kind {
  value = cell.trim()
  if value.is_empty() { return :empty }
  if is_number(value) { return :number }
  if is_date(value) { return :date }
  if is_time(value) { return :time }
  if value.size <= 5 {
    if empty_words.any(word => value.equals_no_case_ascii(word)) { return :empty }
    if flag_words.any(word => value.equals_no_case_ascii(word)) { return :flag }
  }

  if is_email(value) { :email } else { :text }
}

// Takes a point or a comma for decimals, and either between groups of three digits.
fn is_number(value: [u8]) -> Bool {
  var start = if value[0] is '-' | '+' { 1 } else { 0 }
  if value.get(start) == '$' or value.get(start) == '.' { start += 1 }

  var end = value.skip(start, digits), groups = 1
  while start < end and (value.get(end) == '.' or value.get(end) == ',') {
    if groups > 1 and end - start != 3 { return false }
    start = end + 1
    end = value.skip(start, digits)
    groups += 1
  }

  start < end and (end == value.size or is_number_suffix(value[end..]))
}

fn is_number_suffix(suffix: [u8]) -> Bool {
  match suffix {
    ['%'] => true
    ['e' | 'E', ..] => suffix[1..].utf8()?.to_int() is not none
    else => false
  }
}

// Whether it's a number such as 1,200 or -$12,000.50, whose commas all part its thousands.
pub fn has_thousands(cell: [u8]) -> Bool {
  value = cell.trim()
  start = value.skip(0, signs)
  var end = value.skip(start, digits)
  if not (1 <= end - start <= 3 and value[start] != '0' and value.get(end) == ',') { return false }

  while value.get(end) == ',' and value.skip(end + 1, digits) == end + 4 { end += 4 }
  not value[end..].has(',') and is_number(value)
}

// Three numbers with the same mark between them, in any order, and perhaps a time.
fn is_date(value: [u8]) -> Bool {
  first = value.skip(0, digits)
  mark = value.get(first) else return false
  if not (1 <= first <= 4 and mark is '-' | '/' | '.') { return false }

  second = value.skip(first + 1, digits)
  if not (2 <= second - first <= 3 and value.get(second) == mark) { return false }

  third = value.skip(second + 1, digits)
  if not (2 <= third - second <= 5) { return false }
  third == value.size or (value[third] is ' ' | 'T' and is_time(value[third + 1..]))
}

fn is_time(value: [u8]) -> Bool {
  colon = value.skip(0, digits)
  1 <= colon <= 2
    and value.get(colon) == ':'
    and value.skip(colon + 1, digits) == colon + 3
    and value.skip(colon, clock_characters) == value.size
}

fn is_email(value: [u8]) -> Bool {
  at = value.find('@') else return false
  at > 0
    and value[at..].has('.')
    and not value.any(byte => byte is ' ' | ',' | ';' | '|' | '\t' | '"')
}

// Whether unquoted text looks as if it was split by the wrong dialect, because it still has its
// quotes or another separator. A comma or a semicolon before a space is just prose.
pub fn is_jumbled(text: [u8]) -> Bool {
  if text is ['\'', .., '\''] { return true }
  for at, byte in text {
    if byte is '\t' | '|' or (byte is ',' | ';' and text.get(at + 1) != ' ') { return true }
  }

  false
}
