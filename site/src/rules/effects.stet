// Finds the dialects that a file can't tell apart. The files in alike/ prove that it really can't.
import ./dialect { Dialect }
import ./scanner { are_alike, may_start_field }

// The parts of a dialect that come into play in a file. Most files use few of them, so most of the
// dialects needn't be weighed separately.
pub data Effect { separator: u8?, quote: u8?, has_backslash: Bool }

// Whether two dialects differ only in things that the file doesn't have.
pub fn read_alike(bytes: [u8], a: Dialect, b: Dialect) -> Bool {
  claim if result { are_alike(bytes, a, b) }

  prove every at in 1..bytes.size { appears_at(bytes, [bytes[at - 1], bytes[at]], at - 1) }

  effect_on(bytes, a) == effect_on(bytes, b)
}

pub fn effect_on(bytes: [u8], dialect: Dialect) -> Effect {
  separator = dialect.separator.byte
  var effect = Effect {
    separator: if bytes.has(separator) { separator } else { none },
    quote: none,
    has_backslash: dialect.style.has_backslash and bytes.has('\\'),
  }

  if dialect.style.quote is some(quote) and may_open_field(bytes, separator, quote) {
    effect.quote = quote
    if dialect.style.has_backslash and bytes.contains([quote, quote]) {
      effect.has_backslash = true
    }
  }

  effect
}

fn may_open_field(bytes: [u8], separator: u8, quote: u8) -> Bool {
  claim result
    == any start, byte in bytes { byte == quote and may_start_field(bytes, separator, start) }

  var at = bytes.find_or_end(quote)
  while at < bytes.size {
    if at == 0 or bytes[at - 1] == separator or bytes[at - 1] is '\n' | '\r' { return true }
    at += 1 + bytes[at + 1..].find_or_end(quote)
  }

  false
}
