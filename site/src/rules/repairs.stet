// Changes to a file's bytes.
import ./dialect { Dialect, Style }

// Puts `text` in place of the bytes from `start` up to `end`.
pub data Repair { start: Size, end: Size, text: List<u8> = [] } where start <= end

pub fn Repair.apply(self, bytes: [u8]) -> List<u8> {
  require @end <= bytes.size
  claim result == bytes[..@start] + @text + bytes[@end..]

  var repaired = bytes[..@start].list()
  repaired.extend(@text)
  repaired.extend(bytes[@end..])
  repaired
}

// The repair that takes this one back, given the bytes from before it's applied.
pub fn Repair.inverse(self, bytes: [u8]) -> Repair {
  require @end <= bytes.size
  spec repaired = bytes[..@start] + @text + bytes[@end..]
  claim repaired[..result.start] + result.text + repaired[result.end..] == bytes

  Repair { start: @start, end: @start + @text.size, text: bytes[@start..@end] }
}

// Writes the text of unquoted fields as one quoted field. It's none if the style has no quotes.
pub fn in_quotes(text: [u8], style: Style) -> List<u8>? {
  quote = try style.quote
  var inside = List<u8>(), is_escaped = false
  for byte in text {
    if byte == quote and not is_escaped {
      inside.push(if style.has_backslash { '\\' } else { quote })
    }

    inside.push(byte)
    is_escaped = style.has_backslash and byte == '\\' and not is_escaped
  }

  concat([[quote], inside, [quote]])
}

// Escapes every quote as the style does, whether it was escaped in that way, the other or neither.
// Where the text could be read either way, the style's own escapes are believed.
pub fn escape_quotes(text: [u8], quote: u8, style: Style) -> List<u8> {
  var escaped = List<u8>(), at: Size = 0
  while at < text.size {
    (byte, is_before_quote) = (text[at], text.get(at + 1) == quote)
    if style.has_backslash and byte == '\\' {
      escaped.extend([byte, text.get(at + 1) else byte])
      at = min(at + 2, text.size)
    } else if byte == quote or (byte == '\\' and is_before_quote and text.get(at + 2) != quote) {
      escaped.extend([if style.has_backslash { '\\' } else { quote }, quote])
      at += if is_before_quote { 2 } else { 1 }
    } else {
      escaped.push(byte)
      at += 1
    }
  }

  escaped
}
