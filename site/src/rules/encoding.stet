// Turns a file into bytes that the scanner can read, and back again without changing any of it.

// A `plain` file is UTF-8, or has one byte for each character. The others begin with a byte order
// mark.
pub table Encoding | mark: [u8] {
  plain            | []
  utf8_marked      | [0xEF, 0xBB, 0xBF]
  utf16_little     | [0xFF, 0xFE]
  utf16_big        | [0xFE, 0xFF]
}

// A mark that comes later in a file, as it is once that's unpacked from UTF-8 or UTF-16.
pub const byte_order_mark: [u8] = [0xEF, 0xBB, 0xBF]

pub type Refusal = empty | workbook | not_text

// What Windows-1252 has from 0x80 to 0x9F. The rest of it is Latin-1.
const windows_extras = "€�‚ƒ„…†‡ˆ‰Š‹Œ�Ž��‘’“”•–—˜™š›œ�žŸ".char_list()

pub fn unpack(raw: [u8]) -> (Encoding, List<u8>) fails Refusal {
  if raw.starts_with(['P', 'K', 3, 4]) or raw.starts_with([0xD0, 0xCF, 0x11, 0xE0]) {
    fail :workbook
  }

  encoding = Encoding.all.last_where(it => raw.starts_with(it.mark)) else :plain
  body = raw[encoding.mark.size..]
  bytes = match encoding {
    :plain | :utf8_marked => body.list()
    :utf16_little => from_utf16(body, at => body.load_le16(at))
    :utf16_big => from_utf16(body, at => body.load_be16(at))
  }

  if bytes.has(0) or pack(encoding, bytes) != raw { fail :not_text }
  if bytes.trim().is_empty() { fail :empty }
  (encoding, bytes)
}

fn from_utf16(body: [u8], unit_at: fn(Int) -> u16) -> List<u8> {
  Text.from_utf16(List.filled_by(body.size / 2, i => unit_at(i * 2))).into_bytes()
}

pub fn pack(encoding: Encoding, bytes: [u8]) -> List<u8> {
  var raw = encoding.mark.list()
  match encoding {
    :plain | :utf8_marked => raw.extend(bytes)
    :utf16_little => for unit in bytes.utf8_lossy().to_utf16() { raw.put_le16(unit) }
    :utf16_big => for unit in bytes.utf8_lossy().to_utf16() { raw.put_be16(unit) }
  }

  raw
}

// Part of a file, as text to show. What isn't UTF-8 is taken for Windows-1252, as Excel writes.
pub fn decode(bytes: [u8]) -> Text {
  if bytes.utf8() is some(text) { return text }
  Text.from_chars(bytes.map(byte => if byte is 0x80..=0x9F {
    windows_extras[byte - 0x80]
  } else {
    Char(byte)
  }))
}

// Moves back to the start of a UTF-8 character, so that a cut there leaves each side readable.
pub fn character_start(bytes: [u8], at: Size) -> Size {
  for back in 1..=min(at, 3) {
    if bytes.decode_char(at - back) is some((_, size)) and size > back { return at - back }
  }

  at
}
