// Writes a value inside quotes, so that it reads back as it was.
import ./dialect { Separator, Style }

// The value of an unquoted field, or of what follows a quote that closes a field early.
pub spec fn bare_text(text: [u8], style: Style) -> [u8] {
  first = text.first() else return []
  if not (style.has_backslash and first == '\\') { return [first] + bare_text(text[1..], style) }
  if text.size == 1 { [] } else { [text[1]] + bare_text(text[2..], style) }
}

spec fn starts_with_escape(text: [u8], style: Style) -> Bool {
  text.size >= 2
    and if style.has_backslash {
      text[0] == '\\'
    } else {
      style.quote == text[0] and style.quote == text[1]
    }
}

spec fn needs_escape(byte: u8, style: Style) -> Bool {
  style.quote == byte or (style.has_backslash and byte == '\\')
}

// The value of what's between a field's quotes. It's cut short by a mark that isn't escaped.
pub spec fn quoted_text(text: [u8], style: Style) -> [u8] {
  if starts_with_escape(text, style) { return [text[1]] + quoted_text(text[2..], style) }
  if text.is_empty() or needs_escape(text[0], style) { return [] }
  [text[0]] + quoted_text(text[1..], style)
}

// Whether `field` is in quotes, and holds just what `text` did without them.
pub spec fn is_in_quotes(field: [u8], text: [u8], style: Style) -> Bool {
  field.size >= 2
    and style.quote == field[0]
    and style.quote == field[field.size - 1]
    and quoted_text(field[1..field.size - 1], style) == bare_text(text, style)
}

pub spec fn has_same_separators(a: [u8], b: [u8]) -> Bool {
  every separator: Separator { a.count_of(separator.byte) == b.count_of(separator.byte) }
}

// Writes the text of unquoted fields as one quoted field. It's none if the style has no quotes.
pub fn in_quotes(text: [u8], style: Style) -> List<u8>? {
  claim (result is none) == (style.quote is none)
  claim if result is some(field) {
    is_in_quotes(field, text, style) and has_same_separators(field, text)
  }

  quote = try style.quote
  concat([[quote], escape_quotes(text, style), [quote]])
}

// Rewrites text that's read as unquoted, so that it has the same value inside quotes.
pub fn escape_quotes(text: [u8], style: Style) -> List<u8> {
  claim quoted_text(result, style) == bare_text(text, style) and has_same_separators(result, text)

  quote = style.quote else panic("the style has no quotes")
  var inside = List<u8>(), at: Size = 0
  while at < text.size {
    invariant at == text.size or (at < text.size and is_complete(inside, style))
    invariant quoted_text(inside, style) + bare_text(text[at..], style) == bare_text(text, style)
    invariant has_same_separators(inside, text[..at])

    spec before = inside
    next = min(at + (if style.has_backslash and text[at] == '\\' { 2 } else { 1 }), text.size)
    if text[at] == quote {
      inside.push(if style.has_backslash { '\\' } else { quote })
    }

    inside.extend(text[at..next])
    proof reads_on(before, inside[before.size..], style)
    at = next
  }

  inside
}

// Whether text is read to its end, with no escape left hanging.
spec fn is_complete(text: [u8], style: Style) -> Bool {
  if starts_with_escape(text, style) { return is_complete(text[2..], style) }
  text.is_empty() or (not needs_escape(text[0], style) and is_complete(text[1..], style))
}

proof fn reads_on(done: [u8], more: [u8], style: Style) {
  require is_complete(done, style)
  claim quoted_text(done + more, style) == quoted_text(done, style) + quoted_text(more, style)
  claim is_complete(done + more, style) == is_complete(more, style)

  if not done.is_empty() {
    reads_on(done[if starts_with_escape(done, style) { 2 } else { 1 }..], more, style)
  }
}
