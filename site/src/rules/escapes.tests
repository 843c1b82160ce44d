import ./dialect { Dialect }
import ./scanner { Piece, read_fields }
import ./values { value_of }

// What the scanner makes of a field that should be well formed.
fn read_back(field: [u8], style: Style) -> Text {
  expect read_fields(field, Dialect { style }, 0).map(it => (it.quoting, it.end))
    == [(:quoted, field.size)]
  value_of(field, Dialect { style })
}

fn with_backslashes_escaped(value: Str, style: Style) -> Text {
  value.replace(`\`, if style.has_backslash { `\\` } else { `\` })
}

test "the scanner reads back a value that's been put in quotes" (
  pieces: List<Piece>,
  style: Style,
) {
  value = pieces.map(piece => "{piece.text}").join("")
  field = in_quotes(with_backslashes_escaped(value, style), style) else return
  expect read_back(field, style) == value
}

test "and one whose quotes were escaped in either way" (
  pieces: List<Piece>,
  style: Style,
  by_backslash: Bool,
) {
  quote = "{Char(style.quote else return)}"
  value = pieces.map(piece => "{piece.text}").join("")
  escape = if by_backslash { "\\{quote}" } else { quote + quote }
  written = with_backslashes_escaped(value, style).replace(quote, escape)
  expect read_back(concat([quote, escape_quotes(written, style), quote]), style) == value
}
