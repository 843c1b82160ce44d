import ../testing/generators { Piece, spell }
import ./dialect { Dialect }
import ./scanner { read_fields }
import ./values { value_of }

// What the scanner makes of a field that should be well formed.
fn read_back(field: [u8], style: Style) -> Text {
  expect read_fields(field, Dialect { style }, 0).map(it => (it.quoting, it.end))
    == [(:quoted, field.size)]
  value_of(field, Dialect { style })
}

fn with_backslashes_escaped(value: Str, style: Style) -> Text {
  value.replace(`\`, if style.has_backslash { `\\` } else { `\` })
}

test "the scanner reads back a value that's been put in quotes" (
  pieces: List<Piece>,
  style: Style,
) {
  value = spell(pieces)
  field = in_quotes(with_backslashes_escaped(value, style), style) else return
  expect read_back(field, style) == value
}
