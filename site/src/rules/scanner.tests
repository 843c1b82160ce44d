import ../testing/generators { Piece, spell }
import ./dialect { Separator, Style }

fn split(text: Str, dialect: Dialect = Dialect {}) -> List<List<Text>> {
  read_records(text, dialect).map(record => {
    read_fields(text, dialect, record.start)
      .map(field => text.bytes[field.start..field.end].utf8_lossy())
  })
}

fn quotings(text: Str, style: Style = :double) -> List<Quoting> {
  read_fields(text, Dialect { style }, 0).map(field => field.quoting)
}

test "every kind of line break ends a record, and the last is optional" {
  expect split("a,b\nc,d\r\ne,\r\nf\rg") == [["a", "b"], ["c", "d"], ["e", ""], ["f"], ["g"]]
  expect split("a,") == [["a", ""]]
  expect split("").is_empty()
}

test "a short row and a blank line keep the fields that they have" {
  expect split("a,b,c\n1\n\n") == [["a", "b", "c"], ["1"], [""]]
  expect read_records("a\n\r\n,\n", Dialect {}).map(it => it.is_blank) == [false, true, false]
}

test "each misuse of quotes is found at its byte" {
  expect quotings(`a,"b""c",12" pipe,"x"y,"z`)
    == [:bare, :quoted, :loose(11), :closed_early(20), :unclosed]
  expect quotings("\"a\"\r\n") == [:quoted]
}

test "the escape style decides where a quoted field ends" {
  expect quotings(`"a\"b"`, style: :double_backslash) == [:quoted]
  expect quotings(`"a\"b"`) == [:closed_early(3)]
  expect quotings(`"a""b"`, style: :double_backslash) == [:closed_early(2)]
  expect split(`a\,b,c`, dialect: Dialect { style: :unquoted_backslash }) == [[`a\,b`, "c"]]
}

test "a quote that's escaped isn't loose" {
  expect quotings(`12\" pipe`, style: each(Style.double_backslash, :unquoted_backslash)) == [:bare]
}

test "properly quoted fields read back whole" (
  rows: List<(List<Piece>, List<Piece>)>,
  dialect: Dialect,
) {
  quote = "{Char(dialect.style.quote else return)}"
  written = rows.map(((left, right)) => [left, right].map(pieces => {
    value = spell(pieces)
    inside = if dialect.style.has_backslash {
      value.replace(`\`, `\\`).replace(quote, "\\{quote}")
    } else {
      value.replace(quote, quote + quote)
    }

    "{quote}{inside}{quote}"
  }))

  text = written.map(row => row.join("{Char(dialect.separator.byte)}")).join("\r\n")
  expect split(text, dialect: dialect) == written
}
