import ../testing/generators { Piece, spell }
import ./dialect { Style }
import ./scanner { Quotes }
import ./values { value_of }

fn locate(text: Str, offset: Size) -> (Int, Int, Int) {
  place = Sheet(text.bytes.list(), Dialect {}).place(offset)
  (place.record, place.line, place.character)
}

test "records and lines drift apart after a quoted line break" {
  text = "id,note\r\n1,\"a\r\nb\rc\"\r\né€,X"
  expect locate(text, 0) == (1, 1, 1)
  expect locate(text, 8) == (1, 1, 9)
  expect locate(text, 15) == (2, 3, 1)
  expect locate(text, text.size - 1) == (3, 5, 4)
  expect locate(text, text.size) == (3, 5, 5)
}

test "a final line break adds no line" {
  expect Sheet(each("a\nb", "a\nb\n", "a\r\nb\r\n").bytes.list(), Dialect {}).line_count() == 2
}

test "a long record's kept fields are those that the scanner reads" {
  text = "a,b\n1,\"{"x\n".repeat(2000)}\",3\nc,d"
  sheet = Sheet(text.bytes.list(), Dialect {})
  for index, record in sheet.records {
    expect sheet.fields(index) == read_fields(text, Dialect {}, record.start)
  }
}

// A plain reader that shares nothing with the state machine. A token is a byte or a CR LF.
type Reader { tokens: List<Text>, dialect: Dialect, at: Size = 0 }

data PlainRecord { line: Int, values: List<Text>, quotes: Quotes }

fn Reader.new(text: Str, dialect: Dialect) -> Reader {
  var tokens = List<Text>()
  for char in text.chars {
    if char == '\n' and tokens.last() == "\r" {
      tokens[tokens.size - 1] = "\r\n"
    } else {
      tokens.push("{char}")
    }
  }

  Reader { tokens, dialect }
}

fn is_break(token: Str) -> Bool { token is "\n" | "\r" | "\r\n" }

fn Reader.sees(self, mark: u8?) -> Bool { @tokens.get(@at) is some(token) and mark == token[0] }

fn Reader.skips(edit self, mark: u8?) -> Bool {
  if not @sees(mark) { return false }
  @at += 1
  true
}

fn Reader.take_text(edit self) -> Text {
  if @dialect.style.has_backslash { _ = @skips('\\') }
  @at += 1
  @tokens.get(@at - 1) else ""
}

fn Reader.is_at_field_end(self) -> Bool {
  @at >= @tokens.size or is_break(@tokens[@at]) or @sees(@dialect.separator.byte)
}

// A field's value, and the state of its quotes.
fn Reader.take_field(edit self) -> (Text, Quotes) {
  quote = @dialect.style.quote
  var value = "", quotes = Quotes.sound
  if @skips(quote) {
    loop {
      if @at >= @tokens.size { return (value, :broken) }
      if @skips(quote) and (@dialect.style.has_backslash or not @sees(quote)) { break }
      value.add(@take_text())
    }

    if not @is_at_field_end() { quotes = :broken }
  }

  while not @is_at_field_end() {
    if @sees('"') and quotes is :sound { quotes = :loose }
    value.add(@take_text())
  }

  (value, quotes)
}

fn Reader.take_record(edit self) -> PlainRecord {
  var record = PlainRecord {
    line: @tokens[..@at].count(it => is_break(it)) + 1,
    values: [],
    quotes: :sound,
  }

  loop {
    (value, quotes) = @take_field()
    record.values.push(value)
    if quotes is :broken or record.quotes is :sound { record.quotes = quotes }
    if not @skips(@dialect.separator.byte) { break }
  }

  @at += 1
  record
}

fn check_against_plain_reader(pieces: [Piece], dialect: Dialect) {
  text = spell(pieces)
  sheet = Sheet(text.bytes.list(), dialect)
  var reader = Reader(text, dialect)
  for index, record in sheet.records {
    expect reader.take_record() == PlainRecord {
      line: sheet.place(record.start).line,
      values: sheet.fields(index).map(it => value_of(text.bytes[it.start..it.end], dialect)),
      quotes: record.quotes,
    }
  }

  expect reader.at >= reader.tokens.size
}

test "a plain reader finds the same records, lines and values" (
  pieces: List<Piece>,
  dialect: Dialect,
) {
  check_against_plain_reader(pieces, dialect)
}

test "a plain reader finds the same records, lines and values in every file of four marks" {
  for style in Style.all {
    for number in 0..Piece.all.size.pow(4) {
      pieces = List.filled_by(4, i => Piece.all[number / Piece.all.size.pow(i) % Piece.all.size])
      check_against_plain_reader(pieces, Dialect { style })
    }
  }
}
