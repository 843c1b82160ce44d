import ../testing/generators { Piece, spell }
import ./dialect { Separator }
import ./scoring { Evidence }

fn winners(text: Str) -> List<Text> {
  rank_readings(text)
    .filter(it => it.rank == 1)
    .map(it => "{it.dialect.separator.name} {it.dialect.style.name}")
}

test "column types settle it when two separators both give even rows" {
  readings = rank_readings("1,5;2,5;3,5\n4,5;5,5;6,5\n7,5;8,5;9,5\n")
  expect readings[0].dialect.separator == :semicolon and readings[0].score == 10_000
  expect readings.first_where(it => it.dialect == Dialect {})?.score == 5000
}

test "quotes and escapes are worked out from the evidence" {
  expect winners("id,note\n1,\"say \"\"a, b\"\"\"\n") == ["comma double"]
  expect winners("id|note\n1|\"say \\\"a|b\\\"\"\n") == ["pipe double_backslash"]
  expect winners("id;note\n1;'it''s; fine'\n") == ["semicolon single"]
  expect winners("id\tnote\n1\t'it\\'s'\n") == ["tab single_backslash"]
}

test "readings that the file can't tell apart are tied" {
  expect winners("a,\"b,c\"\n1,x\n") == ["comma double", "comma double_backslash"]
  expect winners("a,b;c\nd,e;f\n").size == 12
  expect winners("one\ncolumn\n").size == 24
}

test "a runaway quote costs one row, and ignoring it wins nothing" {
  text = "id,name\n1,\"Ann\n2,Bob\n3\n4,x\nfive,Di\n"
  expect weigh(text, Dialect {}).evidence
    == Evidence { width: 2, rows: 6, sound_rows: 4, cells: 8, fitting_cells: 7 }
  best = rank_readings(text)[0]
  expect best.dialect == Dialect {} and best.score == 5832
}

test "with no row to agree, the header's width stands until it's well outvoted, and a title's never does" {
  expect weigh("a,b\n1,2,3\n1,2,3\n1,2,3\n", Dialect {}).evidence.width == 2
  expect weigh("a,b\n1,2,3\n1,2,3\n1,2,3\n1,2,3\n", Dialect {}).evidence.width == 3
  expect weigh("Report\na,b\n", Dialect {}).evidence.width == 2
}

test "sharing work between dialects changes no answer" (pieces: List<Piece>) {
  text = spell(pieces)
  readings = rank_readings(text)
  expect Set.of(readings.map(it => it.dialect)).size == 24
  for reading in readings { expect reading.weighing == weigh(text, reading.dialect) }
}

test "rows that all repeat a mistake keep up the score, though they aren't sound" {
  best = rank_readings("a,b\n1,2\n" + "1,2,3\n".repeat(8))[0]
  expect best.score == 8000 and best.weighing.evidence.sound_rows == 2
}

test "a header and one row beat a single column, however many rows have lost their separator" {
  set_time_limit(120s)
  best = winners("id;name\n1;Ann\n" + "2\n".repeat(30_000))
  expect best.all(it => it.starts_with("semicolon"))
}

test "ignoring the quotes of the only good rows wins nothing" {
  good = "1,\"1,234.50\",paid\n".repeat(each(1, 4))
  text = "id,amount,status\n{good}" + "2,1,234.50,open\n".repeat(7)
  expect rank_readings(text)[0].dialect == Dialect {}
}

test "a decimal comma doesn't win by splitting uneven rows evenly" {
  text = "id|tags|paid\n1|a|4,50\n2|a|b|4,50\n3|a|b|c|4,50\n4|a|b|4,50\n5|a|b|c|4,50\n"
  expect winners(text).all(it => it.starts_with("pipe"))
  expect winners("paid|note\n9,50|gift\n" + "4,00\n".repeat(9)).all(it => it.starts_with("pipe"))
}

test "a title with a comma doesn't make that the separator" {
  rows = each("1;Ann;4,50\n", "1;Ann;4\n").repeat(9)
  expect winners("Acme, Inc.\nPortland, OR\n{rows}").all(it => it.starts_with("semicolon"))
}

test "of tied readings, the one with fewer rows against it is first" {
  readings = rank_readings("a,b;c\nd,e\nf;g|\nh;i|\n").filter(it => it.dialect.style is :double)
  expect readings[..2].map(it => (it.dialect.separator, it.rank, it.weighing.stray_rows()))
    == [(:semicolon, 1, 1), (:comma, 1, 2)]
}

test "a sound file isn't split at the separator of its lists" {
  expect winners("id,tags\n" + "1,a|b|c\n".repeat(20)).all(it => it.starts_with("comma"))
  expect winners("id\tcolor\n" + "1\t255,0,0\n".repeat(20)).all(it => it.starts_with("tab"))
}

test "a file with unescaped JSON in every row opens with its own separator" {
  row = `1,"{"a":1,"b":2}"`
  expect rank_readings("id,data\n" + "{row}\n".repeat(20))[0].dialect == Dialect {}
}

test "ignoring a quote that's broken in every row wins nothing, however many rows there are" {
  expect rank_readings("id,item\n" + "1,\"12\" pipe\"\n".repeat(10_000))[0].dialect == Dialect {}
}

table Item | text: Str {
  word     | "red"
  number   | "255"
  pair     | `"a":1`
}

type Count = Int where 1 <= it <= 5

// Each row ends with a list that has a separator of its own.
data Lists {
  separator: Separator,
  inner: Separator,
  item: Item,
  items: Count,
  ids: Count,
  rows: Count,
}

// A list of pairs is put in quotes, but its own aren't escaped.
fn Lists.text(self) -> Text {
  separator = Char(@separator.byte)
  list = List<Text>.filled(@items, @item.text).join("{Char(@inner.byte)}")
  row = "7{separator}".repeat(@ids) + (if @item is :pair { "\"[{list}]\"" } else { list })
  "id{separator}".repeat(@ids) + "list\n" + "{row}\n".repeat(@rows * @rows)
}

test "a file opens with its header's separator, whatever lists its rows end with" (file: Lists) {
  expect rank_readings(file.text())[0].dialect == Dialect { separator: file.separator }
}
