import ../testing/samples { ledger }
import ../testing/studies { outline_findings, study_of, with_fix }
import ./analysis { analyze }
import ./dialect { Dialect, Separator }

test "long rows are blamed even when they're most of the file" {
  expect outline_findings(ledger) == ["4 columns", "unquoted_separator 3-9 3:7"]
  expect study_of(ledger).finding(0).suspects.map(it => it.meant[2]) == ["1,200.00"]
  expect outline_findings("Sales report\n{ledger}")
    == ["4 columns", "not_a_row 1-1 1:1", "unquoted_separator 4-10 4:7"]
}

test "short rows are blamed even when they're most of the file, and get no fix" {
  text = "id,name,amount,note\n1,Ann,9.50,gift\n" + "2,Bo,4.00\n".repeat(7)
  expect outline_findings(text) == ["4 columns", "missing_value 3-9 3:10"]
  expect study_of(text).finding(0).suspects.all(it => it.repair is none)
}

test "one sound row in 30,000 is enough, and the separator is still plain" {
  set_time_limit(120s)
  found = analyze(ledger + "9,Ivy,5,600.00,paid\n".repeat(30_000), none)
  expect found.reading.dialect.separator == :comma
  expect found.rivals.all(it => it.dialect.separator == :comma)
  place = found.study.finding(0).suspects[0].place
  expect (place.record, place.line, place.character) == (3, 3, 7)
}

test "a header that no row agrees with can be outvoted" {
  expect outline_findings("id,name,amount\n" + "1,Ann,9.50,\n".repeat(5))
    == ["4 columns", "missing_value 1-1 1:15"]
  titled = "Report for Acme, Inc., March\nid,name,amount,status\n" + "1,Ann,950.00,paid\n".repeat(5)
  expect outline_findings(titled) == ["4 columns", "missing_value 1-1 1:29"]
}

type Width = Int where 2 <= it <= 6
type Copies = Int where 1 <= it <= 12

// How many fields a row has gained, or lost if it's negative.
type Slip = Int where -2 <= it <= 3
type Slips = List<Slip> where it.size <= 8

data Miscounted {
  separator: Separator,
  width: Width,
  has_title: Bool,
  has_amounts: Bool,
  slips: Slips,
  copies: Copies,
  sound_at: u8,
}

// The field count of each row, of which at least one is right. They stay where the rule can tell
// the header from a title: the header has over half as many fields as any row, and the title
// doesn't.
fn Miscounted.counts(self) -> List<Int> {
  (fewest, most) = (if @has_title { 2 } else { 1 }, @width * 2 - 1)
  var counts = @slips.flat_map(slip => List.filled(@copies, (@width + slip).clamp(fewest, most)))
  counts.insert(Int(@sound_at) % (counts.size + 1), @width)
  counts
}

// A short row loses its last fields, and a long one gains some after its id. An amount has a
// decimal comma where it can, which makes the comma a rival separator.
fn Miscounted.text(self) -> Text {
  separator = "{Char(@separator.byte)}"
  var text = if @has_title { "Sales report\n" } else { "" }
  text.add(List.filled_by(@width, i => "name {i}").join(separator) + "\n")
  for id, count in @counts() {
    var fields = List.filled_by(max(count, @width), i => if i == 0 { "{id}" } else { "word {i}" })
    if @has_amounts {
      fields[fields.size - 1] = if @separator is :comma { "4.50" } else { "4,50" }
    }

    text.add(fields[..count].join(separator) + "\n")
  }

  text
}

test "if a row agrees with the header, just the rows that don't are short or long" (
  file: Miscounted,
) {
  study = analyze(file.text(), Dialect { separator: file.separator }).study
  expect study.layout.width() == file.width

  header = if file.has_title { 1 } else { 0 }
  expect study.stretch_of(header) is none

  // Where short rows are few, two that add up may be taken for one split row.
  counts = file.counts()
  short_rows = counts.count(it => min(2, file.width - 1) <= it < file.width)
  may_be_split = short_rows <= 1 + counts.count(it => it == file.width)
  for row, count in counts {
    symptom = study.stretch_of(header + 1 + row).map(index => study.stretches[index].symptom)
    if count == file.width { expect symptom is none }
    if count < file.width {
      expect symptom == :too_few or (may_be_split and symptom == :split_row)
    }

    if count > file.width { expect symptom == :too_many }
  }
}

test "if a row agrees with the header, the file opens with its own separator, however few are sound" (
  file: Miscounted,
) {
  winners = analyze(file.text(), none).readings.filter(it => it.rank == 1)
  expect winners.all(it => it.dialect.separator == file.separator)
}

const calls = "id,name,note\n1,Ann,\"call, then ring\"\n2,Bo,gift\n"

test "a file that's cut off inside a quoted value ends in mid-row, and has no fix" {
  text = "{calls}3,\"Lee, D"
  expect analyze(text, none).reading.dialect == Dialect {}
  expect outline_findings(text) == ["3 columns", "cut_off 4-4 4:10"]
  expect study_of(text).finding(0).suspects.map(it => it.repair) == [none]
}

test "a quote that's open at the end of the file is a stray one if a line break ends the file" {
  text = "{calls}3,Cy,\"gift\n"
  expect outline_findings(text) == ["3 columns", "stray_quote 4-4 4:6"]
  suspect = study_of(text).finding(0).suspects[0]
  expect with_fix(text, suspect)?.utf8_lossy() == "{calls}3,Cy,gift\n"
}

test "a cut is recognized below a sound line break, or in a row that's too long to guess at" {
  expect outline_findings("{calls}3,\"Cy\nLee\",\"gi") == ["3 columns", "cut_off 4-4 5:9"]
  expect outline_findings("{calls}3,Cy,gift,\"gi") == ["3 columns", "cut_off 4-4 4:14"]
  expect outline_findings("{calls}3,Cy,\"" + "gift ".repeat(8000))
    == ["3 columns", "cut_off 4-4 4:40007"]
}

test "a cut isn't recognized in a value's later line, or after a broken quote in the same record" {
  expect outline_findings("{calls}3,Cy,\"call,\nthen ri") == ["3 columns", "unclosed_quote 4-4 4:6"]
  expect outline_findings("{calls}3,\"Cy\"x,\"gi") == ["3 columns", "stray_quote 4-4 4:3"]
}

test "a row that's cut off isn't taken for the fallout of a broken quote above it" {
  expect outline_findings("{calls}3,Cy,\"12\" pipe\"\n4\",\"Le")
    == ["3 columns", "unescaped_quote 4-4 4:9", "cut_off 5-5 5:7"]
}

test "a good header isn't blamed when every row has unescaped JSON" {
  text = "id,data\n" + """
    1,"\{"a":1,"b":2}"
    2,"\{"a":3,"b":4}"
    3,"\{"a":5,"b":6}"
    4,"\{"a":7,"b":8}"

    """
  expect analyze(text, none).reading.dialect == Dialect {}
  expect outline_findings(text) == [
    "2 columns",
    "unescaped_quote 2-2 2:5",
    "unescaped_quote 3-3 3:5",
    "unescaped_quote 4-4 4:5",
    "unescaped_quote 5-5 5:5",
  ]
  fixed = with_fix(text, study_of(text).finding(0).suspects[0]) else panic("there's no fix")
  expect fixed.utf8_lossy().lines()[1] == `1,"{""a"":1,""b"":2}"`
}

// The value has some separators after its broken quote, and may have a later line with some more.
data BrokenRow { separators: Few, later_line: Few?, is_after_blank: Bool }
type Few = Int where 0 <= it <= 8
type BrokenRows = List<(BrokenRow, Copies)> where 1 <= it.size <= 3

fn BrokenRow.text(self, width: Width) -> Text {
  later = @later_line.map(count => "\n" + "a,".repeat(count)) else ""
  (if @is_after_blank { "\n" } else { "" })
    + "7,".repeat(width - 1)
    + "\"size{later}12\" pipe{",b".repeat(@separators)}\"\n"
}

test "a sound header has no finding, however the rows' broken quotes split them" (
  width: Width,
  rows: BrokenRows,
) {
  header = List.filled_by(width, i => "name {i}").join(",")
  text = "{header}\n" + rows.map(((row, copies)) => row.text(width).repeat(copies)).join("")
  study = analyze(text, Dialect {}).study
  expect study.layout.width() == width and study.stretch_of(0) is none
  expect study.layout.header?.start == 0
}

test "in two text columns, a later line that's like one row doesn't cost a long row its fix" {
  text = "name,tags\nAnn,\"tan\npink,gray\"\nBo,,\"red\ngreen,blue\"\nCy,tan\n"
  suspect = analyze(text, Dialect {}).study.finding(0).suspects[0]
  expect with_fix(text, suspect)?.utf8_lossy() == text.replace(",,", ",")
}

test "a one-column file whose every row has broken quotes opens with them, and its header has no finding" {
  row = each(`"{"a":1,"b":2}"`, `"12" pipe, long"`)
  found = analyze("data\n" + "{row}\n".repeat(each(1, 4)), none)
  expect found.reading.dialect == Dialect {}
  expect found.study.layout.width() == 1 and found.study.stretch_of(0) is none
}

test "each row of unescaped JSON is a finding of its own, even if it ends like a value's last line" {
  row = `1,"{"a": 1, "b": 2}"`
  expect outline_findings("id,data\n" + "{row}\n".repeat(3)) == [
    "2 columns",
    "unescaped_quote 2-2 2:5",
    "unescaped_quote 3-3 3:5",
    "unescaped_quote 4-4 4:5",
  ]
}

test "each record of a run is a row with a diagnosis of its own" {
  study = study_of("id,name,amount\n1,Ann,9.50\n2,Lee, Bo,4.00\n3,Cy,1,200.00\n5,Ed,3.10\n\n\n")
  expect study.stretches.map(it => (it.first, it.last)) == [(2, 3), (5, 6)]
  expect study.row_at(1) is none
  expect study.row_finding(2).suspects.map(it => it.meant) == [["2", "Lee, Bo", "4.00"]]
  expect study.row_finding(3).suspects.map(it => it.meant) == [["3", "Cy", "1,200.00"]]
  expect study.row_finding(6).suspects[0].repair.map(it => it.end - it.start) == 1
}

test "the pieces of a split row, or of a broken quote's damage, are one row" {
  study = study_of(calls + each("3,Cy\nLee,gift\n", "3,\"Cy \"C\" Lee\nJr\",gift\n"))
  expect study.row_at(each(3, 4)).map(it => (it.first, it.last)) == (3, 4)
}
