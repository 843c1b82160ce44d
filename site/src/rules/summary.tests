import ../testing/samples { juniors, orders_with }
import ./analysis { analyze }
import ./dialect { Dialect }
import ./groups { group_rows }
import ./stretches { Symptom }

fn judge(rows: Str) -> (Symptom?, Tone) {
  study = analyze(orders_with(rows), none).study
  (study.stretches.first()?.symptom, verdict(study).tone)
}

// The verdict's claims take it as given which symptoms are severe.
test judge {
  "4,\"Al Bay,1.00,"            => (:broken_quote, :broken)
  "4,\"Al,1.00,\n5,Bay\",2.00," => (:swallowed_rows, :broken)
  "4,Al\nBay,1.00,"             => (:split_row, :broken)
  "4,Bay, Al,1.00,"             => (:too_many, :broken)
  "4,Al Bay"                    => (:too_few, :broken)
  "4,Bay,Al,1.00"               => (:shifted, :broken)
  "id,name,paid,note"           => (:repeated_header, :doubtful)
  "4,Al Bay,1.00,12\" pipe"     => (:loose_quote, :doubtful)
  ""                            => (:blank, :doubtful)
  "4,Al Bay,1.00,"              => (none, :sound)
}

test "two stray quotes don't get the all clear because the row below the first has an odd value" {
  rows = "4,\"Al,1.00,\n5,Bo,unpaid,\n" + "5,Cy,2.00,\n".repeat(200) + "6,Di\",3.00,"
  expect judge(rows) == (:swallowed_rows, :broken)
}

table Oddity | text: Str {
  misfit     | "5,Bo,unpaid,"
  short      | "5,Bo"
  long       | "5,Day, Bo,2.00,"
  blank      | ""
  header     | "id,name,paid,note"
}

type Oddities = List<(u8, Oddity)> where it.size <= 6

test "two stray quotes are found wherever a few of the lines between them are odd" (
  oddities: Oddities,
) {
  var between = List<Text>.filled(8, "5,Cy,2.00,")
  for (at, oddity) in oddities { between.insert(Int(at) % between.size, oddity.text) }
  text = orders_with("4,\"Al,1.00,\n{between.join("\n")}\n6,Di\",3.00,")
  expect verdict(analyze(text, none).study).headline
    == "The rows first go wrong at record 5, line 5, character 3."
}

fn report_on(analysis: Analysis) -> Text { report("a.csv", analysis, group_rows(analysis.study)) }

fn first_entry(rows: Str) -> Text {
  report_on(analyze(orders_with(rows), none)).cut_text("\n1. ").1 else ""
}

test "a properly quoted line break isn't said to be swallowed" {
  expect first_entry("4,\"Al\nBay\",1.00,\"12\" pipe\"")
    == "Unescaped quote at record 5, line 6, character 14."
}

type Few = Int where 0 <= it <= 4

test "just the lines that a broken quote runs over are said to be swallowed" (
  quoted: Few,
  lost: Few,
) {
  name = "Al" + "\nBay".repeat(quoted)
  for row in [
    "4,\"{name}\",1.00,\"12\" pipe\"",
    "4,\"12\" pipe\",1.00,\"{name}\"",
    "4,\"{name} 12\" pipe\",1.00,",
  ] {
    expect not first_entry(row).contains(". ")
  }

  // The next quote is two lines below these rows.
  entry = first_entry("4,\"{name}\",1.00,\"gift" + "\n5,Cy,2.00,".repeat(lost))
  expect entry.contains("The record swallows {lost + 2} more lines.")
  expect entry.contains("wouldn't fail until line {5 + quoted + lost + 2}.")
}

test "two stray quotes don't get the all clear in a file of two text columns" {
  found = analyze("name,city\nAnn,Leeds\nBo,\"York\nCy,Hull\nDi,Bath\nEd,Ely\"\nFlo,Wells\n", none)
  expect found.reading.dialect == Dialect {}
  expect (found.study.sheet.records.size, found.study.sheet.line_count()) == (4, 7)
  expect verdict(found.study).headline
    == "The rows first go wrong at record 3, line 3, character 4."
  expect report_on(found).ends_with(
    "\n1. Stray quote at record 3, line 3, character 4. The record swallows 3 more lines."
  )
}

test "a poem and an address in two text columns get the all clear" {
  poem = "Rose,\"Roses are red,\nViolets are blue,\nAnd so are you.\"\n"
  address = "Ann,\"Flat 1, Mill House\nHigh Street, Leeds\nYorkshire, UK\"\n"
  found = analyze("title,text\n{poem}{address}", none)
  expect found.reading.dialect == Dialect {}
  expect verdict(found.study).headline == "Every record has 2 fields."
}

table Line      | text: Str        | is_row: Bool {
  row           | "Cy,Hull"        | true
  spaced_values | "Cy Lee,St Ives" | true
  prose         | "Hull, UK"       | false
  no_name       | ",Hull"          | false
  no_city       | "Cy,"            | false
  one_value     | "Hull"           | false
  three_values  | "Cy,Hull,UK"     | false
  blank         | ""               | false
}

type Copies = Int where 1 <= it <= 20

// Whether each run is of rows, or else what it's of, and how long it is.
type Runs = List<(Bool, Line, Copies)> where 1 <= it.size <= 4

test "in two text columns, a field is marked just if most of its next 30 lines, and at least two, are rows" (
  runs: Runs,
  dialect: Dialect,
  has_crlf: Bool,
) {
  quote = Char(dialect.style.quote else return)
  lines = runs.flat_map(
    ((is_row, line, copies)) => List.filled(copies, if is_row { Line.row } else { line })
  )

  // The closing quote is on the last line, so that one isn't blank.
  last = lines.size - 1
  sampled = (lines[..last].filter(it => it is not :blank) + [lines[last]]).first_items(30).list()
  rows = sampled.count(it => it.is_row)

  swallowed = lines.map(it => "{it.text}").join("\n")
  text = "name,city\nAnn,Leeds\nBo,{quote}York\n{swallowed}{quote}\nFlo,Wells\n"
    .replace(",", "{Char(dialect.separator.byte)}")
    .replace("\n", if has_crlf { "\r\n" } else { "\n" })
  expect verdict(analyze(text, dialect).study).headline
    == if rows >= 2 and rows * 2 > sampled.size {
      "The rows first go wrong at record 3, line 3, character 4."
    } else {
      "Every record has 2 fields."
    }
}

test "a list of 500 names and cities doesn't lose 390 rows unnoticed" {
  row = "Cy,Hull\n"
  text = "name,city\n{row.repeat(50)}Bo,\"York\n{row.repeat(389)}Ed,Ely\"\n{row.repeat(59)}"
  expect report_on(analyze(text, none)).ends_with(
    "\n1. Stray quote at record 52, line 52, character 4. The record swallows 390 more lines."
  )
}

test "in one column, a minor flaw adds nothing to the verdict, and isn't given for a severe one" {
  text = "size\n12\" pipe\nvalve\n"
  expect verdict(analyze(text, Dialect {}).study).detail
    == "The file may have just one, or another separator."
  expect verdict(analyze("{text}\"elbow, lo", Dialect {}).study).detail
    .ends_with("go wrong at record 4, line 4, character 11. Likely cause: file ends in mid-row.")
}

test "where 990 suspects tie, the report gives the first five and counts the rest" {
  header = List.filled_by(990, i => "q{i + 1}").join(",")
  short_row = "1,".repeat(988) + "1\n"
  found = analyze("{header}\n" + "1,{short_row}{short_row}".repeat(200), none)
  expect found.reading.dialect == Dialect {} and found.study.stretches.size == 200

  blames = [1, 3, 5, 7, 9].map(it => "Short row at record 3, line 3, character {it}.")
  expect report_on(found).lines().first_where(line => line.starts_with("1. "))
    == "1. {blames.join(" Or: ")} And 985 more tie. The record has 989 fields instead of 990."
}

test "the report lists every group before its findings, and says why rows are held back" {
  expect report_on(analyze(juniors, none)).contains("""
    Damaged rows:
    - Unquoted comma in a value: 1 row in last, at record 4, line 4.
    - Unquoted comma in a value: 1 row, at record 6, line 6. 1 row is held back, since its suspects tie.
    - Short row: 1 row, at record 8, line 8. 1 row is held back, since it has no fix.

    1. Unquoted comma
    """)
}

test "the report's groups cover the rows beyond its 200 findings" {
  text = "id,name,paid\n" + "1,Ann,9.50\n2,Lee, Bo,4.00\n".repeat(1200) + "3,Cy\n4,Di,2.00\n5,Ed\n"
  lines = report_on(analyze(text, none)).lines()
  expect lines.filter(line => line.starts_with("- ")) == [
    "- Unquoted comma in a value: 1,200 rows in name, first at record 3, line 3.",
    "- Short row: 2 rows, first at record 2,402, line 2,402. 2 rows are held back, since they have no fix.",
  ]
  expect lines.last() == "…and 1,002 more."
}
