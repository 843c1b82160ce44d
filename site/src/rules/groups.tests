import ../testing/generators { DamagedFile, Ending, Piece, spell }
import ../testing/samples { commas, joined_files, juniors, nicknames, runaway, split_notes }
import ../testing/studies { all_suspects, study_of }
import ./analysis { analyze }
import ./dialect { Dialect, Style }
import ./encoding { Encoding, pack, unpack }
import ./preamble { Preamble }
import ./sheet { Sheet }
import ./summary { verdict }
import ./values { value_of }

// Each group's cause and column, the record numbers of its rows, and why some are held back.
fn outline(text: Str) -> List<Text> {
  study = study_of(text)
  group_rows(study).map(group => {
    column = group.mistake.column.map(index => " in {study.layout.columns[index].name}") else ""
    holds = group.held.map((hold, count) => ", {count} {hold.name}").join("")
    "{group.mistake.cause.name}{column}: {group.rows.map(row => "{row + 1}").join(" ")}{holds}"
  })
}

fn fix_group(text: Str, index: Size) -> Text {
  group_rows(study_of(text))[index].fixes.apply(text).utf8_lossy()
}

test "one run of long rows may have mistakes in two columns, and the larger group is first" {
  expect study_of(commas).stretches.size == 2
  expect outline(commas) == ["unquoted_separator in name: 3 5 7", "unquoted_separator in amount: 4"]
  fixed = fix_group(commas, 0)
  expect fixed
    == "id,name,amount\n1,Ann,9.50\n2,\"Lee, Bo\",4.00\n3,Cy,1,200.00\n4,\"Roy, Di\",7.25\n5,Ed,3.10\n6,\"Fox, Flo\",8.00\n"
  expect outline(fixed) == ["unquoted_separator in amount: 4"]
}

test "a row that may have a second mistake is left as it was" {
  expect outline(nicknames) == ["unescaped_quote in name: 3 5 7, 1 second_mistake"]
  expect fix_group(nicknames, 0) == nicknames.replace(`"B"`, `""B""`).replace(`"F"`, `""F""`)
}

test "a tie is grouped by its cause alone, and equal groups are in file order" {
  expect outline(juniors) == [
    "unquoted_separator in last: 4",
    "unquoted_separator: 6, 1 tie",
    "missing_value: 8, 1 no_fix",
  ]
}

test "the lines that a quote swallows aren't touched by another group's fix" {
  expect outline(runaway)
    == ["stray_quote in name: 3, 1 swallows_lines", "unquoted_separator in name: 4"]
  expect group_rows(study_of(runaway)).map(it => it.swallowed_lines) == [3, 0]
  expect fix_group(runaway, 1) == runaway.replace("Fox, Flo", `"Fox, Flo"`)
}

test "the pieces of a split row count as one, and are fixed as one" {
  expect outline(split_notes) == ["unquoted_break in note: 3 6"]
  fixed = study_of(fix_group(split_notes, 0))
  expect (fixed.sheet.records.size, fixed.sheet.line_count()) == (6, 9)
  expect verdict(fixed).headline == "Every record has 3 fields."
}

test "blank lines and repeated headers can be removed in either order" {
  expect outline(joined_files) == ["blank: 3 6 7", "repeated_header: 4 8"]
  expect fix_group(fix_group(joined_files, each(0, 1)), 0) == "name,qty\nBo,1\nCy,2\nDi,3\n"
  expect outline("Ann,Leeds\nBo,York\nAnn,Leeds\n") == ["repeated_header: 3, 1 duplicate"]
}

test "a sound file has no groups" { expect outline("id,name\n1,Ann\n").is_empty() }

// A record's bytes, and its values.
fn contents(sheet: Sheet, index: Size) -> (List<u8>, List<Text>) {
  record = sheet.records[index]
  values = sheet.fields(index).map(it => value_of(sheet.bytes[it.start..it.end], sheet.dialect))
  (sheet.bytes[record.start..record.end].list(), values)
}

test "each marked record is in just one row of one group, which is ready or held" (
  file: DamagedFile,
) {
  study = file.study()
  groups = group_rows(study)
  rows = groups.flat_map(group => group.rows.filter_map(first => study.row_at(first)))
  for index in 0..study.sheet.records.size {
    expect rows.count(it => it.has(index)) == study.stretches.count(it => it.has(index))
  }

  for group in groups { expect group.held.values().sum() == group.held_count() }
}

fn check_fix(study: Study, group: Group) {
  sheet = study.sheet
  var expected = List<(List<u8>, List<Text>)>(), index: Size = 0
  while index < sheet.records.size {
    if not group.ready.has(index) {
      expected.push(contents(sheet, index))
      index += 1
      continue
    }

    // The row as it is in a file that has had just its own fix.
    own = study.row_finding(index)
    alone = own.suspects[0].repair?.apply(sheet.bytes) else panic("there's no fix")
    below = sheet.bytes.size - sheet.records[own.stretch.last].end
    row = Sheet(alone[sheet.records[index].start..alone.size - below].list(), sheet.dialect)
    for record in row.records {
      expect record.field_count == study.layout.width() and record.quotes is :sound
      expected.push(contents(row, 0))
    }

    // A blank line leaves its LF to a lone CR above it.
    if own.stretch.symptom is :blank
        and sheet.bytes[sheet.records[index].end - 1] == '\n'
        and expected.last()?.0.last() == '\r' {
      expected[expected.size - 1].0.push('\n')
    }

    index = own.stretch.last + 1
  }

  (file, reversal) = Preamble(sheet.bytes, 0).fix_below(sheet.bytes, group.fixes)
  fixed = Sheet(file, sheet.dialect)
  expect List.filled_by(fixed.records.size, it => contents(fixed, it)) == expected
  expect reversal.apply(fixed.bytes) == sheet.bytes
}

test "a group's fix does to each ready row what its own would, and keeps every other record" (
  file: DamagedFile,
) {
  study = file.study()
  for group in group_rows(study) { check_fix(study, group) }
}

test "so it does in any file that's nothing but damage" (pieces: List<Piece>, dialect: Dialect) {
  study = analyze("a" + spell(pieces), dialect).study
  for group in group_rows(study) { check_fix(study, group) }
}

const bank_statement = """
  date,text,debit,credit
  2026-03-01,Rent,900.00,
  2026-03-02,Pay,,800.00
  2026-03-03,Tea,2.00,
  2026-03-04,Car,1,200.00,
  2026-03-05,Pay,,1,800.00

  """

test "an amount beside an empty column is kept whole" {
  expect verdict(study_of(bank_statement)).headline
    == "The rows first go wrong at record 5, line 5, character 17."
  expect outline(bank_statement)
    == ["unquoted_separator in debit: 5", "unquoted_separator in credit: 6"]
  expect fix_group(fix_group(bank_statement, 0), 0)
    == bank_statement.replace("1,200.00", `"1,200.00"`).replace("1,800.00", `"1,800.00"`)
}

test "without its decimals, it ties with the empty field" {
  expect outline(bank_statement.replace(".00", ""))
    == ["unquoted_separator: 5, 1 tie", "extra_separator: 6, 1 tie"]
}

fn prices_with(row: Str) -> Text {
  "item,qty,price\nPen,12,9.50\nCup,100,4.00\n{row}\nMug,25,2.00\n"
}

test "an amount's first digits aren't joined to the number before it" {
  text = "id,amount\n1001,9.50\n1002,4.00\n1003,12,000.00\n1004,2.00\n"
  expect verdict(study_of(text)).headline
    == "The rows first go wrong at record 4, line 4, character 8."
  expect fix_group(text, 0) == text.replace("12,000.00", `"12,000.00"`)
  expect fix_group(prices_with("Car,1,12,500.00"), 0) == prices_with(`Car,1,"12,500.00"`)
}

test "two numbers that could each be kept whole tie, even if just one has decimals" {
  suspects = study_of(prices_with("Car,1,120,500.00")).finding(0).suspects
  expect suspects.map(it => it.meant) == [["Car", "1,120", "500.00"], ["Car", "1", "120,500.00"]]
}

test "a number isn't kept whole if that empties a column that's always filled" {
  suspects = study_of(prices_with("Car,2,150.00,")).finding(0).suspects
  expect suspects.map(it => (it.cause, it.place.character)) == [(:extra_separator, 13)]
}

// What a column has in two sound rows, and then in a row that's to be damaged.
table Usual | first: Str | second: Str | third: Str {
  id        | "1001"     | "1002"      | "1003"
  name      | "Rent"     | "Pay"       | "Car"
  count     | "12"       | "100"       | "1"
  hundreds  | "120"      | "450"       | "300"
  price     | "9.50"     | "4.00"      | "250.00"
  debit     | "900.00"   | ""          | ""
  credit    | ""         | "800.00"    | ""
  unused    | ""         | ""          | ""
}

table Large | text: Str {
  whole     | "1,200"
  cents     | "12,000.00"
  owed      | "-$999,050.5"
  millions  | "1,200,300.00"
}

type Usuals = List<Usual> where 1 <= it.size <= 5
type Copies = Int where 1 <= it <= 6

// Its last row has a large amount in one column, which was written without quotes.
data Ledger { usuals: Usuals, copies: Copies, amount: Large, at: u8 }

test "a group's fix keeps any large amount whole, and is made if the amount is plain" (
  file: Ledger,
) {
  at = Int(file.at) % file.usuals.size
  var usuals = copy file.usuals
  if usuals[at] is :name { usuals[at] = :debit }

  var meant = usuals.map(it => "{it.third}")
  meant[at] = file.amount.text
  top = "name,".repeat(usuals.size)
    + "end\n"
    + "{usuals.map(it => "{it.first}").join(",")},x\n{usuals.map(it => "{it.second}").join(",")},y\n".repeat(
      file.copies
    )
  text = "{top}{meant.join(",")},z\n"
  study = analyze(text, Dialect {}).study
  suspects = all_suspects(study.sheet, study.layout, study.stretches[0])
  expect suspects.any(it => it.meant == (meant + ["z"]).map(value => some(value)))

  [group] = group_rows(study) else panic("not one")
  meant[at] = "\"{file.amount.text}\""
  expect group.ready.is_empty() or group.fixes.apply(text) == "{top}{meant.join(",")},z\n"

  // Only a neighbor of up to three digits could make a second number.
  is_plain = usuals[at] is :price | :debit | :credit
    and file.amount is not :whole
    and usuals.all(it => it is not :count | :hundreds)
  if is_plain { expect group.ready.size == 1 }
}

test "so it does if a long row's other values are all more usual one column along" {
  later = List.filled_by(29, i => "{i + 2}").join(",")
  top = "name,".repeat(30) + "end\n" + "9.50,1,{later}\n".repeat(4)
  expect fix_group("{top}1,200.00,{later},31\n", 0) == "{top}\"1,200.00\",{later},31\n"
}

table Name  | text: Str {
  bare      | "id"
  quoted    | `"id"`
  inches    | `size 12"`
  listed    | `"last, first"`
  escaped   | `"a,""b"""`
  two_lines | "\"account\nnumber\""
}

type Names = List<Name> where 1 <= it.size <= 3

test "joined files have a repeated header for each but the first, and its fix leaves their rows" (
  names: Names,
  copies: Copies,
  encoding: Encoding,
  ending: Ending,
) {
  header = names.map(name => "{name.text},").join("") + "note{ending.text}"
  rows = ("7,".repeat(names.size) + "gift{ending.text}").repeat(9)
  (found, bytes) = unpack(List.filled(copies + 1, pack(encoding, header + rows)).flat_map(it => it))
  study = analyze(bytes, none).study

  // A loose quote in the first header is a finding too, and in the others if they have no mark.
  if encoding is :plain and names.has(:inches) { return }

  groups = group_rows(study).filter(it => it.mistake.cause is :repeated_header)
  expect groups.map(it => it.ready.size) == [copies]
  expect study.stretches.count(it => it.first > 0) == copies
  expect pack(found, groups[0].fixes.apply(bytes))
    == pack(encoding, header + rows.repeat(copies + 1))
}
