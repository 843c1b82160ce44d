import ../testing/samples { accounts }
import ../testing/studies { with_fix }
import ./dialect { Separator }
import ./summary { verdict }

type Mistake =
  | stray_quote
  | lost_closing_quote
  | lost_quotes
  | doubled_separator
  | lost_field
  | line_break

type RowCount = Int where 4 <= it <= 40

data Export { dialect: Dialect, rows: RowCount, quotes_everything: Bool, has_crlf: Bool }

// The fields of each record as they're written, with a header. Every name has the separator in it,
// and some notes have a line break or an escaped quote.
fn Export.records(self, quote: Str) -> List<List<Text>> {
  separator = Char(@dialect.separator.byte)
  escaped = if @dialect.style.has_backslash { "\\{quote}" } else { "{quote}{quote}" }
  notes: List<Text> = [
    "gift",
    "{quote}a {escaped}b{escaped} c{quote}",
    "",
    "{quote}up\nstairs{quote}",
  ]

  var records: List<List<Text>> = [["id", "name", "city", "note", "day", "paid"]]
  for n in 1..=@rows {
    name = "{quote}Lee{separator} Al {n}{quote}"
    records.push([
      "{n}",
      name,
      "Port {n * 7}",
      notes[n % 4],
      "2026-01-{n % 20 + 10}",
      "{n * 13}.50",
    ])
  }

  if not @quotes_everything { return records }
  records.map(fields => fields.map(it => if it.starts_with(quote) {
    "{it}"
  } else {
    "{quote}{it}{quote}"
  }))
}

fn Export.text(self, records: [List<Text>]) -> Text {
  ending = if @has_crlf { "\r\n" } else { "\n" }
  records.map(fields => fields.join("{Char(@dialect.separator.byte)}") + ending).join("")
}

fn plant(edit fields: List<Text>, mistake: Mistake, quote: Str) {
  match mistake {
    :stray_quote => fields[2].insert(0, quote)
    :lost_closing_quote => _ = fields[1].pop()
    :lost_quotes => fields[1] = fields[1].replace(quote, "")
    :doubled_separator => fields.insert(5, "")
    :lost_field => _ = fields.remove(4)
    :line_break => fields[2] = "Port\nRoyal"
  }
}

test "a lost closing quote isn't explained by merging its row with the next" {
  file = Export {
    dialect: Dialect { separator: :semicolon, style: :single },
    rows: 4,
    quotes_everything: false,
    has_crlf: false,
  }

  var records = file.records("'")
  plant(edit records[2], :lost_closing_quote, "'")
  expect analyze(file.text(records), none).study.finding(0).suspects[0].cause == :unclosed_quote
}

test "a sound export's dialect wins outright, with no findings" (file: Export) {
  quote = "{Char(file.dialect.style.quote else return)}"
  found = analyze(file.text(file.records(quote)), none)
  expect found.reading.dialect == file.dialect and found.reading.score == 10_000
  expect found.rivals.is_empty() and found.study.stretches.is_empty()
}

test "one planted mistake is found on its own record and line" (
  file: Export,
  mistake: Mistake,
  row: u8,
) {
  check_planted(file, mistake, Int(row) % file.rows + 1)
}

fn check_planted(file: Export, mistake: Mistake, index: Size) {
  quote = "{Char(file.dialect.style.quote else return)}"
  var records = file.records(quote)
  plant(edit records[index], mistake, quote)
  text = file.text(records)
  expect analyze(text, none).study.stretches[0].first == index

  // If the only escape is in the damaged row, two styles tie, and the details need the right one.
  found = analyze(text, file.dialect)
  expect found.reading.rank == 1 and found.study.stretches.size == 1

  suspect = found.study.finding(0).suspects[0]
  (above, through) = (file.text(records[..index]), file.text(records[..=index]))
  expect suspect.place.record == index + 1
  expect above.count("\n") < suspect.place.line <= through.count("\n")
  expect (suspect.repair is none) == (mistake is :lost_field)
  if with_fix(text, suspect) is some(fixed) {
    expect analyze(fixed, file.dialect).study.stretches.is_empty()
  }
}

test "a mistake that's planted in every row leaves the file its own separator" (
  file: Export,
  mistake: Mistake,
) {
  quote = "{Char(file.dialect.style.quote else return)}"
  var records = file.records(quote)
  for index in 1..records.size { plant(edit records[index], mistake, quote) }
  expect analyze(file.text(records), none).reading.dialect.separator == file.dialect.separator
}

test "an export that's cut off in the first line of any quoted value says so, and has no fix" (
  file: Export,
  row: u8,
) {
  quote = "{Char(file.dialect.style.quote else return)}"
  (records, index) = (file.records(quote), Int(row) % (file.rows + 1))
  for column, field in records[index] {
    if not field.starts_with(quote) { continue }

    for size in 1..min(field.size, field.find_or_end('\n') + 1) {
      // Half of a doubled quote closes the field.
      if not file.dialect.style.has_backslash and field[..size].count(quote) % 2 == 0 { continue }

      last_row =
        (records[index][..column] + [field[..size]]).join("{Char(file.dialect.separator.byte)}")
      text = file.text(records[..index]) + last_row
      study = analyze(text, file.dialect).study
      expect study.stretches.map(it => it.first) == [index]
      expect study.finding(0).suspects.map(it => (it.cause, it.place.offset, it.repair))
        == [(:cut_off, text.size, none)]
    }
  }
}

// With backslash escapes, each of these files is one broken record, from whichever line it's read.
test "a sound list of folders opens promptly" {
  row = each(`"1","C:\in\"`, `"Lee; Al";C:\in\`)
  expect analyze("{row}\n".repeat(20_000), none).reading.score == 10_000
}

test "a file whose every row has lost its last quote opens promptly" {
  study = analyze("\"id\",\"name\"\n" + "\"1\",\"Ann\n".repeat(20_000), none).study
  place = study.finding(0).suspects[0].place
  expect (study.layout.width(), place.line, place.character) == (2, 2, 5)
}

test "a column in apostrophes doesn't make a sound file damaged" {
  (name, lines) = each(("Lee, Bo", 5), ("Lee\nBo", 6))
  found = analyze(accounts.replace("Lee, Bo", name), none)
  expect found.reading.dialect == Dialect {} and found.rivals.all(it => it.parts_at is none)
  expect verdict(found.study).headline == "Every record has 2 fields."
  expect (found.study.sheet.records.size, found.study.sheet.line_count()) == (5, lines)
}

test "a file with a column in apostrophes has its damaged row fixed with double quotes" {
  text = accounts.replace("Cy", "Roy, Cy")
  study = analyze(text, none).study
  expect study.stretches.map(it => (it.first, it.last)) == [(3, 3)]
  expect study.finding(0).suspects.map(it => with_fix(text, it)?.utf8_lossy())
    == [accounts.replace("Cy", `"Roy, Cy"`)]
}

test "a file whose single quotes hold a separator still opens with them" {
  text = "id,name,amount\n1,'Ann',9.50\n2,'Lee, Bo',4.00\n3,'Cy',2.00\n4,'Di',7.25\n"
  found = analyze(text, none)
  expect found.reading.dialect == Dialect { style: :single } and found.study.stretches.is_empty()
}

table Filler | text: Str {
  zeros      | "'007'"
  word       | "'red'"
  plain      | "red"
  number     | "7"
  irish      | "O'Neil"
  quoted     | `"a ""b"""`
}

type Fillers = List<Filler> where 1 <= it.size <= 4

// Every row has the fillers and a name. The name of one has the separator or a line break.
data Accounts { separator: Separator, fillers: Fillers, rows: RowCount, row: u8, has_break: Bool }

test "a sound file that needs its double quotes opens with them, whatever is in apostrophes" (
  file: Accounts,
) {
  separator = "{Char(file.separator.byte)}"
  var text = "code{separator}".repeat(file.fillers.size) + "name\n"
  for row in 0..file.rows {
    quoted = if file.has_break { "\"Lee\nBo\"" } else { "\"Lee{separator} Bo\"" }
    for filler in file.fillers { text.add("{filler.text}{separator}") }
    text.add(if row == Int(file.row) % file.rows { "{quoted}\n" } else { "Ann\n" })
  }

  found = analyze(text, none)
  expect found.reading.dialect == Dialect { separator: file.separator }
  expect found.study.stretches.is_empty() and found.rivals.all(it => it.parts_at is none)
}
