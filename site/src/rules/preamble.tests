import ../testing/generators { DamagedFile, Piece, spell }
import ../testing/samples { commented, statement }
import ../testing/studies { findings_in, skipping, with_fixes }
import ./analysis { Analysis, analyze }
import ./dialect { Dialect }
import ./fixing { make_fixes }
import ./groups { group_rows }
import ./halves { rejects, sound_rows }
import ./summary { report, verdict }
import ./wording { group_extent, mistake_title }

fn groups_in(found: Analysis) -> List<Text> {
  group_rows(found.study).map(it => {
    "{mistake_title(found.study, it.mistake)}: {group_extent(found.study, it)}"
  })
}

test "records count from below the skipped lines, and lines from the top" {
  expect findings_in(skipping(0, statement))[0].contains(" at record 1, line 1, ")

  found = skipping(4, statement)
  expect found.study.sheet.records.size == 6
  expect found.study.layout.columns.map(it => "{it.name}") == ["id", "name", "amount", "status"]
  expect verdict(found.study).headline
    == "The rows first go wrong at record 3, line 7, character 6."
  expect findings_in(found) == ["unquoted_separator at record 3, line 7, character 6"]
  expect groups_in(found) == ["Unquoted comma in a value: 1 row in name, at record 3, line 7"]

  expect findings_in(skipping(3, statement)) == [
    "blank at record 1, line 4, character 1",
    "unquoted_separator at record 4, line 7, character 6",
  ]
  expect groups_in(skipping(2, commented)) == ["Blank line: 2 rows, first at record 3, line 5"]
}

test "the readings are ranked on what's below the skipped lines" {
  acme = "Acme,March\n1;Ann;4,50\n2;Bo;7,25\n3;Cy;2,00\n"
  expect skipping(0, acme).reading.dialect.separator is :comma

  found = skipping(1, each(acme, "sep=;\r\nid;name;amount\r\n1;Ann;9,50\r\n2;Bo;4,00\r\n"))
  expect found.reading.dialect.separator is :semicolon
  expect verdict(found.study).headline == "Every record has 3 fields."
}

test "a quote in a skipped line swallows nothing" {
  sales = "\"Sales for March\nid,name,amount\n1,Ann,9.50\n2,Bo,4.00\n"
  opened = skipping(0, sales).study.sheet
  expect opened.records.size == 1 and opened.fields(0)[0].quoting is :unclosed

  found = skipping(1, sales)
  expect found.study.sheet.records.size == 3 and found.reading.dialect == Dialect {}
  expect verdict(found.study).headline == "Every record has 3 fields."
}

test "the report says how many lines are skipped, and gives every line from the top" {
  found = skipping(2, "Sales\rMarch\r\nid,name\n1,Ann\n2,\"Bo\n3,Cy\n4,\"Di\"\n5,Ed\n")
  expect report("a.csv", found, group_rows(found.study)) == """
    a.csv: The rows first go wrong at record 3, line 5, character 3.
    2 lines are skipped at the top.
    Read as: comma, double quotes, escaped by doubling
    Tied with: comma, double quotes, escaped by backslash

    Damaged rows:
    - Stray quote: 1 row in name, at record 3, line 5. 1 row is held back, since it swallows lines.

    1. Stray quote at record 3, line 5, character 3. The record swallows 2 more lines. A strict importer wouldn't fail until line 7.
    """
  expect report("a.csv", skipping(1, "Sales\na,b\n"), []).lines()[1]
    == "1 line is skipped at the top."
}

test "the two downloads leave the skipped lines out" {
  study = skipping(4, statement).study
  expect sound_rows(study)
    == "id,name,amount,status\n1,Ann,9.50,paid\n3,Cy,2.00,paid\n4,Di,7.25,paid\n5,Ed,3.10,open\n"
  expect rejects(study, group_rows(study))
    == "record,line,cause,text\n3,7,Unquoted comma in a value,\"2,Lee, Bo,4.00,open\"\n"
}

// Any marks at all, and then a line break.
data Top { pieces: List<Piece>, has_lone_cr: Bool }

fn Top.text(self) -> Text {
  spell(@pieces) + (if @has_lone_cr { "\r" } else { "\n" })
}

fn Top.line_count(self) -> Size {
  @text().replace("\r\n", "\n").bytes.count(byte => byte is '\r' | '\n')
}

test "below skipped lines, the rest gets what it would on its own, apart from line numbers" (
  top: Top,
  file: DamagedFile,
) {
  (rest, count) = (file.study().sheet.bytes, top.line_count())
  (alone, found) = (analyze(rest, none), skipping(count, concat([top.text(), rest])))

  // The page refuses such a number.
  if found.lowered_for is not none { return }

  expect found.preamble.bytes == top.text() and found.study.sheet.bytes == rest
  expect (found.readings, found.reading) == (alone.readings, alone.reading)
  expect found.study.stretches == alone.study.stretches
  expect group_rows(found.study) == group_rows(alone.study)
  for index, stretch in alone.study.stretches {
    (first, last) = alone.study.lines_of(stretch)
    expect found.study.lines_of(stretch) == (first + count, last + count)

    (own, below) = (alone.study.finding(index).suspects, found.study.finding(index).suspects)
    expect below.map(it => (it.cause, it.repair, it.meant, it.is_doubtful))
      == own.map(it => (it.cause, it.repair, it.meant, it.is_doubtful))
    expect below.map(it => (it.place.record, it.place.line, it.place.character))
      == own.map(it => (it.place.record, it.place.line + count, it.place.character))
    expect found.study.lines_swallowed(stretch, below[0].place)
      == alone.study.lines_swallowed(stretch, own[0].place)
  }
}

test "a group's fix leaves the skipped lines as they were, and can be taken back" (
  top: Top,
  file: DamagedFile,
) {
  whole = concat([top.text(), file.study().sheet.bytes])
  found = skipping(top.line_count(), whole)
  if found.lowered_for is not none { return }

  rest = found.study.sheet.bytes
  for group in group_rows(found.study) {
    fixed = make_fixes(found.preamble, rest, group.fixes)
    expect Preamble(fixed.file, top.line_count()).bytes == top.text()
    expect fixed.file == concat([top.text(), with_fixes(rest, group.fixes)])
    expect fixed.reversal.apply(fixed.file) == whole
  }
}

test "a number of lines to skip is used if it leaves a line that isn't blank" {
  expect count_to_skip(each("", " ", "0", "00"), each(statement, "\n")) == 0
  expect count_to_skip(each("9", " 9 ", "09"), statement) == 9
  expect count_to_skip("2", each("a\r\nb\rc", "\n\n,\n")) == 2

  expect count_to_skip(
    each("10", "11", "9".repeat(18), "9".repeat(40)),
    statement,
  ) fails :leaves_no_lines
  expect count_to_skip("3", "a\r\nb\rc") fails :leaves_no_lines
  expect count_to_skip("1", "a,b\n\n \n") fails :leaves_blank_lines
}

test "anything but a whole number of lines to skip is refused" {
  expect count_to_skip(
    each("-1", "1.5", "1,5", "abc", "4a", "1 2", "1e0", "0x1"),
    statement,
  ) fails :not_whole
}

test "a long skipped line is cut between characters" {
  preamble = Preamble("ab\r\néé€\nrest", 2)
  expect [preamble.text(0, 5), preamble.text(1, 5), preamble.text(1, 7)] == ["ab", "éé…", "éé€"]
}
