import ../testing/generators { Ending }
import ../testing/studies { findings_in, skipping, with_fixes }
import ./analysis { Analysis, analyze }
import ./batches { Batch }
import ./dialect { Dialect }
import ./fixing { Fixed, make_fixes }
import ./groups { group_rows }
import ./halves { sound_rows }

fn first_fix(found: Analysis) -> Fixed {
  repair = found.study.row_finding(0).suspects[0].repair else panic("there's no fix")
  make_fixes(found.preamble, found.study.sheet.bytes, Batch.of(repair))
}

test "a fix can't join an LF to a skipped line's lone CR" {
  file = "Sales\r\r\n\nid,name\n1,Ann\n"
  fixed = first_fix(skipping(1, file))
  expect fixed.file == "Sales\r\r\nid,name\n1,Ann\n" and fixed.reversal.apply(fixed.file) == file
  expect findings_in(skipping(1, fixed.file)) == ["blank at record 1, line 2, character 1"]

  expect first_fix(skipping(1, "Sales\r\"\n")).file == "Sales\r\r\n"
}

test "a sound blank line isn't lost when it comes to follow a lone CR" {
  expect sound_rows(analyze("qty\n1\r2,3\n\n4\n", Dialect {}).study) == "qty\n1\r\n\n4\n"
}

// A row, which may be too long, and then its own line break and those of any blank lines.
data Spaced { is_long: Bool, endings: Endings }
type Endings = List<Ending> where 1 <= it.size <= 4
type SpacedRows = List<Spaced> where 1 <= it.size <= 6

// Each line with its line break.
fn lines_in(text: Str) -> List<Text> {
  var lines = List<Text>()
  for char in text.chars {
    is_new = lines.last() is not some(line)
      or line.ends_with("\n")
      or (line.ends_with("\r") and char != '\n')
    if is_new { lines.push("") }
    lines[lines.size - 1].push_char(char)
  }

  lines
}

// Removes the blank lines from index `first` up to `end`, one at a time.
fn without_blanks(take lines: List<Text>, first: Size, end: Size) -> List<Text> {
  for index in reverse first..end {
    if not lines[index].is_blank() { continue }
    blank = lines.remove(index)
    if blank == "\r\n" and index > 0 and lines[index - 1].ends_with("\r") {
      lines[index - 1].add("\n")
    }
  }

  lines
}

test "no way of removing blank lines leaves a lone CR for a CR CR LF, or changes another line" (
  rows: SpacedRows,
  skips_title: Bool,
) {
  spaced = rows.map(row => {
    (if row.is_long { "7,Ann,9.50,paid," } else { "7,Ann,9.50,paid" })
      + row.endings.map(it => "{it.text}").join("")
  })

  top = if skips_title { "Sales\r" } else { "" }
  rest = "\r\nid,name,amount,status\n1,Bo,4.00,open\n{spaced.join("")}"
  (found, lines) = (skipping(if skips_title { 1 } else { 0 }, top + rest), lines_in(rest))
  study = found.study
  closed = without_blanks(lines, 0, lines.size)
  expect sound_rows(study) == closed.filter(line => not line.contains("paid,")).join("")

  blanks =
    group_rows(study).first_where(it => it.mistake.cause is :blank) else panic("there are none")
  fixed = make_fixes(found.preamble, rest, blanks.fixes)
  expect fixed.file == top + closed.join("") and fixed.reversal.apply(fixed.file) == top + rest

  // One fix removes a run of blank lines, or just one of them.
  runs = List.filled_by(study.stretches.size, index => study.finding(index))
  for finding in (runs + blanks.rows.map(row => study.row_finding(row))).filter(
    it => it.stretch.symptom is :blank
  ) {
    fixes = Batch.of(finding.suspects[0].repair else panic("there's no fix"))
    left = without_blanks(lines, finding.stretch.first, finding.stretch.last + 1)
    expect make_fixes(found.preamble, rest, fixes).file == top + left.join("")
  }
}

test "a file with only lone CRs has only those once its blank line is removed" {
  found = skipping(0, "id,name\r1,Ann\r\r2,Bo\r")
  fixed = with_fixes(found.study.sheet.bytes, group_rows(found.study)[0].fixes)
  expect fixed == "id,name\r1,Ann\r2,Bo\r" and sound_rows(found.study) == fixed
}
