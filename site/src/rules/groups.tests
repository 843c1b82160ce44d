import ../testing/generators { DamagedFile, Piece, spell }
import ../testing/samples { commas, joined_files, juniors, nicknames, runaway, split_notes }
import ../testing/studies { fix_group, outline_groups, study_of }
import ./analysis { analyze }
import ./dialect { Dialect }
import ./fixing { make_fixes }
import ./preamble { Preamble }
import ./sheet { Sheet }
import ./summary { verdict }
import ./values { value_of }

test "one run of long rows may have mistakes in two columns, and the larger group is first" {
  expect study_of(commas).stretches.size == 2
  expect outline_groups(commas)
    == ["unquoted_separator in name: 3 5 7", "unquoted_separator in amount: 4"]
  fixed = fix_group(commas, 0)
  expect fixed
    == "id,name,amount\n1,Ann,9.50\n2,\"Lee, Bo\",4.00\n3,Cy,1,200.00\n4,\"Roy, Di\",7.25\n5,Ed,3.10\n6,\"Fox, Flo\",8.00\n"
  expect outline_groups(fixed) == ["unquoted_separator in amount: 4"]
}

test "a row that may have a second mistake is left as it was" {
  expect outline_groups(nicknames) == ["unescaped_quote in name: 3 5 7, 1 second_mistake"]
  expect fix_group(nicknames, 0) == nicknames.replace(`"B"`, `""B""`).replace(`"F"`, `""F""`)
}

test "a tie is grouped by its cause alone, and equal groups are in file order" {
  expect outline_groups(juniors) == [
    "unquoted_separator in last: 4",
    "unquoted_separator: 6, 1 tie",
    "missing_value: 8, 1 no_fix",
  ]
}

test "the lines that a quote swallows aren't touched by another group's fix" {
  expect outline_groups(runaway)
    == ["stray_quote in name: 3, 1 swallows_lines", "unquoted_separator in name: 4"]
  expect group_rows(study_of(runaway)).map(it => it.swallowed_lines) == [3, 0]
  expect fix_group(runaway, 1) == runaway.replace("Fox, Flo", `"Fox, Flo"`)
}

test "the pieces of a split row count as one, and are fixed as one" {
  expect outline_groups(split_notes) == ["unquoted_break in note: 3 6"]
  fixed = study_of(fix_group(split_notes, 0))
  expect (fixed.sheet.records.size, fixed.sheet.line_count()) == (6, 9)
  expect verdict(fixed).headline == "Every record has 3 fields."
}

test "blank lines and repeated headers can be removed in either order" {
  expect outline_groups(joined_files) == ["blank: 3 6 7", "repeated_header: 4 8"]
  expect fix_group(fix_group(joined_files, each(0, 1)), 0) == "name,qty\nBo,1\nCy,2\nDi,3\n"
  expect outline_groups("Ann,Leeds\nBo,York\nAnn,Leeds\n") == ["repeated_header: 3, 1 duplicate"]
}

test "a sound file has no groups" { expect outline_groups("id,name\n1,Ann\n").is_empty() }

// A record's bytes, and its values.
fn contents(sheet: Sheet, index: Size) -> (List<u8>, List<Text>) {
  record = sheet.records[index]
  values = sheet.fields(index).map(it => value_of(sheet.bytes[it.start..it.end], sheet.dialect))
  (sheet.bytes[record.start..record.end].list(), values)
}

test "each marked record is in just one row of one group, which is ready or held" (
  file: DamagedFile,
) {
  study = file.study()
  groups = group_rows(study)
  rows = groups.flat_map(group => group.rows.filter_map(first => study.row_at(first)))
  for index in 0..study.sheet.records.size {
    expect rows.count(it => it.has(index)) == study.stretches.count(it => it.has(index))
  }

  for group in groups { expect group.held.values().sum() == group.held_count() }
}

fn check_fix(study: Study, group: Group) {
  sheet = study.sheet
  var expected = List<(List<u8>, List<Text>)>(), index: Size = 0
  while index < sheet.records.size {
    if not group.ready.has(index) {
      expected.push(contents(sheet, index))
      index += 1
      continue
    }

    // The row as it is in a file that has had just its own fix.
    own = study.row_finding(index)
    alone = own.suspects[0].repair?.apply(sheet.bytes) else panic("there's no fix")
    below = sheet.bytes.size - sheet.records[own.stretch.last].end
    row = Sheet(alone[sheet.records[index].start..alone.size - below].list(), sheet.dialect)
    for record in row.records {
      expect record.field_count == study.layout.width() and record.quotes is :sound
      expected.push(contents(row, 0))
    }

    // A blank line leaves its LF to a lone CR above it.
    if own.stretch.symptom is :blank
        and sheet.bytes[sheet.records[index].end - 1] == '\n'
        and expected.last()?.0.last() == '\r' {
      expected[expected.size - 1].0.push('\n')
    }

    index = own.stretch.last + 1
  }

  made = make_fixes(Preamble(sheet.bytes, 0), sheet.bytes, group.fixes)
  fixed = Sheet(made.file, sheet.dialect)
  expect List.filled_by(fixed.records.size, it => contents(fixed, it)) == expected
  expect made.reversal.apply(fixed.bytes) == sheet.bytes
}

test "a group's fix does to each ready row what its own would, and keeps every other record" (
  file: DamagedFile,
) {
  study = file.study()
  for group in group_rows(study) { check_fix(study, group) }
}

test "in a file that's nothing but damage, a group's fix still changes just its ready rows" (
  pieces: List<Piece>,
  dialect: Dialect,
) {
  study = analyze("a" + spell(pieces), dialect).study
  for group in group_rows(study) { check_fix(study, group) }
}
