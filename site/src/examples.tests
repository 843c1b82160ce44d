import ./testing/studies { study_of }

// The best reading, and then each suspect's cause, record, line and character.
fn outcome(example: Example) -> List<Text> {
  found = study_of(example.text())
  var lines: List<Text> = ["{found.sheet.dialect.separator.name} {found.sheet.dialect.style.name}"]
  for index in 0..found.stretches.size {
    for it in found.finding(index).suspects {
      lines.push("{it.cause.name} {it.place.record} {it.place.line}:{it.place.character}")
    }
  }

  lines
}

test "the orders go wrong thousands of lines before an importer notices" {
  expect outcome(:orders) == [
    "comma double",
    "stray_quote 3398 3402:18",
    "unquoted_separator 4016 8630:25",
    "missing_value 4561 9175:36",
  ]

  found = study_of(Example.orders.text())
  expect found.noticed_at(found.stretches[0])?.line == failed_row
  expect found.lines_of(found.stretches[0]) == (3402, 8012)
}

test "each small example shows what its summary says" {
  expect outcome(:payments) == [
    "comma double",
    "unquoted_separator 5 5:52",
    "unquoted_separator 8 8:17",
    "missing_value 10 10:20",
    "extra_separator 12 12:50",
  ]
  expect outcome(:weather) == [
    "semicolon double",
    "unquoted_break 5 5:38",
    "blank 9 9:1",
    "repeated_header 10 10:1",
    "cut_off 14 14:18",
  ]
  expect outcome(:parts)
    == ["pipe double_backslash", "unescaped_quote 5 5:22", "stray_backslash 7 7:37"]
  expect outcome(:tie) == ["comma double"]
  expect outcome(:poems) == ["tab double"]
}
