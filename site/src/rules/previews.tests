import ../testing/generators { DamagedFile }
import ../testing/samples { joined_files, nicknames, split_notes }
import ../testing/studies { study_of }
import ./groups { group_rows }

fn outline(text: Str) -> List<Text> {
  study = study_of(text)
  previews(study, group_rows(study)[0])
    .map(it => "{it.place}: {it.lead}[{it.before}|{it.after}]{it.tail}")
}

test "a preview has the ready rows, and leaves out one that's held back" {
  expect outline(nicknames) == [
    `record 3, line 3: 2,"Bo ["B" Lee|""B"" Lee]",4.00`,
    `record 7, line 7: 6,"Flo ["F" Fox|""F"" Fox]",8.00`,
  ]
}

test "a preview has every piece of a split row, and the line break of a row that's removed" {
  expect outline(split_notes)[0]
    == `record 3, line 4 to record 4, line 5: 2,[ring↵twice|"ring↵twice"],4.00`
  expect outline(joined_files)[0] == "record 3, line 3: [↵|]"
}

test "a preview has five rows at most, and just the part of a long one that's near the change" {
  long = "é".repeat(50)
  shown = outline("a,b,c,d,e\n" + "{long},1,Ann,2,{long}\n{long},1,Lee, Bo,2,{long}\n".repeat(6))
  near = "é".repeat(38)
  expect shown.size == 5
  expect shown[4] == "record 11, line 11: …é{near},1,[Lee, Bo|\"Lee, Bo\"],2,{near}…"
}

test "any group can be previewed" (file: DamagedFile) {
  study = file.study()
  for group in group_rows(study) {
    expect previews(study, group).count(it => it.before != it.after) == min(group.ready.size, 5)
  }
}
