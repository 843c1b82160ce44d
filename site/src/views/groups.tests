import test_tabs { BrowserTab, css, wait }
import ../testing/pages { drop_file, open_findings, press_and_wait }
import ../testing/samples { commas, juniors, nicknames, runaway }

with test_tabs

test "Findings begins with the groups, and still lists the stretches" {
  tab = open_findings(commas)
  expect tab.texts(css(".group b")) == ["Unquoted comma in a value", "Unquoted comma in a value"]
  expect tab.texts(css(".extent"))
    == ["3 rows in name, first at record 3, line 3", "1 row in amount, at record 4, line 4"]
  expect tab.texts(css(".total")) == ["2 findings"] and tab.count(css(".entry")) == 2
}

test "the groups follow the file and the reading, and say why rows are held back" {
  tab = open_findings(commas)
  drop_file(tab, "next.csv", juniors)
  tab.click("Findings")
  expect tab.texts(css(".extent")) == [
    "1 row in last, at record 4, line 4",
    "1 row, at record 6, line 6",
    "1 row, at record 8, line 8",
  ]
  expect tab.texts(css(".held"))
    == ["1 row is held back, since its suspects tie.", "1 row is held back, since it has no fix."]

  tab.click("Readings")
  tab.click(css(".choice .dialect", text: "comma · no quotes, no escapes"))
  wait(1s)
  tab.click("Findings")
  expect tab.texts(css(".extent"))
    == ["2 rows, first at record 4, line 4", "1 row, at record 8, line 8"]
}

test "the verdict doesn't wait for the groups, but the report does" {
  tab = open_findings(juniors)
  tab.add_file("next.csv", "text/csv", commas)
  tab.drop_files(css(".app"), ["next.csv"])
  for _ in 0..100 {
    if tab.texts(css(".file h2")) == ["next.csv"] { break }
    wait(1ms)
  }

  tab.click("Findings")
  expect tab.is_visible("Grouping the damaged rows…") and tab.count(css(".group")) == 0
  press_and_wait(tab, "Copy report")
  expect tab.copied()?.contains("3 rows in name, first at record 3, line 3.") == true
}

fn select_group(tab: BrowserTab, extent: Str) {
  tab.click("Findings")
  tab.click(css(".extent", text: extent))
}

test "a group steps through just its rows, by the buttons or the keys" {
  tab = open_findings(commas)
  select_group(tab, "3 rows in name, first at record 3, line 3")
  expect tab.is_visible("1 of 3") and tab.is_disabled("Previous row")
  tab.click("Next row")
  expect tab.texts(css(".place")) == ["record 5, line 5, character 6"]
  expect tab.texts(css(".meant")) == ["4", "Roy, Di", "7.25", "no field"]
  for key in ["n", "n"] { tab.press(key) }
  expect tab.texts(css(".place")) == ["record 7, line 7, character 6"]
  expect tab.is_visible("3 of 3") and tab.is_disabled("Next row")

  tab.press("p")
  tab.click("Leave the group")
  expect tab.is_visible("1 of 2") and tab.texts(css(".place")) == ["record 3, line 3, character 6"]
}

test "a row in the middle of a run can be fixed singly, and the group then goes on" {
  tab = open_findings(commas)
  select_group(tab, "3 rows in name, first at record 3, line 3")
  tab.click("Next row")
  press_and_wait(tab, "Quote the value")
  press_and_wait(tab, "Go to the group's next row")
  expect tab.is_visible("2 of 2") and tab.texts(css(".place")) == ["record 7, line 7, character 6"]
  press_and_wait(tab, "Download")
  expect tab.downloads()[0].body == commas.replace("Roy, Di", `"Roy, Di"`)

  press_and_wait(tab, "Quote the value")
  press_and_wait(tab, "Go to the group's next row")
  press_and_wait(tab, "Quote the value")
  press_and_wait(tab, "Go to the next finding")
  expect tab.texts(css(".place")) == ["record 4, line 4, character 7"]
}

test "a row that's held back from its group's fix can be fixed singly" {
  tab = open_findings(nicknames)
  expect tab.texts(css(".held")) == ["1 row is held back, since it may have a second mistake."]
  select_group(tab, "3 rows in name, first at record 3, line 3")
  tab.click("Next row")
  press_and_wait(tab, "Escape the value's quotes")
  press_and_wait(tab, "Download")
  expect tab.downloads()[0].body == nicknames.replace(`"D"`, `""D""`)
}

test "removing a stray quote brings out a group from the lines that it swallowed" {
  tab = open_findings(runaway)
  expect tab.texts(css(".held")) == ["1 row is held back, since it swallows lines."]
  select_group(tab, "1 row in name, at record 3, line 3")
  press_and_wait(tab, "Remove the quote")
  tab.click("Findings")
  expect tab.texts(css(".extent")) == ["2 rows in name, first at record 5, line 5"]
}
