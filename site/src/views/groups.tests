import test_tabs { BrowserTab, css, wait }
import ../helpers { drop_file, open_findings }
import ../rules/groups { commas, juniors }

with test_tabs

fn press(tab: BrowserTab, button: Str) {
  tab.click(button)
  wait(1s)
}

test "Findings begins with the groups, and still lists the stretches" {
  tab = open_findings(commas)
  expect tab.texts(css(".group b")) == ["Unquoted comma in a value", "Unquoted comma in a value"]
  expect tab.texts(css(".extent"))
    == ["3 rows in name, first at record 3, line 3", "1 row in amount, at record 4, line 4"]
  expect tab.texts(css(".total")) == ["2 findings"] and tab.count(css(".entry")) == 2
}

test "the groups follow the file and the reading, and say why rows are held back" {
  tab = open_findings(commas)
  drop_file(tab, "next.csv", juniors)
  tab.click("Findings")
  expect tab.texts(css(".extent")) == [
    "1 row in last, at record 4, line 4",
    "1 row, at record 6, line 6",
    "1 row, at record 8, line 8",
  ]
  expect tab.texts(css(".held"))
    == ["1 row is held back, since its suspects tie.", "1 row is held back, since it has no fix."]

  tab.click("Readings")
  tab.click(css(".choice .dialect", text: "comma · no quotes, no escapes"))
  wait(1s)
  tab.click("Findings")
  expect tab.texts(css(".extent"))
    == ["2 rows, first at record 4, line 4", "1 row, at record 8, line 8"]
}

test "the verdict doesn't wait for the groups, but the report does" {
  tab = open_findings(juniors)
  tab.add_file("next.csv", "text/csv", commas)
  tab.drop_files(css(".app"), ["next.csv"])
  for _ in 0..100 {
    if tab.texts(css(".file h2")) == ["next.csv"] { break }
    wait(1ms)
  }

  tab.click("Findings")
  expect tab.is_visible("Grouping the damaged rows…") and tab.count(css(".group")) == 0
  press(tab, "Copy report")
  expect tab.copied()?.contains("3 rows in name, first at record 3, line 3.") == true
}
