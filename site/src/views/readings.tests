import test_tabs { css, wait }
import ../testing/pages { open_example, open_file }
import ../testing/samples { accounts, ledger }

with test_tabs

test "readings that score equally are one group, and the page says whether the tie matters" {
  tab = open_example("grid.csv")
  tab.click("Compare the readings")
  expect tab.texts(css(".reading .badge")) == ["12-way tie"]
  expect tab.texts(css(".group .rank")) == ["#1", "#13"]
  expect tab.texts(css(".group summary .badge")) == ["12-way tie", "12-way tie"]
  expect tab.texts(css(".group .score")) == ["50.00%", "0.00%"]
  expect tab.count(css(".verdict.doubtful")) == 1

  same = "Splits the file at the same places"
  different = "Splits the file differently, from record 1 on line 1"
  expect tab.texts(css(".rival"))
    == List<Text>.filled_by(11, i => if i % 2 == 0 { different } else { same })
}

test "each reading shows its evidence, and choosing one reads the file again" {
  tab = open_file("id,note\n1,\"a \"\"b\"\", c\"\n2,x\nthree,y\n")
  tab.click(css(".reading"))
  expect tab.texts(css(".group .score"))[..2] == ["87.50%", "62.49%"]
  expect tab.texts(css(".evidence"))[..2] == [
    "2 columns · 4 of 4 rows sound · 87.50% of cells fit",
    "2 columns · 3 of 4 rows sound · 83.33% of cells fit",
  ]
  expect tab.count(css(".reading .badge")) == 0

  tab.click(css(".choice .dialect", text: "comma · no quotes, no escapes"))
  wait(1s)
  expect tab.texts(css(".field-count")) == ["2", "3", "2", "2"]
  expect tab.texts(css(".reading .badge")) == ["Ranked #2", "5-way tie"]
}

test "a reading that's scored by its broken rows says so, and doesn't call them sound" {
  tab = open_file(ledger)
  tab.click(css(".reading"))
  expect tab.texts(css(".group .score"))[0] == "77.77%"
  expect tab.texts(css(".evidence"))[..2] == [
    "4 columns · 2 of 9 rows sound · 100.00% of cells fit",
    "Scored by the 7 rows with 5 fields, where 100.00% of cells fit",
  ]
}

test "a reading whose score is lowered for a separator that the header lacks says so" {
  tab = open_file("id|tags|paid\n1|a|4,50\n2|a|b|4,50\n3|a|b|c|4,50\n4|a|b|4,50\n5|a|b|c|4,50\n")
  tab.click(css(".reading"))
  expect tab.texts(css(".group .score")) == ["33.33%", "33.32%", "0.00%"]
  note = "Its score is lowered, since the header has no comma"
  expect tab.texts(css(".evidence")).count(it => it == note) == 6
}

test "single quotes that hold nothing together are ranked just below the double ones that do" {
  tab = open_file(accounts)
  tab.click(css(".reading"))
  expect tab.texts(css(".group .score"))[..2] == ["60.00%", "59.99%"]
  note = "Its score is lowered, since only double quotes hold a comma or a line break"
  expect tab.texts(css(".evidence")).count(it => it == note) == 2
}

test "in a file with semicolons, just the single quotes are lowered, and they stay above no quotes" {
  tab = open_file("id;name;amount\n'001';Ann;4,50\n'002';\"Lee; Bo\";7,25\n'003';Cy;2,00\n")
  expect tab.texts(css(".reading .dialect")) == ["semicolon · double quotes, escaped by doubling"]
  expect tab.texts(css(".verdict h2")) == ["Every record has 3 fields."]

  tab.click(css(".reading"))
  expect tab.texts(css(".group .score"))[..3] == ["75.00%", "74.99%", "58.32%"]
  expect tab.texts(css(".group summary .badge"))[..3] == ["2-way tie", "2-way tie", "2-way tie"]
  expect tab.texts(css(".choice .dialect"))[..6] == [
    "semicolon · double quotes, escaped by doubling",
    "semicolon · double quotes, escaped by backslash",
    "semicolon · single quotes, escaped by doubling",
    "semicolon · single quotes, escaped by backslash",
    "semicolon · no quotes, no escapes",
    "semicolon · no quotes, backslash escapes",
  ]

  note = "Its score is lowered, since only double quotes hold a semicolon or a line break"
  choices = tab.texts(css(".choice"))
  expect choices.filter(it => it.contains(note)) == choices[2..4]
}
