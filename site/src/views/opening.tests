import test_tabs { css, wait }
import ../testing/pages { drop_file, open_example, open_file, open_page }

with test_tabs

test "a dropped file is shown with the field count of every record" {
  tab = open_file("a;b;c\r\n1;\"x\r\ny\";3\r\n4;z\r\n")
  expect tab.texts(css(".line samp")) == ["a;b;c", `1;"x↵`, `y";3`, "4;z"]
  expect tab.texts(css(".record-number")) == ["1", "2", "3"]
  expect tab.texts(css(".field-count")) == ["3", "3", "2"]
}

test "a file that's refused leaves the last one open" {
  tab = open_file(['c', 'a', 'f', 0xE9, ',', '1'])
  drop_file(tab, "book.xlsx", ['P', 'K', 3, 4])
  expect tab.is_visible("book.xlsx is a workbook or an archive. Save or unpack it as CSV first.")
  drop_file(tab, "none.csv", "")
  expect tab.is_visible("none.csv is empty.")
  expect tab.texts(css(".line samp")) == ["café,1"]
}

test "text can be pasted, but not if there's none" {
  tab = open_page()
  tab.click("Paste text")
  expect tab.is_disabled("Examine")
  tab.type("Delimited text", "a|b\n1|2")
  tab.click("Examine")
  wait(1s)
  expect tab.texts(css(".field-count")) == ["2", "2"] and tab.count(css("dialog")) == 0
}

test "an example opens from the menu" {
  tab = open_example("poems.tsv")
  expect tab.count(css(".line")) == 8
    and tab.texts(css(".field-count")) == ["3", "3", "3", "3", "3"]
}
