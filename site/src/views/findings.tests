import test_tabs { css }
import ../testing/pages { open_example, open_file }

with test_tabs

test "every finding is listed with its record and its line, and leads to its diagnosis" {
  tab = open_example("wetter.csv")
  tab.click("Findings")
  expect tab.texts(css(".total")) == ["4 findings"]
  expect tab.texts(css(".entry b"))
    == ["Unquoted line break in a value", "Blank line", "Repeated header", "File ends in mid-row"]
  expect tab.texts(css(".entry small")) == [
    "record 5, line 5, character 38",
    "record 9, line 9, character 1",
    "record 10, line 10, character 1",
    "record 14, line 14, character 18",
  ]
  expect tab.texts(css(".entry .badge")) == ["2 lines", "Minor", "Minor"]

  tab.click(css(".entry b", text: "Repeated header"))
  expect tab.texts(css(".diagnosis h3")) == ["Repeated header"]
}

test "the report can be copied" {
  tab = open_file("id,note,paid\n1,\"a\nb\",2\n3,c,,4\n5,d,,6\n")
  tab.click("Findings")
  tab.click("Copy report")
  expect tab.copied() == """
    mine.csv: The rows first go wrong at record 3, line 4, character 4.
    Read as: comma, double quotes, escaped by doubling
    Tied with: comma, double quotes, escaped by backslash

    Damaged rows:
    - Extra comma: 2 rows, first at record 3, line 4.

    1. Extra comma at record 3, line 4, character 4. The record has 4 fields instead of 3. This goes on to record 4, line 5.
    """
}
