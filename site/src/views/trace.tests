import test_tabs { css }
import ../testing/pages { open_file, open_page, skip_lines }
import ../testing/samples { statement }

with test_tabs

const field = "The import failed at row"

test "row 8,012 leads back to the stray quote" {
  tab = open_page()
  tab.click("Next finding")
  tab.click("Trace a row")
  tab.type(field, "8,012")
  expect tab.texts(css(".trail p")) == [
    "That's record 3,398, line 8,012, which is damaged by this:",
    "The file has no such row.",
    "The file has no such row.",
  ]
  tab.click("Stray quote at record 3,398, line 3,402, character 18")
  expect tab.texts(css(".diagnosis h3")) == ["Stray quote"]
}

test "each way of counting leads to its own row" {
  tab = open_page()
  tab.click("Trace a row")
  tab.type(field, "3398")
  expect tab.texts(css(".trail p")) == [
    "That's record 3,395, line 3,398, which is sound. No row goes wrong above it.",
    "That's record 3,398, line 3,402, which is damaged by this:",
    "That's record 3,399, line 8,013, which is sound. The nearest damage above it is this:",
  ]
}

test "what isn't one of the file's rows is turned down" {
  tab = open_page()
  tab.click("Trace a row")
  for number in ["0", "-4", "9601", "9223372036854775807"] {
    tab.type(field, number)
    expect tab.texts(css(".trail p")) == List<Text>.filled(3, "The file has no such row.")
  }

  tab.type(field, "row nine")
  expect tab.is_visible("Enter just the row's number.")
}

test "records after the header are counted from the header, when it's below a title" {
  tab = open_file("Sales\n\nid,name,paid\n1,Ann,2\n2,Bo\n3,Cy,4\n")
  tab.click("Trace a row")
  tab.type(field, "2")
  expect tab.texts(css(".trail p"))[2] == "That's record 5, line 5, which is damaged by this:"
}

test "a skipped line is said to be one, and records count from below it" {
  tab = open_file(statement)
  skip_lines(tab, "4")
  tab.click("Trace a row")
  tab.type(field, "3")
  expect tab.texts(css(".trail p")) == [
    "That's line 3, which is skipped.",
    "That's record 3, line 7, which is damaged by this:",
    "That's record 4, line 8, which is sound. The nearest damage above it is this:",
  ]

  for (row, answer) in [
    ("0", "The file has no such row."),
    ("4", "That's line 4, which is skipped."),
    ("5", "That's record 1, line 5, which is sound. No row goes wrong above it."),
    ("10", "That's record 6, line 10, which is sound. The nearest damage above it is this:"),
    ("11", "The file has no such row."),
  ] {
    tab.type(field, row)
    expect tab.texts(css(".trail p"))[0] == answer
  }
}
