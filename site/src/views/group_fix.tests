import test_tabs { css, in_row, wait }
import ../rules/encoding { pack }
import ../testing/pages { fix_and_confirm, open_findings, press_and_wait, skip_lines, text_of }
import ../testing/samples { commas, joined_files, juniors, nicknames, runaway }

with test_tabs

test "a group's fix is shown first, counts as one, and is taken back by one Undo" {
  tab = open_findings(commas)
  tab.click("Fix 3 rows")
  expect tab.texts(css(".where")) == ["record 3, line 3", "record 5, line 5", "record 7, line 7"]
  expect tab.texts(css(".before")) == ["2,Lee, Bo,4.00", "4,Roy, Di,7.25", "6,Fox, Flo,8.00"]
  expect tab.texts(css(".after")) == [`2,"Lee, Bo",4.00`, `4,"Roy, Di",7.25`, `6,"Fox, Flo",8.00`]
  press_and_wait(tab, "Cancel")
  expect text_of(tab) == commas and tab.count(css(".fix-count")) == 0

  fix_and_confirm(tab, "Fix 3 rows")
  expect tab.texts(css(".fix-count")) == ["1 fix"]
  expect tab.texts(css(".group-outcome")) == ["3 rows were fixed, and 0 held back."]
  expect tab.texts(css(".extent")) == ["1 row in amount, at record 4, line 4"]
  press_and_wait(tab, "Download")
  expect tab.downloads()[0].body
    == "id,name,amount\n1,Ann,9.50\n2,\"Lee, Bo\",4.00\n3,Cy,1,200.00\n4,\"Roy, Di\",7.25\n5,Ed,3.10\n6,\"Fox, Flo\",8.00\n"

  press_and_wait(tab, "Undo")
  tab.click("Findings")
  expect text_of(tab) == commas and tab.count(css(".group-outcome")) == 0
  expect tab.texts(css(".fix-group")) == ["Fix 3 rows", "Fix 1 row"]
}

test "rows that are held back are counted, and a group of just those offers no fix" {
  tab = open_findings(nicknames)
  fix_and_confirm(tab, "Fix 2 rows")
  expect tab.texts(css(".group-outcome")) == ["2 rows were fixed, and 1 held back."]
  expect tab.texts(css(".extent")) == ["1 row in name, at record 5, line 5"]
  expect tab.count(css(".fix-group")) == 0
}

test "a group's fix mixes with a single one in Undo" {
  tab = open_findings(runaway)
  fix_and_confirm(tab, "Fix 1 row")
  after_group = runaway.replace("Fox, Flo", `"Fox, Flo"`)
  tab.click(css(".group b", text: "Stray quote"))
  press_and_wait(tab, "Remove the quote")
  tab.click("Findings")
  expect tab.texts(css(".extent")) == ["1 row in name, at record 5, line 5"]
  expect tab.texts(css(".fix-count")) == ["2 fixes"]

  press_and_wait(tab, "Undo")
  expect text_of(tab).replace("↵", "") == after_group
  press_and_wait(tab, "Undo")
  expect text_of(tab).replace("↵", "") == runaway
}

test "rows that are removed are shown so, and the last group's outcome stays" {
  tab = open_findings(joined_files)
  tab.click("Fix 2 rows")
  expect tab.texts(css(".before")) == ["name,qty↵", "name,qty↵"]
  expect tab.texts(css(".after")) == ["removed", "removed"]
  press_and_wait(tab, "Confirm")
  fix_and_confirm(tab, "Fix 3 rows")
  expect text_of(tab) == "name,qty\nBo,1\nCy,2\nDi,3\n"
  expect tab.texts(css(".group-outcome")) == ["3 rows were fixed, and 0 held back."]
}

test "a fix that's waiting to be confirmed, or under way, doesn't land on another file" {
  tab = open_findings(commas)
  tab.click("Fix 3 rows")
  is_confirmed = each(false, true)
  if is_confirmed { tab.click("Confirm") }
  tab.add_file("next.csv", "text/csv", juniors)
  tab.drop_files(if is_confirmed { css(".app") } else { css("dialog") }, ["next.csv"])
  wait(1s)
  tab.click("Findings")
  expect text_of(tab) == juniors and tab.count(css(".fix-count")) == 0
  expect not tab.is_visible("Confirm") and tab.texts(css(".fix-group")) == ["Fix 1 row"]
}

test "a group can be fixed by keyboard, and on a phone" {
  tab = open_findings(commas)
  tab.resize(360, 740)
  wait(1s)
  tab.press_in("Fix 3 rows", "enter")
  expect not tab.overflows_horizontally(css("dialog"))
  tab.press("escape")
  expect tab.is_focused("Fix 3 rows")

  tab.press("enter")
  tab.press_in("Confirm", "enter")
  wait(1s)
  expect tab.texts(css(".fix-count")) == ["1 fix"] and tab.is_focused(css(".groups"))
  expect not tab.overflows_horizontally(css("html"))
}

test "a file with CR CR LF is left with CR LF, however its blank lines are removed" {
  lines = "id,name,amount\n1,Ann,9.50\n2,Bo,4.00\n3,Cy,2.00\n"
  file = lines.replace("\n", "\r\r\n")
  tab = open_findings(file)
  expect tab.texts(css(".groups b, .extent")) == ["Blank line", "4 rows, first at record 2, line 2"]
  press_and_wait(tab, "Sound rows")
  fix_and_confirm(tab, "Fix 4 rows")
  for button in ["Download", "Undo"] { press_and_wait(tab, button) }
  expect tab.texts(css(".size")) == ["8 records on 8 lines"]

  for left in reverse 0..4 {
    press_and_wait(tab, "Close the gap")
    if left > 0 { press_and_wait(tab, "Go to the next finding") }
  }

  press_and_wait(tab, "Download")
  expect tab.downloads().map(it => it.body.utf8_lossy())
    == List.filled(3, lines.replace("\n", "\r\n"))
}

test "joined files with byte order marks and CR CR LF are mended into one, by either group first" {
  file = pack(:utf8_marked, "id,qty\r\r\n1,2\r\r\n")
  tab = open_findings(file + file)
  expect tab.texts(css(".groups b, .extent")) == [
    "Blank line",
    "4 rows, first at record 2, line 2",
    "Repeated header",
    "1 row, at record 5, line 5",
  ]
  press_and_wait(tab, "Sound rows")

  for button in each(["Fix 4 rows", "Fix 1 row"], ["Fix 1 row", "Fix 4 rows"]) {
    fix_and_confirm(tab, button)
  }

  press_and_wait(tab, "Download")
  mended = pack(:utf8_marked, "id,qty\r\n1,2\r\n1,2\r\n")
  expect tab.downloads().map(it => it.body) == [mended, mended]
}

test "a repeated header that's read as two records is one row, and no piece of the short one above" {
  header = "\u{feff}\"account\nnumber\",name,amount\n"
  (upper, lower) = ("1,Ann,9.50\n2,Bo,4.00\n3,Cy\n", "4,Di,7.25\n5,Ed,3.10\n")
  tab = open_findings("{header}{upper}{header}{lower}")
  expect tab.texts(css(".size")) == ["8 records on 9 lines"]
  expect tab.texts(css(".groups b, .extent"))
    == ["Short row", "1 row, at record 4, line 5", "Repeated header", "1 row, at record 5, line 6"]

  press_and_wait(tab, "Rejects")
  expect tab.downloads()[0].body.utf8_lossy().lines()[1..] == [
    `4,5,Short row,"3,Cy"`,
    "5,6,Repeated header,\"\u{feff}\"\"account\"",
    `6,7,Repeated header,"number"",name,amount"`,
  ]

  fix_and_confirm(tab, "Fix 1 row")
  press_and_wait(tab, "Download")
  expect tab.downloads()[1].body == "{header}{upper}{lower}"
}

test "a skipped line keeps its lone CR when the blank lines of a CR CR LF file are removed" {
  tab = open_findings("Sales\r\r\nid,name\r\r\n1,Ann\r\r\n")
  skip_lines(tab, "1")
  expect tab.texts(css(".groups b, .extent")) == ["Blank line", "3 rows, first at record 1, line 2"]
  press_and_wait(tab, "Sound rows")
  fix_and_confirm(tab, "Fix 3 rows")
  press_and_wait(tab, "Download")
  expect tab.downloads().map(it => it.body.utf8_lossy())
    == ["id,name\r\n1,Ann\r\n", "Sales\rid,name\r\n1,Ann\r\n"]

  press_and_wait(tab, "Undo")
  expect tab.texts(css(".size")) == ["5 records on 5 lines, below 1 skipped"]
}

test "an amount in millions and a city with its state are each quoted whole" {
  top = "id,city,amount\n1,Salem,9.50\n2,Leeds,4.00\n"
  tab = open_findings("{top}3,York,-$1,200,300.50\n4,Portland, OR,2.00\n")
  expect tab.texts(css(".verdict h2"))
    == ["The rows first go wrong at record 4, line 4, character 11."]
  expect tab.texts(css(".groups b")) == ["Unquoted comma in a value", "Unquoted comma in a value"]
  expect tab.texts(css(".extent"))
    == ["1 row in amount, at record 4, line 4", "1 row in city, at record 5, line 5"]

  tab.click(in_row("1 row in amount, at record 4, line 4", "Fix 1 row"))
  press_and_wait(tab, "Confirm")
  fix_and_confirm(tab, "Fix 1 row")
  expect text_of(tab) == "{top}3,York,\"-$1,200,300.50\"\n4,\"Portland, OR\",2.00\n"
  expect tab.texts(css(".verdict h2")) == ["Every record has 3 fields."]
}
