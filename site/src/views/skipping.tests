import test_tabs { BrowserTab, css, wait }
import ../rules/encoding { Encoding, pack }
import ../testing/pages { drop_file, open_file, press_and_wait, skip_field, skip_lines, text_of }
import ../testing/samples { commented, ledger, statement }

with test_tabs

const at_the_comma = "The rows first go wrong at record 3, line 7, character 6."

fn headline(tab: BrowserTab) -> Text { tab.texts(css(".verdict h2"))[0] }

test "skipped lines stay in the text, and the rest is read without them" {
  tab = open_file(statement)
  opening = headline(tab)
  expect opening.contains("record 1, line 1,") and tab.value(skip_field) == "0"

  skip_lines(tab, "4")
  expect headline(tab) == at_the_comma and tab.is_focused(skip_field)
  expect tab.texts(css(".size")) == ["6 records on 6 lines, below 4 skipped"]
  expect tab.texts(css(".legend span")) == ["id", "name", "amount", "status"]
  expect text_of(tab) == statement
  expect tab.texts(css(".line-number")) == List.filled_by(10, line => "{line + 1}")
  expect tab.texts(css(".skipped .gutter")) == ["1", "2", "3", "4"]
  expect tab.texts(css(".record-number")) == ["1", "2", "3", "4", "5", "6"]
  expect tab.texts(css(".field-count")) == ["4", "4", "5", "4", "4", "4"]
  expect tab.texts(css(".line:has(mark) .line-number")) == ["7"]
  expect tab.texts(css(".excerpt")) == ["2,Lee, Bo,4.00,open"]

  tab.click("Findings")
  expect tab.texts(css(".total, .extent")) == ["1 row in name, at record 3, line 7", "1 finding"]
  skip_lines(tab, "3")
  expect tab.texts(css(".entry small"))
    == ["record 1, line 4, character 1", "record 4, line 7, character 6"]

  skip_lines(tab, each("0", ""))
  expect headline(tab) == opening and tab.value(skip_field) == "0"
  expect tab.count(css(".skipped")) == 0 and tab.texts(css(".size")) == ["10 records on 10 lines"]
}

test "a new number shows the best reading, and the same number keeps the chosen one" {
  tab = open_file("Acme,March\n1;Ann;4,50\n2;Bo;7,25\n3;Cy;2,00\n")
  expect tab.texts(css(".reading b")) == ["comma"]
  skip_lines(tab, "1")
  expect tab.texts(css(".reading b")) == ["semicolon"]
  expect headline(tab) == "Every record has 3 fields."

  tab.click("Readings")
  press_and_wait(tab, css(".choice .dialect", text: "comma · no quotes, no escapes"))
  skip_lines(tab, "01")
  expect tab.texts(css(".reading b")) == ["comma"]
    and tab.texts(css(".skipped samp")) == ["Acme,March"]
}

test "a number that can't be used is refused, and another file starts at 0" {
  tab = open_file(statement)
  skip_lines(tab, "4")
  for typed in ["10", "-1", "1.5", "abc"] {
    skip_lines(tab, typed)
    expect headline(tab) == at_the_comma and tab.value(skip_field) == "4"
    expect tab.texts(css(".refusal")) == [
      if typed == "10" {
        "Skipping that many would leave no lines."
      } else {
        "Lines to skip takes only a whole number from 0 up, in digits."
      },
    ]
  }

  skip_lines(tab, "9")
  expect tab.texts(css(".line:has(.record-number) .line-number")) == ["10"]
  expect tab.count(css(".refusal")) == 0

  skip_lines(tab, "abc")
  drop_file(tab, "next.csv", statement)
  expect tab.value(skip_field) == "0" and tab.count(css(".skipped, .refusal")) == 0
}

test "the download keeps the skipped lines, and Undo leaves the number alone" {
  encoding = each(Encoding.plain, :utf16_little)
  tab = open_file(pack(encoding, statement))
  skip_lines(tab, "4")
  press_and_wait(tab, "Quote the value")
  expect headline(tab) == "Every record has 4 fields."
  press_and_wait(tab, "Download")
  expect tab.downloads()[0].body == pack(encoding, statement.replace("Lee, Bo", `"Lee, Bo"`))

  skip_lines(tab, "3")
  expect tab.is_visible("1 fix")
  press_and_wait(tab, "Undo")
  expect tab.texts(css(".place")) == ["record 4, line 7, character 6"]
  expect tab.value(skip_field) == "3" and text_of(tab) == statement
}

test "a group's fix leaves a skipped blank line, and Undo reaches a line that's skipped since" {
  tab = open_file(commented)
  skip_lines(tab, "2")
  tab.click("Findings")
  expect tab.texts(css(".groups b, .extent")) == ["Blank line", "2 rows, first at record 3, line 5"]
  tab.click("Fix 2 rows")
  press_and_wait(tab, "Confirm")
  press_and_wait(tab, "Download")
  expect tab.downloads()[0].body == "# from the ledger\n\nname,qty\nBo,1\nCy,2\nDi,3\n"

  skip_lines(tab, "5")
  press_and_wait(tab, "Undo")
  expect tab.texts(css(".skipped samp")) == ["# from the ledger", "", "name,qty", "Bo,1", ""]
  expect tab.texts(css(".place")) == ["record 2, line 7, character 1"]
}

test "Undo may take away the only line that isn't skipped" {
  tab = open_file("\"Sales\n\"abc\n")
  skip_lines(tab, "1")
  tab.click("Next suspect")
  press_and_wait(tab, "Add the closing quote")
  skip_lines(tab, "2")
  press_and_wait(tab, "Undo")
  expect tab.texts(css(".size")) == ["0 records on 0 lines, below 2 skipped"]

  skip_lines(tab, "1")
  expect tab.texts(css(".size")) == ["1 record on 1 line, below 1 skipped"]
}

test "numbers wait for a fix and for each other, but don't land on the next file" {
  tab = open_file(statement)
  skip_lines(tab, "4")
  tab.click("Quote the value")
  for typed in ["2", "3"] {
    tab.type(skip_field, typed)
    tab.press("enter")
  }

  wait(2s)
  expect tab.is_visible("1 fix")
    and tab.value(skip_field) == "3"
    and tab.count(css(".skipped")) == 3

  press_and_wait(tab, "Download")
  tab.type(skip_field, "4")
  if each(true, false) { tab.press("enter") }
  drop_file(tab, "next.csv", commented)
  expect tab.value(skip_field) == "0" and tab.texts(css(".size")) == ["8 records on 8 lines"]
}

test "the box is beside the reading, and the click that leaves it isn't lost" {
  tab = open_file(statement)
  (reading, box) = (tab.bounding_box(css(".reading")), tab.bounding_box(css(".skip")))
  expect (box.y - reading.y).abs() < 8.0

  tab.type(skip_field, "4")
  press_and_wait(tab, "Findings")
  expect tab.texts(css(".extent")) == ["1 row in name, at record 3, line 7"]
}

test "the box fits a phone, and takes its number as the focus leaves" {
  tab = open_file(statement)
  tab.resize(360, 740)
  tab.type(skip_field, "4")
  tab.press("tab")
  wait(1s)
  expect headline(tab) == at_the_comma

  skip_lines(tab, "abc")
  expect not tab.overflows_horizontally(css("html"))
}

test "a number that would cut a quoted value in two is refused, with the value's lines" {
  tab = open_file("\"Account statement\nMarch 2026\",,\nid,name,amount\n1,Ann,9.50\n2,Bo,4.00\n")
  skip_lines(tab, "1")
  expect tab.texts(css(".refusal"))
    == ["Skipping that many would cut the quoted value that runs from line 1 to line 2."]
  expect tab.value(skip_field) == "0" and tab.texts(css(".size")) == ["4 records on 5 lines"]

  skip_lines(tab, "2")
  expect tab.texts(css(".size")) == ["3 records on 3 lines, below 2 skipped"]
  expect headline(tab) == "Every record has 3 fields." and tab.count(css(".refusal")) == 0

  skip_lines(tab, "1")
  expect tab.value(skip_field) == "2" and tab.count(css(".refusal")) == 1
}

test "if Undo leaves the number inside a quoted value, it's lowered, and the page says why" {
  tab = open_file("a,b\n\n1,\"x\ny\"\n2,z\n3,w\n")
  press_and_wait(tab, "Close the gap")
  skip_lines(tab, "3")
  press_and_wait(tab, "Undo")
  expect tab.value(skip_field) == "2" and text_of(tab) == "a,b\n\n1,\"x↵\ny\"\n2,z\n3,w\n"
  expect tab.texts(css(".lowered")) == [
    "Lines to skip was lowered to 2, so as not to cut the quoted value that runs from line 3 to line 4.",
  ]
  expect tab.texts(css(".size")) == ["3 records on 4 lines, below 2 skipped"]
  expect headline(tab) == "Every record has 2 fields."
}

const sales = "\"Sales\nid,item\n1,Pen\n2,\"Cup\n3,pipe 12\"\n4,\"Mug, red\"\n5,\"Mug, tan\"\n"

test "the number is lowered if a fix lets a skipped quote close, and one that's waiting has its turn" {
  tab = open_file(sales)
  skip_lines(tab, "1")
  press_and_wait(tab, "Remove the quote")
  expect tab.value(skip_field) == "0" and tab.is_visible("1 fix")
  expect tab.has_text(
    css(".lowered"),
    "lowered to 0, so as not to cut the quoted value that runs from line 1 to line 5.",
  )

  press_and_wait(tab, "Undo")
  expect tab.count(css(".lowered")) == 0 and text_of(tab).replace("↵", "") == sales
  skip_lines(tab, "1")
  tab.click("Remove the quote")
  skip_lines(tab, "5")
  wait(1s)
  expect tab.value(skip_field) == "5" and tab.count(css(".skipped")) == 5
}

test "a number that cuts a value is refused in a reading with no quotes too, which stays chosen" {
  tab = open_file("id,note\n1,\"ring\ntwice\"\n2,gift\n")
  chosen = "comma · no quotes, no escapes"
  tab.click("Readings")
  press_and_wait(tab, css(".choice .dialect", text: chosen))
  expect tab.texts(css(".size")) == ["4 records on 4 lines"]

  skip_lines(tab, "2")
  expect tab.texts(css(".refusal"))
    == ["Skipping that many would cut the quoted value that runs from line 2 to line 3."]
  expect tab.value(skip_field) == "0" and tab.texts(css(".reading .dialect")) == [chosen]

  skip_lines(tab, "3")
  expect tab.texts(css(".size")) == ["1 record on 1 line, below 3 skipped"]
  expect tab.texts(css(".reading .dialect")) == ["comma · double quotes, escaped by doubling"]
}

test "a refusal takes the place of the note on a lowered number, and a fix clears both" {
  tab = open_file("a,b\n\n1,\"x\ny\"\n2,z\n3,w,\n")
  tab.click("Previous finding")
  press_and_wait(tab, "Close the gap")
  skip_lines(tab, "3")
  press_and_wait(tab, "Undo")
  expect tab.has_text(css(".lowered"), "Lines to skip was lowered to 2,")

  skip_lines(tab, "x")
  expect tab.texts(css(".lowered, .refusal"))
    == ["Lines to skip takes only a whole number from 0 up, in digits."]
  expect tab.value(skip_field) == "2"

  expect tab.texts(css(".diagnosis h3, .place")) == ["Extra comma", "record 3, line 6, character 4"]
  press_and_wait(tab, "Remove the empty field")
  expect tab.count(css(".lowered, .refusal")) == 0 and tab.value(skip_field) == "2"
  press_and_wait(tab, "Download")
  expect tab.downloads()[0].body == "a,b\n\n1,\"x\ny\"\n2,z\n3,w\n"
}
