import test_tabs { css, wait }
import ../rules/encoding { Encoding, pack }
import ../testing/pages { drop_file, open_file, open_page, press_and_wait }

with test_tabs

const two_faults = "id,name,paid\r\n1,Zoë,2\r\n2,Lee, Al,3\r\n3,Bo,4\r\n4,Cy,,5\r\n5,Di\r\n6,Ed,7"

test "removing the stray quote gives back the swallowed records, and can be undone" {
  set_time_limit(120s)
  tab = open_page()
  press_and_wait(tab, "Remove the quote")
  expect tab.texts(css(".outcome")) == ["The file now has 9,596 records, with 2 findings left."]
  expect tab.texts(css(".line-number")).has("3,402") and tab.count(css(".line.severe")) == 0

  press_and_wait(tab, "Go to the next finding")
  expect tab.texts(css(".place")) == ["record 8,626, line 8,630, character 25"]

  press_and_wait(tab, "Undo")
  expect tab.texts(css(".place")) == ["record 3,398, line 3,402, character 18"]
  expect not tab.is_visible("Undo")
}

test "the download has just the fixes, in the file's own encoding, with short rows left short" {
  tab = open_file(pack(:utf16_little, two_faults))
  press_and_wait(tab, "Quote the value")
  press_and_wait(tab, "Go to the next finding")
  press_and_wait(tab, "Remove the empty field")
  press_and_wait(tab, "Go to the next finding")
  expect tab.texts(css(".diagnosis h3")) == ["Short row"] and tab.count(css(".fix")) == 0

  press_and_wait(tab, "Download")
  expect tab.downloads().map(file => file.name) == ["mine-fixed.csv"]
  fixed = "id,name,paid\r\n1,Zoë,2\r\n2,\"Lee, Al\",3\r\n3,Bo,4\r\n4,Cy,5\r\n5,Di\r\n6,Ed,7"
  expect tab.downloads()[0].body == pack(:utf16_little, fixed)
}

test "a double click makes one fix" {
  tab = open_file(two_faults)
  tab.double_click("Quote the value")
  wait(1s)
  expect tab.texts(css(".fix-count")) == ["1 fix"]
}

test "another file doesn't replace unsaved fixes without asking" {
  tab = open_file(two_faults)
  press_and_wait(tab, "Quote the value")
  drop_file(tab, "next.csv", "a,b")
  press_and_wait(tab, "Cancel")
  expect tab.texts(css(".file h2")) == ["mine.csv"] and tab.is_visible("1 fix")

  drop_file(tab, "next.csv", "a,b")
  press_and_wait(tab, "Discard")
  expect tab.texts(css(".file h2")) == ["next.csv"] and not tab.is_visible("1 fix")
}

test "a fix that's under way doesn't land on a file that's dropped meanwhile" {
  tab = open_page()
  tab.click("Remove the quote")
  drop_file(tab, "next.csv", "a,b")
  expect tab.texts(css(".line samp")) == ["a,b"] and tab.count(css(".fix-count")) == 0
}

test "a fix may leave nothing of the file but a line break" {
  tab = open_file(`"`)
  expect tab.texts(css(".diagnosis h3")) == ["File ends in mid-row"] and tab.count(css(".fix")) == 0

  drop_file(tab, "ended.csv", "\"\n")
  press_and_wait(tab, css(".fix"))
  expect tab.texts(css(".size")) == ["1 record on 1 line"] and tab.texts(css(".line samp")) == [""]
  press_and_wait(tab, "Undo")
  expect tab.texts(css(".line samp")) == [`"`]
}

test "once the fixes are downloaded, another file opens without a question" {
  tab = open_file(two_faults)
  press_and_wait(tab, "Quote the value")
  press_and_wait(tab, "Download")
  drop_file(tab, "next.csv", "a,b")
  expect tab.texts(css(".file h2")) == ["next.csv"]
}

test "a fix is made in the chosen reading, which stays chosen" {
  tab = open_file(two_faults)
  chosen = "comma · no quotes, no escapes"
  tab.click("Readings")
  press_and_wait(tab, css(".choice .dialect", text: chosen))
  tab.click("Diagnosis")
  tab.click("Next finding")
  press_and_wait(tab, "Remove the empty field")
  expect tab.texts(css(".reading .dialect")) == [chosen]
  expect tab.texts(css(".field-count")) == ["3", "3", "4", "3", "3", "2", "3"]
}

test "two joined files that each have a byte order mark are mended into one" {
  encoding = each(Encoding.utf8_marked, :utf16_little, :utf16_big)
  header = each("id,name,amount\n", "\"id\",\"name\",\"amount\"\n")
  rows = "1,Ann,9.50\n2,Bo,4.00\n3,Cy,2.00\n"
  file = pack(encoding, header + rows)
  tab = open_file(file + file)
  expect tab.texts(css(".diagnosis h3, .place, .stepper span"))
    == ["Repeated header", "record 5, line 5, character 1", "1 of 1"]

  press_and_wait(tab, "Remove this header")
  press_and_wait(tab, "Download")
  expect tab.downloads()[0].body == pack(encoding, header + rows + rows)
}

test "the next finding is the one below a gap that's closed, though its LF is left above" {
  tab = open_file("id,name\n1,Ann\n2,Bo,\r\r\n3,Cy\n4,Di,\n")
  tab.click("Next finding")
  press_and_wait(tab, "Close the gap")
  press_and_wait(tab, "Go to the next finding")
  expect tab.texts(css(".place")) == ["record 5, line 5, character 5"]
}

test "a header that its byte order mark has split is a severe finding, with the same fix" {
  file = "\"last, first\",amount\nAnn,9.50\nBo,4.00\n"
  tab = open_file("{file}\u{feff}{file}")
  expect tab.texts(css(".verdict h2, .diagnosis h3"))
    == ["The rows first go wrong at record 4, line 4, character 1.", "Repeated header"]
  expect tab.count(css(".diagnosis table")) == 0
  press_and_wait(tab, "Remove this header")
  expect tab.texts(css(".verdict h2")) == ["Every record has 2 fields."]
}
