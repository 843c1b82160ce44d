import test_tabs { css }
import ../rules/encoding { Encoding, pack }
import ../testing/pages { drop_file, open_findings, press_and_wait, skip_lines }
import ../testing/samples { commas, cut_short, runaway, statement }

with test_tabs

test "the two downloads are counted first, and are in the file's own encoding" {
  encoding = each(Encoding.plain, :utf16_big)
  tab = open_findings(pack(encoding, cut_short))
  expect tab.texts(css(".half small")) == ["4 records", "3 records"]
  expect tab.count(css(".halves .alert")) == 0

  for button in ["Sound rows", "Rejects"] { press_and_wait(tab, button) }
  expect tab.downloads().map(it => it.name) == ["mine-sound.csv", "mine-rejects.csv"]
  sound = "id;note;amount\n1;\"call\nfirst\";9.50\n3;none;2.00\n5;none;3.10\n"
  rejects = """
    record,line,cause,text
    3,4,Short row,"2;gift"
    5,6,Quote in an unquoted value,"4;a 24"" screen;7.25"
    7,8,File ends in mid-row,"6;""Lee, D"

    """
  expect tab.downloads().map(it => it.body) == [pack(encoding, sound), pack(encoding, rejects)]
}

test "a reject keeps its Windows-1252 bytes" {
  tab = open_findings(concat(["id,name,paid\n1,Ann,2\n2,Zo", [0xEB], "\n3,Bo,4\n"]))
  press_and_wait(tab, "Rejects")
  expect tab.downloads()[0].body.ends_with(concat(["3,3,Short row,\"2,Zo", [0xEB], "\"\n"]))
}

test "the page warns of swallowed lines, or a header that's a reject" {
  tab = open_findings(runaway)
  expect tab.texts(css(".halves .alert"))
    == ["1 rejected row swallows 3 more lines, which may be good rows. They go in Rejects too."]

  drop_file(tab, "next.csv", "id,name,amount\n" + "1,Ann,9.50,\n".repeat(5))
  tab.click("Findings")
  expect tab.texts(css(".half small")) == ["5 records", "1 record"]
  expect tab.texts(css(".halves .alert"))
    == ["The header is a reject, so the sound rows won't have it."]
}

test "the two downloads have the fixes so far, which are saved once both are downloaded" {
  tab = open_findings(commas)
  tab.click("Fix 3 rows")
  press_and_wait(tab, "Confirm")
  press_and_wait(tab, "Sound rows")
  expect tab.downloads()[0].body
    == "id,name,amount\n1,Ann,9.50\n2,\"Lee, Bo\",4.00\n4,\"Roy, Di\",7.25\n5,Ed,3.10\n6,\"Fox, Flo\",8.00\n"
  drop_file(tab, "next.csv", "a,b")
  press_and_wait(tab, "Cancel")

  press_and_wait(tab, "Rejects")
  drop_file(tab, "next.csv", "a,b")
  tab.click("Findings")
  expect tab.texts(css(".file h2")) == ["next.csv"] and not tab.is_visible("Rejects")
}

test "the page says that the two downloads leave out the skipped lines, and the report counts those" {
  tab = open_findings(statement)
  expect not tab.has_text(css(".halves"), "skipped")
  skip_lines(tab, "4")
  expect tab.texts(css(".halves .alert"))
    == ["4 lines are skipped at the top. Sound rows and Rejects leave skipped lines out."]
  expect tab.texts(css(".half small")) == ["5 records", "1 record"]

  for button in ["Sound rows", "Rejects", "Copy report"] { press_and_wait(tab, button) }
  expect tab.downloads().map(it => it.body.utf8_lossy()) == [
    "id,name,amount,status\n1,Ann,9.50,paid\n3,Cy,2.00,paid\n4,Di,7.25,paid\n5,Ed,3.10,open\n",
    "record,line,cause,text\n3,7,Unquoted comma in a value,\"2,Lee, Bo,4.00,open\"\n",
  ]
  expect tab.copied()?.lines()[1] == "4 lines are skipped at the top."
}

test "halves with different lines skipped don't add up to saving the fixes" {
  tab = open_findings("Sales\n{commas}")
  skip_lines(tab, "1")
  tab.click("Fix 3 rows")
  for button in ["Confirm", "Sound rows"] { press_and_wait(tab, button) }
  skip_lines(tab, "0")
  press_and_wait(tab, "Rejects")
  drop_file(tab, "next.csv", "a,b")
  expect tab.is_visible("Discard your fixes?")
}
