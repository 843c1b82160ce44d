import test_tabs { css }
import ../testing/pages { drop_file, open_example, open_file, open_page }

with test_tabs

test "a stray quote is located, and its consequences are counted" {
  tab = open_page()
  expect tab.texts(css(".diagnosis h3")) == ["Stray quote"]
  expect tab.texts(css(".place")) == ["record 3,398, line 3,402, character 18"]
  expect tab.texts(css(".consequence")) == [
    "The record swallows 4,610 more lines. It has 4 fields instead of 8. "
      + "A strict importer wouldn't fail until line 8,012.",
  ]
}

test "the findings can be stepped through from first to last" {
  tab = open_example("payments.csv")
  expect tab.is_disabled("Previous finding")
  for _ in 0..3 { tab.click("Next finding") }
  expect tab.texts(css(".diagnosis h3")) == ["Extra comma"] and tab.is_visible("4 of 4")
  expect tab.is_disabled("Next finding")
}

test "suspects that tie can each be seen" {
  tab = open_file("a,b,c\nred,tan,sky\nash,oak,elm\nfig,yam\n")
  expect tab.is_visible("Suspect 1 of 3 that fit equally well")
  tab.click("Next suspect")
  expect tab.texts(css(".place")) == ["record 4, line 4, character 5"]
}

test "more than five tied suspects can each be seen, and the report gives just the first five" {
  tab = open_file("a,b,c,d,e,f\n1,1,1,1,1,1\n1,1,1,1,1\n")
  expect tab.has_text(css(".verdict"), "That's one of 6 suspects that tie.")
  for number, character in [1, 3, 5, 7, 9, 10, 1] {
    expect tab.is_visible("Suspect {number % 6 + 1} of 6 that fit equally well")
    expect tab.texts(css(".place")) == ["record 3, line 3, character {character}"]
    expect tab.texts(css(".meant")).find("no field") == number % 6
    tab.click("Next suspect")
  }

  tab.click("Findings")
  expect tab.texts(css(".entry .badge")) == ["6 suspects"]
  tab.click("Copy report")
  expect tab.copied()?.contains("character 9. And 1 more ties. The record has 5") == true

  drop_file(tab, "next.csv", "a,b\n1,2\n3,,4\n")
  expect tab.texts(css(".place")) == ["record 3, line 3, character 2"]
}

test "a stray quote shows the columns that it swallowed" {
  tab = open_page()
  expect tab.texts(css(".tally")) == ["6 of 8 columns affected"]
  expect tab.texts(css(".right")) == ["Bruno Novak", "Graz", "kettle", "1", "34.50", "fragile"]
}

test "an extra separator shows the columns that it displaced" {
  tab = open_example("payments.csv")
  expect tab.texts(css(".displaced")) == ["amount", "settled", "no column"]
  expect tab.texts(css(".wrong")) == ["1", "250.00", "yes"]
  expect tab.texts(css(".right")) == ["1,250.00", "yes", "no field"]
  expect tab.texts(css(".tally")) == ["2 of 6 columns affected"]
}

test "a short row has no field where it's short, which isn't an empty one" {
  tab = open_file("id,note,day,paid\n1,,2026-01-01,yes\n2,,2026-01-02\n3,,2026-01-03,no\n")
  expect tab.texts(css(".found")) == ["2", "empty", "2026-01-02", "no field"]
  expect tab.texts(css(".consequence")) == ["The record has 3 fields instead of 4."]
}

test "a guess that leaves a value out of place says so" {
  warning = "That still leaves a value out of place, so there may be a second mistake."
  tab = open_file("id,paid\n1,2\n2,,3\n3,4\nfour,,five\n")
  expect not tab.is_visible(warning)
  tab.click("Next finding")
  expect tab.is_visible(warning)
}

test "in a very wide file, the table starts near the damage" {
  row = "ab,1,".repeat(200)
  tab = open_file("{row}2\n{row}3\n{row},4\n")
  expect tab.texts(css(".found")) == ["ab", "1", "empty", "4"]
  expect tab.is_visible("These are fields 399 to 402 of 402.")
}

test "a row that's cut off in its last quoted value has no fix, and isn't called short" {
  tab = open_file("\"id\",\"amount\"\n\"1\",\"9.50\"\n\"2\",\"4.00\"\n\"3\",\"1")
  expect tab.texts(css(".reading .dialect")) == ["comma · double quotes, escaped by doubling"]
  expect tab.texts(css(".diagnosis h3")) == ["File ends in mid-row"] and tab.is_visible("1 of 1")
  expect tab.texts(css(".place")) == ["record 4, line 4, character 7"]
  expect tab.has_text(css(".diagnosis"), "The file may have been cut off.")
  expect tab.count(css(".fix")) == 0 and not tab.screen().lower_ascii().contains("short")
}

test "the column whose value is cut off is affected, even if what's left fits it" {
  tab = open_file("id,name,note\n1,Ann,\"call, then ring\"\n2,Bo,\"gi")
  expect tab.texts(css(".tally, .displaced")) == ["1 of 3 columns affected", "note"]
}

test "a repeated header is said to be perhaps a duplicate row, just where every column is text" {
  warning = "If the file has no header, this is a duplicate row, and the fix would delete it."
  tab = open_file("Ann,Leeds\nBo,York\nAnn,Leeds\n")
  words = css(".diagnosis h3, .place, .diagnosis .alert, .fix")
  expect tab.texts(words)
    == ["Repeated header", "record 3, line 3, character 1", warning, "Remove this header"]

  drop_file(tab, "unused.csv", "Ann,Leeds,\nBo,York,\nAnn,Leeds,\n")
  expect tab.is_visible(warning)

  drop_file(tab, "stock.csv", "name,qty\nBo,1\nCy,2\nname,qty\nDi,3\n")
  expect tab.texts(words)
    == ["Repeated header", "record 4, line 4, character 1", "Remove this header"]

  drop_file(tab, "gap.csv", "Ann,Leeds\n\nBo,York\n")
  expect tab.texts(words) == ["Blank line", "record 2, line 2, character 1", "Close the gap"]
}
