import test_tabs { css }
import ../testing/pages { drop_file, open_file, open_page }
import ../testing/samples { ledger }

with test_tabs

test "the verdict fits the file" {
  tab = open_page()
  words = css(".verdict h2, .verdict .detail, .verdict .link")
  expect tab.texts(words) == [
    "The rows first go wrong at record 3,398, line 3,402, character 18.",
    "Likely cause: stray quote. An import may not fail until line 8,012, 4,610 lines later.",
  ]

  drop_file(tab, "blank.csv", "a,b\n\n1,2\n")
  expect tab.texts(words) == [
    "The columns line up, but an importer could still stumble.",
    "The first flaw is at record 2, line 2, character 1: blank line.",
  ]

  drop_file(tab, "worse.csv", "a,b\n\n1,2\n3,,4\n")
  expect tab.texts(words)
    == ["The rows first go wrong at record 4, line 4, character 2.", "Likely cause: extra comma."]

  drop_file(tab, "tie.csv", "a,b;c\nd,e;f\n")
  expect tab.texts(words) == [
    "Every record has 2 fields.",
    "No quote or separator seems out of place.",
    "A tied reading splits the file differently.",
  ]

  drop_file(tab, "list.txt", "one\ntwo\n")
  expect tab.texts(words)[0] == "This reading doesn't split the file into columns."
}

test "when most rows are broken, they're the ones that are marked" {
  tab = open_file(ledger)
  expect tab.texts(css(".verdict h2, .verdict .detail")) == [
    "The rows first go wrong at record 3, line 3, character 7.",
    "Likely cause: unquoted comma in a value.",
  ]
  expect tab.texts(css(".line.severe .line-number")) == ["3", "4", "5", "6", "7", "8", "9"]
  expect tab.texts(css(".right")) == ["1,200.00", "open", "no field"]
}

test "when the rows outvote the header, the verdict, its diagnosis and the report doubt both" {
  dispute = "The header has 3 fields and the rows have 4, "
    + "so either the header or the rows could be at fault."
  text = "id,name,amount\n" + "1,Ann,9.50,\n".repeat(5)
  tab = open_file(text)
  expect tab.texts(css(".verdict .detail")) == ["Likely cause: short row. {dispute}"]
  expect tab.texts(css(".diagnosis .alert")) == [dispute]
  tab.click("Findings")
  tab.click("Copy report")
  expect tab.copied()?.lines()[1] == dispute

  drop_file(tab, "titled.csv", "Sales\n{text}")
  expect tab.texts(css(".verdict .detail")) == ["Likely cause: line with only one field. {dispute}"]
  expect tab.count(css(".diagnosis .alert")) == 0
  tab.click("Next finding")
  expect tab.texts(css(".diagnosis .alert")) == [dispute]
}

test "the verdict doubts both the header and the rows if the rows have lost their only separator" {
  tab = open_file("id;name\n1\n2\n3\n4\n")
  expect tab.texts(css(".verdict .detail"))[0]
    .contains("The header has 2 fields and the rows have 1,")
}

test "a one-column file's verdict and report say where it goes wrong" {
  headline = "This reading doesn't split the file into columns."
  doubt = "The file may have just one, or another separator."
  damage =
    "If the file has just one column, the rows first go wrong at record 3, line 3, character 1. "
      + "Likely cause: stray quote."
  text = "email\na@b.org\n\"c@d.org\ne@f.org\ng@h.org\n"
  tab = open_file(text)
  expect tab.texts(css(".reading .dialect")) == ["comma · double quotes, escaped by doubling"]
  expect tab.texts(css(".verdict h2, .verdict .detail")) == [headline, "{doubt} {damage}"]
  tab.click("Findings")
  tab.click("Copy report")
  expect tab.copied()?.starts_with("mine.csv: {headline}\n{damage}\nRead as: ") == true

  drop_file(tab, "sound.csv", text.replace("\"", ""))
  expect tab.texts(css(".verdict h2, .verdict .detail")) == [headline, doubt]
  tab.click("Findings")
  tab.click("Copy report")
  expect tab.copied()?.starts_with("sound.csv: {headline}\nRead as: ") == true
}
