import test_tabs { css }
import ../helpers { drop_file, open_page }

with test_tabs

test "the verdict fits the file" {
  tab = open_page()
  words = css(".verdict h2, .verdict .detail, .verdict .link")
  expect tab.texts(words) == [
    "The rows first go wrong at record 3,398, line 3,402, character 18.",
    "Likely cause: stray quote. An import may not fail until line 8,012, 4,610 lines later.",
  ]

  drop_file(tab, "blank.csv", "a,b\n\n1,2\n")
  expect tab.texts(words) == [
    "The columns line up, but an importer could still stumble.",
    "The first flaw is at record 2, line 2, character 1: blank line.",
  ]

  drop_file(tab, "worse.csv", "a,b\n\n1,2\n3,,4\n")
  expect tab.texts(words)
    == ["The rows first go wrong at record 4, line 4, character 2.", "Likely cause: extra comma."]

  drop_file(tab, "tie.csv", "a,b;c\nd,e;f\n")
  expect tab.texts(words) == [
    "Every record has 2 fields.",
    "No quote or separator seems out of place.",
    "A tied reading splits the file differently.",
  ]

  drop_file(tab, "list.txt", "one\ntwo\n")
  expect tab.texts(words)[0] == "This reading doesn't split the file into columns."
}
