import test_tabs { css }
import ../helpers { open_example, open_file, open_page }

with test_tabs

test "a stray quote is located, and its consequences are counted" {
  tab = open_page()
  expect tab.texts(css(".diagnosis h3")) == ["Stray quote"]
  expect tab.texts(css(".place")) == ["record 3,398, line 3,402, character 18"]
  expect tab.texts(css(".consequence")) == [
    "The record swallows 4,610 more lines. It has 4 fields instead of 8. "
      + "A strict importer wouldn't fail until line 8,012.",
  ]
}

test "the findings can be stepped through from first to last" {
  tab = open_example("payments.csv")
  expect tab.is_disabled("Previous finding")
  for _ in 0..3 { tab.click("Next finding") }
  expect tab.texts(css(".diagnosis h3")) == ["Extra comma"] and tab.is_visible("4 of 4")
  expect tab.is_disabled("Next finding")
}

test "suspects that tie can each be seen" {
  tab = open_file("a,b,c\nred,tan,sky\nash,oak,elm\nfig,yam\n")
  expect tab.is_visible("Suspect 1 of 3 that fit equally well")
  tab.click("Next suspect")
  expect tab.texts(css(".place")) == ["record 4, line 4, character 5"]
}
