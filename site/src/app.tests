import test_tabs { css, open_tab, wait }

with test_tabs

test "the page opens on an example, with each line's record and field count" {
  tab = open_tab("/")
  wait(1s)
  expect tab.texts(css(".line-number"))[..8] == ["1", "2", "3", "4", "5", "6", "7", "8"]
  expect tab.texts(css(".line samp"))[6] == `Mind the dog."`
  expect tab.count(css(".continued")) == 1
  expect tab.texts(css(".field-count")).all(count => count == "8")
}
