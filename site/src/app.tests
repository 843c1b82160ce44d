import test_tabs { css }
import ./helpers { open_page }

with test_tabs

test "the page opens on an example" {
  tab = open_page()
  expect tab.texts(css(".file h2")) == ["orders.csv"] and tab.is_visible("Example")
  expect tab.texts(css(".size")) == ["4,986 records on 9,600 lines"]
}
