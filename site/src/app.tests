import test_tabs { css, role, wait }
import ./testing/pages { open_example, open_page, press_and_wait }

with test_tabs

test "the page opens on an example" {
  tab = open_page()
  expect tab.texts(css(".file h2")) == ["orders.csv"] and tab.is_visible("Example")
  expect tab.texts(css(".size")) == ["4,986 records on 9,600 lines"]
}

test "the example in README.md works as it's shown" {
  tab = open_page()
  text = "id,name,amount\n1,Ann,9.50\n2,Lee, Bo,4.00\n3,Cy,2.00" + each("", "\n")
  tab.click("Paste text")
  tab.type("Delimited text", text)
  press_and_wait(tab, "Examine")
  expect tab.texts(css(".verdict h2, .verdict .detail")) == [
    "The rows first go wrong at record 3, line 3, character 6.",
    "Likely cause: unquoted comma in a value.",
  ]

  press_and_wait(tab, "Quote the value")
  expect tab.texts(css(".verdict h2")) == ["Every record has 3 fields."] and tab.is_visible("Undo")
  press_and_wait(tab, "Download")
  expect tab.downloads().map(it => it.name) == ["pasted-fixed.csv"]
  expect tab.downloads()[0].body == text.replace("Lee, Bo", `"Lee, Bo"`)
}

test "the keys step through the findings and undo a fix, except in a field" {
  set_time_limit(120s)
  tab = open_page()
  for key in ["p", "n", "n", "n", "p"] { tab.press(key) }
  expect tab.is_visible("2 of 3")

  tab.click("Quote the value")
  wait(1s)
  expect tab.is_visible("1 fix")
  tab.press("ctrl+z")
  wait(1s)
  expect tab.is_visible("2 of 3") and not tab.is_visible("1 fix")

  tab.click("Trace a row")
  tab.press_in("The import failed at row", "n")
  expect tab.is_focused("The import failed at row")
}

test "the help opens and closes" {
  tab = open_page()
  tab.click("Help")
  expect tab.is_visible("Undo the last fix")
  tab.click("Close")
  expect not tab.is_visible("Undo the last fix")
}

test "every panel fits a phone" {
  tab = open_page()
  tab.resize(360, 740)
  for panel in ["Diagnosis", "Findings", "Readings", "Trace a row"] {
    tab.click(role(:tab, panel))
    expect not tab.overflows_horizontally(css("html"))
  }
}

test "random clicking breaks nothing" {
  set_time_limit(120s)
  open_example(each("wetter.csv", "parts.txt")).run_random_steps(60)
}
