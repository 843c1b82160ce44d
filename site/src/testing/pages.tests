// Steps that the page tests share.
import test_tabs { BrowserTab, css, open_blank_tab, wait }

pub fn open_page() -> BrowserTab {
  tab = open_blank_tab()
  tab.resize(1280, 800)
  tab.visit("/")
  wait(1s)
  tab
}

pub fn drop_file(tab: BrowserTab, name: Str, bytes: [u8]) {
  tab.add_file(name, "text/csv", bytes)
  tab.drop_files(css(".app"), [name])
  wait(1s)
}

pub fn open_file(bytes: [u8]) -> BrowserTab {
  tab = open_page()
  drop_file(tab, "mine.csv", bytes)
  tab
}

pub fn press_and_wait(tab: BrowserTab, button: Str) {
  tab.click(button)
  wait(1s)
}

pub fn open_findings(bytes: [u8]) -> BrowserTab {
  tab = open_file(bytes)
  tab.click("Findings")
  tab
}

pub fn open_example(name: Str) -> BrowserTab {
  tab = open_page()
  tab.click("Examples")
  tab.click(css(".example b", text: name))
  wait(1s)
  tab
}

pub const skip_field = "Lines to skip"

pub fn skip_lines(tab: BrowserTab, typed: Str) {
  tab.type(skip_field, typed)
  tab.press("enter")
  wait(1s)
}

pub fn text_of(tab: BrowserTab) -> Text { tab.texts(css(".line samp")).join("\n") + "\n" }

pub fn fix_and_confirm(tab: BrowserTab, button: Str) {
  tab.click(button)
  press_and_wait(tab, "Confirm")
}
