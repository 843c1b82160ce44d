import test_tabs { css, wait }
import ../testing/pages { open_file, open_page, skip_lines }

with test_tabs

test "the strip's bars follow the field counts" {
  tab = open_file("a,b,c\n1,2,3\n4,5\n6,7,8\n1,2,3,4,5\n")
  widths = tab.bounding_boxes(css(".strip rect")).map(box => box.width)
  whole = tab.bounding_box(css(".strip svg")).width
  expect widths.map(width => (width / whole * 100.0).round()) == [60.0, 60.0, 40.0, 60.0, 100.0]
  expect tab.count(css(".strip .severe")) == 2
  expect tab.texts(css(".line.severe .field-count")) == ["2", "5"]
}

test "selecting damage in the strip brings its character into view" {
  tab = open_page()
  expect tab.texts(css(".line:has(mark) .line-number")) == ["3,402"]
  expect tab.texts(css("#blamed")) == [`"`]

  tab.click("Damage from record 4,016, line 8,630")
  wait(1s)
  expect tab.texts(css(".line:has(mark) .line-number")) == ["8,630"]
  expect tab.texts(css("#blamed")) == [","]
  expect tab.bounding_box(css("#blamed")).overlaps(tab.bounding_box(css("#text")))
}

test "a damaged line of the text can be selected, and a sound one can't" {
  tab = open_file("a,b,c\n1,2,3\n4,5\n6,7,8\n1,2,,3\n")
  tab.click(css(".line-number", text: "5"))
  tab.click(css(".line-number", text: "4"))
  expect tab.texts(css(".line.selected .line-number")) == ["5"]
}

test "dragging along the strip scrolls the text, until it's let go" {
  tab = open_page()
  tab.point_at(css(".strip svg"), 10.0, 40.0)
  tab.pointer_down()
  tab.point_at(css(".strip svg"), 10.0, -5.0)
  tab.pointer_up()
  tab.point_at(css(".strip svg"), 10.0, 30.0)
  wait(1s)
  expect tab.texts(css(".line-number"))[..8] == ["1", "2", "3", "4", "5", "6", "7", "8"]
  expect tab.texts(css(".line samp"))[6] == `Mind the dog."`
  expect tab.count(css(".continued")) == 1
  expect tab.texts(css(".field-count")).all(count => count == "8")
}

test "a lone long row, and the part that's in view, are marked where they are in the file" {
  tab = open_page()
  whole = tab.bounding_box(css(".strip svg"))
  [long] = tab.bounding_boxes(css(".strip .severe rect"))
      .filter(box => box.width > whole.width * 0.7)
    else panic("there should be one long bar")
  lens = tab.bounding_box(css(".lens"))

  // These are lines 8,630 and 3,397 of 9,600.
  expect [long, lens].map(box => ((box.y - whole.y) / whole.height * 20.0).round()) == [18.0, 7.0]
}

test "the bars stay level with their lines when some are skipped" {
  tab = open_file("Sales\nMarch\na,b,c\n1,2,3\n4,5\n6,7,8\n")
  skip_lines(tab, "2")
  bars = tab.bounding_boxes(css(".strip rect"))
  lines = tab.bounding_boxes(css(".line:not(.skipped)"))
  expect bars.size == 4 and lines.size == 4
  for i, bar in bars { expect 0.0 <= bar.y - lines[i].y < 6.0 }
  expect tab.is_visible("Damage from record 3, line 5")
}
