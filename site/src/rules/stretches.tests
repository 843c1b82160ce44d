import ../testing/samples { orders_with }

fn describe(text: Str, width: Size = 4) -> List<Text> {
  stretches =
    find_stretches(Sheet(text.bytes.list(), Dialect {}), Layout(text, Dialect {}, width, width))
  stretches.map(it => "{it.symptom.name} {it.first}-{it.last}")
}

test "a sound file has no stretches, even with quoted line breaks" {
  expect describe(orders_with("4,Al Bay,1.00,\"one, two,\nthree, four, five, six\"")).is_empty()
  expect describe("q,a\nwhy,\"well,\nthis,that\"\nhow,so\n", width: 2).is_empty()
  expect describe("name\nAnn\n\nBo\nCy\n", width: 1).is_empty()
}

test "a quoted line break hides rows only if the lines on both sides of it are whole ones" {
  expect describe(orders_with("4,\"Al\n5,Bo Day,2.00,gift\",1.00,")).is_empty()
  expect describe(orders_with("4,\"Al\n5,Bo Day\",1.00,")).is_empty()
  expect describe(orders_with("4,Al Bay,1.00,\"go to\n5,Elm Road\"")).is_empty()
}

test "two odd values don't make a row shifted unless one shift explains both" {
  expect describe(orders_with("four,Al Bay,2026-01-02,")).is_empty()
}

test "each symptom is recognized" {
  expect describe(orders_with("4,\"Al Bay,1.00,")) == ["broken_quote 4-4"]
  expect describe(orders_with("4,\"Al,1.00,\n5,Bay\",2.00,")) == ["swallowed_rows 4-4"]
  expect describe(orders_with("4,Al\nBay,1.00,")) == ["split_row 4-5"]
  expect describe(orders_with("4,Al Bay,1.00,call\n\nfirst")) == ["split_row 4-6"]
  expect describe(orders_with("4,Bay, Al,1.00,")) == ["too_many 4-4"]
  expect describe(orders_with("4,Al Bay")) == ["too_few 4-4"]
  expect describe(orders_with("4,Bay,Al,1.00")) == ["shifted 4-4"]
  expect describe(orders_with("id,name,paid,note")) == ["repeated_header 4-4"]
  expect describe(orders_with("4,Al Bay,1.00,12\" pipe")) == ["loose_quote 4-4"]
  expect describe(orders_with("\n")) == ["blank 4-5"]
}

test "neighbors share a stretch only if they're damaged alike" {
  expect describe(orders_with("4,A,1,,\n5,B,2,,\n6,C,3,,,")) == ["too_many 4-5", "too_many 6-6"]
}

test "short rows whose counts add up by chance aren't joined" {
  expect describe(orders_with("4,Al Bay\n5,Bo Day,2.00")) == ["too_few 4-4", "too_few 5-5"]
  expect describe(orders_with(each("4", "4;Al Bay;1.00;"))) == ["too_few 4-4"]
}

test "in a file of mostly short rows, two are joined only if they're really one split row" {
  rows = "id,name,note\n1,Ann,gift\n2,Bo\n3,Cy\n4,Di\n5,Ed\n"
  expect describe(rows, width: 3) == ["too_few 2-5"]
  expect describe("{rows}Gray,gift\n", width: 3) == ["too_few 2-4", "split_row 5-6"]
}

test "the lines of a field that a stray quote turns inside out belong to its stretch" {
  rows = "4,\"Al Bay,1.00,\n5,Bo Day,2.00,\"one\ntwo\nthree\"\n6,Cy"
  expect describe(orders_with(rows)) == ["broken_quote 4-6", "too_few 7-7"]
}

test "the lines of a field that a stray single quote turns inside out belong to its stretch" {
  text = "a,b,c\n1,'x,'one\ntwo'\n2,y,z\n"
  dialect = Dialect { style: :single }
  expect find_stretches(Sheet(text.bytes, dialect), Layout(text, dialect, 3, 3))
    == [Stretch { first: 1, last: 2, symptom: :broken_quote }]
}

test "a title and a footer are short rows" {
  expect describe("Orders\n{orders_with("4,Al,1.00,")}The end\n")
    == ["too_few 0-0", "too_few 11-11"]
}

test "a header below a title isn't joined to the next line, nor a footer to the last row" {
  text = orders_with("4,Al,1.00,").replace("note\n", "note\nNorth\n")
  expect describe("Orders\n{text}The end\n\n")
    == ["too_few 0-0", "too_few 2-2", "too_few 12-12", "blank 13-13"]
}
