fn locate(text: Str, offset: Size) -> (Int, Int, Int) {
  place = Sheet(text.bytes.list(), Dialect {}).place(offset)
  (place.record, place.line, place.character)
}

test "records and lines drift apart after a quoted line break" {
  text = "id,note\r\n1,\"a\r\nb\rc\"\r\né€,X"
  expect locate(text, 0) == (1, 1, 1)
  expect locate(text, 8) == (1, 1, 9)
  expect locate(text, 15) == (2, 3, 1)
  expect locate(text, text.size - 1) == (3, 5, 4)
  expect locate(text, text.size) == (3, 5, 5)
}

test "a final line break adds no line" {
  expect Sheet(each("a\nb", "a\nb\n", "a\r\nb\r\n").bytes.list(), Dialect {}).line_count() == 2
}

test "a long record's kept fields are those that the scanner reads" {
  text = "a,b\n1,\"{"x\n".repeat(2000)}\",3\nc,d"
  sheet = Sheet(text.bytes.list(), Dialect {})
  for index, record in sheet.records {
    expect sheet.fields(index) == read_fields(text, Dialect {}, record.start)
  }
}
