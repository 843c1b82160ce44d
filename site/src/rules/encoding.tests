test "a file in any encoding is read without its mark, and written back with it" {
  encoding = Encoding.all[each(0..4)]
  expect unpack(pack(encoding, "naïve;€5 🙂\r\n")) == (encoding, "naïve;€5 🙂\r\n".bytes.list())
}

expect pack(:utf16_little, "é,") == [0xFF, 0xFE, 0xE9, 0, ',', 0]
expect pack(:utf16_big, "é,") == [0xFE, 0xFF, 0, 0xE9, 0, ',']

test "what isn't delimited text is refused" {
  expect unpack("") fails :empty
  expect unpack(pack(:utf8_marked, " \r\n")) fails :empty
  expect unpack(['P', 'K', 3, 4, 20]) fails :workbook
  expect unpack([0x89, 'P', 'N', 'G', 0]) fails :not_text
  expect unpack([0xFF, 0xFE, 'a', 0, 'b']) fails :not_text
}

expect decode(['c', 'a', 'f', 0xE9, ' ', 0x80, 0x9F]) == "café €Ÿ"
expect [0, 1, 2, 3, 4, 5].map(at => character_start("a€b", at)) == [0, 1, 1, 1, 4, 5]
