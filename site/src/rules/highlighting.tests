import ../testing/generators { spell }
import ../testing/studies { all_suspects }
import ./analysis { analyze }
import ./dialect { Dialect, Style }

fn shown(text: Str, line: Size, blame: Blame? = none, most_bytes: Size = 100) -> List<Text> {
  pieces = highlight(Sheet(text.bytes, Dialect {}), line, blame, most_bytes)
  pieces.map(piece => if piece.is_blamed { "[{piece.text}]" } else { "{piece.text}" })
}

test "a line is cut at its own record's separators" {
  expect shown("a,\"b\r\nc,d\",e\r\n", 0) == ["a", ",", `"b`, "↵"]
  expect shown("a,\"b\r\nc,d\",e\r\n", 1) == [`c,d"`, ",", "e"]
}

test "the blame falls on a whole character, a line break or a gap" {
  expect shown("aéb,c", 0, blame: Blame { offset: 1 }) == ["a", "[é]", "b", ",", "c"]
  expect shown("a\nb", 0, blame: Blame { offset: 1 }) == ["a", "[↵]"]
  expect shown("a,b", 0, blame: Blame { offset: 2, is_gap: true }) == ["a", ",", "[]", "b"]
  expect shown("a,b", 0, blame: Blame { offset: 3, is_gap: true }) == ["a", ",", "b", "[]"]
}

test "a long line is cut down to the part with the blame" {
  expect shown("abcdefghij", 0, most_bytes: 4) == ["abcd", "…"]
  expect shown("aébcd", 0, blame: Blame { offset: 6 }, most_bytes: 4) == ["…", "ébcd", "[↵]"]
  expect shown("abcdefghij", 0, blame: Blame { offset: 6 }, most_bytes: 4)
    == ["…", "ef", "[g]", "h", "…"]
}

test "every suspect is on one of the file's lines, and is marked there" (
  tail: List<generators.Piece>,
  style: Style,
  is_gap: Bool,
) {
  text = "id,name,paid\n1,Al,2\n3," + spell(tail) + each("", "\\\n")
  study = analyze(text, Dialect { style }).study
  for stretch in study.stretches {
    for suspect in all_suspects(study.sheet, study.layout, stretch) {
      place = suspect.place
      expect place.line <= study.sheet.line_count()
      pieces = highlight(study.sheet, place.line - 1, Blame { offset: place.offset, is_gap }, 40)
      expect pieces.count(piece => piece.is_blamed) == 1
    }
  }
}
