// Types from which the tests of several modules generate files.
import ../rules/analysis { analyze }
import ../rules/dialect { Dialect, Style }
import ../rules/study { Study }

pub table Piece   | text: Str {
  letter          | "é"
  comma           | ","
  tab             | "\t"
  quote           | `"`
  apostrophe      | "'"
  backslash       | `\`
  line_feed       | "\n"
  carriage_return | "\r"
}

pub fn spell(pieces: [Piece]) -> Text { pieces.map(piece => "{piece.text}").join("") }

pub table Ending | text: Str {
  lf             | "\n"
  crlf           | "\r\n"
  cr             | "\r"
}

table Line        | text: Str {
  sound           | "4,Al Bay,1.00"
  quoted_break    | "4,\"Al\nBay\",1.00"
  comma_in_name   | "4,Bay, Al,1.00"
  comma_in_amount | "4,Al Bay,1,250.00"
  empty_field     | "4,Al Bay,1.00,"
  lone_comma      | ","
  unescaped       | `4,"Al "B" Bay",1.00`
  inch_mark       | `4,Al 12" Bay,1.00`
  stray_quote     | `4,"Al Bay,1.00`
  unopened        | `4,Bay, Al",1.00`
  first_half      | "4,Al"
  second_half     | "Bay,1.00"
  header          | "id,name,paid"
  blank           | ""
}

type Lines = List<(Line, Ending)> where it.size <= 20
type Scratches = List<(u8, Piece)> where it.size <= 3

// Damaged rows with any line breaks, and perhaps some marks put in anywhere.
pub data DamagedFile { has_top: Bool, lines: Lines, scratches: Scratches, style: Style }

pub fn DamagedFile.study(self) -> Study {
  top = "id,name,paid\n" + "1,Ann Lee,12.50\n2,Bo Chen,8.00\n".repeat(12)
  var bytes = @lines.map(((line, ending)) => "{line.text}{ending.text}").join("").into_bytes()
  for (position, piece) in @scratches {
    at = Int(position) % (bytes.size + 1)
    bytes = concat([bytes[..at], piece.text, bytes[at..]])
  }

  analyze(concat([if @has_top { top } else { "a\n" }, bytes]), Dialect { style: @style }).study
}
