import ../testing/generators { Piece, spell }
import ./dialect { all_dialects }

expect first_disagreement("a,\"b,c\"", Dialect {}, Dialect { style: :unquoted }) == 4
expect first_disagreement("a,\"b\"", Dialect {}, Dialect { style: :unquoted }) is none

test "dialects that are taken to read a file alike never disagree on it" (pieces: List<Piece>) {
  text = spell(pieces)
  for dialect in all_dialects() {
    for other in all_dialects().filter(it => read_alike(text, it, dialect)) {
      expect first_disagreement(text, dialect, other) is none
    }
  }
}
