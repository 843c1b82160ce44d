import ../testing/generators { Piece, spell }
import ./dialect { Style }

// An exporter that makes a mistake makes it on every line.
test "a survey of any repeated line of four marks reads the file no more than four times over" {
  style = Style.all[each(0..6)]
  for number in 0..Piece.all.size.pow(4) {
    pieces = List.filled_by(4, i => Piece.all[number / Piece.all.size.pow(i) % Piece.all.size])
    text = (spell(pieces) + "\n").repeat(40)
    var bytes_read = 0
    survey(text, Dialect { style }, fields => {
      bytes_read += fields[fields.size - 1].next - fields[0].start
    })

    expect bytes_read <= 4 * text.size
  }
}
