import ./analysis { analyze }
import ./dialect { Dialect }

table Line | text: Str {
  sound    | "4,Al Bay,1.00,gift"
  scrap    | "North"
  short    | "4,Al"
  rest     | "Bay,1.00,gift"
  long     | "4,Bay, Al,1.00,gift"
}

type Lines = List<Line> where it.size <= 6
type Margin = Int where 0 <= it <= 2

// What the page says of each record after the header.
fn outline(text: Str, rows: Int) -> List<Text> {
  study = analyze(text, Dialect {}).study
  List.filled_by(rows, row => {
    place = follow(study, row + 1, :data_rows)?.place else panic("there's no such row")
    symptom = study.stretch_of(place.record - 1).map(it => study.stretches[it].symptom.name)
    "{text[place.offset..].lines()[0]}: {symptom else "sound"}"
  })
}

test "titles above the header and blank lines at the end change nothing about the rows" (
  upper: Lines,
  lower: Lines,
  titles: Margin,
  blanks: Margin,
) {
  lines = upper + List.filled(13, Line.sound) + lower
  text = "id,name,paid,note\n" + lines.map(line => "{line.text}\n").join("")
  framed = "Orders\n".repeat(titles) + text + "\n".repeat(blanks)
  expect outline(framed, lines.size) == outline(text, lines.size)
}
