import ../testing/generators { Piece, spell }
import ./analysis { analyze }

// How many lines are skipped, and the first and last of a value that the number would have cut.
fn outcome(file: Str, count: Size) -> (Int, (Int, Int)?) {
  (top, value) = skip_around_values(file, count)
  (top.count, value.map(it => (it.first_line, it.last_line)))
}

test "a number inside a value goes up to the top of that value's record" {
  notes = "id,note,amount\n1,\"sent as\n7,refund,9.50\n8,fee\",4.00\n2,gift,2.00\n3,call,7.25\n"
  expect outcome(notes, each(2, 3)) == (1, some((2, 4)))
  expect [outcome(notes, 1), outcome(notes, 4)] == [(1, none), (4, none)]
  expect outcome("a,b\r\n\"w\r\nx\",\"y\r\nz\"", 3) == (1, some((3, 4)))
}

test "a quote that never closes, or closes too early, can be skipped" {
  name = each("Ann", `"Ann"`)
  expect outcome("\"Sales for March\nid,name,amount\n1,{name},9.50\n2,Bo,4.00\n", 1) == (1, none)
}

test "quotes are those of the reading that the whole file opens in" {
  expect outcome("id;note\n1;'ring\ntwice'\n2;gift\n", 2) == (1, some((2, 3)))
  expect outcome("'Tis the season\nid,name\n1,James'\n2,\"Lee, Bo\"\n3,\"Roy, Cy\"\n", 1)
    == (1, none)
}

test "a number that's lowered gets the best reading, and not the one that was chosen" {
  found = analyze("a,b\n1,\"x\ny\"\n2,z\n", Dialect { style: :unquoted }, skipped_lines: 2)
  expect found.reading.dialect == Dialect {} and found.study.sheet.records.size == 2
}

test "in any file, a number is lowered just if the whole file has a quoted field across it" (
  pieces: List<Piece>,
) {
  file = spell(pieces.first_items(24))
  whole = analyze(file, none).study.sheet
  for count in 0..whole.line_count() {
    cut = whole.line_starts[count]
    index = whole.record_index(cut)
    across =
      whole.fields(index).first_where(it => it.quoting is :quoted and it.start < cut < it.end)
    expect outcome(file, count) == match across {
      some(field) => (
        whole.line_index(whole.records[index].start),
        some((whole.line_number(field.start), whole.line_number(field.end))),
      )
      none => (count, none)
    }
  }
}
