// Works out the right field count and the evidence as README.md gives them, from a table of cells.

// A cell that has no `kind` fits no column, since it has another separator in it or a broken quote.
table Cell | text: Str    | kind: Kind? {
  word     | "plum"       | :text
  quoted   | `"a, b"`     | :text
  number   | "4.50"       | :number
  day      | "2026-01-02" | :date
  nothing  | ""           | :empty
  jumbled  | "a|b"        | none
  broken   | `"a"b"`      | none
}

type Row = List<Cell> where 1 <= it.size <= 5
type Copies = Int where 1 <= it <= 5
type Runs = List<(Row, Copies)> where it.size <= 5

fn commonest_count(rows: [Row], first_weight: Int) -> Int {
  voters = rows.filter(row => not row.has(:broken) or rows.all(it => it.has(:broken)))
  var best = (0, false, 1)
  for count in 1..=5 {
    is_first = count == rows[0].size and count != 1
    votes = voters.count(row => row.size == count) * (if is_first { first_weight } else { 1 })
    if (votes, is_first, count) > best { best = (votes, is_first, count) }
  }

  best.2
}

fn right_count(rows: [Row]) -> Int {
  top = rows.find_where(row => row.size * 2 > commonest_count(rows, 1)) else panic("no rows")
  names = rows[top]
  is_header = names.size >= 2 and names.all(cell => cell is not :number | :day)
  is_agreed =
    rows[top + 1..].any(row => row.size == names.size and row != names and not row.has(:broken))
  if is_header and is_agreed { names.size } else { commonest_count(rows, 3) }
}

fn is_sound(row: Row, width: Int) -> Bool { row.size == width and not row.has(:broken) }

fn plain_evidence(rows: [Row], width: Int) -> Evidence {
  sound_rows = rows.count(row => is_sound(row, width))

  // The first row's cells needn't have their columns' types.
  var fitting_cells = if is_sound(rows[0], width) {
    rows[0].count(it => it.kind is not none)
  } else {
    0
  }

  for column in 0..width {
    kinds = rows[1..].filter(row => is_sound(row, width)).filter_map(row => row[column].kind)
    fitting_cells += Kind.all.map(usual => kinds.count(it => it == usual or it is :empty)).max()
      else 0
  }

  Evidence { width, rows: rows.size, sound_rows, cells: sound_rows * width, fitting_cells }
}

test "the field count and the evidence are those of a plain count" (top: Row, runs: Runs) {
  lines = [top] + runs.flat_map(((row, copies)) => List.filled(copies, row))
  rows = lines.filter(row => row != [Cell.nothing])
  if rows.is_empty() { return }

  text = lines.map(row => row.map(cell => "{cell.text}").join(",") + "\n").join("")
  weighing = weigh(text, Dialect {})
  expect weighing.evidence == plain_evidence(rows, right_count(rows))
  expect weighing.commonest == plain_evidence(rows, commonest_count(rows, 1))
  expect weighing.splits_cleanly
    == (rows.count(row => row.has(:jumbled) or row.has(:broken)) * 2 < rows.size)
}

fn width_of(text: Str) -> Int { weigh(text, Dialect {}).evidence.width }

test "the lines that a quote swallows outvote a title" {
  rows = "1,\"Ann,2,x\n" + "3,Bo,4,y\n".repeat(5)
  expect width_of(each("Sales\n", "Acme, March\nid,name,paid,note\n") + rows) == 4
}

test "swallowed lines don't outvote a first record that's the only one with sound quotes" {
  expect width_of(each("", "\n") + "id,name\n1,\"Ann\n" + "3,Bo,4,y\n".repeat(5)) == 2
}

test "if every record has broken quotes they all vote, though the lines that they swallow have none" {
  expect width_of("1,\"one\n12\" pipe\",2\n\n".repeat(5)) == 3
}
