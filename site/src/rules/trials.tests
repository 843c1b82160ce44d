// Finds a miscounted row's suspects the slow way, by reading the whole row again for each guess.
import ../testing/studies { all_suspects }
import ./count_guesses { for_long_row, for_short_row, other_separator }
import ./dialect { Dialect, Style }
import ./quote_guesses { for_loose_quote }
import ./sheet { Sheet }
import ./stretches { find_stretches }
import ./values { content }

data Outcome {
  guess: Guess,
  cost: Int,
  meant: List<Text?>,
  has_misfits: Bool = false,
  has_wrong_types: Bool = false,
}

fn outcome_of(scene: Scene, layout: Layout, guess: Guess) -> Outcome? {
  bytes = if guess.change is :repair(it) { it.apply(scene.bytes) } else { scene.bytes.list() }
  fields = read_fields(bytes, scene.dialect, scene.start())
  extra = fields.size - scene.width
  var cells = fields.map(field => some(field))
  match guess.change {
    :gap(column) => for _ in 0..-extra { cells.insert(column, none) }
    :surplus(column) => cells.remove_range(column, column + extra)
    :joined(column) => {
      cells.remove_range(column, column + extra)
      cells[column] = Field { ..fields[column + extra], start: fields[column].start }
    }
    :repair(_) | :unknown => {}
  }

  if cells.size != scene.width or fields.any(field => field.is_misquoted()) { return none }
  if swallower(bytes, scene.dialect, layout, fields) is not none { return none }

  var outcome = Outcome {
    guess,
    cost: guess.cause.handicap + 4 * fields.count(field => field.quoting is :loose(_)),
    meant: cells.map(cell => cell.map(it => value_of(bytes[it.start..it.end], scene.dialect))),
  }

  next = fields[fields.size - 1].next
  if next < bytes.size and read_fields(bytes, scene.dialect, next).size != scene.width {
    outcome.cost += 5
  }

  for i, column in layout.columns {
    field = cells[i] else {
      outcome.cost += column.surprise_if_absent()
      continue
    }

    outcome.cost += layout.surprise(bytes, [field], first_column: i)
    if column.rejects(content(bytes, field)) { outcome.has_misfits = true }
    if not column.fits_type(content(bytes, field)) { outcome.has_wrong_types = true }
  }

  outcome
}

fn Outcome.is_phrase(self, scene: Scene, layout: Layout) -> Bool {
  later = scene.fields.filter(field => field.start > @guess.at)
  @guess.cause is :unquoted_separator
    and not layout.is_usually_indented()
    and not @has_wrong_types
    and later.first_items(scene.fields.size - scene.width).all(it => scene.bytes[it.start] == ' ')
}

// The column in which this keeps a number whole, if the row then fits.
fn Outcome.number(self, layout: Layout) -> Int? {
  if @guess.cause is not :unquoted_separator or @has_wrong_types { return none }
  for i, column in layout.columns {
    if @meant[i] == "" and column.is_always_filled() { return none }
  }

  @meant.find_where(meant => {
    value = meant else return false
    (whole, decimals) = value.cut('.')
    groups = whole.split(',').list()
    groups.size > 1
      and value.bytes.all(byte => byte is '0'..='9' | ',' | '.')
      and decimals?.has(',') != true
      and groups[1..].all(group => group.size == 3)
  })
}

fn best_outcomes(scene: Scene, layout: Layout) -> List<Outcome> {
  lineup = Lineup(scene, layout)
  guesses = if scene.fields.size > scene.width {
    for_loose_quote(scene) + for_long_row(scene, lineup)
  } else {
    for_short_row(scene, lineup)
  }

  all = guesses.filter_map(guess => outcome_of(scene, layout, guess))
  is_won = all.any(it => {
    i = it.number(layout) else return false
    it.meant[i]?.has('.') == true and layout.columns[i].has_decimals()
  })

  var outcomes: List<Outcome> = if is_won { [] } else { copy all }
  if outcomes.any(it => it.is_phrase(scene, layout)) {
    outcomes.retain(it => it.guess.cause is not :extra_value)
    outcomes.retain(it => {
      it.guess.cause is not :unquoted_separator | :extra_separator
        or it.is_phrase(scene, layout)
        or not it.has_misfits
    })
  }

  var best = List<Outcome>()
  for outcome in all {
    is_least = outcomes.has(outcome) and outcomes.all(other => outcome.cost <= other.cost)
    is_best = is_least or outcome.number(layout) is not none
    if is_best and best.all(other => other.meant != outcome.meant) { best.push(outcome) }
  }

  best
}

table Cell  | text: Str {
  word      | "red"
  other     | "tan"
  number    | "1"
  hundreds  | "200"
  cents     | "200.50"
  nothing   | ""
  spaced    | " OR"
  quoted    | `"red"`
  pair      | `"red,tan"`
  inches    | `12"`
  late      | ` "red`
  two_lines | "\"red\n1,tan\""
  escaped   | "red\\\n1"
}

type Cells = List<Cell> where 2 <= it.size <= 4
type Count = Int where 1 <= it <= 4

// Each change puts some copies of a cell in the row, or else takes one out.
type Changes = List<(u8, Cell?, Count)> where 1 <= it.size <= 3

fn line_of(cells: [Cell]) -> Text { cells.map(cell => "{cell.text}").join(",") + "\n" }

test "a short or a long row has the suspects that reading it all again for each guess would give" (
  pattern: Cells,
  copies: Count,
  changes: Changes,
  style: Style,
) {
  sound = List.filled(copies, pattern).flat_map(it => it)
  var damaged = copy sound
  for (position, cell, count) in changes {
    at = Int(position) % damaged.size
    match cell {
      some(added) => for _ in 0..count { damaged.insert(at, added) }
      none => if damaged.size > 2 { _ = damaged.remove(at) }
    }
  }

  text = "name,".repeat(sound.size - 1) + "end\n" + line_of(sound).repeat(2) + line_of(damaged)
  sheet = Sheet(text.bytes, Dialect { style })
  layout = Layout(text, sheet.dialect, sound.size, sound.size)
  for stretch in find_stretches(sheet, layout) {
    (bytes, fields) = (sheet.bytes[..sheet.records[stretch.first].end], sheet.fields(stretch.first))
    scene = Scene { bytes, dialect: sheet.dialect, width: sound.size, fields }
    is_weighed = stretch.symptom is :too_many
      or (stretch.symptom is :too_few and fields.size > 1 and other_separator(scene) is none)
    if not is_weighed { continue }

    suspects = all_suspects(sheet, layout, stretch)
    expect suspects.map(it => (it.cause, it.place.offset, it.meant, it.is_doubtful))
      == best_outcomes(scene, layout)
        .map(it => (it.guess.cause, it.guess.at, it.meant, it.has_misfits))
  }
}
