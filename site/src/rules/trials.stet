// Tries a guess on a damaged record, by reading the record again as the guess would have it.
import ./columns { Layout }
import ./guesses { Guess, Scene }
import ./repairs { Repair }
import ./scanner { Field, read_fields }
import ./stretches { swallower }
import ./values { content, value_of }

// What it counts against a repair to leave a loose quote, or a broken record after the mended one.
const loose_quote_cost = 4
const leftover_cost = 5

// `cells` has a field of `bytes` for each column, or none where the guess leaves a gap. The lower
// the cost, the likelier the guess.
pub type Trial {
  pub readonly guess: Guess,
  pub readonly cost: Int,
  bytes: List<u8>,
  cells: List<Field?>,
}

// Returns none if the guess doesn't give a well-formed row of the right width.
pub fn try_guess(scene: Scene, layout: Layout, guess: Guess) -> Trial? {
  claim if result is some(trial) { trial.guess == guess }

  start = scene.start()
  bytes = match guess.change {
    :repair(it) => Repair { start: it.start - start, end: it.end - start, text: it.text }.apply(
      scene.bytes[start..]
    )
    else => scene.bytes[start..].list()
  }

  fields = read_fields(bytes, scene.dialect, 0)
  cells = line_up(fields, guess, scene.width)
  if cells.size != scene.width or fields.any(field => field.is_misquoted()) { return none }

  // One row is too few to mark a field for, but a quote that's added mustn't enclose even one.
  fewest_pairs = if guess.cause is :unclosed_quote { 1 } else { 2 }
  if swallower(bytes, scene.dialect, layout, fields, fewest_pairs: fewest_pairs) is not none {
    return none
  }

  var cost =
    guess.cause.handicap + fields.count(field => field.quoting is :loose(_)) * loose_quote_cost
  for column, cell in cells {
    cost += match cell {
      some(field) => layout.surprise(bytes, [field], first_column: column)
      none => layout.columns[column].surprise_if_absent()
    }
  }

  next = fields[fields.size - 1].next
  if next < bytes.size and read_fields(bytes, scene.dialect, next).size != scene.width {
    cost += leftover_cost
  }

  Trial { guess, cost, bytes, cells }
}

fn line_up(fields: [Field], guess: Guess, width: Size) -> List<Field?> {
  var cells = fields.map(field => some(field))
  match guess.change {
    :gap(column) => for _ in fields.size..width { cells.insert(column, none) }
    :surplus(column) => cells.remove_range(column, column + fields.size - width)
    :joined(column) => {
      last = column + fields.size - width
      cells[last] = Field { ..fields[last], start: fields[column].start }
      cells.remove_range(column, last)
    }
    :repair(_) | :unknown => {}
  }

  cells
}

// The trials that are left to compete on cost. Half of "Portland, OR" can look more usual than the
// whole, so keeping such a value beats dropping a piece, whatever they cost. It also beats blaming
// another separator, if that leaves a value out of place.
pub fn contenders(scene: Scene, layout: Layout, take trials: List<Trial>) -> List<Trial> {
  claim every trial in result { trials.has(trial) }

  if trials.any(trial => trial.keeps_a_phrase(scene, layout)) {
    trials.retain(trial => match trial.guess.cause {
      :extra_value => false
      :unquoted_separator | :extra_separator =>
        trial.keeps_a_phrase(scene, layout) or not trial.has_misfits(layout)
      else => true
    })
  }

  trials
}

// Whether this joins pieces that a space shows to be one value, and leaves every type fitting.
fn Trial.keeps_a_phrase(self, scene: Scene, layout: Layout) -> Bool {
  if @guess.cause is not :unquoted_separator or layout.is_usually_indented() { return false }

  extra = scene.fields.size - scene.width
  later_pieces = scene.fields.filter(field => field.start > @guess.at).first_items(extra)
  if later_pieces.any(field => scene.bytes[field.start] != ' ') { return false }

  for column, cell in @cells {
    if cell is some(field) and not layout.columns[column].fits_type(content(@bytes, field)) {
      return false
    }
  }

  true
}

pub fn Trial.values(self, scene: Scene) -> List<Text?> {
  @cells.map(cell => cell.map(field => value_of(@bytes[field.start..field.end], scene.dialect)))
}

pub fn Trial.has_misfits(self, layout: Layout) -> Bool {
  for column, cell in @cells {
    if cell is some(field) and layout.columns[column].rejects(content(@bytes, field)) {
      return true
    }
  }

  false
}
