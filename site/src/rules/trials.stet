// Tries a guess on a damaged record, by reading what it changes as the guess would have it, and
// chooses the trials that explain the damage best.
import ./columns { Layout }
import ./guesses { Cause, Guess, Scene }
import ./lineup { Fit, Lineup, Splice, fit_of }
import ./repairs { Repair }
import ./scanner { Field, read_fields }
import ./stretches { swallower }
import ./values { has_thousands, value_of }

// What it counts against a repair to leave a loose quote, or a broken record after the mended one.
const loose_quote_cost = 4
const leftover_cost = 5

// The lower the cost, the likelier the guess. Trials that come to the same values have the same
// `splice`.
pub type Trial {
  pub readonly guess: Guess,
  pub readonly cost: Int,
  pub readonly splice: Splice,
  fit: Fit,
  keeps: Keeps,
}

pub fn Trial.has_misfits(self) -> Bool { @fit.misfits > 0 }

// What a guess keeps whole, where the row has it in pieces. A `number` is one such as 1,200, and
// it's a `decimal` too if it has decimals, as its column does. A `phrase` has a space after each of
// its separators, as "Portland, OR" has.
data Keeps { number: Bool = false, decimal: Bool = false, phrase: Bool = false }

// The `fields` of `bytes` that a guess puts from `column` on, after a `gap` of so many columns.
data Patch {
  column: Size,
  gap: Size = 0,
  bytes: List<u8> = [],
  fields: List<Field> = [],
  penalty: Int = 0,
}

// Returns none if the guess doesn't give a well-formed row of the right width.
pub fn try_guess(scene: Scene, layout: Layout, lineup: Lineup, guess: Guess) -> Trial? {
  claim if result is some(trial) { trial.guess == guess }

  patch = match guess.change {
    :gap(column) => Patch { column, gap: scene.width - scene.fields.size }
    :surplus(column) => Patch { column }
    :joined(column) => joined_at(scene, column)
    :repair(repair) => try read_again(scene, layout, lineup, guess.cause, repair)
    :unknown => return none
  }

  values = patch.fields.map(field => value_of(patch.bytes[field.start..field.end], scene.dialect))
  splice = Splice { column: patch.column, gap: patch.gap, values }
  var fit = lineup.fit_around(splice)
  for i, field in patch.fields {
    fit = fit.plus(fit_of(layout, patch.bytes, field, patch.column + i))
  }

  cost = guess.cause.handicap + patch.penalty + fit.surprise
  Trial {
    guess,
    cost,
    splice: lineup.simplest(splice),
    fit,
    keeps: kept_by(guess, fit, scene, layout),
  }
}

// Nothing counts as kept unless every value then has its column's type. Nor does a number, if it
// leaves a column empty that the sound rows always fill.
fn kept_by(guess: Guess, fit: Fit, scene: Scene, layout: Layout) -> Keeps {
  if guess.cause is not :unquoted_separator or fit.wrong_types > 0 { return Keeps {} }

  column = scene.fields.partition_point(field => field.end < guess.at)
  text = scene.joined_text(column)
  later_pieces = scene.fields[column + 1..].first_items(scene.fields.size - scene.width)
  number = fit.unfilled == 0 and has_thousands(text)
  Keeps {
    number,
    decimal: number and text.has('.') and layout.columns[column].has_decimals(),
    phrase: later_pieces.all(field => scene.bytes[field.start] == ' '),
  }
}

fn joined_at(scene: Scene, column: Size) -> Patch {
  bytes = scene.joined_text(column).list()
  Patch {
    column,
    bytes,
    fields: [Field { start: 0, end: bytes.size, next: bytes.size, quoting: :bare, is_last: true }],
  }
}

// Reads the record as it's repaired, or just the fields that the repair touches if that will do.
fn read_again(
  scene: Scene,
  layout: Layout,
  lineup: Lineup,
  cause: Cause,
  repair: Repair,
) -> Patch? {
  is_local = lineup.is_local(cause)
  column = if is_local { scene.fields.partition_point(it => it.end < repair.start) } else { 0 }
  rest = scene.fields[column..]
  replaced = if is_local {
    rest[..rest.partition_point(it => it.start <= repair.end)]
  } else {
    rest
  }

  (start, last) = (replaced[0].start, replaced[replaced.size - 1])
  end = if last.is_last { scene.bytes.size } else { last.end }
  bytes = Repair { start: repair.start - start, end: repair.end - start, text: repair.text }.apply(
    scene.bytes[start..end]
  )

  fields = read_fields(bytes, scene.dialect, 0)
  count = scene.fields.size - replaced.size + fields.size
  if count != scene.width or fields.any(field => field.is_misquoted()) { return none }

  // One row is too few to mark a field for, but a quote that's added mustn't enclose even one.
  fewest_pairs = if cause is :unclosed_quote { 1 } else { 2 }
  if swallower(bytes, scene.dialect, layout, fields, fewest_pairs: fewest_pairs) is not none {
    return none
  }

  var penalty = (loose_quotes(fields) - loose_quotes(replaced)) * loose_quote_cost
  next = fields[fields.size - 1].next
  if next < bytes.size and read_fields(bytes, scene.dialect, next).size != scene.width {
    penalty += leftover_cost
  }

  Patch { column, bytes, fields, penalty }
}

fn loose_quotes(fields: [Field]) -> Int { fields.count(field => field.quoting is :loose(_)) }

// The trials that stand best, in the order that they were given. Splitting a number would change it
// unnoticed, so any that keeps one whole is among them, however it stands.
pub fn best_of(layout: Layout, trials: [Trial]) -> List<Trial> {
  claim every trial in result { trials.has(trial) }

  has_decimal = trials.any(it => it.keeps.decimal)
  has_phrase = trials.any(it => it.keeps.phrase) and not layout.is_usually_indented()
  best = trials.map(it => it.standing(has_decimal, has_phrase)).min()
  trials.filter(it => it.keeps.number or it.standing(has_decimal, has_phrase) == best)
}

// The lower the better, and each part counts only where those before it are equal.
//   1. If some trial keeps a decimal, those that keep no number lose.
//   2. If some trial keeps a phrase, those that would break it up lose.
//   3. The one that costs less wins.
fn Trial.standing(self, has_decimal: Bool, has_phrase: Bool) -> (Bool, Bool, Int) {
  (has_decimal and not @keeps.number, has_phrase and @loses_to_a_phrase(), @cost)
}

// Half of "Portland, OR" can look more usual than the whole, so keeping the phrase beats dropping a
// piece, whatever they cost. It also beats blaming another separator, if that leaves a value out of
// place.
fn Trial.loses_to_a_phrase(self) -> Bool {
  match @guess.cause {
    :extra_value => true
    :unquoted_separator | :extra_separator => @has_misfits() and not @keeps.phrase
    else => false
  }
}
