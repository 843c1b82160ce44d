// Guesses at why a record has the wrong number of fields.
import ./dialect { Separator }
import ./escapes { in_quotes }
import ./guesses { Change, Guess, Scene, replacing }
import ./line_breaks { cr_to_keep_apart }
import ./lineup { Lineup }
import ./values { has_thousands }

// This is more than mending one field can take off a row's surprise.
const hopeless_margin = 24

// The columns at which a row may have slipped, since the fields before fit from the left and the
// rest fit from the right. Trying only these keeps a file with hundreds of columns quick. A number
// that may have been split is always tried, since it can tie however much it costs.
fn slip_columns(scene: Scene, lineup: Lineup) -> List<Size> {
  costs = lineup.slip_surprises()
  limit = (costs.min() else 0) + hopeless_margin
  List<Size>.filled_by(costs.size, column => column).filter(column => {
    costs[column] <= limit
      or (column < scene.width < scene.fields.size and has_thousands(scene.joined_text(column)))
  })
}

pub fn for_long_row(scene: Scene, lineup: Lineup) -> List<Guess> {
  require 0 < scene.width < scene.fields.size
  proved require scene.is_whole()
  claim every guess in result { scene.record_has(guess.at) }
  claim every guess in result { guess.is_safe_in(scene) }

  extra = scene.fields.size - scene.width
  var guesses = List<Guess>()
  for column in slip_columns(scene, lineup) {
    guesses.push(dropping(scene, column, extra))
    if column < scene.width and joining(scene, column, extra) is some(guess) { guesses.push(guess) }
  }

  guesses
}

// The guess that the `extra` fields from `column` on don't belong in the row.
fn dropping(scene: Scene, column: Size, extra: Size) -> Guess {
  proved require scene.is_whole() and extra < scene.fields.size
  claim scene.record_has(result.at) and result.is_safe_in(scene)

  surplus = scene.fields[column..column + extra]

  // Surplus fields are blamed on the separator before them, unless they begin the row.
  at = if column == 0 { surplus[0].start } else { surplus[0].start - 1 }
  if surplus.any(field => field.start < field.end) {
    return Guess { cause: :extra_value, at, change: :surplus(column) }
  }

  prove every i in 0..extra { scene.fields[column + i].start == surplus[0].start + i }
  prove every byte in at..at + extra {
    scene.fields[max(column - 1, 0) + byte - at].end == byte
      and scene.bytes[byte] == scene.dialect.separator.byte
  }

  // A value's escaped CR would be lost if it joined the row's LF. A CR that ends the record above
  // isn't this row's to look after, so readiness.stet holds such a fix back from its group.
  (above, below) = (scene.bytes[..at], scene.bytes[at + extra..])
  text: [u8] = if above.ends_with("\\\r") { cr_to_keep_apart(above, below) } else { "" }
  Guess { cause: :extra_separator, at, change: replacing(at, at + extra, text) }
}

// The guess that the field in `column` and the `extra` ones after it were meant as one value.
fn joining(scene: Scene, column: Size, extra: Size) -> Guess? {
  proved require scene.is_whole()
  claim if result is some(guess) { scene.record_has(guess.at) and guess.is_safe_in(scene) }

  parts = scene.fields[column..=column + extra]
  if parts.any(field => field.opens_quote() or field.start == field.end) { return none }

  (start, end) = (parts[0].start, parts[extra].end)
  change = match in_quotes(scene.bytes[start..end], scene.dialect.style) {
    some(text) => replacing(start, end, text)
    none => Change.joined(column)
  }

  Guess { cause: :unquoted_separator, at: parts[0].end, change }
}

pub fn for_short_row(scene: Scene, lineup: Lineup) -> List<Guess> {
  proved require scene.is_whole()
  claim every guess in result { scene.record_has(guess.at) }
  claim every guess in result { guess.change is :gap(_) }

  slip_columns(scene, lineup).map(column => {
    at = scene.fields.get(column)?.start else scene.last_field().end
    Guess { cause: :missing_value, at, change: :gap(column) }
  })
}

// Where a row first uses another separator, if that one would give it the right number of fields.
pub fn other_separator(scene: Scene) -> Size? {
  claim if result is some(at) { scene.record_has(at) }

  text = scene.bytes[scene.start()..scene.last_field().end]
  other = try Separator.all.first_where(it => {
    it != scene.dialect.separator and text.count(byte => byte == it.byte) + 1 == scene.width
  })

  scene.start() + try text.find(other.byte)
}
