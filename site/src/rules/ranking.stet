// Tries every dialect on a file, and puts the readings in order.
import ./dialect { Dialect, all_dialects }
import ./effects { Effect, effect_on }
import ./machine { State, ends_field, state_after, step, symbol_at }
import ./scoring { Score, Weighing, weigh }

pub data Reading { key dialect: Dialect, weighing: Weighing, score: Score, rank: Int = 0 }

// The best reading is first. A tie is listed by `tie_order`, and then with the more usual first.
pub fn rank_readings(bytes: [u8]) -> List<Reading> {
  claim is_ranked(result)

  var readings = List<Reading>(), weighed = Map<Effect, Weighing>()
  for dialect in all_dialects() {
    effect = effect_on(bytes, dialect)
    if not weighed.has(effect) { weighed[effect] = weigh(bytes, dialect) }
    weighing = weighed[effect]
    readings.push(Reading { dialect, weighing, score: weighing.score() })
  }

  held = readings.map(reading => hold_back(reading, readings))
  rank(held.sorted_by(tie_order))
}

// Fewer stray rows come first. But if the rows are in one piece, only a header shows the separator.
fn tie_order(reading: Reading) -> (Bool, Int) {
  splits_only_header = reading.weighing.evidence.width == 1 and reading.weighing.header is not none
  (not splits_only_header, reading.weighing.stray_rows())
}

// If rows go wrong in several ways, something like a decimal comma can split them more evenly than
// their own separator does. So a reading has to score less than the best one that overrules it.
fn hold_back(reading: Reading, readings: [Reading]) -> Reading {
  limit =
    readings.filter(it => it.overrules(reading)).map(it => it.score - 1).max() else return reading
  Reading { ..reading, score: min(reading.score, limit) }
}

// A convincing reading overrules a separator that its header doesn't have, unless that convinces
// too.
fn Reading.overrules(self, other: Reading) -> Bool {
  @is_convincing()
    and not other.is_convincing()
    and @weighing.header?.text.has(other.dialect.separator.byte) == false
}

fn Reading.is_convincing(self) -> Bool {
  @weighing.has_agreeing_row and @weighing.splits_cleanly and @score > 0
}

pub fn Reading.is_held_back(self) -> Bool { @score < @weighing.score() }

// Readings share a rank just when they score equally, and none is listed above a better one.
pub spec fn is_ranked(readings: [Reading]) -> Bool {
  every i, a in readings {
    a.rank == 1 + readings.count(other => other.score > a.score) and every j, b in readings {
      (a.rank == b.rank) == (a.score == b.score) and (i > j or a.score >= b.score)
    }
  }
}

fn rank(readings: [Reading]) -> List<Reading> {
  claim is_ranked(result) and result.size == readings.size

  sorted = readings.sorted_by(reading => -reading.score)
  sorted.map(reading => Reading {
    ..reading,
    rank: 1 + sorted.count(other => other.score > reading.score),
  })
}

// The first byte that ends a field in one dialect but not in the other. If there's none, a tie
// between them makes no difference to the rows and columns.
pub fn first_disagreement(bytes: [u8], a: Dialect, b: Dialect) -> Size? {
  claim every at in 0..(result else bytes.size) {
    ends_field(bytes, a, at) == ends_field(bytes, b, at)
  }

  claim if result is some(at) { ends_field(bytes, a, at) != ends_field(bytes, b, at) }

  var in_a = State.between, in_b = State.between
  for at in 0..bytes.size {
    invariant in_a == state_after(bytes, a, at) and in_b == state_after(bytes, b, at)

    in_a = step(in_a, symbol_at(bytes, a, at))
    in_b = step(in_b, symbol_at(bytes, b, at))
    if (in_a is :between) != (in_b is :between) { return at }
  }

  none
}
