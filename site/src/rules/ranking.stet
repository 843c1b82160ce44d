// Tries every dialect on a file, and puts the readings in order.
import ./dialect { Dialect, all_dialects }
import ./effects { Effect, effect_on, read_alike }
import ./machine { State, ends_field, state_after, step, symbol_at }
import ./scoring { Score, Weighing, same_weighing, weigh }

// A reading `is_outquoted` if it has single quotes, where only double ones are needed.
pub data Reading {
  key dialect: Dialect,
  weighing: Weighing,
  score: Score,
  is_outquoted: Bool = false,
  rank: Int = 0,
}

// The best reading is first. A tie is listed by `tie_order`, and then with the more usual first.
pub fn rank_readings(bytes: [u8]) -> List<Reading> {
  claim is_ranked(result)
  claim result.size == 24 and every dialect: Dialect {
    any reading in result { reading.dialect == dialect }
  }

  claim every reading in result { reading.is_of(bytes) }
  claim every reading in result { has_its_score(reading, result) }
  claim every reading in result {
    reading.is_outquoted == is_outquoted(reading.dialect, result)
  }

  // Apostrophes never win or tie against the double quotes that a file needs, unless those score 0.
  claim every single in result {
    not single.is_outquoted or any double in result {
      double.has_quote('"', single.dialect)
        and (double.rank < single.rank or double.score == single.score == 0)
    }
  }

  settled = settle_scores(weigh_all(bytes))
  spec unsorted = settled
  ranked = rank(settled.sorted_by(tie_order))
  proof settlement_carries_over(unsorted, ranked)
  ranked
}

// Lowers the scores of the readings that another overrules or outquotes.
fn settle_scores(weighed: [Reading]) -> List<Reading> {
  proved require every reading in weighed {
    reading.weighing.score() returns _ and reading.score == reading.weighing.score()
  }

  claim result.size == weighed.size and every i, reading in weighed {
    result[i].dialect == reading.dialect and result[i].weighing == reading.weighing
  }

  claim are_settled(result)

  marked = weighed.map(it => Reading { ..it, is_outquoted: is_outquoted(it.dialect, weighed) })
  held = marked.map(reading => hold_back(reading, marked))
  lowered = held.map(reading => hold_below_double(reading, held))

  // Only a convincing reading overrules, and those keep their scores.
  prove every i, reading in marked {
    if reading.is_convincing() or held[i].is_convincing() or lowered[i].is_convincing() {
      lowered[i] == reading
    }
  }

  prove keeps_convincing(marked, lowered) and keeps_convincing(lowered, marked)
  prove every i, reading in held { reading.is_outquoted or lowered[i] == reading }
  prove every i, reading in held { is_held(reading, weighed[i].score, lowered) } by {
    hold_carries_over(reading, weighed[i].score, marked, lowered)
  }

  prove every reading in lowered { has_its_score(reading, lowered) } by {
    if reading.is_outquoted {
      prove every best in held {
        if best.is_best_double(reading.dialect, held) {
          lowered.has(best) and best.is_best_double(reading.dialect, lowered)
        }
      }
    }
  }

  lowered
}

spec fn are_settled(readings: [Reading]) -> Bool {
  every reading in readings {
    has_its_score(reading, readings)
      and reading.is_outquoted == is_outquoted(reading.dialect, readings)
  }
}

// Whether a reading's evidence is what its own dialect would find, with no shortcut.
pub spec fn Reading.is_of(self, bytes: [u8]) -> Bool {
  if weigh(bytes, @dialect) returns weighing { @weighing == weighing }
}

// A score is what its evidence gives, unless it's held just below the best reading that overrules
// it, or the best double quotes that outquote it.
pub spec fn has_its_score(reading: Reading, readings: [Reading]) -> Bool {
  if not (reading.weighing.score() returns _) { return false }
  earned = reading.weighing.score()
  if not reading.is_outquoted { return is_held(reading, earned, readings) }
  any best in readings {
    best.is_best_double(reading.dialect, readings)
      and is_held(reading, min(earned, max(best.score - 1, 0)), readings)
  }
}

spec fn Reading.is_best_double(self, dialect: Dialect, readings: [Reading]) -> Bool {
  @has_quote('"', dialect)
    and every other in readings { not other.has_quote('"', dialect) or other.score <= @score }
}

spec fn is_held(reading: Reading, earned: Score, readings: [Reading]) -> Bool {
  if every other in readings { not other.overrules(reading) } { return reading.score == earned }
  any best in readings {
    best.overrules(reading)
      and reading.score == min(earned, best.score - 1)
      and every other in readings { not other.overrules(reading) or other.score <= best.score }
  }
}

// Whether each reading is still there, with no change but to its rank.
spec fn keeps_all(before: [Reading], after: [Reading]) -> Bool {
  every a in before {
    any b in after { b == Reading { ..a, rank: b.rank } }
  }
}

proof fn settlement_carries_over(before: [Reading], after: [Reading]) {
  require keeps_all(before, after) and keeps_all(after, before) and are_settled(before)
  claim are_settled(after)

  prove every reading in before { has_its_score(reading, after) } by {
    score_carries_over(reading, before, after)
  }

  prove every reading in before {
    every ranked in after {
      if ranked == Reading { ..reading, rank: ranked.rank } { has_its_score(ranked, after) }
    }
  }
}

proof fn score_carries_over(reading: Reading, before: [Reading], after: [Reading]) {
  require keeps_all(before, after) and keeps_all(after, before) and has_its_score(reading, before)
  claim has_its_score(reading, after)

  prove every earned: Score {
    if is_held(reading, earned, before) { is_held(reading, earned, after) }
  } by {
    if is_held(reading, earned, before) { hold_carries_over(reading, earned, before, after) }
  }
}

spec fn keeps_convincing(before: [Reading], after: [Reading]) -> Bool {
  every a in before {
    not a.is_convincing() or any b in after {
      b.is_convincing() and a.weighing == b.weighing and a.score == b.score
    }
  }
}

proof fn hold_carries_over(reading: Reading, earned: Score, before: [Reading], after: [Reading]) {
  require keeps_convincing(before, after) and keeps_convincing(after, before)
  require is_held(reading, earned, before)
  claim is_held(reading, earned, after)
}

spec fn is_weighing_for(bytes: [u8], effect: Effect, weighing: Weighing) -> Bool {
  every dialect: Dialect {
    if effect_on(bytes, dialect) == effect and weigh(bytes, dialect) returns _ {
      weigh(bytes, dialect) == weighing
    }
  }
}

fn weigh_all(bytes: [u8]) -> List<Reading> {
  claim result.map(it => it.dialect) == all_dialects()
  claim every reading in result { reading.is_of(bytes) }
  claim every reading in result {
    reading.weighing.score() returns _ and reading.score == reading.weighing.score()
  }

  var readings = List<Reading>(), weighed = Map<Effect, Weighing>()
  for dialect in all_dialects() {
    invariant every shared, weighing in weighed { is_weighing_for(bytes, shared, weighing) }

    effect = effect_on(bytes, dialect)
    if not weighed.has(effect) {
      weighed[effect] = weigh(bytes, dialect)
      prove every other: Dialect {
        if effect_on(bytes, other) == effect and weigh(bytes, other) returns _ {
          weigh(bytes, other) == weighed[effect]
        }
      } by {
        prove read_alike(bytes, dialect, other)
        same_weighing(bytes, dialect, other)
      }
    }

    weighing = weighed[effect]
    readings.push(Reading { dialect, weighing, score: weighing.score() })
  }

  readings
}

// Fewer stray rows come first. But if the rows are in one piece, only a header shows the separator,
// and if they still have another in them, this one has just failed to split them. Nor is anything
// won by splitting them all at separators inside quotes that are ignored. Outquoted readings are
// last, for when they can't be held below a score of 0.
fn tie_order(reading: Reading) -> (Bool, Bool, Bool, Int) {
  weighing = reading.weighing
  splits_only_header = weighing.evidence.width == 1 and weighing.header is not none
  fails_to_split = weighing.evidence.width == 1 and not weighing.splits_cleanly
  ignores_quotes = weighing.evidence.sound_rows == 0 and reading.dialect.style.quote != '"'
  (
    reading.is_outquoted,
    not splits_only_header,
    fails_to_split or ignores_quotes,
    weighing.stray_rows(),
  )
}

// If rows go wrong in several ways, something like a decimal comma can split them more evenly than
// their own separator does. So a reading has to score less than the best one that overrules it.
fn hold_back(reading: Reading, readings: [Reading]) -> Reading {
  claim result == Reading { ..reading, score: result.score }
  claim is_held(result, reading.score, readings)
  claim if reading.is_convincing() or result.is_convincing() { result == reading }

  limit =
    readings.filter(it => it.overrules(reading)).map(it => it.score - 1).max() else return reading
  Reading { ..reading, score: min(reading.score, limit) }
}

// Whether it has this quote, and the separator of `dialect`.
fn Reading.has_quote(self, quote: u8, dialect: Dialect) -> Bool {
  @dialect.separator == dialect.separator and @dialect.style.quote == quote
}

// Apostrophes may be just text, as in '001', unless some value needs them to hold it together.
fn is_outquoted(dialect: Dialect, readings: [Reading]) -> Bool {
  dialect.style.quote == '\''
    and readings.any(it => it.has_quote('"', dialect) and it.weighing.needs_quotes)
    and not readings.any(it => it.has_quote('\'', dialect) and it.weighing.needs_quotes)
}

fn hold_below_double(reading: Reading, readings: [Reading]) -> Reading {
  claim result == Reading { ..reading, score: result.score }
  claim if reading.is_outquoted {
    any best in readings {
      best.is_best_double(reading.dialect, readings)
        and result.score == min(reading.score, max(best.score - 1, 0))
    }
  } else {
    result == reading
  }

  if not reading.is_outquoted { return reading }

  best = readings.filter(it => it.has_quote('"', reading.dialect)).map(it => it.score).max()
    else panic("there are no double quotes")
  Reading { ..reading, score: min(reading.score, max(best - 1, 0)) }
}

// A convincing reading overrules a separator that its header doesn't have, unless that convinces
// too.
fn Reading.overrules(self, other: Reading) -> Bool {
  @is_convincing()
    and not other.is_convincing()
    and @weighing.header?.text.has(other.dialect.separator.byte) == false
}

// If most rows agree with a plain header, another separator in their values is that of a list.
fn Reading.is_convincing(self) -> Bool {
  is_mostly_sound = @weighing.evidence.sound_rows > @weighing.evidence.rows / 2
  @weighing.has_agreeing_row
    and not @is_outquoted
    and (@weighing.splits_cleanly or (@weighing.has_plain_header and is_mostly_sound))
    and @score > 0
}

pub fn Reading.is_held_back(self) -> Bool { @score < @weighing.score() }

// Readings share a rank just when they score equally, and none is listed above a better one.
pub spec fn is_ranked(readings: [Reading]) -> Bool {
  every i, a in readings {
    a.rank == 1 + readings.count(other => other.score > a.score) and every j, b in readings {
      (a.rank == b.rank) == (a.score == b.score) and (i > j or a.score >= b.score)
    }
  }
}

fn rank(readings: [Reading]) -> List<Reading> {
  claim is_ranked(result) and result.size == readings.size
  claim every reading in readings {
    any ranked in result { ranked == Reading { ..reading, rank: ranked.rank } }
  }

  claim every ranked in result {
    any reading in readings { ranked == Reading { ..reading, rank: ranked.rank } }
  }

  sorted = readings.sorted_by(reading => -reading.score)
  sorted.map(reading => Reading {
    ..reading,
    rank: 1 + sorted.count(other => other.score > reading.score),
  })
}

// The first byte that ends a field in one dialect but not in the other. If there's none, a tie
// between them makes no difference to the rows and columns.
pub fn first_disagreement(bytes: [u8], a: Dialect, b: Dialect) -> Size? {
  claim every at in 0..(result else bytes.size) {
    ends_field(bytes, a, at) == ends_field(bytes, b, at)
  }

  claim if result is some(at) { ends_field(bytes, a, at) != ends_field(bytes, b, at) }

  var in_a = State.between, in_b = State.between
  for at in 0..bytes.size {
    invariant in_a == state_after(bytes, a, at) and in_b == state_after(bytes, b, at)

    in_a = step(in_a, symbol_at(bytes, a, at))
    in_b = step(in_b, symbol_at(bytes, b, at))
    if (in_a is :between) != (in_b is :between) { return at }
  }

  none
}
