// Tries every dialect on a file, and puts the readings in order.
import ./dialect { Dialect, all_dialects }
import ./effects { Effect, effect_on, read_alike }
import ./readings {
  Reading, has_its_score, has_needless_quotes, settle_scores, settlement_carries_over,
}
import ./scoring { Weighing, same_weighing, weigh }

// The best reading is first. A tie is listed by `tie_order`, and then with the more usual first.
pub fn rank_readings(bytes: [u8]) -> List<Reading> {
  claim is_ranked(result)
  claim result.size == 24 and every dialect: Dialect {
    any reading in result { reading.dialect == dialect }
  }

  claim every reading in result { reading.is_of(bytes) }
  claim every reading in result { has_its_score(reading, result) }
  claim every reading in result {
    reading.is_outquoted == has_needless_quotes(reading.dialect, result)
  }

  // Apostrophes never win or tie against the double quotes that a file needs, unless those score 0.
  claim every single in result {
    not single.is_outquoted or any double in result {
      double.has_quote('"', single.dialect)
        and (double.rank < single.rank or double.score == single.score == 0)
    }
  }

  settled = settle_scores(weigh_all(bytes))
  spec unsorted = settled
  ranked = rank(settled.sorted_by(tie_order))
  proof settlement_carries_over(unsorted, ranked)
  ranked
}

spec fn is_weighing_for(bytes: [u8], effect: Effect, weighing: Weighing) -> Bool {
  every dialect: Dialect {
    if effect_on(bytes, dialect) == effect and weigh(bytes, dialect) returns _ {
      weigh(bytes, dialect) == weighing
    }
  }
}

fn weigh_all(bytes: [u8]) -> List<Reading> {
  claim result.map(it => it.dialect) == all_dialects()
  claim every reading in result { reading.is_of(bytes) }
  claim every reading in result { reading.has_earned_score() }

  var readings = List<Reading>(), weighed = Map<Effect, Weighing>()
  for dialect in all_dialects() {
    invariant every shared, weighing in weighed { is_weighing_for(bytes, shared, weighing) }

    effect = effect_on(bytes, dialect)
    if not weighed.has(effect) {
      weighed[effect] = weigh(bytes, dialect)
      prove every other: Dialect {
        if effect_on(bytes, other) == effect and weigh(bytes, other) returns _ {
          weigh(bytes, other) == weighed[effect]
        }
      } by {
        prove read_alike(bytes, dialect, other)
        same_weighing(bytes, dialect, other)
      }
    }

    weighing = weighed[effect]
    readings.push(Reading { dialect, weighing, score: weighing.score() })
  }

  readings
}

// Fewer stray rows come first. But if the rows are in one piece, only a header shows the separator,
// and if they still have another in them, this one has just failed to split them. Nor is anything
// won by splitting them all at separators inside quotes that are ignored. Outquoted readings are
// last, for when they can't be lowered below a score of 0.
fn tie_order(reading: Reading) -> (Bool, Bool, Bool, Int) {
  weighing = reading.weighing
  splits_only_header = weighing.evidence.width == 1 and weighing.header is not none
  fails_to_split = weighing.evidence.width == 1 and not weighing.splits_cleanly
  ignores_quotes = weighing.evidence.sound_rows == 0 and reading.dialect.style.quote != '"'
  (
    reading.is_outquoted,
    not splits_only_header,
    fails_to_split or ignores_quotes,
    weighing.stray_rows(),
  )
}

// Readings share a rank just when they score equally, and none is listed above a better one.
pub spec fn is_ranked(readings: [Reading]) -> Bool {
  every i, a in readings {
    a.rank == 1 + readings.count(other => other.score > a.score) and every j, b in readings {
      (a.rank == b.rank) == (a.score == b.score) and (i > j or a.score >= b.score)
    }
  }
}

fn rank(readings: [Reading]) -> List<Reading> {
  claim is_ranked(result) and result.size == readings.size
  claim every reading in readings {
    any ranked in result { ranked == Reading { ..reading, rank: ranked.rank } }
  }

  claim every ranked in result {
    any reading in readings { ranked == Reading { ..reading, rank: ranked.rank } }
  }

  sorted = readings.sorted_by(reading => -reading.score)
  sorted.map(reading => Reading {
    ..reading,
    rank: 1 + sorted.count(other => other.score > reading.score),
  })
}
