// Says what a settled score is, apart from the code that settles it. It proves that the two
// lowerings come to that, and that it still holds once the readings are ranked.
part of readings

pub spec fn Reading.has_earned_score(self) -> Bool {
  @weighing.score() returns _ and @score == @weighing.score()
}

pub spec fn are_settled(readings: [Reading]) -> Bool {
  every reading in readings {
    has_its_score(reading, readings)
      and reading.is_outquoted == has_needless_quotes(reading.dialect, readings)
  }
}

// A score is what its evidence gives, unless it's lowered to just below the best reading that
// overrules it, or the best double quotes that outquote it.
pub spec fn has_its_score(reading: Reading, readings: [Reading]) -> Bool {
  if not (reading.weighing.score() returns _) { return false }
  earned = reading.weighing.score()
  if not reading.is_outquoted { return obeys_overruling(reading, earned, readings) }
  any best in readings {
    best.is_best_double(reading.dialect, readings)
      and obeys_overruling(reading, min(earned, max(best.score - 1, 0)), readings)
  }
}

spec fn Reading.is_best_double(self, dialect: Dialect, readings: [Reading]) -> Bool {
  @has_quote('"', dialect)
    and every other in readings { not other.has_quote('"', dialect) or other.score <= @score }
}

// Whether its score is what it has `earned`, but below that of the best reading that overrules it.
spec fn obeys_overruling(reading: Reading, earned: Score, readings: [Reading]) -> Bool {
  if every other in readings { not other.overrules(reading) } { return reading.score == earned }
  any best in readings {
    best.overrules(reading)
      and reading.score == min(earned, best.score - 1)
      and every other in readings { not other.overrules(reading) or other.score <= best.score }
  }
}

proof fn lowering_settles(earned: [Reading], halfway: [Reading], settled: [Reading]) {
  require earned.size == halfway.size == settled.size
  require every reading in earned {
    reading.has_earned_score()
      and reading.is_outquoted == has_needless_quotes(reading.dialect, earned)
  }

  require every i, reading in earned {
    halfway[i] == Reading { ..reading, score: halfway[i].score }
      and obeys_overruling(halfway[i], reading.score, earned)
      and if reading.is_convincing() or halfway[i].is_convincing() { halfway[i] == reading }
  }

  require every i, reading in halfway {
    settled[i] == Reading { ..reading, score: settled[i].score }
      and if reading.is_outquoted {
        any best in halfway {
          best.is_best_double(reading.dialect, halfway)
            and settled[i].score == min(reading.score, max(best.score - 1, 0))
        }
      } else {
        settled[i] == reading
      }
  }

  claim are_settled(settled)

  // Only a convincing reading overrules, and those keep their scores.
  prove every i, reading in earned {
    if reading.is_convincing() or halfway[i].is_convincing() or settled[i].is_convincing() {
      settled[i] == reading
    }
  }

  prove keeps_convincing(earned, settled) and keeps_convincing(settled, earned)
  prove every i, reading in halfway { obeys_overruling(reading, earned[i].score, settled) } by {
    overruling_carries_over(reading, earned[i].score, earned, settled)
  }

  prove every reading in settled { has_its_score(reading, settled) } by {
    if reading.is_outquoted {
      prove every best in halfway {
        if best.is_best_double(reading.dialect, halfway) {
          settled.has(best) and best.is_best_double(reading.dialect, settled)
        }
      }
    }
  }
}

// Whether each reading is still there, with no change but to its rank.
pub spec fn keeps_all(before: [Reading], after: [Reading]) -> Bool {
  every a in before {
    any b in after { b == Reading { ..a, rank: b.rank } }
  }
}

pub proof fn settlement_carries_over(before: [Reading], after: [Reading]) {
  require keeps_all(before, after) and keeps_all(after, before) and are_settled(before)
  claim are_settled(after)

  prove every reading in before { has_its_score(reading, after) } by {
    score_carries_over(reading, before, after)
  }

  prove every reading in before {
    every ranked in after {
      if ranked == Reading { ..reading, rank: ranked.rank } { has_its_score(ranked, after) }
    }
  }
}

proof fn score_carries_over(reading: Reading, before: [Reading], after: [Reading]) {
  require keeps_all(before, after) and keeps_all(after, before) and has_its_score(reading, before)
  claim has_its_score(reading, after)

  prove every earned: Score {
    if obeys_overruling(reading, earned, before) { obeys_overruling(reading, earned, after) }
  }
}

spec fn keeps_convincing(before: [Reading], after: [Reading]) -> Bool {
  every a in before {
    not a.is_convincing() or any b in after {
      b.is_convincing() and a.weighing == b.weighing and a.score == b.score
    }
  }
}

proof fn overruling_carries_over(
  reading: Reading,
  earned: Score,
  before: [Reading],
  after: [Reading],
) {
  require keeps_convincing(before, after) and keeps_convincing(after, before)
  require obeys_overruling(reading, earned, before)
  claim obeys_overruling(reading, earned, after)
}
