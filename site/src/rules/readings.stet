// A way to read a file, and how its score is settled.
import ./dialect { Dialect }
import ./scoring { Score, Weighing, weigh }

part settled_scores

// A reading `is_outquoted` if it has single quotes, where only double ones are needed.
pub data Reading {
  key dialect: Dialect,
  weighing: Weighing,
  score: Score,
  is_outquoted: Bool = false,
  rank: Int = 0,
}

// Whether a reading's evidence is what its own dialect would find, with no shortcut.
pub spec fn Reading.is_of(self, bytes: [u8]) -> Bool {
  if weigh(bytes, @dialect) returns weighing { @weighing == weighing }
}

// Each reading comes with the score that its weighing earns. That's lowered to just below the best
// reading that overrules it, and then to just below the best that outquotes it. The order matters,
// since the double quotes may have been overruled themselves.
pub fn settle_scores(weighed: [Reading]) -> List<Reading> {
  proved require every reading in weighed { reading.has_earned_score() }
  claim result.size == weighed.size and every i, reading in weighed {
    result[i].dialect == reading.dialect and result[i].weighing == reading.weighing
  }

  claim are_settled(result)

  earned =
    weighed.map(it => Reading { ..it, is_outquoted: has_needless_quotes(it.dialect, weighed) })
  halfway = earned.map(it => it.lowered_below(earned.filter(other => other.overrules(it))))
  settled = halfway.map(it => it.lowered_below(halfway.filter(other => other.outquotes(it))))
  proof lowering_settles(earned, halfway, settled)
  settled
}

// A score that's already low enough stays as it is, and none goes below 0.
fn Reading.lowered_below(self, betters: [Reading]) -> Reading {
  best = betters.map(it => it.score).max() else return self
  Reading { ..self, score: min(@score, max(best - 1, 0)) }
}

pub fn Reading.is_lowered(self) -> Bool { @score < @weighing.score() }

// If rows go wrong in several ways, something like a decimal comma can split them more evenly than
// their own separator does. So a convincing reading overrules a separator that its header doesn't
// have, unless that convinces too.
fn Reading.overrules(self, other: Reading) -> Bool {
  @is_convincing()
    and not other.is_convincing()
    and @weighing.header?.text.has(other.dialect.separator.byte) == false
}

// If most rows agree with a plain header, another separator in their values is that of a list.
fn Reading.is_convincing(self) -> Bool {
  is_mostly_sound = @weighing.evidence.sound_rows > @weighing.evidence.rows / 2
  @weighing.has_agreeing_row
    and not @is_outquoted
    and (@weighing.splits_cleanly or (@weighing.has_plain_header and is_mostly_sound))
    and @score > 0
}

// Double quotes outquote the needless single ones of their own separator.
fn Reading.outquotes(self, other: Reading) -> Bool {
  other.is_outquoted and @has_quote('"', other.dialect)
}

// Whether a dialect has single quotes that no value needs to hold it together, while some value
// needs double ones. The apostrophes may then be just text, as in '001'.
pub fn has_needless_quotes(dialect: Dialect, readings: [Reading]) -> Bool {
  dialect.style.quote == '\''
    and readings.any(it => it.has_quote('"', dialect) and it.weighing.needs_quotes)
    and not readings.any(it => it.has_quote('\'', dialect) and it.weighing.needs_quotes)
}

// Whether it has this quote, and the separator of `dialect`.
pub fn Reading.has_quote(self, quote: u8, dialect: Dialect) -> Bool {
  @dialect.separator == dialect.separator and @dialect.style.quote == quote
}
