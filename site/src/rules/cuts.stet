// Keeps the skipped lines from ending inside a properly quoted value.
import ./dialect { Dialect, all_dialects }
import ./lines { breaks_before, count_breaks, first_lines_end_once }
import ./machine { State, ends_record, starts_record, state_after, step, symbol_at }
import ./preamble { Preamble }
import ./quoted_breaks {
  cuts_a_value, is_inside_quotes, is_properly_quoted, is_read_as_quoted, may_end_field,
  no_cut_at_record_start, reads_quotes_right,
}
import ./ranking { rank_readings }

pub data QuotedValue { first_line: Int, last_line: Int }

// A value's two quotes, and where its record starts.
data Span { record: Size, open: Size, close: Size }

// Whether it's a properly quoted value that has `cut` inside it.
spec fn Span.is_across(self, file: [u8], dialect: Dialect, cut: Int) -> Bool {
  @record <= @open < cut <= @close
    and is_properly_quoted(file, dialect, @open, @close)
    and starts_record(file, dialect, @record)
    and every at in @record..@open { not ends_record(file, dialect, at) }
}

// Skips `count` lines, unless that would cut a value of the file as it reads with none skipped.
// Then it skips just the lines above that value's record, and gives the value.
pub fn skip_around_values(file: [u8], count: Size) -> (Preamble, QuotedValue?) {
  spec top = result.0
  spec whole = rank_readings(file)[0].dialect
  spec wanted = Preamble(file, count)
  claim not cuts_a_value(file, whole, top.bytes.size)
  claim (result.1 is not none) == cuts_a_value(file, whole, wanted.bytes.size)
  claim if result.1 is some(value) {
    top.is_top_of(file) and any span: Span {
      span.is_across(file, whole, wanted.bytes.size)
        and span.record == top.bytes.size
        and value.first_line == breaks_before(file, span.open) + 1
        and value.last_line == breaks_before(file, span.close) + 1
    }
  } else {
    top == wanted
  }

  asked = Preamble(file, count)
  cut = asked.bytes.size

  // Ranking the whole file is slow, and seldom needed.
  if all_dialects().all(dialect => span_across(file, dialect, cut) is none) { return (asked, none) }

  best = rank_readings(file)[0].dialect
  found = span_across(file, best, cut) else return (asked, none)
  lowered = Preamble(file, count_breaks(file, found.record))
  proof first_lines_end_once(file, lowered.count, found.record)
  proof no_cut_at_record_start(file, best, found.record)
  lines = QuotedValue {
    first_line: count_breaks(file, found.open) + 1,
    last_line: count_breaks(file, found.close) + 1,
  }

  (lowered, lines)
}

fn span_across(file: [u8], dialect: Dialect, cut: Size) -> Span? {
  require cut <= file.size
  claim if result is some(span) {
    span.is_across(file, dialect, cut)
  } else {
    not cuts_a_value(file, dialect, cut)
  }

  quote = try dialect.style.quote
  if not (file[..cut].has(quote) and may_close_after(file, dialect, cut)) { return none }

  proof reads_quotes_right(file, dialect)
  var state = State.between, record: Size = 0, open: Size = 0
  for at in 0..file.size {
    invariant state == state_after(file, dialect, at) and record <= open <= at
    invariant open < cut or at == 0
    invariant state_after(file, dialect, open) is :between and starts_record(file, dialect, record)

    // No other record or field has started since these two did.
    invariant every earlier in record..at { not ends_record(file, dialect, earlier) }
    invariant every later in open + 1..=at { state_after(file, dialect, later) is not :between }

    // A field that has left its quotes never goes back into them.
    invariant if is_inside_quotes(file, dialect, at) {
      every later in open + 1..=at { is_inside_quotes(file, dialect, later) }
    }

    invariant every first in 0..cut {
      every close in cut..at { not is_read_as_quoted(file, dialect, first, close) }
    }

    symbol = symbol_at(file, dialect, at)
    state = step(state, symbol)
    if at + 1 >= cut and state is :between | :bare | :bare_escape { return none }
    if at >= cut
        and file[at] == quote
        and state is :closed
        and may_end_field(file, dialect, at + 1) {
      return Span { record, open, close: at }
    }

    if state is :between {
      open = at + 1
      if symbol is :line_break { record = open }
    }
  }

  none
}

// Whether the next quote could close a value, or be escaped in one. Most open one instead, which
// saves reading from the top.
fn may_close_after(file: [u8], dialect: Dialect, cut: Size) -> Bool {
  require cut <= file.size
  claim result or not cuts_a_value(file, dialect, cut)

  proof reads_quotes_right(file, dialect)
  quote = dialect.style.quote else return false
  at = cut + (file[cut..].find(quote) else return false)
  may_end_field(file, dialect, at + 1)
    or file[at + 1] == quote
    or (at > 0 and (file[at - 1] == quote or file[at - 1] == '\\'))
}
