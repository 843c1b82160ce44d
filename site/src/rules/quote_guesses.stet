// Guesses at a quote that's astray, missing or unescaped.
import ./escapes { escape_quotes, in_quotes }
import ./guesses { Guess, Scene, removing, replacing }
import ./lines { text_end }
import ./scanner { Field, has_its_quote, is_delimited }

// How many of the places where a runaway field might have ended are tried, and how many if
// the later ones have a quote before them.
const most_ends = 12
const most_quoted_ends = 200

// `field` opens with a quote, and doesn't close where it should.
pub fn for_runaway(scene: Scene, field: Field) -> List<Guess> {
  require field.start < scene.bytes.size
  proved require if scene.bytes.get(field.start) is some(byte) { scene.dialect.style.quote == byte }
  proved require if field.quoting is :closed_early(at) { field.start < at }
  proved require field.start < field.end
  claim every guess in result { field.start <= guess.at < scene.bytes.size }
  claim every guess in result { guess.is_safe_in(scene) }

  (bytes, open) = (scene.bytes, field.start)
  var guesses: List<Guess> = [
    Guess { cause: :stray_quote, at: open, change: removing(open, open + 1) },
  ]
  for end in possible_ends(scene, field) {
    if end > open + 1 and bytes[end - 1] == bytes[open] {
      guesses.push(closing_at(scene, field, end - 1))
    } else if field.quoting is :closed_early(at) and at < end <= text_end(bytes, open) {
      guesses.extend(quoting_whole(scene, open, end, open))
    }

    guesses.push(Guess {
      cause: :unclosed_quote,
      at: open,
      change: replacing(end, end, [bytes[open]]),
    })
  }

  guesses
}

// The separators and the ends of lines after a field's opening quote, whether or not they seem to
// be quoted. A long value may have many, so those after a quote are tried on the line where it
// closes.
fn possible_ends(scene: Scene, field: Field) -> List<Size> {
  claim every end in result { field.start < end <= scene.bytes.size }

  var ends = List<Size>(), may_close = field.quoting is :closed_early(_)
  for at in field.start + 1..=scene.bytes.size {
    if ends.size >= (if may_close { most_quoted_ends } else { most_ends }) { break }
    (previous, byte) = (scene.bytes[at - 1], scene.bytes.get(at) else '\r')
    starts_break = byte == '\r' or (byte == '\n' and previous != '\r')
    if not starts_break and byte != scene.dialect.separator.byte { continue }

    if ends.size < most_ends or scene.dialect.style.quote == previous { ends.push(at) }
    if starts_break and field.quoting is :closed_early(early) and early < at { may_close = false }
  }

  ends
}

// The guess that the quote at `close` was meant to end the field.
fn closing_at(scene: Scene, field: Field, close: Size) -> Guess {
  style = scene.dialect.style
  if style.has_backslash and scene.bytes[close - 1] == '\\' {
    return Guess { cause: :stray_backslash, at: close - 1, change: replacing(close, close, `\`) }
  }

  // The escapes are sound as far as the quote that closed the field. If none has, then the one at
  // `close` was taken for the second of a pair.
  at = match field.quoting {
    :closed_early(early) if early < close => early
    :quoted if field.end <= close + 1 => field.end - 1
    else => close - 1
  }

  Guess {
    cause: :unescaped_quote,
    at,
    change: replacing(at, close, escape_quotes(scene.bytes[at..close], style)),
  }
}

// The guess that the quote at `at` is just part of the text from `start` up to `end`.
fn quoting_whole(scene: Scene, start: Size, end: Size, at: Size) -> List<Guess> {
  text = in_quotes(scene.bytes[start..end], scene.dialect.style) else return []
  [Guess { cause: :loose_quote, at, change: replacing(start, end, text) }]
}

// The column and the offset of a record's first loose quote.
pub fn first_loose_quote(fields: [Field]) -> (Size, Size)? {
  for column, field in fields {
    if field.quoting is :loose(at) { return (column, at) }
  }

  none
}

// The record has no fewer fields than it should, and may have a loose quote.
pub fn for_loose_quote(scene: Scene) -> List<Guess> {
  proved require scene.is_whole()
  claim every guess in result { scene.record_has(guess.at) }
  claim every guess in result { guess.is_safe_in(scene) }

  (column, at) = first_loose_quote(scene.fields) else return []
  if scene.dialect.style.quote != '"' { return [] }

  field = scene.fields[column]
  var guesses = quoting_whole(scene, field.start, field.end, at)
  if scene.bytes[field.start..at].trim().is_empty() {
    guesses.push(Guess {
      cause: :space_before_quote,
      at: field.start,
      change: removing(field.start, at),
    })
  }

  // A quote after a digit is an inch mark, unless it would explain some extra fields.
  extra = scene.fields.size - scene.width
  if at + 1 == field.end and extra <= column and (extra > 0 or not scene.bytes[at - 1].is_digit()) {
    open = scene.fields[column - extra].start
    guesses.push(Guess { cause: :unopened_quote, at, change: replacing(open, open, `"`) })
  }

  guesses
}

// `rest` has the first field of each of the later records that a row was split into.
pub fn for_split_row(scene: Scene, rest: [Field]) -> List<Guess> {
  proved require scene.is_whole()
  proved require rest.first()?.start == scene.last_field().next
  proved require every i in 1..rest.size {
    not rest[i - 1].is_last or rest[i].start == rest[i - 1].next
  }

  proved require every field in rest {
    scene.last_field().next <= field.start
      and is_delimited(scene.bytes, scene.dialect, field)
      and has_its_quote(scene.bytes, scene.dialect, field)
  }

  claim every guess in result {
    scene.record_has(guess.at) or scene.start() <= guess.at < scene.bytes.size
  }

  claim every guess in result { guess.is_safe_in(scene) }

  // A line in the middle with several fields means that more than one value was split, and making
  // one of them would lose the rest.
  if rest[..rest.size - 1].any(field => not field.is_last) { return [] }

  (head, tail) = (scene.last_field(), rest[rest.size - 1])
  at = head.end
  on_one_line = Guess { cause: :stray_break, at, change: scene.joining_by_spaces([head] + rest) }
  is_at_edge = head.start == head.end or tail.start == tail.end

  // A quoted piece would stop being quoted if other text were put before it.
  if is_at_edge and not rest.any(field => field.opens_quote()) { return [on_one_line] }

  if scene.dialect.style.quote == '"' and tail.quoting == :loose(tail.end - 1) {
    return [
      Guess {
        cause: :unopened_quote,
        at: tail.end - 1,
        change: replacing(head.start, head.start, `"`),
      },
    ]
  }

  text = in_quotes(scene.bytes[head.start..tail.end], scene.dialect.style) else return [on_one_line]

  [Guess { cause: :unquoted_break, at, change: replacing(head.start, tail.end, text) }]
}
