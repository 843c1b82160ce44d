// The mistakes that could explain a damaged record. These are only proposed here, and
// trials.stet tries each against the file.
import ./dialect { Dialect }
import ./repairs { Repair }
import ./safe_fixes { is_safe, without_gaps }
import ./scanner { Field, fill, is_delimited }

// `handicap` counts against the rarer causes, in the same points as a column's surprise.
pub table Cause      | handicap: Int {
  unquoted_separator | 0
  extra_separator    | 0
  extra_value        | 2
  missing_value      | 0
  other_separator    | 0
  cut_off            | 0
  not_a_row          | 0
  shifted            | 0
  repeated_header    | 0
  blank              | 0
  stray_quote        | 0
  loose_quote        | 2
  unclosed_quote     | 0
  unopened_quote     | 0
  unescaped_quote    | 0
  stray_backslash    | 0
  space_before_quote | 0
  unquoted_break     | 0
  stray_break        | 0
}

// What a guess would do to the record. A `gap`, a `surplus` or a `joined` value says how its fields
// line up with the columns, but isn't a repair, since that would make up text or throw some away.
pub type Change =
  | repair(Repair)
  | gap(column: Size)
  | surplus(column: Size)
  | joined(column: Size)
  | unknown

// `at` is the byte to blame.
pub data Guess { cause: Cause, at: Size, change: Change = :unknown }

// A cut is never one of the guesses that are tried, since it could tie with one that has a fix.
pub spec fn Guess.is_safe_in(self, scene: Scene) -> Bool {
  @cause is not :cut_off
    and if @change is :repair(repair) { is_safe(repair, @cause, scene.bytes, scene.dialect) }
}

// A damaged record's fields. `bytes` is the file as far as a guess may look.
pub data Scene { bytes: [u8], dialect: Dialect, width: Size, fields: [Field] }

pub fn Scene.start(self) -> Size { @fields[0].start }

pub fn Scene.last_field(self) -> Field { @fields[@fields.size - 1] }

// The text that a long row has in a column, if all its extra fields are part of that value.
pub fn Scene.joined_text(self, column: Size) -> [u8] {
  @bytes[@fields[column].start..@fields[column + @fields.size - @width].end]
}

// Only a record with a runaway quote may go on past the end of its scene.
pub spec fn Scene.is_whole(self) -> Bool {
  not @fields.is_empty() and fill(@fields, @bytes, @dialect, @start(), @last_field().next)
}

// Whether a byte is in the record's text, or is where that ends.
pub spec fn Scene.record_has(self, at: Int) -> Bool {
  not @fields.is_empty() and @start() <= at <= @last_field().end
}

// Makes one field of several that line breaks part, with a space between those that have text.
pub fn Scene.joining_by_spaces(self, parts: [Field]) -> Change {
  require not parts.is_empty()
  proved require every part in parts { is_delimited(@bytes, @dialect, part) }
  proved require every i in 1..parts.size {
    parts[i - 1].is_last and parts[i].start == parts[i - 1].next
  }

  spec separator = @dialect.separator.byte
  claim result is :repair(repair) and is_safe(repair, :stray_break, @bytes, @dialect)

  // Each piece is kept whole, with its own spaces and whatever it has escaped.
  claim result is :repair(joined)
    and every part in parts { joined.text.contains(@bytes[part.start..part.end]) }

  start = parts[0].start
  var text = List<u8>()
  for i, part in parts {
    invariant if i == 0 {
      text.is_empty()
    } else {
      start <= parts[i - 1].end
        and without_gaps(text) == without_gaps(@bytes[start..parts[i - 1].end])
        and text.count_of(separator) <= @bytes[start..parts[i - 1].end].count_of(separator)
    }

    invariant every done in parts[..i] { text.contains(@bytes[done.start..done.end]) }

    if part.start < part.end and not text.is_empty() { text.push(' ') }
    text.extend(@bytes[part.start..part.end])

    spec gap = if i == 0 { start } else { parts[i - 1].end }
    prove @bytes[start..part.end]
      == @bytes[start..gap] + @bytes[gap..part.start] + @bytes[part.start..part.end]
    prove without_gaps(@bytes[gap..part.start]).is_empty()
  }

  replacing(start, parts[parts.size - 1].end, text)
}

pub fn replacing(start: Size, end: Size, text: [u8]) -> Change {
  :repair(Repair { start, end, text })
}

pub fn removing(start: Size, end: Size) -> Change { :repair(Repair { start, end }) }
