// The mistakes that could explain a damaged record. These are only proposed here, and
// diagnosis.stet tries each against the file.
import ./dialect { Dialect }
import ./repairs { Repair }
import ./scanner { Field, fill }

// `handicap` counts against the rarer causes, in the same points as a column's surprise.
pub table Cause      | handicap: Int {
  unquoted_separator | 0
  extra_separator    | 0
  extra_value        | 2
  missing_value      | 0
  other_separator    | 0
  cut_off            | 0
  not_a_row          | 0
  shifted            | 0
  repeated_header    | 0
  blank              | 0
  stray_quote        | 0
  loose_quote        | 2
  unclosed_quote     | 0
  unopened_quote     | 0
  unescaped_quote    | 0
  stray_backslash    | 0
  space_before_quote | 0
  unquoted_break     | 0
  stray_break        | 0
}

// What a guess would do to the record. A `gap` or a `surplus` says how its fields line up with the
// columns, but isn't a repair, since that would make up a value or throw one away.
pub type Change = repair(Repair) | gap(column: Size) | surplus(column: Size) | unknown

// `at` is the byte to blame.
pub data Guess { cause: Cause, at: Size, change: Change = :unknown }

// A damaged record's fields. `bytes` is the file as far as a guess may look.
pub data Scene { bytes: [u8], dialect: Dialect, width: Size, fields: [Field] }

pub fn Scene.start(self) -> Size { @fields[0].start }

pub fn Scene.last_field(self) -> Field { @fields[@fields.size - 1] }

// Only a record with a runaway quote may go on past the end of its scene.
pub spec fn Scene.is_whole(self) -> Bool {
  not @fields.is_empty() and fill(@fields, @bytes, @dialect, @start(), @last_field().next)
}

// Whether a byte is in the record's text, or is where that ends.
pub spec fn Scene.record_has(self, at: Int) -> Bool {
  not @fields.is_empty() and @start() <= at <= @last_field().end
}

// Makes one field of several that follow one another, with a space between those that have text.
pub fn Scene.joining_by_spaces(self, parts: [Field]) -> Change {
  texts =
    parts.filter(part => part.start < part.end).map(part => @bytes[part.start..part.end].list())
  replacing(parts[0].start, parts[parts.size - 1].end, texts.join(" "))
}

pub fn replacing(start: Size, end: Size, text: [u8]) -> Change {
  :repair(Repair { start, end, text })
}

pub fn removing(start: Size, end: Size) -> Change { :repair(Repair { start, end }) }
