// What the page says about a finding, or a group of rows.
import ./groups { Group }
import ./guesses { Cause }
import ./readiness { Hold, Mistake }
import ./sheet { Place }
import ./stretches { Stretch, Symptom }
import ./study { Study }

pub fn locate(place: Place) -> Text {
  claim result.starts_with("record {place.record.with_commas()}, line {place.line.with_commas()}, ")

  (record, line) = (place.record.with_commas(), place.line.with_commas())
  "record {record}, line {line}, character {place.character.with_commas()}"
}

// `separator` is the separator's name, such as "comma".
pub fn title(cause: Cause, separator: Str) -> Text {
  match cause {
    :unquoted_separator => "Unquoted {separator} in a value"
    :extra_separator => "Extra {separator}"
    :extra_value => "Value with no column"
    :missing_value => "Short row"
    :other_separator => "Row with another separator"
    :cut_off => "File ends in mid-row"
    :not_a_row => "Line with only one field"
    :shifted => "Values in the wrong columns"
    :repeated_header => "Repeated header"
    :blank => "Blank line"
    :stray_quote => "Stray quote"
    :loose_quote => "Quote in an unquoted value"
    :unclosed_quote => "Quote that's never closed"
    :unopened_quote => "Quote that's never opened"
    :unescaped_quote => "Unescaped quote"
    :stray_backslash => "Backslash before a closing quote"
    :space_before_quote => "Space before a quote"
    :unquoted_break => "Unquoted line break in a value"
    :stray_break => "Stray line break"
  }
}

pub fn explanation(cause: Cause, symptom: Symptom, separator: Str) -> Text {
  match cause {
    :unquoted_separator => "This {separator} looks like part of a value, but it starts a new field."
    :extra_separator => "This {separator} adds an empty field that the other rows don't have."
    :extra_value => "What comes here has no column to go in."
    :missing_value => "Something seems to be missing here. The row is left short, and not padded."
    :other_separator =>
      "This row is separated by this character, where the others use a {separator}."
    :cut_off if symptom is :broken_quote => "The last row stops inside a quoted value, with no line break. The file may have been cut off."
    :cut_off => "The last row stops short, with no line break. The file may have been cut off."
    :not_a_row => "This may be a title, a comment or a footer, or all that's left of a row."
    :shifted => "The count is right, but the row seems to have gained one field and lost another."
    :repeated_header => "The header comes again here, as it does when two files are joined."
    :blank => "Some importers skip a blank line, and others take it for a short row."
    :stray_quote =>
      "This opens a quoted field, so each {separator} and line break after it is just text."
    :loose_quote => "This quote seems to be just text, but an importer may refuse it or act on it."
    :unclosed_quote =>
      "This field's closing quote is missing, so what follows is read as part of it."
    :unopened_quote => "This looks like the end of a quoted field whose opening quote is missing."
    :unescaped_quote =>
      "This quote seems to be part of the value, but it isn't escaped as it should be."
    :stray_backslash => "This backslash escapes the quote that should have closed the field."
    :space_before_quote =>
      "A quote only opens a field if it comes first, and this space is in its way."
    :unquoted_break => "This line break looks like part of a value, but it ends the record."
    :stray_break => "This line break comes in the middle of a row."
  }
}

// What a suspect's repair does, if it has one.
pub fn remedy(cause: Cause) -> Str {
  match cause {
    :unquoted_separator | :loose_quote | :unquoted_break => "Quote the value"
    :extra_separator => "Remove the empty field"
    :repeated_header => "Remove this header"
    :blank => "Close the gap"
    :stray_quote => "Remove the quote"
    :unclosed_quote => "Add the closing quote"
    :unopened_quote => "Add the opening quote"
    :unescaped_quote => "Escape the value's quotes"
    :stray_backslash => "Escape the backslash"
    :space_before_quote => "Remove the space"
    :stray_break => "Join the lines"
    :extra_value | :missing_value | :other_separator | :cut_off | :not_a_row | :shifted => ""
  }
}

pub fn skipped_notice(study: Study) -> Text? {
  count = study.sheet.skipped_lines
  if count == 0 {
    none
  } else {
    "{count.with_noun("line is", "lines are")} skipped at the top."
  }
}

// What to say if the rows outvoted the header.
pub fn header_dispute(study: Study) -> Text? {
  (count, width) = (try study.layout.header?.field_count, study.layout.width())
  if count == width { return none }
  "The header has {count.with_commas()} fields and the rows have {width.with_commas()}, "
    + "so either the header or the rows could be at fault."
}

// What to say of a repeated header, if no column's type tells the first record from a row.
pub fn duplicate_warning(study: Study, cause: Cause) -> Str? {
  if cause is not :repeated_header { return none }
  if study.layout.columns.any(column => column.kind is not :text | :empty) { return none }
  "If the file has no header, this is a duplicate row, and the fix would delete it."
}

// What the damage does to the file's records, from the character that's blamed on.
pub fn consequence(study: Study, stretch: Stretch, blame: Place) -> Text {
  records = stretch.last - stretch.first + 1
  if stretch.symptom is :split_row { return "One row is read as {records} records." }

  var sentences = List<Text>()
  (count, width) = (study.sheet.records[stretch.first].field_count, study.layout.width())
  swallowed = study.lines_swallowed(stretch, blame)
  if swallowed > 0 {
    sentences.push("The record swallows {swallowed.with_noun("more line", "more lines")}.")
  }

  if count != width and stretch.symptom is not :blank {
    subject = if sentences.is_empty() { "The record" } else { "It" }
    sentences.push("{subject} has {count.with_noun("field", "fields")} instead of {width}.")
  }

  if study.noticed_at(stretch) is some(place) and place.line > blame.line {
    sentences.push("A strict importer wouldn't fail until line {place.line.with_commas()}.")
  }

  if records > 1 {
    (record, line) = (stretch.last + 1, study.lines_of(stretch).1)
    sentences.push("This goes on to record {record.with_commas()}, line {line.with_commas()}.")
  }

  sentences.join(" ")
}

// Where the record with this index starts.
pub fn locate_record(study: Study, index: Size) -> Text {
  line = study.sheet.line_number(study.sheet.records[index].start)
  "record {(index + 1).with_commas()}, line {line.with_commas()}"
}

pub fn mistake_title(study: Study, mistake: Mistake) -> Text {
  title(mistake.cause, study.sheet.dialect.separator.noun)
}

// Such as "3 rows in name".
pub fn group_size(study: Study, group: Group) -> Text {
  rows = group.rows.size.with_noun("row", "rows")
  column = group.mistake.column else return rows
  "{rows} in {study.layout.columns[column].name}"
}

pub fn group_extent(study: Study, group: Group) -> Text {
  at = if group.rows.size > 1 { "first at" } else { "at" }
  "{group_size(study, group)}, {at} {locate_record(study, group.rows[0])}"
}

// A sentence for each reason that some of a group's rows are held back.
pub fn held_back(group: Group) -> List<Text> {
  Hold.all.filter_map(hold => {
    count = try group.held.get(hold)
    reason = if count == 1 { reasons(hold).0 } else { reasons(hold).1 }
    "{count.with_noun("row is", "rows are")} held back, since {reason}."
  })
}

// For one row, and for several.
table reasons(hold: Hold) -> (Str, Str) {
  :swallows_lines => ("it swallows lines", "they swallow lines")
  :tie            => ("its suspects tie", "their suspects tie")
  :no_fix         => ("it has no fix", "they have no fix")
  :second_mistake => ("it may have a second mistake", "they may have a second mistake")
  :duplicate      => ("it may be a duplicate row", "they may be duplicate rows")
  :still_damaged  => ("its fix would leave it damaged", "their fixes would leave them damaged")
  :joins_breaks   => ("its fix would join two line breaks", "their fixes would join line breaks")
}

// What to say before rows are set aside, if runaway quotes take other lines with them.
pub fn swallow_warning(groups: [Group]) -> Text? {
  rows = groups.sum(group => group.held.get(:swallows_lines) else 0)
  if rows == 0 { return none }

  lines = groups.sum(group => group.swallowed_lines)
  "{rows.with_noun("rejected row swallows", "rejected rows swallow")} "
    + if lines == 1 {
      "1 more line, which may be a good row. It goes in Rejects too."
    } else {
      "{lines.with_commas()} more lines, which may be good rows. They go in Rejects too."
    }
}
