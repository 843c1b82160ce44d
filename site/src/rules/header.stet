// Finds a file's header, and whether any row bears out its number of fields.
import ./dialect { Dialect, Separator }
import ./encoding { byte_order_mark }
import ./lines { has_break }
import ./machine { starts_record }
import ./scanner { Field, are_alike, may_start_field, read_fields }
import ./survey { Position, are_alike_from, read_row }
import ./values { content, is_jumbled, kind_of }

part alike/headers

// `next` is where the record below starts. `field_count` is none if a broken quote runs on past the
// header's line, since its fields are then partly those of other rows.
pub type Header {
  pub readonly start: Size,
  pub readonly text: List<u8>,
  pub readonly field_count: Size?,
  pub readonly next: Size,
}

// The header's text where it comes again. Its `end` is past its line break.
pub data Repeat { end: Size, has_byte_order_mark: Bool }

// Whether this is what's read from its start, with a count unless one of its quotes is broken.
pub spec fn Header.is_read_right(self, bytes: [u8], dialect: Dialect) -> Bool {
  if not (@start < bytes.size and read_fields(bytes, dialect, @start) returns _) { return false }
  fields = read_fields(bytes, dialect, @start)
  last = fields[fields.size - 1]
  @text == bytes[@start..last.end]
    and @next == last.next
    and (@field_count == fields.size
      or (@field_count is none and any field in fields { field.is_misquoted() }))
}

// A file that's joined on may bring its own byte order mark.
pub spec fn Header.is_written_as(self, text: [u8]) -> Bool {
  text == @text or text == byte_order_mark + @text
}

// Whether a record starts at `at` that has the header's count, and isn't broken or a repeat.
pub spec fn Header.is_agreed_at(self, bytes: [u8], dialect: Dialect, at: Int) -> Bool {
  if not (0 <= at < bytes.size and starts_record(bytes, dialect, at)) { return false }
  if not (read_fields(bytes, dialect, at) returns _) { return false }
  fields = read_fields(bytes, dialect, at)
  @field_count == fields.size
    and (every field in fields { not field.is_misquoted() })
    and not @is_written_as(bytes[at..fields[fields.size - 1].end])
}

// Whether every record before `end` is a title whose quotes aren't broken, or is blank.
spec fn are_titles(bytes: [u8], dialect: Dialect, commonest: Int, end: Int) -> Bool {
  every at in 0..min(end, bytes.size) {
    if starts_record(bytes, dialect, at) and read_fields(bytes, dialect, at) returns _ {
      fields = read_fields(bytes, dialect, at)
      (fields.size * 2 <= commonest or fields[fields.size - 1].end == at)
        and every field in fields { not field.is_misquoted() }
    }
  }
}

// Whether a record starts at `at` that's all names, and has too many of them to be a title.
spec fn has_names_at(bytes: [u8], dialect: Dialect, commonest: Int, at: Int) -> Bool {
  if not (0 <= at < bytes.size and starts_record(bytes, dialect, at)) { return false }
  if not (read_fields(bytes, dialect, at) returns _) { return false }
  fields = read_fields(bytes, dialect, at)
  fields.size >= 2
    and fields.size * 2 > commonest
    and has_only_names(bytes, fields) returns _
    and has_only_names(bytes, fields)
}

// A record with no more than half the `commonest` field count is a title, and the header may be
// below it.
pub fn find_header(bytes: [u8], dialect: Dialect, commonest: Int) -> Header? {
  claim if result is some(header) { may_start_field(bytes, dialect.separator.byte, header.next) }
  claim if result is some(header) { header.is_read_right(bytes, dialect) }
  claim every start in 0..bytes.size {
    if are_titles(bytes, dialect, commonest, start)
        and has_names_at(bytes, dialect, commonest, start) {
      result?.start == start
    }
  }

  // It looks no further than a first record that's too long for a title.
  spec stops_at_top = not bytes.is_empty()
    and read_fields(bytes, dialect, 0) returns top
    and top.size >= 2
    and top.size * 2 > commonest
  claim if stops_at_top and result is some(header) { header.start == 0 }

  var position = Position {}
  while position.at < bytes.size {
    invariant if stops_at_top { position == Position {} }
    invariant every start in 0..bytes.size {
      if are_titles(bytes, dialect, commonest, start)
          and has_names_at(bytes, dialect, commonest, start) {
        position.read_to == position.at <= start and starts_record(bytes, dialect, position.at)
      }
    }

    row = read_row(bytes, dialect, position)
    if row.fields is some(fields) {
      is_blank = row_text(bytes, fields).is_empty()
      if fields.size * 2 > commonest and not is_blank { return as_header(bytes, fields) }
    }

    position = row.next
  }

  none
}

fn has_only_names(bytes: [u8], fields: [Field]) -> Bool {
  fields.all(field => kind_of(content(bytes, field)) is :text | :empty)
}

fn as_header(bytes: [u8], fields: [Field]) -> Header? {
  if fields.size < 2 or not has_only_names(bytes, fields) { return none }

  runs_away = fields.any(field => field.is_misquoted() and has_break(content(bytes, field)))
  Header {
    start: fields[0].start,
    text: row_text(bytes, fields),
    field_count: if runs_away { none } else { fields.size },
    next: fields[fields.size - 1].next,
  }
}

// Whether a record is the header, or a repeat of it.
pub fn Header.matches(self, bytes: [u8], fields: [Field]) -> Bool {
  claim result == @is_written_as(bytes[fields[0].start..fields[fields.size - 1].end])

  text = row_text(bytes, fields)
  text == @text or text.strip_prefix(byte_order_mark) == @text[..]
}

// Whether the bytes from `start` up to `end` are just a repeat of it, and any byte order mark.
pub spec fn Header.is_repeated_in(self, bytes: [u8], start: Int, end: Int) -> Bool {
  after_mark = start + byte_order_mark.size
  start != @start
    and (@fills(bytes, start, end)
      or (@fills(bytes, after_mark, end)
        and start >= 0
        and bytes[start..after_mark] == byte_order_mark))
}

// Whether the bytes from `start` up to `end` have its text, and then only line breaks.
spec fn Header.fills(self, bytes: [u8], start: Int, end: Int) -> Bool {
  text_end = start + @text.size
  0 <= start
    and text_end <= end <= bytes.size
    and bytes[start..text_end] == @text
    and every at in text_end..end { bytes[at] is '\r' | '\n' }
}

// The repeat of the header that begins at `start`, if one does. This goes by the bytes and not by
// the fields, since a byte order mark keeps a first name's quote from opening.
pub fn Header.repeat_at(self, bytes: [u8], start: Size) -> Repeat? {
  claim if result is some(repeat) {
    (start < repeat.end or start == bytes.size) and @is_repeated_in(bytes, start, repeat.end)
  }

  after_mark = bytes[start..].strip_prefix(byte_order_mark)?.strip_prefix(@text)
  rest = try (after_mark else bytes[start..].strip_prefix(@text))
  if start == @start or rest is not [] | ['\r' | '\n', ..] { return none }

  end = bytes.size - rest.size + (if rest.starts_with("\r\n") { 2 } else { min(rest.size, 1) })
  Repeat { end, has_byte_order_mark: after_mark is not none }
}

// Whether it has just one kind of separator, and isn't prose such as "Acme, Inc."
pub fn Header.is_plain(self) -> Bool {
  Separator.all.count(it => @text.has(it.byte)) == 1 and is_jumbled(@text)
}

// The header's field count, if a row below agrees with it. This reads whole records, so a line that
// a broken quote swallows has no say.
pub fn Header.agreed_count(self, bytes: [u8], dialect: Dialect) -> Size? {
  claim result is none or result == @field_count
  claim if starts_record(bytes, dialect, @next) {
    (result is not none) == any start in @next..bytes.size { @is_agreed_at(bytes, dialect, start) }
  }

  count = try @field_count
  var at = @next
  while at < bytes.size {
    invariant if starts_record(bytes, dialect, @next) {
      @next <= at
        and (at >= bytes.size or starts_record(bytes, dialect, at))
        and every start in @next..at { not @is_agreed_at(bytes, dialect, start) }
    }

    fields = read_fields(bytes, dialect, at)
    if fields.size == count
        and not fields.any(field => field.is_misquoted())
        and not @matches(bytes, fields) {
      return count
    }

    at = fields[fields.size - 1].next
  }

  none
}

fn row_text(bytes: [u8], fields: [Field]) -> [u8] {
  bytes[fields[0].start..fields[fields.size - 1].end]
}
