// Finds a file's header, and whether any row bears out its number of fields.
import ./dialect { Dialect }
import ./lines { has_break }
import ./scanner { Field, are_alike, may_start_field, read_fields }
import ./scoring { next_row }
import ./values { content, kind_of }

part alike/headers

// `next` is where the record below starts. `field_count` is none if a broken quote runs on past the
// header's line, since its fields are then partly those of other rows.
pub type Header {
  pub readonly start: Size,
  pub readonly text: List<u8>,
  pub readonly field_count: Size?,
  pub readonly next: Size,
}

// A record with no more than half the `commonest` field count is a title, and the header may be
// below it.
pub fn find_header(bytes: [u8], dialect: Dialect, commonest: Int) -> Header? {
  claim if result is some(header) { may_start_field(bytes, dialect.separator.byte, header.next) }

  var at: Size = 0
  while at < bytes.size {
    fields = read_fields(bytes, dialect, at)
    is_blank = row_text(bytes, fields).is_empty()
    if fields.size * 2 > commonest and not is_blank { return as_header(bytes, fields) }
    at = next_row(bytes, fields)
  }

  none
}

fn as_header(bytes: [u8], fields: [Field]) -> Header? {
  has_only_names = fields.all(field => kind_of(content(bytes, field)) is :text | :empty)
  if fields.size < 2 or not has_only_names { return none }

  runs_away = fields.any(field => field.is_misquoted() and has_break(content(bytes, field)))
  Header {
    start: fields[0].start,
    text: row_text(bytes, fields),
    field_count: if runs_away { none } else { fields.size },
    next: fields[fields.size - 1].next,
  }
}

// Whether a record is the header, or a repeat of it.
pub fn Header.matches(self, bytes: [u8], fields: [Field]) -> Bool {
  @text == row_text(bytes, fields)
}

// The header's field count, if a row below agrees with it. This reads whole records, so a line that
// a broken quote swallows has no say.
pub fn Header.agreed_count(self, bytes: [u8], dialect: Dialect) -> Size? {
  count = try @field_count
  var at = @next
  while at < bytes.size {
    fields = read_fields(bytes, dialect, at)
    if fields.size == count
        and not fields.any(field => field.is_misquoted())
        and not @matches(bytes, fields) {
      return count
    }

    at = fields[fields.size - 1].next
  }

  none
}

fn row_text(bytes: [u8], fields: [Field]) -> [u8] {
  bytes[fields[0].start..fields[fields.size - 1].end]
}
