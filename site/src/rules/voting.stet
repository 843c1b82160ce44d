// Which rows have a vote on the field count. A broken quote may split a value at each of its
// separators, so its record's count is no evidence of the right one.
import ./dialect { Dialect }
import ./machine { starts_record }
import ./scanner { Record, are_alike, may_start_field, read_fields, record_of }

part alike/voters

// The lines that a broken quote swallows may be rows, so they vote as if they were. But they may
// also be a value's, so they can't outvote a first record that has only broken ones below it.
pub type Voters = unbroken_rows | first_record(field_count: Size) | every_row

// Whether a record starts at `at` that isn't blank, and has no broken quote.
pub spec fn is_unbroken_at(bytes: [u8], dialect: Dialect, at: Int) -> Bool {
  if not (0 <= at < bytes.size and starts_record(bytes, dialect, at)) { return false }
  if not (read_fields(bytes, dialect, at) returns _) { return false }
  fields = read_fields(bytes, dialect, at)
  fields[fields.size - 1].end != at and every field in fields { not field.is_misquoted() }
}

// Whether the first line begins the only such record, and that has several fields.
pub spec fn has_lone_header(bytes: [u8], dialect: Dialect) -> Bool {
  if bytes.is_empty() or not (read_fields(bytes, dialect, 0) returns _) { return false }
  fields = read_fields(bytes, dialect, 0)
  fields.size >= 2
    and (every field in fields { not field.is_misquoted() })
    and every at in 1..bytes.size { not is_unbroken_at(bytes, dialect, at) }
}

pub fn find_voters(bytes: [u8], dialect: Dialect) -> Voters {
  claim (result is :every_row)
    == every at in 0..bytes.size { not is_unbroken_at(bytes, dialect, at) }
  claim if has_lone_header(bytes, dialect) {
    result == :first_record(read_fields(bytes, dialect, 0).size)
  }

  first = next_unbroken(bytes, dialect, 0) else return :every_row

  // A first record of one field is more likely a title than a header.
  is_alone = first.field_count >= 2
    and bytes[..first.start].all(byte => byte is '\r' | '\n')
    and next_unbroken(bytes, dialect, first.end) is none
  if is_alone { :first_record(first.field_count) } else { :unbroken_rows }
}

fn next_unbroken(bytes: [u8], dialect: Dialect, from: Size) -> Record? {
  claim if result is some(record) { may_start_field(bytes, dialect.separator.byte, record.end) }
  claim if starts_record(bytes, dialect, from) {
    (every at in from..(result?.start else bytes.size) { not is_unbroken_at(bytes, dialect, at) })
      and if result is some(record) {
        from <= record.start
          and is_unbroken_at(bytes, dialect, record.start)
          and record == record_of(read_fields(bytes, dialect, record.start))
      }
  }

  var at = from
  while at < bytes.size {
    invariant if starts_record(bytes, dialect, from) {
      from <= at
        and (at >= bytes.size or starts_record(bytes, dialect, at))
        and every start in from..at { not is_unbroken_at(bytes, dialect, start) }
    }

    record = record_of(read_fields(bytes, dialect, at))
    if not record.is_blank and record.quotes is not :broken { return record }
    at = record.end
  }

  none
}
