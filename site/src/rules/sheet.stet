// A file as one dialect reads it, indexed by record and by physical line.
import ./dialect { Dialect }
import ./encoding { decode }
import ./lines { are_line_starts, breaks_before, has_break }
import ./scanner { Field, Record, cover, fill, is_read_right, read_fields, read_records, record_of }

// A runaway quote can make a record of megabytes, which is too slow to scan again for each line
// that's drawn. So the fields of a record of more than this many bytes are kept.
const long_record = 2000

// It has just the bytes below any skipped lines, and every offset and index counts from there. Only
// a line's number counts from the top of the file.
pub type Sheet {
  pub readonly skipped_lines: Size,
  pub readonly bytes: List<u8>,
  pub readonly dialect: Dialect,
  pub readonly records: List<Record>,
  pub readonly line_starts: List<Size>,
  kept_fields: Map<Int, List<Field>>,
}
  claim cover(@records, @bytes.size)
  claim every later, record in @records {
    every earlier in 0..later { @records[earlier].end <= record.start }
  }
  claim every record in @records { is_read_right(@bytes, @dialect, record) }
  claim every record in @records {
    record.field_count >= 1 and (record.field_count == 1 or not record.is_blank)
  }
  claim are_line_starts(@line_starts, @bytes, @bytes.size)
  claim every index, fields in @kept_fields {
    @records.get(index) is some(record) and read_fields(@bytes, @dialect, record.start) == fields
  }

// Where a byte is, as a person counts: from 1, with the header as record 1. Only a Sheet can make
// one, so nothing can be located by its record without its line, or the other way round.
pub type Place {
  pub readonly offset: Size,
  pub readonly record: Int,
  pub readonly line: Int,
  pub readonly character: Int,
}

pub fn Sheet.new(take bytes: List<u8>, dialect: Dialect, skipped_lines: Size = 0) -> Sheet {
  claim result.bytes == bytes and result.dialect == dialect
  claim result.skipped_lines == skipped_lines

  records = read_records(bytes, dialect)
  var kept_fields = Map<Int, List<Field>>()
  for index, record in records {
    if record.end - record.start > long_record {
      kept_fields[index] = read_fields(bytes, dialect, record.start)
    }
  }

  Sheet {
    line_starts: lines.line_starts(bytes),
    bytes,
    dialect,
    records,
    kept_fields,
    skipped_lines,
  }
}

pub fn Sheet.fields(self, index: Size) -> List<Field> {
  require index < @records.size
  spec record = @records[index]
  claim result.size == record.field_count
  claim result == read_fields(@bytes, @dialect, record.start) and record == record_of(result)
  claim fill(result, @bytes, @dialect, record.start, record.end)

  @kept_fields.get(index) else read_fields(@bytes, @dialect, @records[index].start)
}

// Whether a record's first broken quote opens on the file's last line, and is still open where the
// file ends, with no line break.
pub fn Sheet.is_cut_in_quote(self, index: Size) -> Bool {
  require index < @records.size

  if index != @records.size - 1 { return false }
  field = @fields(index).first_where(it => it.is_misquoted()) else return false
  field.quoting is :unclosed and not has_break(@bytes[field.start..])
}

// A line break at the very end of the file doesn't begin another line.
pub fn Sheet.line_count(self) -> Size { @line_starts.partition_point(start => start < @bytes.size) }

// With the skipped ones.
pub fn Sheet.total_lines(self) -> Size { @skipped_lines + @line_count() }

pub fn Sheet.line_index(self, offset: Size) -> Size {
  require offset <= @bytes.size
  claim result == breaks_before(@bytes, offset)

  @line_starts.partition_point(start => start <= offset) - 1
}

pub fn Sheet.line_number(self, offset: Size) -> Int {
  require offset <= @bytes.size
  claim result == @skipped_lines + breaks_before(@bytes, offset) + 1

  @skipped_lines + @line_index(offset) + 1
}

// The end of the file counts as part of the last record.
pub fn Sheet.record_index(self, offset: Size) -> Size {
  require offset <= @bytes.size and not @bytes.is_empty()
  claim result < @records.size and @records[result].start <= offset
  claim offset < @records[result].end or result == @records.size - 1

  @records.partition_point(record => record.start <= offset) - 1
}

pub fn Sheet.place(self, offset: Size) -> Place {
  require offset <= @bytes.size and not @bytes.is_empty()
  claim result.offset == offset and @is_right(result)

  character = decode(@bytes[@line_starts[@line_index(offset)]..offset]).char_count() + 1
  Place { offset, record: @record_index(offset) + 1, line: @line_number(offset), character }
}

pub spec fn Sheet.is_right(self, place: Place) -> Bool {
  record = @records.get(place.record - 1) else return false
  place.line == @skipped_lines + breaks_before(@bytes, place.offset) + 1
    and record.start <= place.offset
    and (place.offset < record.end or place.offset == record.end == @bytes.size)
}
