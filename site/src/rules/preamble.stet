// The lines that are skipped at the top of a file. The readings and findings are those of the rest,
// but cuts.stet reads the whole file to see where the skipped lines may end.
import ./encoding { character_start, decode }
import ./lines { are_first_lines, breaks_before, ends_line, line_starts, text_end }

pub type Preamble { pub readonly count: Size, pub readonly bytes: List<u8>, starts: List<Size> }

// Whether it has all the lines that were asked for.
pub spec fn Preamble.is_whole(self) -> Bool { are_first_lines(@bytes, @count, @bytes.size) }

// Whether skipping `count` lines of the file would skip just these bytes.
pub spec fn Preamble.is_top_of(self, file: [u8]) -> Bool {
  @is_whole() and are_first_lines(file, @count, @bytes.size) and file[..@bytes.size] == @bytes
}

// If the file has no more than `count` lines, it takes them all.
pub fn Preamble.new(file: [u8], count: Size) -> Preamble {
  claim result.count == count and file.starts_with(result.bytes)
  claim result.is_top_of(file) or (result.bytes == file and breaks_before(file, file.size) < count)

  bytes = file[..end_of_lines(file, count)]
  Preamble { count, bytes, starts: line_starts(bytes) }
}

fn end_of_lines(file: [u8], count: Size) -> Size {
  claim are_first_lines(file, count, result)
    or (result == file.size and breaks_before(file, file.size) < count)

  var passed = 0
  for at in 0..file.size {
    // So the loop returns just after the last line that's wanted.
    invariant passed == breaks_before(file, at)

    if passed == count { return at }
    if ends_line(file, at) { passed += 1 }
  }

  file.size
}

// A line's text, cut down to its start if it's longer than `most_bytes`.
pub fn Preamble.text(self, line: Size, most_bytes: Size) -> Text {
  start = @starts[line]
  end = text_end(@bytes, start)
  to = character_start(@bytes, min(end, start + most_bytes))
  decode(@bytes[start..to]) + (if to < end { "…" } else { "" })
}

pub type Unusable = not_whole | leaves_no_lines | leaves_blank_lines

// Reads a number of lines to skip, as a person typed it.
pub fn count_to_skip(typed: Str, file: [u8]) -> Size fails Unusable {
  claim if succeeds { result == (typed.trim().to_int() else 0) }
  claim if succeeds and result > 0 {
    any end in 0..file.size { are_first_lines(file, result, end) }
  }

  digits = typed.trim()
  if digits.is_empty() { return 0 }
  if not digits.bytes.all(byte => byte.is_digit()) { fail :not_whole }

  // Digits that are too many for a Size are too many for any file.
  count = Size.of(digits.to_int() else fail :leaves_no_lines) else fail :leaves_no_lines
  if count == 0 { return 0 }

  // The rest has to be a file that could be opened on its own.
  rest = file[end_of_lines(file, count)..]
  if rest.is_empty() { fail :leaves_no_lines }
  if rest.trim().is_empty() { fail :leaves_blank_lines }
  count
}
