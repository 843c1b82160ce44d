// Physical lines, as a text editor counts them. Quotes make no difference here.

const break_bytes = ascii_set("\r\n")

// Whether the byte at `at` is the last of a line break, which is LF, CR LF or a CR by itself.
pub fn ends_line(bytes: [u8], at: Size) -> Bool {
  bytes.get(at) == '\n' or (bytes.get(at) == '\r' and bytes.get(at + 1) != '\n')
}

pub spec fn breaks_before(bytes: [u8], end: Int) -> Int {
  if not (0 < end <= bytes.size) { return 0 }
  breaks_before(bytes, end - 1) + (if ends_line(bytes, end - 1) { 1 } else { 0 })
}

pub fn count_breaks(bytes: [u8], end: Size) -> Size {
  require end <= bytes.size
  claim result == breaks_before(bytes, end)

  var count: Size = 0
  for at in 0..end {
    if ends_line(bytes, at) { count += 1 }
  }

  count
}

// Whether `starts` has the offset of every line up to `end`, in order.
pub spec fn are_line_starts(starts: [Size], bytes: [u8], end: Int) -> Bool {
  starts.size == breaks_before(bytes, end) + 1 and every at in 0..=end {
    0 <= breaks_before(bytes, at) < starts.size
      and every line, start in starts { (start <= at) == (line <= breaks_before(bytes, at)) }
  }
}

// Whether the bytes before `end` are just the first `count` lines, each with its whole line break.
pub spec fn are_first_lines(bytes: [u8], count: Int, end: Int) -> Bool {
  0 <= end <= bytes.size
    and breaks_before(bytes, end) == count
    and (end == 0 or ends_line(bytes, end - 1))
}

// There's just one place where the first `count` lines end, and the file has at least that many.
pub proof fn first_lines_end_once(bytes: [u8], count: Int, end: Size) {
  require are_first_lines(bytes, count, end)
  claim every other in 0..=bytes.size { are_first_lines(bytes, count, other) == (other == end) }
  claim count <= breaks_before(bytes, bytes.size)

  prove every later in 0..=bytes.size {
    every earlier in 0..=later { breaks_before(bytes, earlier) <= breaks_before(bytes, later) }
  }
}

// Cutting a file in two loses no line break and adds none, unless the cut is inside a CR LF.
pub proof fn breaks_add_up(bytes: [u8], cut: Size, end: Size) {
  require cut <= bytes.size and end <= bytes.size
  require cut == 0 or bytes[cut - 1] != '\r' or bytes.get(cut) != '\n'
  claim breaks_before(bytes, end)
    == breaks_before(bytes[..cut], min(end, cut)) + breaks_before(bytes[cut..], end - cut)

  if end > 0 { breaks_add_up(bytes, cut, end - 1) }
}

// If the file ends with a line break, the last of these is its size.
pub fn line_starts(bytes: [u8]) -> List<Size> {
  claim are_line_starts(result, bytes, bytes.size)

  var starts: List<Size> = [0]
  for at in 0..bytes.size {
    if ends_line(bytes, at) { starts.push(at + 1) }
  }

  starts
}

pub fn has_break(bytes: [u8]) -> Bool { bytes.find_in(break_bytes) is not none }

// Where the text of the line that has `from` ends, before its line break.
pub fn text_end(bytes: [u8], from: Size) -> Size {
  from + bytes[from..].find_in_or_end(break_bytes)
}

// Where the line after the one that has `from` starts, or else the end of the file.
pub fn next_line(bytes: [u8], from: Size) -> Size {
  claim result == bytes.size or (from < result < bytes.size and ends_line(bytes, result - 1))

  end = text_end(bytes, from)
  if end == bytes.size { end } else if ends_line(bytes, end) { end + 1 } else { end + 2 }
}
