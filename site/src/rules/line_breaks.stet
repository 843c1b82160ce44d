// A lone CR and an LF are two line breaks, until a fix or a download puts them side by side and
// they're read as one. Each function here is one way of dealing with that. `above` and `below` are
// the bytes on either side of the place where they'd meet.

pub fn would_join(above: [u8], below: [u8]) -> Bool { above.last() == '\r' and could_join(below) }

// The same, for when it isn't yet known what will be above.
pub fn could_join(below: [u8]) -> Bool { below.first() == '\n' }

// What to put between the two to keep them apart, if the line break above mustn't change.
pub fn cr_to_keep_apart(above: [u8], below: [u8]) -> [u8] {
  from constants

  if would_join(above, below) { "\r" } else { "" }
}

// What to put between the two to keep them apart, if the line break below mustn't change.
pub fn lf_to_keep_apart(above: [u8], below: [u8]) -> [u8] {
  from constants

  if would_join(above, below) { "\n" } else { "" }
}

// What to put in place of some bytes that are removed. If they're blank lines, they leave their LF
// to join a lone CR above them on purpose, so that CR CR LF becomes CR LF.
pub fn lf_left_by_blank_lines(above: [u8], removed: [u8]) -> [u8] {
  from constants

  is_left = would_join(above, "\n") and removed.has('\n') and removed.all(it => it is '\r' | '\n')
  if is_left { "\n" } else { "" }
}
