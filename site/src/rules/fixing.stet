// Makes fixes to a file, and takes them back. Every fix that the page makes goes through here.
import ./batches { Batch }
import ./line_breaks { cr_to_keep_apart, lf_left_by_blank_lines, would_join }
import ./preamble { Preamble }
import ./repairs { Repair }

// The whole file once it's fixed, and what would take the fixes back.
pub data Fixed { file: List<u8>, reversal: Reversal }

// Makes fixes to the `rest` of a file, which is what's below its skipped lines. That's more than
// applying their repairs. Blank lines that are removed leave their LF to a lone CR above them, and
// an LF that ends up just below a skipped line's lone CR is kept apart from it.
pub fn make_fixes(preamble: Preamble, rest: [u8], fixes: Batch) -> Fixed {
  require fixes.end() <= rest.size
  spec top = preamble.bytes
  spec alone = leaving_line_feeds(fixes, rest).after(0, rest)
  claim result.file
    == if top.last() == '\r' and alone.first() == '\n' { top + "\r" + alone } else { top + alone }

  // Skipping as many lines again skips the same bytes.
  claim if preamble.is_whole() { preamble.is_top_of(result.file) }
  claim result.reversal.after(result.file) == top + rest

  made = leaving_line_feeds(fixes, rest)
  fixed_rest = made.apply(rest)
  var file = preamble.bytes
  file.extend(cr_to_keep_apart(preamble.bytes, fixed_rest))
  reversal = Reversal {
    kept: preamble.bytes.size,
    rest_start: file.size,
    inverse: made.inverse(rest),
  }

  file.extend(fixed_rest)
  Fixed { file, reversal }
}

// Where in the whole file the first fix was made. An LF that has joined the line break above is
// part of another record, so that's passed over.
pub fn Fixed.mended_at(self) -> Size {
  start = @reversal.start()
  if would_join(@file[..start], @file[start..]) { start + 1 } else { start }
}

// The same repairs, with the LFs that blank lines leave. No one repair can know of those, since
// another may remove the line above it.
fn leaving_line_feeds(fixes: Batch, bytes: [u8]) -> Batch {
  require fixes.end() <= bytes.size
  claim result.starts == fixes.starts and result.ends == fixes.ends
  claim every i in 0..fixes.size() { is_left_at(fixes, i, result.text(i), bytes) }

  var made = Batch(), above: [u8] = []
  for i, start in fixes.starts {
    if start > made.end() { above = bytes[..start] }
    (own, end) = (fixes.text(i), fixes.ends[i])
    text = if own.is_empty() { lf_left_by_blank_lines(above, bytes[start..end]) } else { own }
    if not text.is_empty() { above = text }
    made.add(Repair { start, end, text })
  }

  made
}

// Whether `text` is a repair's own, or the LF of the blank lines that it removes. If the byte above
// those stays, it has to be the LF just when that's a CR.
spec fn is_left_at(fixes: Batch, index: Size, text: [u8], bytes: [u8]) -> Bool {
  if not (index < fixes.size() and fixes.end() <= bytes.size) { return false }
  (start, own) = (fixes.starts[index], fixes.text(index))
  removed = bytes[start..fixes.ends[index]]
  drops_a_line_feed = own.is_empty() and removed.has('\n') and removed.all(it => it is '\r' | '\n')
  if not drops_a_line_feed { return text == own }
  if start == fixes.end_of(index) { return text.is_empty() or text == "\n" }
  if bytes[start - 1] == '\r' { text == "\n" } else { text.is_empty() }
}

// Takes back a fix that was made below the first `kept` bytes, whichever lines are skipped by then.
// The rest of the fixed file begins at `rest_start`.
pub type Reversal { kept: Size, rest_start: Size, inverse: Batch }

spec fn Reversal.after(self, file: [u8]) -> [u8] {
  if not (@kept <= @rest_start <= file.size) { return [] }
  file[..@kept] + @inverse.after(0, file[@rest_start..])
}

pub fn Reversal.apply(self, file: [u8]) -> List<u8> {
  require @kept <= @rest_start <= file.size
  claim result == @after(file)

  file[..@kept] + @inverse.apply(file[@rest_start..])
}

// Where in the whole file it makes its first change.
pub fn Reversal.start(self) -> Size { @kept + @inverse.starts[0] }
