// The lines that are skipped at the top of a file. Everything else reads just the rest.
import ./lines { ends_line, line_starts }

pub type Preamble { pub readonly count: Size, pub readonly bytes: List<u8>, starts: List<Size> }

// If the file has no more than `count` lines, it takes them all.
pub fn Preamble.new(file: [u8], count: Size) -> Preamble {
  bytes = file[..end_of_lines(file, count)]
  Preamble { count, bytes, starts: line_starts(bytes) }
}

fn end_of_lines(file: [u8], count: Size) -> Size {
  var passed = 0
  for at in 0..file.size {
    if passed == count { return at }
    if ends_line(file, at) { passed += 1 }
  }

  file.size
}
