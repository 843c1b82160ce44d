// Physical lines, as a text editor counts them. Quotes make no difference here.

// Whether the byte at `at` is the last of a line break, which is LF, CR LF or a CR by itself.
pub fn ends_line(bytes: [u8], at: Size) -> Bool {
  bytes.get(at) == '\n' or (bytes.get(at) == '\r' and bytes.get(at + 1) != '\n')
}
