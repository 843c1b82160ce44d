// Proves that dialects which are alike on a file read the same fields from it.
part of scanner

// Whether a field could start here, going by the byte before.
pub spec fn may_start_field(bytes: [u8], separator: u8, at: Int) -> Bool {
  at == 0
    or at == bytes.size
    or (0 < at < bytes.size and (bytes[at - 1] == separator or bytes[at - 1] is '\n' | '\r'))
}

spec fn never_opens(bytes: [u8], dialect: Dialect) -> Bool {
  every at, byte in bytes {
    dialect.style.quote != byte or not may_start_field(bytes, dialect.separator.byte, at)
  }
}

spec fn never_doubles(bytes: [u8], quote: u8?) -> Bool {
  every at in 1..bytes.size { quote != bytes[at - 1] or quote != bytes[at] }
}

// Whether two dialects differ only in separators, quotes and escapes that never come into play.
pub spec fn are_alike(bytes: [u8], a: Dialect, b: Dialect) -> Bool {
  escape_alike = a.style.has_backslash == b.style.has_backslash
  (every byte in bytes {
    (byte == a.separator.byte) == (byte == b.separator.byte) and (escape_alike or byte != '\\')
  })
    and ((never_opens(bytes, a) and never_opens(bytes, b))
      or (a.style.quote == b.style.quote and (escape_alike or never_doubles(bytes, a.style.quote))))
}

// Whether the machine could be in this state when it comes to the byte at `at`.
pub spec fn may_be_in(bytes: [u8], dialect: Dialect, state: State, at: Int) -> Bool {
  (state is not :between or may_start_field(bytes, dialect.separator.byte, at))
    and (state is not :quoted | :quoted_escape | :closed or not never_opens(bytes, dialect))
    and (state is not :closed or dialect.style.quote == bytes.get(at - 1) or bytes.get(at) == '\n')
}

pub proof fn same_field_ends(bytes: [u8], a: Dialect, b: Dialect) {
  require are_alike(bytes, a, b)
  claim every at in 0..bytes.size { ends_field(bytes, a, at) == ends_field(bytes, b, at) }

  prove every at in 0..=bytes.size {
    state = state_after(bytes, a, at)
    state == state_after(bytes, b, at) and may_be_in(bytes, a, state, at)
  }
}

proof fn same_field(bytes: [u8], a: Dialect, b: Dialect, start: Size) {
  require are_alike(bytes, a, b) and may_start_field(bytes, a.separator.byte, start)

  about are_alike(bytes, a, b), read_field(bytes, a, start)
  claim read_field(bytes, a, start) == read_field(bytes, b, start)

  prove every n in 0..=bytes.size - start {
    read_field.given(bytes, a, start).reaches(n) == read_field.given(bytes, b, start).reaches(n)
      and if read_field.given(bytes, a, start).reaches(n) {
        state = read_field.given(bytes, a, start).after(n).state
        state == read_field.given(bytes, b, start).after(n).state
          and read_field.given(bytes, a, start).after(n).flaw
            == read_field.given(bytes, b, start).after(n).flaw
          and read_field.given(bytes, a, start).after(n).end
            == read_field.given(bytes, b, start).after(n).end
          and (state is :between) == (n == 0)
          and (state is not :quoted | :quoted_escape | :closed or a.style.quote == bytes[start])
          and (state is not :closed
            or a.style.quote == bytes[start + n - 1]
            or bytes.get(start + n) == '\n')
      }
  }

  spec passes = read_field.given(bytes, a, start).passes()
  prove passes == read_field.given(bytes, b, start).passes()
  prove read_field.given(bytes, a, start).reaches(passes)
}

pub proof fn same_fields(bytes: [u8], a: Dialect, b: Dialect, start: Size) {
  require are_alike(bytes, a, b) and may_start_field(bytes, a.separator.byte, start)

  about are_alike(bytes, a, b), read_fields(bytes, a, start)
  claim read_fields(bytes, a, start) == read_fields(bytes, b, start)

  spec passes =
    min(read_fields.given(bytes, a, start).passes(), read_fields.given(bytes, b, start).passes())
  prove every n in 0..=passes {
    if read_fields.given(bytes, a, start).reaches(n)
        and read_fields.given(bytes, b, start).reaches(n) {
      may_start_field(bytes, a.separator.byte, read_fields.given(bytes, a, start).after(n).at)
        and read_fields.given(bytes, a, start).after(n).at
          == read_fields.given(bytes, b, start).after(n).at
        and read_fields.given(bytes, a, start).after(n).fields
          == read_fields.given(bytes, b, start).after(n).fields
    }
  }

  prove read_fields.given(bytes, a, start).reaches(passes)
    and read_fields.given(bytes, b, start).reaches(passes)
  prove read_fields.given(bytes, a, start).passes() == read_fields.given(bytes, b, start).passes()
}
