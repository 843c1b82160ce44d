// Proves that dialects which are alike on a file survey the same rows.
part of survey

proof fn same_overrun(bytes: [u8], a: Dialect, b: Dialect, start: Size) {
  require are_alike(bytes, a, b) and may_start_field(bytes, a.separator.byte, start)
  claim overrunning_quote(bytes, a, start) == overrunning_quote(bytes, b, start)

  prove every n in 0..=bytes.size - start {
    overrunning_quote.given(bytes, a, start).reaches(n)
        == overrunning_quote.given(bytes, b, start).reaches(n)
      and if overrunning_quote.given(bytes, a, start).reaches(n) {
        state = overrunning_quote.given(bytes, a, start).after(n).state
        state == overrunning_quote.given(bytes, b, start).after(n).state
          and overrunning_quote.given(bytes, a, start).after(n).open
            == overrunning_quote.given(bytes, b, start).after(n).open
          and overrunning_quote.given(bytes, a, start).after(n).is_broken
            == overrunning_quote.given(bytes, b, start).after(n).is_broken
          and may_be_in(bytes, a, state, start + n)
      }
  }

  spec passes = overrunning_quote.given(bytes, a, start).passes()
  prove passes == overrunning_quote.given(bytes, b, start).passes()
  prove overrunning_quote.given(bytes, a, start).reaches(passes)
}

pub spec fn are_alike_from(bytes: [u8], a: Dialect, b: Dialect, position: Position) -> Bool {
  are_alike(bytes, a, b) and may_start_field(bytes, a.separator.byte, position.at)
}

pub proof fn same_row(bytes: [u8], a: Dialect, b: Dialect, from: Position) {
  require are_alike_from(bytes, a, b, from) and from.at < bytes.size
  require read_row(bytes, a, from) returns _ and read_row(bytes, b, from) returns _

  about are_alike_from(bytes, a, b, from), read_row(bytes, a, from)
  claim read_row(bytes, a, from) == read_row(bytes, b, from)

  same_overrun(bytes, a, b, from.at)
}
