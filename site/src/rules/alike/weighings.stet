// Proves that dialects which are alike on a file weigh the same.
part of scoring

spec fn separate_alike(bytes: [u8], a: Dialect, b: Dialect) -> Bool {
  every byte in bytes { (byte == a.separator.byte) == (byte == b.separator.byte) }
}

proof fn same_need(bytes: [u8], a: Dialect, b: Dialect, fields: [Field]) {
  require separate_alike(bytes, a, b)
  require quotes_a_delimiter(bytes, a, fields) returns _
    and quotes_a_delimiter(bytes, b, fields) returns _

  about separate_alike(bytes, a, b), quotes_a_delimiter(bytes, a, fields)
  claim quotes_a_delimiter(bytes, a, fields) == quotes_a_delimiter(bytes, b, fields)
}

proof fn same_tallies(bytes: [u8], a: Dialect, b: Dialect) {
  require are_alike(bytes, a, b)
  require tally_rows(bytes, a) returns _ and tally_rows(bytes, b) returns _
  claim identical(tally_rows(bytes, a), tally_rows(bytes, b))

  prove separate_alike(bytes, a, b)

  spec passes = min(tally_rows.given(bytes, a).passes(), tally_rows.given(bytes, b).passes())
  prove every n in 0..=passes {
    if tally_rows.given(bytes, a).reaches(n) and tally_rows.given(bytes, b).reaches(n) {
      are_alike_from(bytes, a, b, tally_rows.given(bytes, a).after(n).position)
        and tally_rows.given(bytes, a).after(n).position
          == tally_rows.given(bytes, b).after(n).position
        and tally_rows.given(bytes, a).after(n).rows == tally_rows.given(bytes, b).after(n).rows
        and tally_rows.given(bytes, a).after(n).needs_quotes
          == tally_rows.given(bytes, b).after(n).needs_quotes
        and identical(
          tally_rows.given(bytes, a).after(n).tallies,
          tally_rows.given(bytes, b).after(n).tallies,
        )
    }
  }

  prove tally_rows.given(bytes, a).reaches(passes) and tally_rows.given(bytes, b).reaches(passes)
  prove tally_rows.given(bytes, a).passes() == tally_rows.given(bytes, b).passes()
}

pub proof fn same_weighing(bytes: [u8], a: Dialect, b: Dialect) {
  require are_alike(bytes, a, b)
  require weigh(bytes, a) returns _ and weigh(bytes, b) returns _
  claim weigh(bytes, a) == weigh(bytes, b)

  same_tallies(bytes, a, b)
  same_voters(bytes, a, b)
  same_header(bytes, a, b, weigh(bytes, a).commonest.width)
  if weigh(bytes, a).header is some(header) and header.field_count is not none {
    same_agreed_count(bytes, a, b, header)
  }
}
