// Proves that dialects which are alike on a file find the same header, and the same rows agree.
part of header

pub proof fn same_header(bytes: [u8], a: Dialect, b: Dialect, commonest: Int) {
  require are_alike(bytes, a, b)
  require find_header(bytes, a, commonest) returns _ and find_header(bytes, b, commonest) returns _
  claim find_header(bytes, a, commonest) == find_header(bytes, b, commonest)

  spec passes = min(
    find_header.given(bytes, a, commonest).passes(),
    find_header.given(bytes, b, commonest).passes(),
  )
  prove every n in 0..=passes {
    if find_header.given(bytes, a, commonest).reaches(n)
        and find_header.given(bytes, b, commonest).reaches(n) {
      are_alike_from(bytes, a, b, find_header.given(bytes, a, commonest).after(n).position)
        and find_header.given(bytes, a, commonest).after(n).position
          == find_header.given(bytes, b, commonest).after(n).position
    }
  }
}

pub proof fn same_agreed_count(bytes: [u8], a: Dialect, b: Dialect, header: Header) {
  require are_alike(bytes, a, b) and may_start_field(bytes, a.separator.byte, header.next)
  require header.field_count is not none
  require header.agreed_count(bytes, a) returns _ and header.agreed_count(bytes, b) returns _
  claim header.agreed_count(bytes, a) == header.agreed_count(bytes, b)

  spec passes = min(
    Header.agreed_count.given(header, bytes, a).passes(),
    Header.agreed_count.given(header, bytes, b).passes(),
  )
  prove every n in 0..=passes {
    if Header.agreed_count.given(header, bytes, a).reaches(n)
        and Header.agreed_count.given(header, bytes, b).reaches(n) {
      may_start_field(
        bytes,
        a.separator.byte,
        Header.agreed_count.given(header, bytes, a).after(n).at,
      )
        and Header.agreed_count.given(header, bytes, a).after(n).at
          == Header.agreed_count.given(header, bytes, b).after(n).at
    }
  }

  prove Header.agreed_count.given(header, bytes, a).reaches(passes)
    and Header.agreed_count.given(header, bytes, b).reaches(passes)
  prove Header.agreed_count.given(header, bytes, a).passes()
    == Header.agreed_count.given(header, bytes, b).passes()
}
