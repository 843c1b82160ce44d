// Proves that dialects which are alike on a file give the vote to the same rows.
part of voting

proof fn same_unbroken(bytes: [u8], a: Dialect, b: Dialect, from: Size) {
  require are_alike(bytes, a, b) and may_start_field(bytes, a.separator.byte, from)
  require next_unbroken(bytes, a, from) returns _ and next_unbroken(bytes, b, from) returns _
  claim next_unbroken(bytes, a, from) == next_unbroken(bytes, b, from)

  spec passes =
    min(next_unbroken.given(bytes, a, from).passes(), next_unbroken.given(bytes, b, from).passes())
  prove every n in 0..=passes {
    if next_unbroken.given(bytes, a, from).reaches(n)
        and next_unbroken.given(bytes, b, from).reaches(n) {
      may_start_field(bytes, a.separator.byte, next_unbroken.given(bytes, a, from).after(n).at)
        and next_unbroken.given(bytes, a, from).after(n).at
          == next_unbroken.given(bytes, b, from).after(n).at
    }
  }

  prove next_unbroken.given(bytes, a, from).reaches(passes)
    and next_unbroken.given(bytes, b, from).reaches(passes)
  prove next_unbroken.given(bytes, a, from).passes() == next_unbroken.given(bytes, b, from).passes()
}

pub proof fn same_voters(bytes: [u8], a: Dialect, b: Dialect) {
  require are_alike(bytes, a, b)
  require find_voters(bytes, a) returns _ and find_voters(bytes, b) returns _
  claim find_voters(bytes, a) == find_voters(bytes, b)

  same_unbroken(bytes, a, b, 0)
  if next_unbroken(bytes, a, 0) is some(first)
      and next_unbroken(bytes, a, first.end) returns _
      and next_unbroken(bytes, b, first.end) returns _ {
    same_unbroken(bytes, a, b, first.end)
  }
}
