import ./scoring { weigh }

fn header_of(text: Str, commonest: Int) -> Text? {
  find_header(text, Dialect {}, commonest)?.text.utf8_lossy()
}

// The right field count, if `top` is followed by twenty rows of four fields.
fn width_below(top: Str) -> Int {
  weigh(top + "1,2,3,4\n".repeat(20), Dialect {}).evidence.width
}

test "the header is the first record with more than half the commonest count" {
  expect header_of("Sales\n\nAcme,March\na,,c\nd,e,f,g\n", 4) == "a,,c"
  expect header_of("\na,b\n1\n2\n", 1) == "a,b"
}

test "there's no header if the first record below any titles has one field or a typed value" {
  expect header_of("name\na,b\n", 1) is none
  expect header_of("a,2026,c\nd,e,f\n", 3) is none
}

test "one agreeing row settles the count, unless it's a repeat or its quotes are broken" {
  expect width_below("a,b,c\n1,2,3\n") == 3
  expect width_below("a,b,c\n1,2\" pipe,3\n") == 3
  expect width_below("a,b,c\na,b,c\n") == 4
  expect width_below("a,b,c\n\u{feff}a,b,c\n") == 4
  expect width_below("a,b,c\n1,\"2\"x,3\n") == 4
  expect width_below("a,b,c\n1,2,3,\"one\nx,y,z\ntwo\"x\n") == 4
}

test "rows that agree with a first row that isn't a header settle nothing" {
  expect width_below("1,2,3\n4,5,6\n") == 4
  expect width_below("a,b\n1,2\n") == 4
}

test "a header doesn't settle the count if its quote runs away past its line" {
  expect width_below("a,b,\"c,d\n1,2,3,\"x\"\n1,2,3\n") == 4
  expect width_below("a,\"b\"x,c\n1,2,3\n") == 3
}
