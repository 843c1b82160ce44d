import ./dialect { Dialect, Style }
import ./stretches { find_stretches, orders_with }

fn suspects_in(text: Str, style: Style = :double, width: Size = 4) -> List<Suspect> {
  sheet = Sheet(text.bytes.list(), Dialect { style })
  layout = Layout(text, sheet.dialect, width)
  diagnose(sheet, layout, find_stretches(sheet, layout)[0]).suspects
}

// Each suspect's cause, the rows with ‸ before the character to blame, and the rows as repaired.
fn explain(rows: Str, style: Style = :double) -> List<Text> {
  text = orders_with(rows)
  start = orders_with("‸").find_bytes("‸") else 0
  after = text.size - start - rows.size
  suspects_in(text, style: style).map(suspect => {
    at = suspect.place.offset - start
    blamed = "{suspect.cause.name}: {rows[..at]}‸{rows[at..]}"
    repaired = suspect.repair?.apply(text) else return blamed
    "{blamed} => {repaired[start..max(start, repaired.size - after)].utf8_lossy()}"
  })
}

test "the separator to blame is the one whose removal puts the types back in line" {
  expect explain("4,Bay, Al,1.00,gift")
    == [`unquoted_separator: 4,Bay‸, Al,1.00,gift => 4,"Bay, Al",1.00,gift`]
  expect explain("4,Al Bay,1,250.00,gift")
    == [`unquoted_separator: 4,Al Bay,1‸,250.00,gift => 4,Al Bay,"1,250.00",gift`]
  expect explain("4,Al Bay,1.00,a, b, c")
    == [`unquoted_separator: 4,Al Bay,1.00,a‸, b, c => 4,Al Bay,1.00,"a, b, c"`]
  expect explain("4,Al Bay,,1.00,gift")
    == ["extra_separator: 4,Al Bay‸,,1.00,gift => 4,Al Bay,1.00,gift"]
  expect explain(",4,Al Bay,1.00,") == ["extra_separator: ‸,4,Al Bay,1.00, => 4,Al Bay,1.00,"]
}

test "a value that belongs nowhere is pointed out, but not thrown away" {
  expect explain(`4,"Al Bay",2026-01-02,1.00,`) == [`extra_value: 4,"Al Bay"‸,2026-01-02,1.00,`]
}

test "a short row is explained, and never repaired by padding" {
  expect explain("4,1.00,gift") == ["missing_value: 4,‸1.00,gift"]
  expect suspects_in(orders_with("4,1.00,gift"))[0].meant == ["4", none, "1.00", "gift"]
  expect explain("4,Al Bay") == ["missing_value: 4,Al Bay‸"]
  expect explain("4;Al Bay;1.00;") == ["other_separator: 4‸;Al Bay;1.00;"]
  expect suspects_in(orders_with("4,Al,1.00,") + "12,Iv")[0].cause == :cut_off
  expect suspects_in("Orders\n" + orders_with("4,Al,1.00,"))[0].cause == :not_a_row
}

test "suspects that fit equally well are all given" {
  suspects = suspects_in("a,b,c\nred,tan,sky\nash,oak,elm\nfig,yam\n", width: 3)
  expect suspects.map(it => it.meant)
    == [[none, "fig", "yam"], ["fig", none, "yam"], ["fig", "yam", none]]
}

test "other symptoms are located too" {
  expect explain("4,Bay,Al,1.00") == ["shifted: 4,Bay,‸Al,1.00"]
  expect explain("id,name,paid,note") == ["repeated_header: ‸id,name,paid,note => "]
  expect explain("\n") == ["blank: ‸\n => "]
}
