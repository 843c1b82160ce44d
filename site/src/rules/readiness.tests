import ../testing/samples { orders_with }
import ../testing/studies { with_fix }
import ./analysis { analyze }
import ./dialect { Dialect, Style }

// Each row's cause, column and fate.
fn fates_in(text: Str, style: Style = :double) -> List<Text> {
  study = analyze(text, Dialect { style }).study
  firsts = List<Size>.filled_by(study.sheet.records.size, index => index)
  firsts.filter(index => study.row_at(index)?.first == index).map(first => {
    it = judge(study, first)
    column = it.mistake.column.map(index => " in {study.layout.columns[index].name}") else ""
    fate = if it.fate is :held(hold) { hold.name } else { "ready" }
    "{it.mistake.cause.name}{column}: {fate}"
  })
}

fn fate_among_orders(rows: Str) -> Text { fates_in(orders_with(rows)).join("; ") }

test fate_among_orders {
  "4,Bay, Al,1.00,gift"                => "unquoted_separator in name: ready"
  "4,Al Bay,1,250.00,gift"             => "unquoted_separator in paid: ready"
  "4,Al Bay,,1.00,gift"                => "extra_separator: ready"
  "4,Al,1.00,12\" pipe"                => "loose_quote in note: ready"
  "4,Bay, Al\",1.00,"                  => "unopened_quote in name: ready"
  "4, \"Bay, Al\",1.00,"               => "space_before_quote in name: ready"
  "4,\"Al\nBay 12\" x\",1.00,"         => "unescaped_quote in name: ready"
  "4,Al,1.00,\"12\" pipe\nand valve\"" => "unescaped_quote in note: ready"
  "4,Al\r\nBay,1.00,"                  => "unquoted_break in name: ready"
  "4,\nAl Bay,1.00,"                   => "stray_break in name: ready"
  "id,name,paid,note"                  => "repeated_header: ready"
  "\n"                                 => "blank: ready; blank: ready"
  "4,\"Al Bay,1.00,"                   => "stray_quote in name: swallows_lines"
  "4,\"Bay, Al,1.00,"                  => "unclosed_quote in name: swallows_lines"
  "4,\"Al,1.00,\n5,Bay\",2.00,"        => "stray_quote in name: swallows_lines"
  "4,Al Bay"                           => "missing_value: no_fix"
  "4,Bay,Al,1.00"                      => "shifted: no_fix"
  "4,\"Al \"B\" Bay\",soon,"           => "unescaped_quote in name: second_mistake"
  "4,Al \"B\" Bay,1.00,12\" pipe"      => "loose_quote in name: still_damaged"
}

test "a tie has no column, and a short row is held for having no fix even if its suspects tie" {
  rows = "a,b,c\nred,tan,sky\nash,oak,elm\n"
  expect fates_in("{rows}fig,yam,pea,nut\nfig,yam\n")
    == ["extra_value: tie", "missing_value: no_fix"]
}

test "a reading that can't quote a value gives it no column" {
  expect fates_in("id,paid\n1,9.50\n2,1,250.00\n3,4.00\n", style: :unquoted)
    == ["unquoted_separator: no_fix"]
}

test "a stray quote on the last line swallows nothing" {
  expect fates_in(orders_with("4,Al,1.00,") + "12,\"Ivy,2.00,\n") == ["stray_quote in name: ready"]
}

test "a header that may be a duplicate row is held back" {
  expect fates_in("Ann,Leeds\nBo,York\nAnn,Leeds\n") == ["repeated_header: duplicate"]
}

test "a fix is held back if it would join a lone CR to the LF of another record" {
  expect fates_in("name,qty\nBo,1\rname,qty\nname,qty\n\nCy,2\nDi,3\n")
    == ["repeated_header: ready", "repeated_header: joins_breaks", "blank: ready"]
  expect fates_in("name,qty\nBo,1\nname,qty\r\n\nCy,2\n")
    == ["repeated_header: ready", "blank: ready"]
  expect fates_in("name,qty\nBo,1\r\r\n\nCy,2\n") == ["blank: ready", "blank: ready"]
  expect fates_in("qty\n1\r,\n2\n") == ["extra_separator: joins_breaks"]
}

test "a header's fix is held back if it would join line breaks once a misread one above it is gone" {
  header = "\"last, first\",qty"
  expect fates_in("{header}\nBo,1\r\u{feff}{header}\n{header}\n\nCy,2\nDi,3\n")
    == ["repeated_header: ready", "repeated_header: joins_breaks", "blank: ready"]
}

test "a repeated header whose last quote runs away loses just its own line, and not in a group" {
  file = "\"name,\",qty\nBo,1\nCy,2\n"
  text = "{file}\u{feff}{file}"
  expect fates_in(text) == ["repeated_header: swallows_lines"]
  suspect = analyze(text, Dialect {}).study.finding(0).suspects[0]
  expect with_fix(text, suspect)?.utf8_lossy() == "{file}Bo,1\nCy,2\n"
}
