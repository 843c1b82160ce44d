import ../testing/generators { Piece, spell }
import ../testing/samples { orders_with }
import ../testing/studies { all_suspects, with_fix }
import ./dialect { Dialect, Style }
import ./scanner { read_fields, read_records }
import ./scoring { weigh }
import ./stretches { find_stretches }
import ./values { value_of }

fn suspects_in(text: Str, style: Style = :double, width: Size = 4) -> List<Suspect> {
  sheet = Sheet(text.bytes.list(), Dialect { style })
  layout = Layout(text, sheet.dialect, width, width)
  all_suspects(sheet, layout, find_stretches(sheet, layout)[0])
}

// Each suspect's cause, the rows with ‸ before the character to blame, and the rows as repaired.
fn explain(rows: Str, style: Style = :double) -> List<Text> {
  text = orders_with(rows)
  start = orders_with("‸").find_bytes("‸") else 0
  after = text.size - start - rows.size
  suspects_in(text, style: style).map(suspect => {
    at = suspect.place.offset - start
    blamed = "{suspect.cause.name}: {rows[..at]}‸{rows[at..]}"
    repaired = with_fix(text, suspect) else return blamed
    "{blamed} => {repaired[start..max(start, repaired.size - after)].utf8_lossy()}"
  })
}

test "the separator to blame is the one whose removal puts the types back in line" {
  expect explain("4,Bay, Al,1.00,gift")
    == [`unquoted_separator: 4,Bay‸, Al,1.00,gift => 4,"Bay, Al",1.00,gift`]
  expect explain("4,Al Bay,1,250.00,gift")
    == [`unquoted_separator: 4,Al Bay,1‸,250.00,gift => 4,Al Bay,"1,250.00",gift`]
  expect explain("4,Al Bay,1.00,a, b, c")
    == [`unquoted_separator: 4,Al Bay,1.00,a‸, b, c => 4,Al Bay,1.00,"a, b, c"`]
  expect explain("4,Al Bay,,1.00,gift")
    == ["extra_separator: 4,Al Bay‸,,1.00,gift => 4,Al Bay,1.00,gift"]
  expect explain(",4,Al Bay,1.00,") == ["extra_separator: ‸,4,Al Bay,1.00, => 4,Al Bay,1.00,"]
}

test "a value that belongs nowhere is pointed out, but not thrown away" {
  expect explain(`4,"Al Bay",2026-01-02,1.00,`) == [`extra_value: 4,"Al Bay"‸,2026-01-02,1.00,`]
}

test "a short row is explained, and never repaired by padding" {
  expect explain("4,1.00,gift") == ["missing_value: 4,‸1.00,gift"]
  expect suspects_in(orders_with("4,1.00,gift"))[0].meant == ["4", none, "1.00", "gift"]
  expect explain("4,Al Bay") == ["missing_value: 4,Al Bay‸"]
  expect explain("4;Al Bay;1.00;") == ["other_separator: 4‸;Al Bay;1.00;"]
  expect suspects_in(orders_with("4,Al,1.00,") + "12,Iv")[0].cause == :cut_off
  expect suspects_in("Orders\n" + orders_with("4,Al,1.00,"))[0].cause == :not_a_row
}

test "a short last row is blamed on its own line, even if its line break is escaped" {
  suspects = suspects_in(orders_with("4,Al,1.00,") + "12,C:\\\r\n", style: :double_backslash)
  expect suspects.map(it => (it.cause, it.place.line, it.place.character)) == [(:cut_off, 11, 7)]
}

test "suspects that fit equally well are all given" {
  suspects = suspects_in("a,b,c\nred,tan,sky\nash,oak,elm\nfig,yam\n", width: 3)
  expect suspects.map(it => it.meant)
    == [[none, "fig", "yam"], ["fig", none, "yam"], ["fig", "yam", none]]
}

test "a shifted row, a repeated header and a blank line are each located" {
  expect explain("4,Bay,Al,1.00") == ["shifted: 4,Bay,‸Al,1.00"]
  expect explain("id,name,paid,note") == ["repeated_header: ‸id,name,paid,note => "]
  expect explain("\n") == ["blank: ‸\n => "]
}

test "a runaway field is blamed on its opening quote" {
  expect explain(`4,"Al Bay,1.00,`) == [`stray_quote: 4,‸"Al Bay,1.00, => 4,Al Bay,1.00,`]
  expect explain(`4,"Bay, Al,1.00,`) == [`unclosed_quote: 4,‸"Bay, Al,1.00, => 4,"Bay, Al",1.00,`]
  expect explain("4,\"Al,1.00,\n5,Bay\",2.00,")
    == ["stray_quote: 4,‸\"Al,1.00,\n5,Bay\",2.00, => 4,Al,1.00,\n5,Bay\",2.00,"]
}

test "a quote that runs on for thousands of lines is still mended" {
  [suspect] = suspects_in(orders_with("4,\"Al Bay,1.00," + "\n5,Bo Day,2.00,".repeat(3000)))
    else panic("not one")
  expect suspect.cause == :stray_quote and suspect.meant == ["4", "Al Bay", "1.00", ""]
}

test "a stray quote is mended even if a second one closes it, thousands of lines later" {
  rows = "4,\"Al Bay,1.00," + "\n5,Bo Day,2.00,".repeat(3000) + "\n6,Cy\",3.00,"
  [suspect] = suspects_in(orders_with(rows)) else panic("not one")
  expect suspect.cause == :stray_quote and suspect.meant == ["4", "Al Bay", "1.00", ""]
}

test "a quote inside a quoted field is escaped in the file's own style" {
  expect explain(`4,Al,1.00,"12" pipe"`)
    == [`unescaped_quote: 4,Al,1.00,"12‸" pipe" => 4,Al,1.00,"12"" pipe"`]
  expect explain(`4,Al,1.00,"a "b" c"`, style: :double_backslash)
    == [`unescaped_quote: 4,Al,1.00,"a ‸"b" c" => 4,Al,1.00,"a \"b\" c"`]
  expect explain(`4,Al,1.00,"a \"b\" c"`)
    == [`unescaped_quote: 4,Al,1.00,"a \‸"b\" c" => 4,Al,1.00,"a \""b\"" c"`]
  expect explain(`4,Al,1.00,"C:\in\"`, style: :double_backslash)
    == [`stray_backslash: 4,Al,1.00,"C:\in‸\" => 4,Al,1.00,"C:\in\\"`]
}

test "escaping a value's quotes keeps two that are side by side, and a backslash before one" {
  expect explain(`4,Al,1.00,"a \"\" b"`)
    == [`unescaped_quote: 4,Al,1.00,"a \‸"\" b" => 4,Al,1.00,"a \""\"" b"`]
  expect explain(`4,Al,1.00,"\"\" 2" x"`, style: :double_backslash)
    == [`unescaped_quote: 4,Al,1.00,"\"\" 2‸" x" => 4,Al,1.00,"\"\" 2\" x"`]
  expect explain(`4,Al,1.00,"\"" 2" x"`)
    == [`unescaped_quote: 4,Al,1.00,"\"" 2‸" x" => 4,Al,1.00,"\"" 2"" x"`]
}

test "escaping a value's quotes keeps a path's last backslash" {
  expect explain(`4,Al,1.00,"cd "C:\in\" now"`)
    == [`unescaped_quote: 4,Al,1.00,"cd ‸"C:\in\" now" => 4,Al,1.00,"cd ""C:\in\"" now"`]
}

test "escaping a value's quotes keeps both quotes of an empty JSON string" {
  suspects =
    suspects_in(orders_with(`4,Al,1.00,"{"to":""}"`), style: each(Style.double, :double_backslash))
  expect suspects.map(it => it.meant[3]) == [`{"to":""}`]
}

test "an unescaped quote is found in a value that has a dozen separators" {
  list = "a, ".repeat(12)
  expect explain("4,Al,1.00,\"{list}12\" pipe\"")
    == ["unescaped_quote: 4,Al,1.00,\"{list}12‸\" pipe\" => 4,Al,1.00,\"{list}12\"\" pipe\""]
}

test "a reading that can't quote a value's separator leaves it in, and has no fix" {
  style = each(Style.unquoted, :unquoted_backslash)
  [suspect] = suspects_in(orders_with("4,Al Bay,1,250.00,gift"), style: style) else panic("not one")
  expect suspect.cause == :unquoted_separator and suspect.repair is none
  expect suspect.meant == ["4", "Al Bay", "1,250.00", "gift"]
}

test "a quote in an unquoted field is text, or has lost its partner" {
  expect explain(`4,Al,1.00,pipe 12"`)
    == [`loose_quote: 4,Al,1.00,pipe 12‸" => 4,Al,1.00,"pipe 12"""`]
  expect explain(`4,"Big" Al,1.00,`) == [`loose_quote: 4,‸"Big" Al,1.00, => 4,"""Big"" Al",1.00,`]
  expect explain(`4,Bay, Al",1.00,`) == [`unopened_quote: 4,Bay, Al‸",1.00, => 4,"Bay, Al",1.00,`]
  expect explain(`4, "Bay, Al",1.00,`)
    == [`space_before_quote: 4,‸ "Bay, Al",1.00, => 4,"Bay, Al",1.00,`]
}

test "a split row is blamed on its line break" {
  expect explain("4,Al\r\nBay,1.00,")
    == ["unquoted_break: 4,Al‸\r\nBay,1.00, => 4,\"Al\r\nBay\",1.00,"]
  expect explain("4,Al Bay\n,1.00,") == ["stray_break: 4,Al Bay‸\n,1.00, => 4,Al Bay,1.00,"]
}

test "a split row isn't given an opening quote that its reading would take for text" {
  rows = "4,Al Bay,1.00,pipe\nof 12\""
  expect explain(rows, style: :single)
    == ["unquoted_break: 4,Al Bay,1.00,pipe‸\nof 12\" => 4,Al Bay,1.00,'pipe\nof 12\"'"]
  expect explain(rows, style: :unquoted)
    == ["stray_break: 4,Al Bay,1.00,pipe‸\nof 12\" => 4,Al Bay,1.00,pipe of 12\""]
}

test "joining a row's lines keeps those in the middle" {
  expect explain("4,Al\nBay\n,1.00,") == ["stray_break: 4,Al‸\nBay\n,1.00, => 4,Al Bay,1.00,"]
  expect explain("4,Al\n'a,b'\n,1.00,", style: :single)
    == ["unquoted_break: 4,Al‸\n'a,b'\n,1.00, => 4,'Al\n''a,b''\n',1.00,"]
  expect explain("4,Al\r\nvan\r\nBay,1.00,", style: :unquoted)
    == ["stray_break: 4,Al‸\r\nvan\r\nBay,1.00, => 4,Al van Bay,1.00,"]
}

test "a row that's split in two of its values gets no fix" {
  expect explain("4,Al\nBay,1.\n00,gift", style: each(Style.double, Style.unquoted))
    == ["unquoted_break: 4,Al‸\nBay,1.\n00,gift"]
}

test "joining a value's pieces keeps its quotes and what's escaped" {
  expect explain(`4,Al,1.00,a ""b, c`, style: :double_backslash)
    == [`unquoted_separator: 4,Al,1.00,a ""b‸, c => 4,Al,1.00,"a \"\"b, c"`]
  expect explain(`4,Bay\, A, Al,1.00,`, style: :unquoted_backslash)
    == [`unquoted_separator: 4,Bay\, A‸, Al,1.00,`]
}

test "removing an empty field keeps an escaped CR before it" {
  text = "a\n\\\r,\nc\n"
  suspect = suspects_in(text, style: :double_backslash, width: 1)[0]
  expect with_fix(text, suspect)?.utf8_lossy() == "a\n\\\r\r\nc\n"
}

// Every value that an importer would store, end to end.
fn stored_text(bytes: [u8], dialect: Dialect) -> Text {
  fields = read_records(bytes, dialect).flat_map(it => read_fields(bytes, dialect, it.start))
  fields.map(it => value_of(bytes[it.start..it.end], dialect)).join("")
}

// What has to be left of a file's values after a fix. One that mends the quoting decides which
// marks are text, so it only has to keep the letters and digits.
fn text_to_keep(stored: [u8], symptom: Symptom, cause: Cause) -> List<u8> {
  mends_quoting =
    symptom is :broken_quote | :swallowed_rows or cause is :unopened_quote | :space_before_quote
  stored.filter(byte => not mends_quoting or byte is 'a'..='z' | 'A'..='Z' | '0'..='9')
}

fn has_in_order(text: [u8], wanted: [u8]) -> Bool {
  var found = 0
  for byte in text {
    if wanted.get(found) == byte { found += 1 }
  }

  found == wanted.size
}

fn check_every_finding(bytes: [u8], dialect: Dialect) {
  sheet = Sheet(bytes.list(), dialect)
  weighing = weigh(bytes, dialect)
  layout = Layout(bytes, dialect, weighing.evidence.width, weighing.commonest.width)
  separator = dialect.separator.byte
  for stretch in find_stretches(sheet, layout) {
    for suspect in all_suspects(sheet, layout, stretch) {
      expect stretch.has(suspect.place.record - 1)
      repaired = with_fix(bytes, suspect) else continue
      expect stretch.symptom != :too_few and repaired != bytes
      expect repaired.count(byte => byte == separator) <= bytes.count(byte => byte == separator)
      if suspect.cause is :repeated_header { continue }
      kept = text_to_keep(stored_text(bytes, dialect), stretch.symptom, suspect.cause)
      expect has_in_order(stored_text(repaired, dialect), kept)
    }
  }
}

test "any damage is blamed within its stretch, and no repair adds a separator or loses text" (
  damage: List<(u8, Piece?)>,
  style: Style,
) {
  var bytes = orders_with("4,\"Al \"\"B\"\"\",1.00,\"one\r\ntwo\"").into_bytes()
  for (position, piece) in damage.first_items(30) {
    start = Int(position) % bytes.size
    bytes = match piece {
      some(added) => Repair { start, end: start, text: added.text.bytes }.apply(bytes)
      none => Repair { start, end: start + 1 }.apply(bytes)
    }
  }

  check_every_finding(bytes, Dialect { style })
}

test "in a file that's nothing but damage, blame stays in its stretch and every repair is safe" (
  pieces: List<Piece>,
  dialect: Dialect,
) {
  check_every_finding(spell(pieces), dialect)
}

test "for any value that's written without quotes, blame stays in its stretch and every repair is safe" (
  pieces: List<Piece>,
  style: Style,
) {
  name = spell(pieces.first_items(8))
  check_every_finding(orders_with("4,Al{name},1.00,"), Dialect { style })
}

test "a note whose quotes weren't escaped is what's meant, and what's stored after the fix" (
  pieces: List<Piece>,
  style: Style,
) {
  quote = "{Char(style.quote else return)}"
  marks = pieces.filter(it => it is not :line_feed | :carriage_return | :comma).first_items(8)
  note = "say {quote}a{marks.map(it => "{it.text}").join("")}z"
  written = note.replace(`\`, if style.has_backslash { `\\` } else { `\` })
  text = orders_with("4,Al Bay,1.00,{quote}{written}{quote}")
  for suspect in suspects_in(text, style: style) {
    fixed = with_fix(text, suspect) else panic("there's no fix")

    // A single quote may be taken for a stray one, which leaves the last as an apostrophe.
    kept = if quote == "'" and suspect.cause is :stray_quote { "{note}'" } else { note }
    expect suspect.meant[3] == kept
    expect stored_text(fixed, Dialect { style }).contains("1.00{kept}7")
  }
}

type Items = Int where 0 <= it <= 90

test "a note's first unescaped quote is blamed, however many separators are on either side" (
  earlier: Items,
  later: Items,
  quotes_later_items: Bool,
) {
  start = "a, ".repeat(earlier) + "12"
  note = "{start}\" pipe" + (if quotes_later_items { `,"b"` } else { ", b" }).repeat(later)
  suspect = suspects_in(orders_with("4,Al,1.00,\"{note}\""))[0]
  expect suspect.place.character == start.size + 12 and suspect.meant[3] == note
}

test "a note whose separators weren't quoted is what's meant in every style" (
  pieces: List<Piece>,
  style: Style,
) {
  marks = pieces.filter(it => it is :letter | :comma | :apostrophe).first_items(8)
  note = "ring, " + marks.map(it => "{it.text} a").join("")
  expect suspects_in(orders_with("4,Al Bay,1.00,{note}"), style: style)[0].meant[3] == note
}

test "a stray quote is blamed however it ends, and on either side of the limit on guessing" {
  ending = each("6,Cy,3.00,", `6,Cy",3.00,`, `6,"Cy",3.00,`, `6,Cy",3.00,"x"`, `6,Cy,3.00,12"`)
  row = "5,Bo Day,2.00,\n"
  between = row.repeat(most_bytes_tried / row.size + each(-20, -1, 20))
  suspects = suspects_in(orders_with("4,\"Al Bay,1.00,\n{between}{ending}"))
  expect suspects.map(it => (it.cause, it.place.line, it.place.character)) == [(:stray_quote, 5, 3)]
}
