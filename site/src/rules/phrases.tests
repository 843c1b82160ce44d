// How a long row is diagnosed if a space follows its extra separator, as in "Portland, OR".
import ../testing/studies { outline_findings, study_of, with_fix }
import ./analysis { analyze }
import ./dialect { Separator }
import ./guesses { Cause }

test "a value is kept whole, even if its first half is a usual one" {
  top = "id,city,amount\n1,Portland,4.00\n2,Salem,5.50\n3,Portland,6.25\n4,Salem,7.00\n"
  text = "{top}5,Portland, OR,8.75\n6,Salem,9.00\n"
  expect outline_findings(text) == ["3 columns", "unquoted_separator 6-6 6:11"]

  [suspect] = study_of(text).finding(0).suspects else panic("not one")
  expect suspect.meant == ["5", "Portland, OR", "8.75"]
  fixed = "{top}5,\"Portland, OR\",8.75\n6,Salem,9.00\n"
  expect with_fix(text, suspect)?.utf8_lossy() == fixed
  expect outline_findings(fixed) == ["3 columns"]
}

table Suffix | text: Str {
  state      | " OR"
  zip_code   | " 97201"
  city       | " Salem"
  long       | " the one that's in Oregon and not in Maine"
}

type Notes = never_filled | seldom_filled | always_filled
type Suffixes = List<Suffix> where 1 <= it.size <= 3
type Copies = Int where 1 <= it <= 12

data Deliveries {
  separator: Separator,
  copies: Copies,
  notes: Notes,
  quotes_cities: Bool,
  city_at: u8,
}

fn Deliveries.row(self, city: Str, take others: List<Text>) -> List<Text> {
  others.insert(Int(@city_at) % 3, city)
  others
}

// The same two cities come again and again, above a `last` row.
fn Deliveries.text(self, last: List<Text>) -> Text {
  var rows: List<List<Text>> = [@row("city", ["id", "paid", "note"])]
  for id in 0..@copies * 2 {
    city = if id % 2 == 0 { "Portland" } else { "Salem" }
    has_note = @notes is :always_filled or (@notes is :seldom_filled and id == 0)
    note = if has_note { "gift" } else { "" }
    rows.push(@row(if @quotes_cities { "\"{city}\"" } else { "{city}" }, ["{id}", "4.50", note]))
  }

  rows.push(last)
  rows.map(row => row.join("{Char(@separator.byte)}") + "\n").join("")
}

test "any value with a separator and a space in it is what's likely meant, and can be quoted" (
  file: Deliveries,
  suffixes: Suffixes,
  has_note: Bool,
) {
  city = "Portland" + suffixes.map(it => "{Char(file.separator.byte)}{it.text}").join("")
  row = file.row(city, ["7", "8.75", if has_note { "gift" } else { "" }])
  text = file.text(row)
  suspects = study_of(text).finding(0).suspects
  expect suspects.map(it => it.cause) == [:unquoted_separator]
  expect suspects[0].meant == row.map(it => some(it))

  fixed = with_fix(text, suspects[0]) else panic("there's no fix")
  expect analyze(fixed, none).study.stretches.is_empty()
}

test "the second half of a phrase isn't joined to the next value" {
  text = "id;city;note\n" + "1;Portland;\n2;Salem;\n".repeat(2) + "7;Portland; Salem; 97201;gift\n"
  expect study_of(text).finding(0).suspects.map(it => it.meant[1]) == ["Portland; Salem; 97201"]
}

fn cause_below_cities(row: Str, separator: Str = ",") -> Cause {
  rows = "id,city,paid\n" + "1,Portland,4.00\n2,Salem,5.50\n".repeat(2)
  study_of("{rows.replace(",", separator)}{row}\n").finding(0).suspects[0].cause
}

test "a piece can still be dropped if it has no space, or spaces are usual, or a type won't fit" {
  expect cause_below_cities("1,Portland,OR,4.00") == :extra_value
  expect cause_below_cities("1, Portland, OR, 4.00", separator: ", ") == :extra_value
  expect cause_below_cities("1,Portland,4.00, OR") == :extra_value
  expect cause_below_cities("1,Portland, OR,soon") == :extra_value
}
