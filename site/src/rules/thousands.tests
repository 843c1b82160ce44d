// How a long row is diagnosed and fixed if one of its numbers has a comma between its thousands.
import ../testing/studies { all_suspects, fix_group, outline_groups, study_of, with_fixes }
import ./analysis { analyze }
import ./dialect { Dialect }
import ./groups { group_rows }
import ./summary { verdict }

const bank_statement = """
  date,text,debit,credit
  2026-03-01,Rent,900.00,
  2026-03-02,Pay,,800.00
  2026-03-03,Tea,2.00,
  2026-03-04,Car,1,200.00,
  2026-03-05,Pay,,1,800.00

  """

test "an amount beside an empty column is kept whole" {
  expect verdict(study_of(bank_statement)).headline
    == "The rows first go wrong at record 5, line 5, character 17."
  expect outline_groups(bank_statement)
    == ["unquoted_separator in debit: 5", "unquoted_separator in credit: 6"]
  expect fix_group(fix_group(bank_statement, 0), 0)
    == bank_statement.replace("1,200.00", `"1,200.00"`).replace("1,800.00", `"1,800.00"`)
}

test "an amount with no decimals ties with the empty field beside it" {
  expect outline_groups(bank_statement.replace(".00", ""))
    == ["unquoted_separator: 5, 1 tie", "extra_separator: 6, 1 tie"]
}

fn prices_with(row: Str) -> Text {
  "item,qty,price\nPen,12,9.50\nCup,100,4.00\n{row}\nMug,25,2.00\n"
}

test "an amount's first digits aren't joined to the number before it" {
  text = "id,amount\n1001,9.50\n1002,4.00\n1003,12,000.00\n1004,2.00\n"
  expect verdict(study_of(text)).headline
    == "The rows first go wrong at record 4, line 4, character 8."
  expect fix_group(text, 0) == text.replace("12,000.00", `"12,000.00"`)
  expect fix_group(prices_with("Car,1,12,500.00"), 0) == prices_with(`Car,1,"12,500.00"`)
}

test "two numbers that could each be kept whole tie, even if just one has decimals" {
  suspects = study_of(prices_with("Car,1,120,500.00")).finding(0).suspects
  expect suspects.map(it => it.meant) == [["Car", "1,120", "500.00"], ["Car", "1", "120,500.00"]]
}

test "a number isn't kept whole if that empties a column that's always filled" {
  suspects = study_of(prices_with("Car,2,150.00,")).finding(0).suspects
  expect suspects.map(it => (it.cause, it.place.character)) == [(:extra_separator, 13)]
}

// What a column has in two sound rows, and then in a row that's to be damaged.
table Usual | first: Str | second: Str | third: Str {
  id        | "1001"     | "1002"      | "1003"
  name      | "Rent"     | "Pay"       | "Car"
  count     | "12"       | "100"       | "1"
  hundreds  | "120"      | "450"       | "300"
  price     | "9.50"     | "4.00"      | "250.00"
  debit     | "900.00"   | ""          | ""
  credit    | ""         | "800.00"    | ""
  unused    | ""         | ""          | ""
}

table Large | text: Str {
  whole     | "1,200"
  cents     | "12,000.00"
  owed      | "-$999,050.5"
  millions  | "1,200,300.00"
}

type Usuals = List<Usual> where 1 <= it.size <= 5
type Copies = Int where 1 <= it <= 6

// Its last row has a large amount in one column, which was written without quotes.
data Ledger { usuals: Usuals, copies: Copies, amount: Large, at: u8 }

test "a group's fix keeps any large amount whole, and is made if the amount is plain" (
  file: Ledger,
) {
  at = Int(file.at) % file.usuals.size
  var usuals = copy file.usuals
  if usuals[at] is :name { usuals[at] = :debit }

  var meant = usuals.map(it => "{it.third}")
  meant[at] = file.amount.text
  top = "name,".repeat(usuals.size)
    + "end\n"
    + "{usuals.map(it => "{it.first}").join(",")},x\n{usuals.map(it => "{it.second}").join(",")},y\n".repeat(
      file.copies
    )
  text = "{top}{meant.join(",")},z\n"
  study = analyze(text, Dialect {}).study
  suspects = all_suspects(study.sheet, study.layout, study.stretches[0])
  expect suspects.any(it => it.meant == (meant + ["z"]).map(value => some(value)))

  [group] = group_rows(study) else panic("not one")
  meant[at] = "\"{file.amount.text}\""
  expect group.ready.is_empty() or with_fixes(text, group.fixes) == "{top}{meant.join(",")},z\n"

  // Only a neighbor of up to three digits could make a second number.
  is_plain = usuals[at] is :price | :debit | :credit
    and file.amount is not :whole
    and usuals.all(it => it is not :count | :hundreds)
  if is_plain { expect group.ready.size == 1 }
}

test "an amount is kept whole even if its row's other values are all more usual one column along" {
  later = List.filled_by(29, i => "{i + 2}").join(",")
  top = "name,".repeat(30) + "end\n" + "9.50,1,{later}\n".repeat(4)
  expect fix_group("{top}1,200.00,{later},31\n", 0) == "{top}\"1,200.00\",{later},31\n"
}
