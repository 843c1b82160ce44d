expect kind_of(each("7", "-3.50", "12,5", "1,234,567.89", "$40", "15%", "1e-9", ".5", " 8 "))
  == :number

expect kind_of(each("2026-03-09", "9/3/26", "09.03.2026", "2026-03-09T14:05:00Z")) == :date
expect kind_of(each("9:05", "14:05:59", "2:30 PM")) == :time
expect kind_of(each("", "  ", "N/A", "NULL", "-")) == :empty
expect kind_of(each("TRUE", "no")) == :flag
expect kind_of("ada@example.com") == :email

expect kind_of(each("1,2,3", "12 kg", "2026-03", "5;2", "+", "3.", "1e", "@home", "9:5", "a@b.c;d"))
  == :text

test "any bytes have a kind" (cell: List<u8>) { _ = kind_of(cell) }

expect is_jumbled(each("5;2", "a|b", "'kept'", "x\ty", "end,"))
expect not is_jumbled(each("Smith, Ann", "O'Brien", "'", ""))

expect value_of(`"say ""hi"", then go"`, Dialect {}) == `say "hi", then go`
expect value_of(`"say \"hi\" \\"`, Dialect { style: :double_backslash }) == `say "hi" \`
expect value_of(`"kept"`, Dialect { style: :unquoted }) == `"kept"`
expect value_of(`12" pipe`, Dialect {}) == `12" pipe`

expect value_of("a\\\r\nb", Dialect { style: :double_backslash }) == "a\r\nb"

expect has_thousands(each("1,200", "12,000.00", "-$999,050.5", " 1,200,300 "))

expect not has_thousands(
  each("", "200.00", "1,12", "1003,120", "0,200", "1,2000", "1.5,200", "1,200.00,300", "1,200 kg")
)
