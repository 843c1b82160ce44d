import ./ranking { rank_readings }

test "double quotes that hold one separator don't lower the single quotes of another" {
  readings = rank_readings("id;note\n'1';a,\"b,c\"\n'2';d\n")
  expect readings.filter(it => it.is_outquoted).map(it => it.dialect.separator) == [:comma, :comma]
  expect readings[0].dialect == Dialect { separator: :semicolon, style: :single }
}

test "single quotes that a value needs keep their score, even if another needs double ones" {
  text = "id,name\n'1',\"Lee, Bo\"\n'2','Roy{each(",", "\n")} Cy'\n'3',Di\n"
  expect rank_readings(text)[0].dialect == Dialect { style: :single }
}

test "double quotes that score 0 tie with the single ones, and are listed first" {
  readings = rank_readings("\"Sales, March\"\n'a','b'\n'c','d'\n")
  commas = readings.filter(it => it.dialect.separator is :comma)
  expect commas.all(it => it.rank == 1) and readings[0].dialect == Dialect {}
}

test "a list's separator doesn't win once the single quotes are lowered" {
  rows = "'001',a|b|c\n".repeat(20)
  expect rank_readings("account,tags\n{rows}'002',\"Lee, Bo\"\n")[0].dialect == Dialect {}
}
