import ./scanner { read_fields }

fn describe(text: Str, width: Size) -> List<Text> {
  Layout(text, Dialect {}, width, width).columns.map(column => "{column.name}: {column.kind.name}")
}

test "columns are named by the header, and typed by the sound rows alone" {
  text = "Report\nid,\"Full name\",,paid\n1,Ann,,yes\n2,Bo,,\nx,1,1,1,1\nx,1,1,1,1\nx,1,1\n"
  expect describe(text, 4) == ["id: number", "Full name: text", "Column 3: empty", "paid: flag"]
}

test "a first row with typed values is data" {
  expect describe("Ann,2026-01-02\n", 2) == ["Column 1: text", "Column 2: date"]
}

test "a row is less surprising in its own columns than when it's shifted" {
  layout = Layout("id,name,day\n1,Ann,2026-01-02\n2,Bob,2026-01-03\n", Dialect {}, 3, 3)
  (good, shifted) = ("3,Cyd,2026-01-04", "3, Cyd,Lee")
  expect layout.surprise(good, read_fields(good, Dialect {}, 0)) == 0
  expect layout.surprise(shifted, read_fields(shifted, Dialect {}, 0)) > 0
  expect layout.misfits(shifted, read_fields(shifted, Dialect {}, 0)) == [1, 2]
}
