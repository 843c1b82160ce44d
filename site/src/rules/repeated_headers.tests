// How a header is found and removed where it comes again, as it does when files are joined.
import ../testing/generators { Ending }
import ../testing/samples { orders_with }
import ../testing/studies { with_fixes }
import ./analysis { analyze }
import ./columns { Layout }
import ./dialect { Dialect }
import ./encoding { Encoding, pack, unpack }
import ./groups { group_rows }
import ./sheet { Sheet }
import ./stretches { find_stretches }

table Name  | text: Str {
  bare      | "id"
  quoted    | `"id"`
  inches    | `size 12"`
  listed    | `"last, first"`
  escaped   | `"a,""b"""`
  two_lines | "\"account\nnumber\""
}

type Names = List<Name> where 1 <= it.size <= 3
type Copies = Int where 1 <= it <= 6

test "joined files have a repeated header for each but the first, and its fix leaves their rows" (
  names: Names,
  copies: Copies,
  encoding: Encoding,
  ending: Ending,
) {
  header = names.map(name => "{name.text},").join("") + "note{ending.text}"
  rows = ("7,".repeat(names.size) + "gift{ending.text}").repeat(9)
  (found, bytes) = unpack(List.filled(copies + 1, pack(encoding, header + rows)).flat_map(it => it))
  study = analyze(bytes, none).study

  // A loose quote in the first header is a finding too, and in the others if they have no mark.
  if encoding is :plain and names.has(:inches) { return }

  groups = group_rows(study).filter(it => it.mistake.cause is :repeated_header)
  expect groups.map(it => it.ready.size) == [copies]
  expect study.stretches.count(it => it.first > 0) == copies
  expect pack(found, with_fixes(bytes, groups[0].fixes))
    == pack(encoding, header + rows.repeat(copies + 1))
}

test "a line that only begins like the header isn't a repeat, with a byte order mark or without" {
  text = orders_with(each("", "\u{feff}") + "id,name,paid,notes")
  found = find_stretches(Sheet(text.bytes, Dialect {}), Layout(text, Dialect {}, 4, 4))
  expect found.map(it => it.symptom) == [:shifted]
}

// The symptom of the record that repeats `header` after `lead`, and whether that's severe.
fn symptom_of_repeat(lead: Str, header: Str) -> (Text, Bool) {
  rows = "1,Ann\n".repeat(9)
  study = analyze("{header}\n{rows}{lead}{header}\n{rows}", Dialect {}).study
  row = study.row_at(10) else panic("the repeat is in no finding")
  (row.symptom.name, row.is_severe())
}

// A repeat with no byte order mark is reported for the header's own flaw, if that has one.
test symptom_of_repeat {
  "", "id,name"                   => ("repeated_header", false)
  "\u{feff}", "id,name"           => ("repeated_header", false)
  "", "id,size 12\""              => ("loose_quote", false)
  "\u{feff}", "id,size 12\""      => ("repeated_header", false)
  "", "id,\"a\"b"                 => ("broken_quote", true)
  "\u{feff}", "id,\"a\"b"         => ("repeated_header", true)
  "", "id,\"name\n2,Bo\""         => ("swallowed_rows", true)
  "\u{feff}", "id,\"name\n2,Bo\"" => ("repeated_header", false)
  "", "\"id, old\",name"          => ("repeated_header", false)
  "\u{feff}", "\"id, old\",name"  => ("repeated_header", true)
}
