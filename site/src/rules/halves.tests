import ../testing/generators { DamagedFile }
import ../testing/samples { cut_short, split_notes }
import ../testing/studies { study_of }
import ./dialect { Dialect, Separator }
import ./encoding { decode }
import ./groups { group_rows }
import ./values { value_of }

// The values of each reject, from a file that has to be well formed.
fn read_rejects(study: Study) -> List<List<Text>> {
  sheet = Sheet(rejects(study, group_rows(study)), Dialect {})
  expect sheet.records.all(it => it.field_count == 4 and it.quotes is :sound)
  rows = List.filled_by(sheet.records.size, index => {
    sheet.fields(index).map(it => value_of(sheet.bytes[it.start..it.end], sheet.dialect))
  })

  expect rows[0] == ["record", "line", "cause", "text"]
  rows[1..]
}

test "minor findings and a cut row are rejects, which are written with commas" {
  study = study_of(cut_short)
  expect (study.sheet.records.size, reject_count(study)) == (7, 3)
  expect sound_rows(study) == "id;note;amount\n1;\"call\nfirst\";9.50\n3;none;2.00\n5;none;3.10\n"
  expect read_rejects(study) == [
    ["3", "4", "Short row", "2;gift"],
    ["5", "6", "Quote in an unquoted value", `4;a 24" screen;7.25`],
    ["7", "8", "File ends in mid-row", `6;"Lee, D`],
  ]
  expect not is_header_rejected(study)
}

test "each piece of a split row is a reject, with its row's cause" {
  cause = "Unquoted line break in a value"
  expect read_rejects(study_of(split_notes)) == [
    ["3", "4", cause, "2,ring"],
    ["4", "5", cause, "twice,4.00"],
    ["6", "7", cause, "4,leave at"],
    ["7", "8", cause, "the door,7.25"],
  ]
}

test "the header may be the only reject" {
  rows = "1,Ann,9.50,\n".repeat(5)
  study = study_of("id,name,amount\n{rows}")
  expect read_rejects(study) == [["1", "1", "Short row", "id,name,amount"]]
  expect sound_rows(study) == rows and is_header_rejected(study)
}

test "a quote that's never closed keeps the file's last line break in its text" {
  study = study_of("id,name\n1,Ann\n2,Bo\n3,\"Cy\r\n4,Di\r\n")
  expect read_rejects(study).map(it => it[3]) == ["3,\"Cy\r\n4,Di\r\n"]
}

test "no title needs quotes" (cause: Cause, separator: Separator) {
  expect not title(cause, separator.noun).bytes.any(byte => byte is ',' | '"' | '\n' | '\r')
}

fn texts(sheet: Sheet) -> List<Text> {
  List.filled_by(sheet.records.size, index => {
    fields = sheet.fields(index)
    decode(sheet.bytes[fields[0].start..fields[fields.size - 1].end])
  })
}

test "putting the rejects back among the sound rows gives every record's text" (file: DamagedFile) {
  study = file.study()
  var merged = texts(Sheet(sound_rows(study), study.sheet.dialect))
  rejected = read_rejects(study)
  for reject in rejected {
    index = (reject[0].to_int() else panic("not a number")) - 1
    merged.insert(index, reject[3])
    expect reject[1] == "{study.sheet.place(study.sheet.records[index].start).line}"
    expect reject[2] == title(study.row_finding(index).suspects[0].cause, "comma")
  }

  expect merged == texts(study.sheet)
  expect rejected.size == reject_count(study)
}
