// Shows the first of a group's ready rows before and after its fix.
import fields { Fields }
import ./encoding { character_start, decode }
import ./groups { Group }
import ./study { Study }
import ./wording { locate_record }

const most_previewed = 5

// How much of a long row is shown on each side of the change.
const context_bytes = 80

// The fix puts `after` in place of `before`, between `lead` and `tail`.
pub data Preview { place: Text, lead: Text, before: Text, after: Text, tail: Text }
pub Preview is Fields

pub fn previews(study: Study, group: Group) -> List<Preview> {
  List.filled_by(min(group.ready.size, most_previewed), index => preview(study, group, index))
}

fn preview(study: Study, group: Group, index: Size) -> Preview {
  (sheet, fixes) = (study.sheet, group.fixes)
  row = study.row_at(group.ready[index]) else panic("the row is in no finding")
  (start, end) = (fixes.starts[index], fixes.ends[index])

  // The row's own line break is shown only if the fix removes it.
  fields = sheet.fields(row.last)
  (row_start, row_end) = (sheet.records[row.first].start, max(fields[fields.size - 1].end, end))
  from = character_start(sheet.bytes, max(row_start, start - context_bytes))
  to = character_start(sheet.bytes, min(row_end, end + context_bytes))

  var place = locate_record(study, row.first)
  if row.last > row.first { place.add(" to {locate_record(study, row.last)}") }
  Preview {
    place,
    lead: (if from > row_start { "…" } else { "" }) + visible(sheet.bytes[from..start]),
    before: visible(sheet.bytes[start..end]),
    after: visible(fixes.text(index)),
    tail: visible(sheet.bytes[end..to]) + (if to < row_end { "…" } else { "" }),
  }
}

fn visible(bytes: [u8]) -> Text {
  decode(bytes).replace("\r\n", "↵").replace("\n", "↵").replace("\r", "↵").replace("\t", "⇥")
}
