// Follows the row number in an importer's error back to the damage behind it.
import ./sheet { Place }
import ./study { Study }

// Importers don't agree on what a row number counts.
pub table Counting | label: Str {
  lines            | "If it counts physical lines"
  records          | "If it counts records"
  data_rows        | "If it counts records after the header"
}

// The row is `within` a damaged stretch, or is sound and comes `after` one, or is `clear` of all.
pub type Lead = within(stretch: Size) | after(stretch: Size) | clear

pub data Trail { place: Place, lead: Lead }

// Returns none if the file has no such row.
pub fn follow(study: Study, row: Int, counting: Counting) -> Trail? {
  sheet = study.sheet
  if not (1 <= row <= sheet.line_count()) { return none }

  place = sheet.place(match counting {
    :lines => sheet.line_starts[row - 1]
    :records => try sheet.records.get(row - 1)?.start
    :data_rows => try sheet.records.get(row)?.start
  })

  record = place.record - 1
  nearest = study.stretches.find_last_where(stretch => {
    stretch.has(record) or (stretch.last < record and stretch.symptom.is_severe)
  })

  index = nearest else return Trail { place, lead: :clear }
  Trail {
    place,
    lead: if study.stretches[index].has(record) { :within(index) } else { :after(index) },
  }
}
