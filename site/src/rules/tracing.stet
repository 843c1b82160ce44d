// Follows the row number in an importer's error back to the damage behind it.
import ./sheet { Place }
import ./study { Study }

// Importers don't agree on what a row number counts.
pub table Counting | label: Str {
  lines            | "If it counts physical lines"
  records          | "If it counts records"
  data_rows        | "If it counts records after the header"
}

// The row is `within` a damaged stretch, or is sound and comes `after` one, or is `clear` of all.
pub type Lead = within(stretch: Size) | after(stretch: Size) | clear

pub data Trail { place: Place, lead: Lead }

// A sound row leads to the nearest severe stretch above it.
spec fn is_right_lead(study: Study, record: Int, lead: Lead) -> Bool {
  match lead {
    :within(index) => study.stretches.get(index) is some(it) and it.first <= record <= it.last
    :after(index) => study.stretches.get(index) is some(it)
      and it.last < record
      and it.is_severe()
      and is_clear_from(study, index + 1, record)
    :clear => is_clear_from(study, 0, record)
  }
}

// Whether no stretch from index `first` on has the record, or is severe and above it.
spec fn is_clear_from(study: Study, first: Int, record: Int) -> Bool {
  every index, it in study.stretches {
    index < first or record < it.first or (it.last < record and not it.is_severe())
  }
}

// Only a physical line can be a skipped one, since those are in no record.
pub fn is_skipped(study: Study, row: Int, counting: Counting) -> Bool {
  counting is :lines and 1 <= row <= study.sheet.skipped_lines
}

// Returns none if the row is skipped, or the file has no such row.
pub fn follow(study: Study, row: Int, counting: Counting) -> Trail? {
  claim if result is some(trail) {
    study.sheet.is_right(trail.place) and is_right_lead(study, trail.place.record - 1, trail.lead)
  }

  claim if result is some(trail) {
    match counting {
      :lines => trail.place.line == row
        and trail.place.offset == study.sheet.line_starts[row - 1 - study.sheet.skipped_lines]
      :records => trail.place.record == row
      :data_rows => study.sheet.records.get(trail.place.record - 1 - row) is some(header)
        and header.start <= (study.layout.header?.start else 0) < header.end
    }
  }

  claim (result is not none) == match counting {
    :lines => 1 <= row - study.sheet.skipped_lines <= study.sheet.line_count()
    :records => 1 <= row <= study.sheet.records.size
    :data_rows => 1 <= row < study.sheet.records.size
      and (study.layout.header?.start else 0)
        < study.sheet.records[study.sheet.records.size - row].start
  }

  sheet = study.sheet
  most = if counting is :lines { sheet.total_lines() } else { sheet.records.size }
  if not (1 <= row <= most) or is_skipped(study, row, counting) { return none }

  // If no header was found, an importer would still take the first record for one.
  header_index = sheet.record_index(study.layout.header?.start else 0)
  place = sheet.place(match counting {
    :lines => sheet.line_starts[row - 1 - sheet.skipped_lines]
    :records => try sheet.records.get(row - 1)?.start
    :data_rows => try sheet.records.get(header_index + row)?.start
  })

  record = place.record - 1
  nearest = study.stretches.find_last_where(stretch => {
    stretch.has(record) or (stretch.last < record and stretch.is_severe())
  })

  index = nearest else return Trail { place, lead: :clear }
  Trail {
    place,
    lead: if study.stretches[index].has(record) { :within(index) } else { :after(index) },
  }
}
