// All the slow work on a file, which the page does in one go, away from its own thread.
import ./dialect { Dialect }
import ./effects { read_alike }
import ./ranking { Reading, first_disagreement, rank_readings }
import ./sheet { Place, Sheet }
import ./study { Study }

// A reading that ties with the one that was studied, and where the two first split the file
// differently, if they ever do.
pub data Rival { dialect: Dialect, parts_at: Place? }

// `reading` is the one of `readings` that was studied.
pub data Analysis { readings: List<Reading>, reading: Reading, rivals: List<Rival>, study: Study }

// Studies the file in the given dialect, or else in the best.
pub fn analyze(bytes: [u8], dialect: Dialect?) -> Analysis {
  readings = rank_readings(bytes)
  reading = readings.first_where(it => it.dialect == dialect) else readings[0]
  study = Study(bytes, reading)
  tied = readings.filter(it => it.rank == reading.rank and it.dialect != reading.dialect)
  Analysis { rivals: tied.map(it => rival(study.sheet, it.dialect)), study, reading, readings }
}

fn rival(sheet: Sheet, dialect: Dialect) -> Rival {
  if read_alike(sheet.bytes, sheet.dialect, dialect) { return Rival { dialect, parts_at: none } }
  offset = first_disagreement(sheet.bytes, sheet.dialect, dialect)
  Rival { dialect, parts_at: offset.map(at => sheet.place(at)) }
}
