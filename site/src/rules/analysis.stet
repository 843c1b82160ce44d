// All the slow work on a file, which the page does in one go, away from its own thread.
import ./dialect { Dialect }
import ./ranking { Reading, rank_readings }
import ./study { Study }

// `reading` is the one of `readings` that was studied.
pub data Analysis { readings: List<Reading>, reading: Reading, study: Study }

// Studies the file in the given dialect, or else in the best.
pub fn analyze(bytes: [u8], dialect: Dialect?) -> Analysis {
  readings = rank_readings(bytes)
  reading = readings.first_where(it => it.dialect == dialect) else readings[0]
  Analysis { study: Study(bytes, reading), reading, readings }
}
