// The work on a file that its verdict waits for, which the page does in one go, away from its own
// thread. The groups are worked out afterward, and a finding is diagnosed only when it's wanted.
import ./cuts { QuotedValue, skip_around_values }
import ./dialect { Dialect }
import ./lines { breaks_add_up, breaks_before }
import ./machine { reads_on_alike, starts_record }
import ./preamble { Preamble }
import ./quoted_breaks { cuts_a_value, is_properly_quoted, no_cut_at_record_start }
import ./ranking { rank_readings }
import ./readings { Reading }
import ./rivals { Rival, rivals_of }
import ./scoring { weigh }
import ./study { Study }

// `reading` is the one of `readings` that was studied. Fewer lines were skipped than were asked for
// if there's a value that the number was `lowered_for`. The others are about the rest of the file.
pub data Analysis {
  preamble: Preamble,
  lowered_for: QuotedValue?,
  readings: List<Reading>,
  reading: Reading,
  rivals: List<Rival>,
  study: Study,
}

// Studies the file below its skipped lines, in the given dialect or else in the best. If the number
// has to be lowered, the dialect was chosen for other lines, so the best is used.
pub fn analyze(file: [u8], dialect: Dialect?, skipped_lines: Size = 0) -> Analysis {
  spec rest = result.study.sheet.bytes
  claim result.preamble.bytes + rest == file
  claim (result.preamble, result.lowered_for) == skip_around_values(file, skipped_lines)
  spec count = result.preamble.count
  claim count == result.study.sheet.skipped_lines
  claim count == skipped_lines or result.lowered_for is not none
  claim result.preamble.is_top_of(file) or breaks_before(file, file.size) < count

  // The first record doesn't start inside a quoted value, as the file reads with no lines skipped.
  claim not cuts_a_value(file, rank_readings(file)[0].dialect, result.preamble.bytes.size)

  // A line's number in the sheet is the one that it has in the whole file.
  claim every at in 0..=rest.size {
    rest.is_empty()
      or count + breaks_before(rest, at) == breaks_before(file, result.preamble.bytes.size + at)
  }

  claim result.readings == rank_readings(rest) and result.readings.has(result.reading)
  claim if dialect is some(chosen) and result.lowered_for is none {
    result.reading.dialect == chosen
  } else {
    every other in result.readings { other.score <= result.reading.score }
  }

  claim result.study.sheet.dialect == result.reading.dialect
  claim if weigh(rest, result.reading.dialect) returns _ {
    result.study.follows_header() and result.study.spares_lone_header()
  }

  // The rivals are just the other readings that have the same score.
  claim every other: Dialect {
    (any rival in result.rivals { rival.dialect == other })
      == (other != result.reading.dialect and any tied in result.readings {
        tied.dialect == other and tied.score == result.reading.score
      })
  }

  claim every rival in result.rivals { rival.is_right(result.study.sheet) }

  (preamble, lowered_for) = skip_around_values(file, skipped_lines)
  bytes = file[preamble.bytes.size..]

  // The cut is after a whole line break, so the breaks above it and below it add up.
  prove every at in 0..=bytes.size {
    bytes.is_empty()
      or preamble.count + breaks_before(bytes, at) == breaks_before(file, preamble.bytes.size + at)
  } by {
    // This counts the breaks above the cut,
    breaks_add_up(file, preamble.bytes.size, preamble.bytes.size)

    // and this adds those below it.
    breaks_add_up(file, preamble.bytes.size, preamble.bytes.size + at)
  }

  readings = rank_readings(bytes)
  reading =
    readings.first_where(it => it.dialect == dialect and lowered_for is none) else readings[0]
  study = Study(bytes, reading, skipped_lines: preamble.count)
  Analysis {
    rivals: rivals_of(reading, readings, study.sheet),
    study,
    reading,
    readings,
    preamble,
    lowered_for,
  }
}

// No record starts inside a properly quoted value of the whole file, whatever is skipped. A value
// below the skipped lines may be read in another way if the rest has another reading, or begins in
// mid-record. Then no_record_starts_inside_quotes covers the values that it does have.
pub proof fn no_record_starts_inside_the_files_quotes(
  file: [u8],
  chosen: Dialect?,
  count: Size,
  open: Size,
  close: Size,
) {
  require analyze(file, chosen, skipped_lines: count) returns _ and rank_readings(file) returns _

  spec sheet = analyze(file, chosen, skipped_lines: count).study.sheet
  spec top = file.size - sheet.bytes.size
  spec whole = rank_readings(file)[0].dialect

  require is_properly_quoted(file, whole, open, close)
  require open < top or (sheet.dialect == whole and starts_record(file, whole, top))

  claim every record in sheet.records { not (open < top + record.start <= close) }

  if top <= open {
    prove sheet.bytes == file[top..]
    reads_on_alike(file, whole, top)
    prove every record in sheet.records { not cuts_a_value(file, whole, top + record.start) } by {
      no_cut_at_record_start(file, whole, top + record.start)
    }
  }
}

pub fn Analysis.whole_file(self) -> List<u8> { @preamble.bytes + @study.sheet.bytes }
