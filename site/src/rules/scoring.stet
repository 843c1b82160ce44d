// Measures how consistent a file's rows and column types become under one dialect.
import ./dialect { Dialect }
import ./header { Header, find_header, same_agreed_count, same_header }
import ./lines { has_break }
import ./scanner { Field, are_alike, read_fields }
import ./survey { Position, are_alike_from, read_row }
import ./values { Kind, content, is_jumbled, kind_of }
import ./voting { Voters, find_voters, has_lone_header, same_voters }

part alike/weighings

// Scores are whole hundredths of a percent, so two that look equal on the page are equal.
pub type Score = Int where 0 <= it <= 10_000

// Where no header settles how wide the rows should be, the first row's width stands unless it's
// outvoted by more than this many rows to one.
const first_row_weight = 3

// A sound row has `width` fields and no trouble with its quotes. `cells` counts those of the sound
// rows, and one fits if it's empty or has its column's usual type.
pub data Evidence { width: Int, rows: Int, sound_rows: Int, cells: Int, fitting_cells: Int }

// Rounds down, so that only a flawless file gets full marks.
fn share(part: Int, whole: Int) -> Score {
  require 0 <= part <= whole
  claim (result == 10_000) == (0 < part == whole)

  if whole == 0 { 0 } else { part * 10_000 / whole }
}

// Any text is consistent as a single column, so that earns nothing.
pub fn Evidence.row_score(self) -> Score {
  if @width > 1 { share(@sound_rows, @rows) } else { 0 }
}

pub fn Evidence.type_score(self) -> Score { share(@fitting_cells, @cells) }

pub fn Evidence.score(self) -> Score {
  claim result
    == if @width <= 1 or @rows == 0 or @cells == 0 {
      0
    } else {
      (@sound_rows * 10_000 / @rows) * (@fitting_cells * 10_000 / @cells) / 10_000
    }

  claim (result == 10_000)
    == (@width > 1 and 0 < @sound_rows == @rows and 0 < @fitting_cells == @cells)

  @row_score() * @type_score() / 10_000
}

// `evidence` is for the right number of fields, and `commonest` for the number that the most rows
// vote for. A dialect `splits_cleanly` if it leaves most rows with no jumbled field, and
// `needs_quotes` if some properly quoted value holds its separator or a line break.
pub data Weighing {
  evidence: Evidence,
  commonest: Evidence,
  header: Header?,
  has_agreeing_row: Bool,
  has_plain_header: Bool,
  splits_cleanly: Bool,
  needs_quotes: Bool,
}

// What the score rests on. Rows that all repeat one mistake aren't sound, but they still show how
// the file was written.
pub fn Weighing.basis(self) -> Evidence {
  if @has_agreeing_row and @commonest.score() > @evidence.score() { return @commonest }
  @evidence
}

// A header that has the right count beats a single column, even if the share of sound rows rounds
// down to nothing.
pub fn Weighing.score(self) -> Score {
  spec floor = if @header?.field_count == @evidence.width {
    min(@evidence.fitting_cells, 1)
  } else {
    0
  }

  claim if @has_agreeing_row {
    result == max(max(@evidence.score(), @commonest.score()), floor)
  } else {
    result == max(@evidence.score(), floor)
  }

  least = if @header?.field_count == @evidence.width and @evidence.fitting_cells > 0 {
    1
  } else {
    0
  }

  max(@basis().score(), least)
}

// How many rows count against the score.
pub fn Weighing.stray_rows(self) -> Int { @evidence.rows - @basis().sound_rows }

// What has been seen of the rows that have one number of fields. `kinds` has, for each column in
// turn, a count of each Kind.
type Tally {
  rows: Int = 0,
  unbroken_rows: Int = 0,
  sound_rows: Int = 0,
  clean_rows: Int = 0,
  header_cells: Int = 0,
  kinds: List<Int> = [],
}

pub fn weigh(bytes: [u8], dialect: Dialect) -> Weighing {
  claim result.header == find_header(bytes, dialect, result.commonest.width)
  spec settled = result.header?.agreed_count(bytes, dialect)
  claim result.has_agreeing_row == (settled is not none)
  claim if settled is some(count) { result.evidence.width == count }
  claim if has_lone_header(bytes, dialect) {
    result.evidence.width == read_fields(bytes, dialect, 0).size
  }

  (tallies, rows, needs_quotes) = tally_rows(bytes, dialect)
  voters = find_voters(bytes, dialect)
  commonest = usual_width(tallies, voters, 1)
  header = find_header(bytes, dialect, commonest)
  agreed = header?.agreed_count(bytes, dialect)
  width = agreed else usual_width(tallies, voters, first_row_weight)
  Weighing {
    evidence: evidence_for(width, tallies, rows),
    commonest: evidence_for(commonest, tallies, rows),
    header,
    has_agreeing_row: agreed is not none,
    has_plain_header: header?.is_plain() == true,
    splits_cleanly: tallies.map((_, tally) => tally.clean_rows).sum() * 2 > rows,
    needs_quotes,
  }
}

// A tally for each number of fields, the number of rows in all, and whether any needs its quotes.
// These are the rows of a survey, but the loop is written out so that a proof can compare two
// dialects' passes of it.
fn tally_rows(bytes: [u8], dialect: Dialect) -> (Map<Int, Tally>, Int, Bool) {
  var tallies = Map<Int, Tally>(), rows = 0, needs_quotes = false, position = Position {}
  while position.at < bytes.size {
    row = read_row(bytes, dialect, position)
    if row.fields is none { rows += 1 }
    if row.fields is some(fields) and fields[fields.size - 1].end > position.at {
      tallies.get_or_insert(fields.size, Tally {}).add(bytes, fields, rows == 0)
      rows += 1
      if not needs_quotes { needs_quotes = quotes_a_delimiter(bytes, dialect, fields) }
    }

    position = row.next
  }

  (tallies, rows, needs_quotes)
}

fn quotes_a_delimiter(bytes: [u8], dialect: Dialect, fields: [Field]) -> Bool {
  fields.any(field => {
    field.quoting is :quoted
      and (content(bytes, field).has(dialect.separator.byte) or has_break(content(bytes, field)))
  })
}

fn evidence_for(width: Int, tallies: Map<Int, Tally>, rows: Int) -> Evidence {
  tally = tallies.get(width) else Tally {}
  Evidence {
    width,
    rows,
    sound_rows: tally.sound_rows,
    cells: tally.sound_rows * width,
    fitting_cells: tally.fitting_cells(),
  }
}

// The commonest width, if rows that are as wide as the first count `weight` times over. A first row
// of one field is more likely a title than a header, so it has no extra say.
fn usual_width(tallies: Map<Int, Tally>, voters: Voters, weight: Int) -> Int {
  if voters is :first_record(field_count) { return field_count }

  widths = tallies.keys()
  widths.max_by(width => {
    is_favored = width == widths[0] and width > 1
    votes = if voters is :every_row { tallies[width].rows } else { tallies[width].unbroken_rows }
    (votes * (if is_favored { weight } else { 1 }), is_favored, width)
  }) else 1
}

fn Tally.add(edit self, bytes: [u8], fields: [Field], is_first: Bool) {
  claim @rows == old @rows + 1

  @rows += 1
  if fields.any(field => field.is_misquoted()) { return }

  @unbroken_rows += 1
  if fields.any(has_ignored_quote) { return }

  @sound_rows += 1
  if @kinds.is_empty() { @kinds.grow_by(fields.size * Kind.all.size, 0) }
  var is_clean = true
  for column, field in fields {
    cell = content(bytes, field)
    kind = kind_of(cell)
    if kind is :text and not field.opens_quote() and is_jumbled(cell) {
      is_clean = false
      continue
    }

    // The first row may be a header, which needn't have its columns' types.
    if is_first { @header_cells += 1 } else { @kinds[column * Kind.all.size + Int(kind)] += 1 }
  }

  if is_clean { @clean_rows += 1 }
}

// A dialect mustn't win just by ignoring the stray quote that stops an importer.
fn has_ignored_quote(field: Field) -> Bool { field.quoting == :loose(field.start) }

fn Tally.fitting_cells(self) -> Int {
  var fitting = @header_cells
  for counts in @kinds.chunks(Kind.all.size) {
    fitting += counts[Int(Kind.empty)] + (counts[Int(Kind.text)..].max() else 0)
  }

  fitting
}
