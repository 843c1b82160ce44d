// Measures how consistent a file's rows and column types become under one dialect.
import ./dialect { Dialect }
import ./lines { next_line }
import ./scanner { Field, read_fields }
import ./values { Kind, content, is_jumbled, kind_of }

// Scores are whole hundredths of a percent, so two that look equal on the page are equal.
pub type Score = Int where 0 <= it <= 10_000

// The header says how wide the rows should be, so its width stands unless it's outvoted by more
// than this many rows to one.
const header_weight = 3

// A sound row has `width` fields and no trouble with its quotes. `cells` counts those of the sound
// rows, and one fits if it's empty or has its column's usual type.
pub data Evidence { width: Int, rows: Int, sound_rows: Int, cells: Int, fitting_cells: Int }

// Rounds down, so that only a flawless file gets full marks.
fn share(part: Int, whole: Int) -> Score {
  require 0 <= part <= whole
  claim (result == 10_000) == (0 < part == whole)

  if whole == 0 { 0 } else { part * 10_000 / whole }
}

// Any text is consistent as a single column, so that earns nothing.
pub fn Evidence.row_score(self) -> Score {
  if @width > 1 { share(@sound_rows, @rows) } else { 0 }
}

pub fn Evidence.type_score(self) -> Score { share(@fitting_cells, @cells) }

pub fn Evidence.score(self) -> Score { @row_score() * @type_score() / 10_000 }

// What has been seen of the rows that have one number of fields. `kinds` has, for each column in
// turn, a count of each Kind.
type Tally { rows: Int = 0, sound_rows: Int = 0, header_cells: Int = 0, kinds: List<Int> = [] }

// Visits each row that isn't blank. After a quote that goes wrong, it starts again on the next
// line. Otherwise a runaway quote would hide all the rows that it swallows, both good and bad.
pub fn survey(bytes: [u8], dialect: Dialect, visit: fn([Field])) {
  var at: Size = 0
  while at < bytes.size {
    fields = read_fields(bytes, dialect, at)
    last = fields[fields.size - 1]
    if last.end > at { visit(fields) }

    misquoted = fields.first_where(field => field.is_misquoted())
    at = if misquoted is some(field) { next_line(bytes, field.start) } else { last.next }
  }
}

pub fn weigh(bytes: [u8], dialect: Dialect) -> Evidence {
  var tallies = Map<Int, Tally>(), rows = 0
  survey(bytes, dialect, fields => {
    tallies.get_or_insert(fields.size, Tally {}).add(bytes, fields, rows == 0)
    rows += 1
  })

  width = usual_width(tallies)
  tally = tallies.get(width) else Tally {}
  Evidence {
    width,
    rows,
    sound_rows: tally.sound_rows,
    cells: tally.sound_rows * width,
    fitting_cells: tally.fitting_cells(),
  }
}

// A first row of one field is more likely a title than a header, so it has no extra say.
fn usual_width(tallies: Map<Int, Tally>) -> Int {
  widths = tallies.keys()
  widths.max_by(width => {
    is_header = width == widths[0] and width > 1
    (tallies[width].rows * (if is_header { header_weight } else { 1 }), is_header, width)
  }) else 1
}

fn Tally.add(edit self, bytes: [u8], fields: [Field], is_first: Bool) {
  @rows += 1
  if fields.any(field => field.is_misquoted() or has_ignored_quote(field)) { return }

  @sound_rows += 1
  if @kinds.is_empty() { @kinds.grow_by(fields.size * Kind.all.size, 0) }
  for column, field in fields {
    cell = content(bytes, field)
    kind = kind_of(cell)
    if kind is :text and not field.opens_quote() and is_jumbled(cell) { continue }

    // The first row may be a header, which needn't have its columns' types.
    if is_first { @header_cells += 1 } else { @kinds[column * Kind.all.size + Int(kind)] += 1 }
  }
}

// A dialect mustn't win just by ignoring the stray quote that stops an importer.
fn has_ignored_quote(field: Field) -> Bool { field.quoting == :loose(field.start) }

fn Tally.fitting_cells(self) -> Int {
  var fitting = @header_cells
  for counts in @kinds.chunks(Kind.all.size) {
    fitting += counts[Int(Kind.empty)] + (counts[Int(Kind.text)..].max() else 0)
  }

  fitting
}
