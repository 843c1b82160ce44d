// A short or a long row has a guess for each column where it may have slipped. Each keeps the
// fields before that in the first columns, and those after it in the last. So the row is weighed
// both ways just once, and a guess costs only as much as it changes.
import ./columns { Layout }
import ./guesses { Cause, Scene }
import ./lines { next_line }
import ./scanner { Field }
import ./stretches { is_whole_row }
import ./values { content, value_of }

// How badly some values fit their columns. One is `unfilled` if it's empty where no sound row's is.
pub data Fit { surprise: Int = 0, misfits: Int = 0, wrong_types: Int = 0, unfilled: Int = 0 }

pub fn Fit.plus(self, other: Fit) -> Fit {
  Fit {
    surprise: @surprise + other.surprise,
    misfits: @misfits + other.misfits,
    wrong_types: @wrong_types + other.wrong_types,
    unfilled: @unfilled + other.unfilled,
  }
}

pub fn fit_of(layout: Layout, bytes: [u8], field: Field, column: Size) -> Fit {
  cell = content(bytes, field)
  Fit {
    surprise: layout.surprise(bytes, [field], first_column: column),
    misfits: if layout.columns[column].rejects(cell) { 1 } else { 0 },
    wrong_types: if layout.columns[column].fits_type(cell) { 0 } else { 1 },
    unfilled: if layout.columns[column].is_always_filled() and cell.trim().is_empty() {
      1
    } else {
      0
    },
  }
}

// From `column` on, a row has no value in `gap` columns, and then has `values`. The columns on
// either side keep the record's own.
pub data Splice { column: Size, gap: Size = 0, values: List<Text> = [] }

// The lists of totals have one for the first or the last 0, 1, 2… columns. `same_since` says how
// far back from each column the row has the same values, whichever way it's lined up.
pub type Lineup {
  width: Size,
  values: List<Text> = [],
  from_left: List<Fit> = [Fit {}],
  from_right: List<Fit> = [Fit {}],
  absences: List<Int> = [],
  same_since: List<Size> = [0],
  may_swallow: Bool = false,
}

// This will do for guesses that each read the whole record again.
pub fn Lineup.unweighed(width: Size) -> Lineup { Lineup { width } }

pub fn Lineup.new(scene: Scene, layout: Layout) -> Lineup {
  (bytes, fields, width) = (scene.bytes, scene.fields, scene.width)
  values = fields.map(field => value_of(bytes[field.start..field.end], scene.dialect))
  may_swallow = is_whole_row(bytes[next_line(bytes, scene.start())..], scene.dialect, layout)
  var lineup = Lineup { width, values, absences: [0], may_swallow }
  for i in 0..min(fields.size, width) {
    left = fit_of(layout, bytes, fields[i], i)
    right = fit_of(layout, bytes, fields[fields.size - 1 - i], width - 1 - i)
    lineup.from_left.push(lineup.from_left[i].plus(left))
    lineup.from_right.push(lineup.from_right[i].plus(right))
    is_same = lineup.value_from_right(i) == lineup.values[i]
    lineup.same_since.push(if is_same { lineup.same_since[i] } else { i + 1 })
  }

  for i, column in layout.columns {
    lineup.absences.push(lineup.absences[i] + column.surprise_if_absent())
  }

  lineup
}

// Whether a repair can be judged by just the fields that it touches. A quote changes how the rest
// are read, and any repair might make a record's later line look like a row that's swallowed.
pub fn Lineup.is_local(self, cause: Cause) -> Bool {
  cause is :extra_separator | :unquoted_separator and not @may_swallow
}

fn Lineup.value_from_right(self, column: Size) -> read Text? {
  @values.get(column + @values.size - @width)
}

// The surprise of the fields that are kept, for each column at which the row could slip.
pub fn Lineup.slip_surprises(self) -> List<Int> {
  List.filled_by(@from_left.size, column => {
    @from_left[column].surprise + @from_right[@from_right.size - 1 - column].surprise
  })
}

// The fit of all the columns but those that have the splice's values.
pub fn Lineup.fit_around(self, splice: Splice) -> Fit {
  (start, end) = (splice.column, splice.column + splice.gap)
  absence = if splice.gap == 0 { 0 } else { @absences[end] - @absences[start] }
  @from_left[start]
    .plus(Fit { surprise: absence })
    .plus(@from_right[@width - end - splice.values.size])
}

// The value of each column, or none for one that has none.
pub fn Lineup.values_with(self, splice: Splice) -> List<Text?> {
  later = @width - splice.column - splice.gap - splice.values.size
  @values[..splice.column].map(value => some(value))
    + List<Text?>.filled(splice.gap, none)
    + (splice.values + @values.last_items(later)).map(value => some(value))
}

// The splice that gives the same row, and ends soonest with the fewest values. Two splices give the
// same row just when these are equal.
pub fn Lineup.simplest(self, splice: Splice) -> Splice {
  if splice.gap > 0 { return splice }

  var start = 0, end = splice.values.size
  while end > 0 and @value_from_right(splice.column + end - 1) == splice.values[end - 1] {
    end -= 1
  }

  if end == 0 { return Splice { column: @same_since[splice.column] } }

  while start < end and @values.get(splice.column + start) == splice.values[start] { start += 1 }
  Splice { column: splice.column + start, values: splice.values[start..end] }
}
