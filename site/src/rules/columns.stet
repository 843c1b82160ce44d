// What a file's sound rows say that its columns usually hold.
import ./dialect { Dialect }
import ./header { Header, find_header }
import ./lines { has_break }
import ./scanner { Field }
import ./survey { survey }
import ./values { Kind, content, is_jumbled, kind_of, value_of }

// A column with no more than this many different values may be a list of choices.
const most_choices = 40

pub type Column {
  pub readonly name: Text,
  pub readonly kind: Kind = :text,
  seen: Int = 0,
  kinds: List<Int> = List.filled(Kind.all.size, 0),
  with_decimals: Int = 0,
  quoted: Int = 0,
  indented: Int = 0,
  with_separator: Int = 0,
  with_quote: Int = 0,
  with_break: Int = 0,
  jumbled: Int = 0,
  shortest: Int = Int.max_value(),
  longest: Int = 0,
  choices: List<List<u8>> = [],
}

// A file `is_mostly_short` if a row agrees with its header, but more rows are short than whole.
pub type Layout {
  pub readonly columns: List<Column>,
  pub readonly is_mostly_short: Bool,
  pub readonly header: Header?,
  separator: u8,
}

// `width` is the right number of fields, and `commonest` is the number that the most rows vote for.
pub fn Layout.new(bytes: [u8], dialect: Dialect, width: Size, commonest: Size) -> Layout {
  claim result.width() == width and result.header == find_header(bytes, dialect, commonest)

  separator = dialect.separator.byte
  var columns = List.filled_by(width, i => Column { name: "Column {i + 1}" })
  header = find_header(bytes, dialect, commonest)
  var whole_rows = 0, short_rows = 0
  survey(bytes, dialect, fields => {
    if fields.size == width { whole_rows += 1 }

    // Among three or more columns, a lone field is more likely a scrap of text than a row.
    if fields.size < width and (fields.size > 1 or width == 2) { short_rows += 1 }

    if header?.start == fields[0].start {
      for i, field in fields.first_items(width) { columns[i].take_name(bytes, dialect, field) }
    } else if fields.size == width and not fields.any(field => field.is_misquoted()) {
      for i, field in fields { columns[i].learn(bytes, field, separator) }
    }
  })

  for edit column in columns { column.kind = column.usual_kind() }
  is_mostly_short = header?.field_count == width and 1 < whole_rows < short_rows
  Layout { columns, is_mostly_short, header, separator }
}

pub fn Layout.width(self) -> Size { @columns.size }

// Whether most of the sound rows' separators are followed by a space.
pub fn Layout.is_usually_indented(self) -> Bool {
  later = @columns[1..]
  later.sum(column => column.indented) * 2 > later.sum(column => column.seen)
}

pub fn Layout.is_header(self, bytes: [u8], fields: [Field]) -> Bool {
  @header is some(header) and header.matches(bytes, fields)
}

fn Column.take_name(edit self, bytes: [u8], dialect: Dialect, field: Field) {
  if field.is_misquoted() { return }
  name = value_of(bytes[field.start..field.end], dialect)
  if not name.is_blank() { @name = name.trim().first_chars(60) }
}

fn Column.learn(edit self, bytes: [u8], field: Field, separator: u8) {
  cell = content(bytes, field)
  kind = kind_of(cell)
  @seen += 1
  @kinds[Int(kind)] += 1
  if kind is :number and cell.has('.') { @with_decimals += 1 }
  @shortest = min(@shortest, cell.size)
  @longest = max(@longest, cell.size)
  if field.opens_quote() { @quoted += 1 }
  if cell.starts_with(" ") { @indented += 1 }
  if cell.has(separator) { @with_separator += 1 }
  if cell.has('"') { @with_quote += 1 }
  if has_break(cell) { @with_break += 1 }
  if is_jumbled(cell) { @jumbled += 1 }
  if @choices.size <= most_choices and not @choices.any(choice => choice == cell) {
    @choices.push(cell.list())
  }
}

fn Column.usual_kind(self) -> Kind {
  if @seen > 0 and @kinds[Int(Kind.empty)] == @seen { return :empty }
  Kind.all.filter(kind => kind is not :empty).max_by(kind => (@kinds[Int(kind)], kind is :text))
    else :text
}

fn Column.is_rare(self, count: Int) -> Bool { @seen > 0 and count * 8 <= @seen }

// Whether a value plainly doesn't belong here. A leading space gives away the second half of
// something like "Smith, Ann".
pub fn Column.rejects(self, cell: [u8]) -> Bool {
  kind = kind_of(cell)
  kind is not :empty
    and (@is_rare(@kinds[Int(kind)]) or (cell.starts_with(" ") and @is_rare(@indented)))
}

// This goes by the type alone. A column that's always empty has no type to go against.
pub fn Column.fits_type(self, cell: [u8]) -> Bool {
  kind = kind_of(cell)
  kind is :empty or @kind is :empty or kind == @kind or not @is_rare(@kinds[Int(kind)])
}

pub fn Column.is_always_filled(self) -> Bool { @seen > 0 and @kinds[Int(Kind.empty)] == 0 }

// Whether most of its numbers do.
pub fn Column.has_decimals(self) -> Bool { @with_decimals * 2 > @kinds[Int(Kind.number)] }

pub fn Column.surprise_if_absent(self) -> Int {
  if @is_rare(@kinds[Int(Kind.empty)]) { 3 } else { 0 }
}

// How unlike its column a field is, from 0 up. Only the order of these sums matters.
fn Column.surprise(self, bytes: [u8], field: Field, separator: u8) -> Int {
  if @seen == 0 { return 0 }

  cell = content(bytes, field)
  kind = kind_of(cell)
  has_choices = @choices.size <= most_choices and @choices.size * 2 <= @seen

  var points = 0
  if @rejects(cell) { points += 6 }
  if kind is :empty { points += @surprise_if_absent() }
  if has_choices and not @choices.any(choice => choice == cell) { points += 2 }
  if not (@shortest / 2 <= cell.size <= @longest * 2) { points += 1 }
  if @quoted == @seen and not field.opens_quote() { points += 1 }
  if cell.has(separator) and @with_separator == 0 { points += 1 }
  if cell.has('"') and @with_quote == 0 { points += 1 }
  if has_break(cell) and @with_break == 0 { points += 4 }
  if kind is :text and is_jumbled(cell) and @is_rare(@jumbled) { points += 2 }
  points
}

// The total surprise of some fields, if the first of them is in `first_column`.
pub fn Layout.surprise(self, bytes: [u8], fields: [Field], first_column: Size = 0) -> Int {
  require first_column + fields.size <= @columns.size

  var points = 0
  for i, field in fields {
    points += @columns[first_column + i].surprise(bytes, field, @separator)
  }

  points
}

// The positions of the fields that don't belong in their columns.
pub fn Layout.misfits(self, bytes: [u8], fields: [Field]) -> List<Size> {
  var found = List<Size>()
  for i, field in fields.first_items(@width()) {
    if @columns[i].rejects(content(bytes, field)) { found.push(i) }
  }

  found
}
