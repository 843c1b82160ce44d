// The readings that tie with the one that's shown, and whether that makes any difference.
import ./dialect { Dialect }
import ./effects { read_alike }
import ./machine { State, ends_field, state_after, step, symbol_at }
import ./readings { Reading }
import ./scanner { same_field_ends }
import ./sheet { Place, Sheet }

// A reading that ties with the one that was studied, and where the two first split the file
// differently, if they ever do.
pub data Rival { dialect: Dialect, parts_at: Place? }

// Whether it ends fields just where the sheet does until `parts_at`, and doesn't there.
pub spec fn Rival.is_right(self, sheet: Sheet) -> Bool {
  (bytes, own) = (sheet.bytes, sheet.dialect)
  (every at in 0..(@parts_at?.offset else bytes.size) {
    ends_field(bytes, own, at) == ends_field(bytes, @dialect, at)
  })
    and if @parts_at is some(place) {
      sheet.is_right(place)
        and ends_field(bytes, own, place.offset) != ends_field(bytes, @dialect, place.offset)
    }
}

pub fn rivals_of(reading: Reading, readings: [Reading], sheet: Sheet) -> List<Rival> {
  claim every rival in result { rival.is_right(sheet) }
  claim every other: Dialect {
    (any rival in result { rival.dialect == other })
      == (other != reading.dialect
        and any tied in readings { tied.dialect == other and tied.rank == reading.rank })
  }

  tied = readings.filter(it => it.rank == reading.rank and it.dialect != reading.dialect)
  tied.map(it => rival_for(sheet, it.dialect))
}

fn rival_for(sheet: Sheet, dialect: Dialect) -> Rival {
  claim result.dialect == dialect and result.is_right(sheet)

  if read_alike(sheet.bytes, sheet.dialect, dialect) {
    proof same_field_ends(sheet.bytes, sheet.dialect, dialect)
    return Rival { dialect, parts_at: none }
  }

  offset = first_disagreement(sheet.bytes, sheet.dialect, dialect)
  Rival { dialect, parts_at: offset.map(at => sheet.place(at)) }
}

// The first byte that ends a field in one dialect but not in the other. If there's none, a tie
// between them makes no difference to the rows and columns.
fn first_disagreement(bytes: [u8], a: Dialect, b: Dialect) -> Size? {
  claim every at in 0..(result else bytes.size) {
    ends_field(bytes, a, at) == ends_field(bytes, b, at)
  }

  claim if result is some(at) { ends_field(bytes, a, at) != ends_field(bytes, b, at) }

  var in_a = State.between, in_b = State.between
  for at in 0..bytes.size {
    invariant in_a == state_after(bytes, a, at) and in_b == state_after(bytes, b, at)

    in_a = step(in_a, symbol_at(bytes, a, at))
    in_b = step(in_b, symbol_at(bytes, b, at))
    if (in_a is :between) != (in_b is :between) { return at }
  }

  none
}
