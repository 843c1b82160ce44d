// Sets a damaged record's values beside the ones that were likely meant, column by column.
import fields { Fields }
import ./diagnosis { Suspect }
import ./encoding { character_start }
import ./scanner { Field }
import ./study { Study }
import ./values { value_of }

// A runaway field may be megabytes long. This is more than any value that a suspect can have meant.
const most_bytes = 70_000

// `found` is none where the record has no field, which isn't the same as an empty one. `name` is
// none for a field that's beyond the last column.
pub data Cell { position: Size, name: Text?, found: Text?, meant: Text?, is_displaced: Bool }
pub Cell is Fields

pub fn compare(study: Study, record: [Field], suspect: Suspect) -> List<Cell> {
  claim result.size == max(record.size, study.layout.width())
  claim every position, cell in result { (cell.found is none) == (position >= record.size) }

  (bytes, layout) = (study.sheet.bytes[..], study.layout)
  misfits: List<Size> = if layout.is_header(bytes, record) {
    []
  } else {
    layout.misfits(bytes, record)
  }

  List.filled_by(max(record.size, layout.width()), position => {
    name: Text? = layout.columns.get(position)?.name
    found = record.get(position).map(field => {
      end = character_start(bytes, min(field.end, field.start + most_bytes))
      value_of(bytes[field.start..end], study.sheet.dialect)
    })

    meant: Text? = suspect.meant.get(position) else none
    is_cut = suspect.cause is :cut_off and record.get(position)?.quoting == :unclosed
    is_wrong = if suspect.meant.is_empty() {
      is_cut or misfits.has(position)
    } else {
      found != meant
    }

    Cell { position, is_displaced: is_wrong or name is none or found is none, name, found, meant }
  })
}
