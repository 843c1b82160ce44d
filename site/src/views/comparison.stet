// A table of a damaged record's columns, as they're read and as they were likely meant.
import extra/data_table
import ../rules/displacement { Cell }

const most_characters = 48
const most_rows = 300

pub view Comparison(cells: List<Cell>, has_guess: Bool) {
  // In a very wide file, the table begins just before the damage.
  live first_displaced = cells.find_where(cell => cell.is_displaced) else 0
  live first_shown = if cells.size > most_rows { max(@first_displaced - 2, 0) } else { 0 }
  live shown = cells[@first_shown..].first_items(most_rows).list()
  live columns = [
    data_table.column("column", "Column", width: 112, has_data: false),
    data_table.column("read", "Read as", cell_class: "wrap", has_data: false),
    data_table.column(
      "guess",
      "Likely meant",
      hidden: not has_guess,
      cell_class: "wrap",
      has_data: false,
    ),
  ]
  live table = data_table.table(@shown, cell => "{cell.position}", @columns, is_paged: false)

  <p class="tally">{tally(cells)}</p>
  <data_table.Table table={@table} label="The record's columns" cards={false} class="comparison">
    view cell(cell, field) {
      match field {
        "column" => <span class.displaced={cell.is_displaced} class.absent={cell.name is none}>
          {cell.name else "no column"}
        </span>
        "read" => <span class="found" class.wrong={cell.is_displaced}>
          <Value value={cell.found}/>
        </span>
        else => <span class="meant" class.right={cell.is_displaced}>
          <Value value={cell.meant}/>
        </span>
      }
    }
  </data_table.Table>
  if @shown.size < cells.size {
    <small class="muted">
      "These are fields {@first_shown + 1} to {@first_shown + @shown.size} of {cells.size}."
    </small>
  }
}

fn tally(cells: [Cell]) -> Text {
  columns = cells.count(cell => cell.name is not none)
  displaced = cells.count(cell => cell.name is not none and cell.is_displaced)
  "{displaced.with_commas()} of {columns.with_noun("column", "columns")} affected"
}

view Value(value: Text?) {
  match value {
    none => <span class="absent">"no field"</span>
    some("") => <span class="absent">"empty"</span>
    some(text) => {
      start = text.first_chars(most_characters)
      <span class="value">
        {start.replace("\r\n", "↵").replace("\n", "↵").replace("\r", "↵")}
        if start.size < text.size { "…" }
      </span>
    }
  }
}
