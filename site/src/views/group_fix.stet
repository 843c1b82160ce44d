// Asks before fixing a group, and says what came of it.
import extra/data_table
import widgets/dialog
import ../rules/groups { Group }
import ../rules/previews { Preview, previews }
import ../rules/study { Study }
import ../rules/wording
import ../state/revisions

const columns = [
  data_table.column("row", "Row", width: 190, cell_class: "wrap", has_data: false),
  data_table.column("was", "Before", cell_class: "wrap", has_data: false),
  data_table.column("becomes", "After", cell_class: "wrap", has_data: false),
]

pub view GroupFixDialog(study: Study, group: Group, on.close) {
  live shown = previews(study, group)
  live table = data_table.table(@shown, preview => preview.place, columns, is_paged: false)

  fn confirm() {
    revisions.revise(:fix_group(group.mistake))
    on.close()
  }

  question = "Fix {group.ready.size.with_noun("row", "rows")}?"

  <dialog.Dialog class="group-fix" aria-label={question} on.close={on.close()}>
    <form on.submit={confirm()}>
      <h2>{question}</h2>
      <p>
        "{wording.mistake_title(study, group.mistake)}: {wording.group_size(study, group)}. "
        for sentence in wording.held_back(group) { "{sentence} " }
        if @shown.size < group.ready.size { "These are the first {@shown.size} to be fixed." }
      </p>
      <data_table.Table table={@table} label="The rows before and after" class="previews">
        view cell(preview, field) {
          match field {
            "row" => <span class="where">{preview.place}</span>
            "was" => <samp class="before">
              {preview.lead}<del>{preview.before}</del>{preview.tail}
            </samp>
            else => <After preview={preview}/>
          }
        }
      </data_table.Table>
      <small class="muted">"This changes a copy, and one Undo takes it all back."</small>
      <footer>
        <button type="button" on.click={on.close()}>"Cancel"</button>
        <button class="primary">"Confirm"</button>
      </footer>
    </form>
  </dialog.Dialog>
}

view After(preview: Preview) {
  if [preview.lead, preview.after, preview.tail].all(text => text.is_empty()) {
    <i class="after muted">"removed"</i>
  } else {
    <samp class="after">{preview.lead}<ins>{preview.after}</ins>{preview.tail}</samp>
  }
}

// The status is drawn even while it's empty, so that a screen reader hears it change.
pub view GroupOutcome() {
  <div role="status">
    if revisions.outcome is some(it) {
      <p class="alert success group-outcome">
        "{it.fixed.with_noun("row was", "rows were")} fixed, and {it.held.with_commas()} held back."
      </p>
    }
  </div>
}
