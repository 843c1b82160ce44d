// The keyboard shortcuts, and a dialog that explains the page.
import widgets/dialog
import widgets/shortcuts { Command }
import ../state/revisions
import ../state/selection

type Shortcut = next | previous | undo | help

const commands = [
  Command { id: Shortcut.next, label: "Next finding", keys: "n" },
  Command { id: Shortcut.previous, label: "Previous finding", keys: "p" },
  Command { id: Shortcut.undo, label: "Undo the last fix", keys: "mod+z" },
  Command { id: Shortcut.help, label: "Show this help", keys: "?" },
]

var listener = shortcuts.Listener()
var is_open = false

pub fn show() { @is_open = true }

pub fn hear_key(event: KeyEvent) {
  match @listener.press(event, commands) else return {
    :next => selection.step(1)
    :previous => selection.step(-1)
    :undo => revisions.revise(:undo)
    :help => show()
  }
}

pub view HelpDialog() {
  if not @is_open { return }

  <dialog.Dialog aria-label="How to read this page" on.close={@is_open = false}>
    <div class="stack">
      <h2>"How to read this page"</h2>
      <p>
        "A "
        <b>"line"</b>
        " is what a text editor counts. A "
        <b>"record"</b>
        " is what an importer "
        "counts, starting with the header. They drift apart at each line break inside quotes."
      </p>
      <p>
        "Each "
        <b>"bar"</b>
        " shows a record's field count, and the strip on the left has them for "
        "the whole file. Select a red or amber stretch to see the character that's likely to blame."
      </p>
      <p>"Each column has its own color, so a displaced value stands out from those above it."</p>
      <p>
        "If there's a title or a comment above the header, set "
        <b>"Lines to skip"</b>
        ". Records then count from below those lines, and lines still count from the top."
      </p>
      <shortcuts.Sheet commands={commands}/>
      <button on.click={@is_open = false}>"Close"</button>
    </div>
  </dialog.Dialog>
}
