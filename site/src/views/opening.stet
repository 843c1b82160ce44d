// The buttons that open a file.
import icons { Icon }
import uploads
import widgets/dialog
import widgets/menus
import ../examples { Example }
import ../state/opener
import ./help

pub fn open_first(files: [File]) {
  if files.first() is some(file) { opener.open(:file(file)) }
}

pub view OpenButtons() {
  var is_pasting = false

  <div class="row buttons">
    <button class="icon ghost" aria-label="Help" data-tip="Help" on.click={help.show()}>
      <Icon name={icons.info}/>
    </button>
    <menus.Menu class="ghost">
      view label() { "Examples" <Icon name={icons.chevron_down}/> }
      for example in Example.all {
        <menus.MenuItem on.click={opener.open(:example(example))}>
          <span class="example">
            <b>{example.file_name}</b><small class="muted">{example.summary}</small>
          </span>
        </menus.MenuItem>
      }
    </menus.Menu>
    <button class="ghost" on.click={@is_pasting = true}>"Paste text"</button>
    <uploads.FileButton class="primary" multiple={false} on.files={open_first(value)}>
      <Icon name={icons.file_up}/>"Open a file"
    </uploads.FileButton>
  </div>
  if @is_pasting { <PasteDialog on.close={@is_pasting = false}/> }
}

view PasteDialog(on.close) {
  var text = ""

  fn submit() {
    opener.open(:pasted(@text))
    on.close()
  }

  <dialog.Dialog aria-label="Paste text" on.close={on.close()}>
    <form on.submit={submit()}>
      <label>
        "Delimited text"
        <textarea autofocus spellcheck="false" value={edit @text}></textarea>
      </label>
      <footer>
        <button type="button" on.click={on.close()}>"Cancel"</button>
        <button class="primary" disabled={@text.is_blank()}>"Examine"</button>
      </footer>
    </form>
  </dialog.Dialog>
}
