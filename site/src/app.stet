import icons { Icon }
import uploads
import widgets/dialog
import widgets/toasts
import widgets/tooltips
import ./state/workspace
import ./views/bench { Bench }
import ./views/help { HelpDialog }
import ./views/opening { OpenButtons, open_first }
import ./views/verdict { Verdict }

view Page() {
  <uploads.DropZone class="app" on.files={open_first(value)} on.keydown={help.hear_key(event)}>
    <header class="top">
      <h1><span class="logo"><Icon name={icons.quote}/></span>"Why This CSV Breaks"</h1>
      <p class="hint" role="status">
        if workspace.is_busy {
          <span class="spinner"></span>"Trying every separator, quote and escape…"
        } else {
          "Drop a file anywhere. It never leaves this device."
        }
      </p>
      <OpenButtons/>
    </header>
    <main class.stale={workspace.is_busy}>
      if workspace.current is some(analysis) {
        <Verdict analysis={analysis}/>
        <Bench analysis={analysis}/>
      }
    </main>
    <HelpDialog/>
    <dialog.ConfirmDialog/>
    <toasts.ToastList/>
    <tooltips.Tooltips/>
  </uploads.DropZone>
}
