// Opens a file in place of the one that's shown.
import widgets/dialog
import widgets/toasts
import ./downloads
import ./inputs { Input, Source, load }
import ./revisions
import ./selection
import ./skip_box
import ./workspace

pub var source = Source { name: "" }

pub live is_busy = replace_file.running

task open_first_example { open(:example(:orders)) }

pub action open(input: Input) {
  restart if running

  if downloads.has_unsaved_fixes {
    detail = "You haven't downloaded your fixes to {@source.name}."
    if not await dialog.confirm("Discard your fixes?", detail: detail, accept: "Discard") { return }
  }

  replace_file(input)
}

// If the input is refused, the file that was open stays open.
action replace_file(input: Input) {
  restart if running

  (opened, bytes) = await load(input) catch refused {
    toasts.show(refused.message, kind: :error, duration: 10s)
    return
  }

  // What's under way was meant for the old file, and mustn't land on the new one.
  revisions.cancel()
  skip_box.cancel()
  workspace.show(await workspace.examine(bytes, none, 0))

  @source = opened
  revisions.start_over()
  skip_box.start_over()
  selection.start_over()
  selection.show_panel(:diagnosis)
}
