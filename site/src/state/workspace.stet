// What's known about the file that's open. The other modules here each change it in their own way,
// by examining the file again and then showing what they find.
import worker
import ../rules/analysis { Analysis, analyze }
import ../rules/dialect { Dialect }
import ./downloads
import ./grouping
import ./opener
import ./revisions
import ./selection
import ./skip_box

pub var current: Frozen<Analysis>? = none

pub live is_busy = opener.is_busy or revisions.is_busy or skip_box.is_busy

pub fn examine(file: List<u8>, dialect: Dialect?, skipped_lines: Size) -> Analysis {
  await worker.run(() => analyze(file, dialect, skipped_lines: skipped_lines))
    else analyze(file, dialect, skipped_lines: skipped_lines)
}

pub fn show(take found: Analysis) {
  skip_box.follow(found)
  grouping.start_over(found.study)
  revisions.forget_outcome()
  @current = Frozen.of(found)
}

// Shows the same file in another reading, or with other lines skipped.
pub fn show_afresh(take found: Analysis) {
  show(found)
  downloads.forget_lone_half()
  selection.start_over()
}
