// The box that sets how many lines at the top are skipped.
import ../rules/cuts { QuotedValue }
import ../state/skip_box { Refusal }
import ../state/workspace

// A number waits for Enter or for the focus to leave, so that typing 10 doesn't first skip 1.
pub view SkipBox() {
  has_note = skip_box.refusal is not none or workspace.current?.lowered_for is not none

  <label class="skip">
    "Lines to skip"
    <input
      inputmode="numeric"
      enterkeyhint="done"
      autocomplete="off"
      aria-describedby={if has_note { "skip-note" } else { none }}
      value={skip_box.entry}
      on.input={skip_box.enter(value)}
      on.change={skip_box.submit(value)}
    />
  </label>
  if skip_box.refusal is some(refusal) {
    <p id="skip-note" class="danger refusal" role="alert">{reason(refusal)}</p>
  } else if workspace.current is some(analysis) and analysis.lowered_for is some(value) {
    <p id="skip-note" class="warning lowered" role="alert">
      "Lines to skip was lowered to {analysis.preamble.count.with_commas()}, "
      "so as not to cut {describe(value)}."
    </p>
  }
}

fn reason(refusal: Refusal) -> Text {
  match refusal {
    :unusable(:not_whole) => "Lines to skip takes only a whole number from 0 up, in digits."
    :unusable(:leaves_no_lines) => "Skipping that many would leave no lines."
    :unusable(:leaves_blank_lines) => "Skipping that many would leave only blank lines."
    :cuts(value) => "Skipping that many would cut {describe(value)}."
  }
}

fn describe(value: QuotedValue) -> Text {
  (first, last) = (value.first_line.with_commas(), value.last_line.with_commas())
  "the quoted value that runs from line {first} to line {last}"
}
