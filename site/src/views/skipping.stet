// The box that sets how many lines at the top are skipped.
import ../rules/preamble { Unusable }
import ../workspace

// A number waits for Enter or for the focus to leave, so that typing 10 doesn't first skip 1.
pub view SkipBox() {
  <label class="skip">
    "Lines to skip"
    <input
      inputmode="numeric"
      enterkeyhint="done"
      autocomplete="off"
      aria-describedby={if workspace.skip_refusal is none { none } else { "skip-refusal" }}
      value={workspace.skip_entry}
      on.input={workspace.enter_skip(value)}
      on.change={workspace.skip_lines(value)}
    />
  </label>
  if workspace.skip_refusal is some(refusal) {
    <p id="skip-refusal" class="danger refusal" role="alert">{reason(refusal)}</p>
  }
}

table reason(refusal: Unusable) -> Str {
  :not_whole          => "Lines to skip takes only a whole number from 0 up, in digits."
  :leaves_no_lines    => "Skipping that many would leave no lines."
  :leaves_blank_lines => "Skipping that many would leave only blank lines."
}
