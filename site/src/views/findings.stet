// The file's groups of damaged rows, and then every finding in order.
import icons { Icon }
import widgets/toasts
import ../rules/analysis { Analysis }
import ../rules/study { Study }
import ../rules/summary { report }
import ../rules/wording
import ../state/grouping
import ../state/opener
import ../state/selection
import ../state/workspace
import ./groups { Groups }
import ./halves { Halves }

pub view Findings(analysis: Analysis) {
  action copy_report() {
    skip if running

    while grouping.groups is none { await sleep(50ms) }
    (some(shown), some(groups)) = (workspace.current, grouping.groups) else return
    if await Clipboard.write(report(opener.source.name, shown, groups)) {
      toasts.show("The report is copied.", kind: :success)
    } else {
      toasts.show("This browser wouldn't copy the report.", kind: :error)
    }
  }

  count = analysis.study.stretches.size

  <div class="stack">
    <Groups study={analysis.study}/>
    if count > 0 { <Halves study={analysis.study}/> }
    <div class="row">
      <b class="total">{count.with_noun("finding", "findings")}</b>
      <button class="small end" on.click={copy_report()}>
        if copy_report.running {
          <span class="spinner"></span>
        } else {
          <Icon name={icons.clipboard}/>
        }
        "Copy report"
      </button>
    </div>
    if analysis.study.stretches.any(it => it.symptom is :broken_quote | :swallowed_rows) {
      <p class="muted">
        "A runaway quote hides any damage in the lines that it swallows, until it's fixed."
      </p>
    }
    <ol class="findings">
      for index in 0..count row_height 56 { <li><Entry study={analysis.study} index={index}/></li> }
    </ol>
  </div>
}

view Entry(study: Study, index: Size) {
  if index >= study.stretches.size { return }

  finding = study.finding(index)
  suspect = finding.suspects[0]

  <button
    class="plain entry"
    aria-current={selection.selected == index}
    on.click={selection.select(index)}
  >
    <span class="dot" class.severe={finding.stretch.is_severe()}></span>
    <span class="words">
      <b>{wording.title(suspect.cause, study.sheet.dialect.separator.noun)}</b>
      <small class="muted">{wording.locate(suspect.place)}</small>
    </span>
    (first, last) = study.lines_of(finding.stretch)
    if finding.suspect_count > 1 {
      <span class="badge hue-2">"{finding.suspect_count} suspects"</span>
    }
    if last > first {
      <span class="badge">"{(last - first + 1).with_commas()} lines"</span>
    }
    if not finding.stretch.is_severe() { <span class="badge warning">"Minor"</span> }
  </button>
}
