// The answer to the page's question, in a banner.
import icons { Icon }
import ../rules/analysis { Analysis }
import ../rules/summary
import ../selection
import ./fixing { Fixes }

pub view Verdict(analysis: Analysis) {
  verdict = summary.verdict(analysis.study)

  <section class="verdict {verdict.tone.name}" aria-label="Verdict">
    <span class="sign">
      match verdict.tone {
        :broken => <Icon name={icons.crosshair}/>
        :doubtful => <Icon name={icons.triangle_alert}/>
        :sound => <Icon name={icons.circle_check}/>
      }
    </span>
    <div class="words" aria-live="polite">
      <h2>{verdict.headline}</h2>
      <p>
        <span class="detail">{verdict.detail}</span>
        if analysis.rivals.any(rival => rival.parts_at is not none) {
          " "
          <button class="link" on.click={selection.show_panel(:readings)}>
            "A tied reading splits the file differently."
          </button>
        }
      </p>
    </div>
    <Fixes/>
  </section>
}
