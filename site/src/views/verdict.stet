// The answer to the page's question, in a banner.
import icons { Icon }
import ../rules/analysis { Analysis }
import ../rules/summary
import ../state/selection
import ./fixing { Fixes }

pub view Verdict(analysis: Analysis) {
  verdict = summary.verdict(analysis.study)
  is_contested = analysis.rivals.any(rival => rival.parts_at is not none)
  tone: summary.Tone = if is_contested and verdict.tone is :sound {
    :doubtful
  } else {
    verdict.tone
  }

  <section class="verdict {tone.name}" aria-label="Verdict">
    <span class="sign">
      match tone {
        :broken => <Icon name={icons.crosshair}/>
        :doubtful => <Icon name={icons.triangle_alert}/>
        :sound => <Icon name={icons.circle_check}/>
      }
    </span>
    <div class="words" aria-live="polite">
      <h2>{verdict.headline}</h2>
      <p>
        <span class="detail">{verdict.detail}</span>
        if is_contested {
          " "
          <button class="link" on.click={selection.show_panel(:readings)}>
            "A tied reading splits the file differently."
          </button>
        }
      </p>
    </div>
    <Fixes/>
  </section>
}
