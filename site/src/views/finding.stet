// The selected stretch: the character to blame, and what it did to the columns.
import icons { Icon }
import ../rules/diagnosis { Finding, Suspect }
import ../rules/highlighting { highlight }
import ../rules/study { Study }
import ../rules/wording
import ../state/selection
import ../rules/displacement { compare }
import ./comparison { Comparison }
import ./fixing { FixButton }
import ./text { Pieces }

const excerpt_bytes = 40

pub view Diagnosis(study: Study, finding: Finding, suspect: Suspect) {
  separator = study.sheet.dialect.separator.noun
  place = suspect.place

  <article class="stack diagnosis">
    <header>
      <div>
        <h3>{wording.title(suspect.cause, separator)}</h3>
        <button class="link place" on.click={selection.show_suspect(selection.suspect_index)}>
          {wording.locate(place)}
        </button>
      </div>
      if selection.group is some(group) {
        <Stepper
          noun="row"
          index={group.rows_before(finding.stretch.first)}
          count={group.rows.size}
        />
      } else if selection.selected is some(index) {
        <Stepper noun="finding" index={index} count={study.stretches.size}/>
      }
    </header>
    if selection.group is some(group) and selection.selected is some(index) {
      <div class="row scope">
        <span class="badge">"Group"</span>
        <span class="scope-size">{wording.group_size(study, group)}</span>
        <button class="small end" on.click={selection.select(index)}>"Leave the group"</button>
      </div>
    }
    if finding.suspect_count > 1 { <Suspects count={finding.suspect_count}/> }
    <div class="excerpt">
      <Pieces
        pieces={highlight(
          study.sheet,
          study.sheet.line_index(place.offset),
          selection.blame,
          excerpt_bytes,
        )}
      />
    </div>
    <p>
      "{wording.explanation(suspect.cause, finding.stretch.symptom, separator)} "
      <span class="consequence">{wording.consequence(study, finding.stretch, place)}</span>
    </p>
    if study.has_header_in(finding.stretch) and wording.header_dispute(study) is some(dispute) {
      <p class="alert warning">{dispute}</p>
    }
    if wording.duplicate_warning(study, suspect.cause) is some(warning) {
      <p class="alert warning">{warning}</p>
    }
    if suspect.is_doubtful {
      <p class="alert warning">
        "That still leaves a value out of place, so there may be a second mistake."
      </p>
    }
    <FixButton suspect={suspect}/>
    if suspect.cause is not :blank | :repeated_header {
      cells = compare(study, study.sheet.fields(finding.stretch.first), suspect)
      <Comparison cells={cells} has_guess={not suspect.meant.is_empty()}/>
    }
  </article>
}

view Stepper(noun: Str, index: Size, count: Size) {
  <div class="stepper">
    <button
      class="icon ghost"
      aria-label="Previous {noun}"
      disabled={index == 0}
      on.click={selection.step(-1)}
    >
      <Icon name={icons.chevron_left}/>
    </button>
    <span class="muted">"{(index + 1).with_commas()} of {count.with_commas()}"</span>
    <button
      class="icon ghost"
      aria-label="Next {noun}"
      disabled={index + 1 == count}
      on.click={selection.step(1)}
    >
      <Icon name={icons.chevron_right}/>
    </button>
  </div>
}

view Suspects(count: Size) {
  <div class="row suspects">
    <span class="badge hue-2">"Tie"</span>
    <span>"Suspect {selection.suspect_index + 1} of {count} that fit equally well"</span>
    <button
      class="small end"
      on.click={selection.show_suspect((selection.suspect_index + 1) % count)}
    >
      "Next suspect"
    </button>
  </div>
}
