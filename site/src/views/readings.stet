// The readings of the file in order, with those that score equally in one group.
import ../rules/analysis { Analysis }
import ../rules/dialect { Dialect }
import ../rules/readings { Reading }
import ../rules/scoring { Score }
import ../state/revisions

pub fn percent(score: Score) -> Text { "{score / 100}.{(score % 100).zero_pad(2)}%" }

pub view Readings(analysis: Analysis) {
  part = if analysis.preamble.count == 0 { "the whole file" } else { "all but the skipped lines" }

  <div class="stack">
    <p class="muted">
      "All {analysis.readings.size} readings were tried on {part}. A score is the share of rows "
      "that are sound, times the share of their cells that fit their column's type. "
      "Rows that a runaway quote swallows still count."
    </p>
    for group in analysis.readings.chunks_by(reading => reading.rank) key group[0].rank {
      (rank, score) = (group[0].rank, group[0].score)
      <details class="group" open={rank == 1 or score > 0 or rank == analysis.reading.rank}>
        <summary>
          <b class="rank">"#{rank}"</b>
          if group.size > 1 { <span class="badge hue-2">"{group.size}-way tie"</span> }
          <span class="gauge"><span style.width="{F64(score) / 100.0}%"></span></span>
          <b class="score">{percent(score)}</b>
        </summary>
        for reading in group { <Choice analysis={analysis} reading={reading}/> }
      </details>
    }
  </div>
}

view Choice(analysis: Analysis, reading: Reading) {
  (evidence, basis) = (reading.weighing.evidence, reading.weighing.basis())
  is_current = reading.dialect == analysis.reading.dialect

  <button
    class="plain choice"
    aria-pressed={is_current}
    on.click={revisions.revise(:read_as(reading.dialect))}
  >
    <span class="name">
      <DialectName dialect={reading.dialect}/>
      if is_current { <span class="badge primary">"Shown"</span> }
    </span>
    <small class="evidence">
      if evidence.width > 1 {
        "{evidence.width.with_commas()} columns · "
        "{evidence.sound_rows.with_commas()} of {evidence.rows.with_commas()} rows sound · "
        "{percent(evidence.type_score())} of cells fit"
      } else {
        "Leaves most rows in one piece"
      }
    </small>
    if basis != evidence {
      <small class="evidence">
        "Scored by the {basis.sound_rows.with_noun("row", "rows")} with {basis.width.with_commas()} fields, "
        "where {percent(basis.type_score())} of cells fit"
      </small>
    }
    if reading.is_lowered() {
      <small class="evidence">
        noun = reading.dialect.separator.noun
        if reading.is_outquoted {
          "Its score is lowered, since only double quotes hold a {noun} or a line break"
        } else {
          "Its score is lowered, since the header has no {noun}"
        }
      </small>
    }
    if analysis.rivals.first_where(it => it.dialect == reading.dialect) is some(rival) {
      if rival.parts_at is some(place) {
        <small class="rival warning">
          "Splits the file differently, from record {place.record.with_commas()} on line {place.line.with_commas()}"
        </small>
      } else {
        <small class="rival">"Splits the file at the same places"</small>
      }
    }
  </button>
}

pub view DialectName(dialect: Dialect) {
  <span class="glyph" aria-hidden="true">{dialect.separator.glyph}</span>
  <span class="dialect"><b>{dialect.separator.noun}</b>" · {dialect.style.label}"</span>
}
