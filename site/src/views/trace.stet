// Takes the row number from an importer's error, and says where its trouble began.
import ../examples { failed_row }
import ../rules/study { Study }
import ../rules/tracing { Counting, Trail, follow, is_skipped }
import ../rules/wording
import ../state/selection
import ./text { scroll_to_line }

var typed = ""

// People copy the number as their importer printed it, which may be with a thousands mark.
live row = @typed.replace(",", "").replace(".", "").replace(" ", "").to_int()

pub view Trace(study: Study) {
  <div class="stack">
    <label>
      "The import failed at row"
      <input
        inputmode="numeric"
        placeholder="such as {failed_row.with_commas()}"
        value={edit @typed}
      />
    </label>
    if @row is some(row) {
      for counting in Counting.all {
        <section class="trail">
          <h3>{counting.label}</h3>
          if follow(study, row, counting) is some(trail) {
            <Outcome study={study} trail={trail}/>
          } else if is_skipped(study, row, counting) {
            <p>
              "That's "
              <button class="link" on.click={scroll_to_line(row - 1)}>
                "line {row.with_commas()}"
              </button>
              ", which is skipped."
            </p>
          } else {
            <p class="muted">"The file has no such row."</p>
          }
        </section>
      }
    } else if @typed.is_blank() {
      <p class="muted">
        "An importer reports where it gave up, which may be long after the mistake."
      </p>
    } else {
      <p class="danger" role="alert">"Enter just the row's number."</p>
    }
  </div>
}

view Outcome(study: Study, trail: Trail) {
  place = trail.place

  <p>
    "That's "
    <button class="link" on.click={scroll_to_line(place.line - 1)}>
      "record {place.record.with_commas()}, line {place.line.with_commas()}"
    </button>
    match trail.lead {
      :within(_) => ", which is damaged by this:"
      :after(_) => ", which is sound. The nearest damage above it is this:"
      :clear => ", which is sound. No row goes wrong above it."
    }
  </p>
  if trail.lead is :within(index) | :after(index) {
    suspect = study.finding(index).suspects[0]
    <button class="lead" on.click={selection.select(index)}>
      <b>{wording.title(suspect.cause, study.sheet.dialect.separator.noun)}</b>
      " at {wording.locate(suspect.place)}"
    </button>
  }
}
