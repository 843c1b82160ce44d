// The file's text, with each line's number, record and field count beside it.
import page
import ../rules/highlighting { Piece, highlight }
import ../rules/overview { bar_length }
import ../rules/preamble { Preamble }
import ../rules/study { Study }
import ../state/selection

pub const line_height = 24
const caption_height = 28.0
const most_bytes_in_line = 2000

// The index of the first line that's in view, and how many are.
pub var lines_in_view = (0, 0)

// Leaves a few lines above it, for context.
pub fn scroll_to_line(line: Int) {
  Window.scroll_to_row("text", "{max(line - 5, 0)}", -caption_height)
}

fn note_view(first_line: Int) {
  box = page.rect("#text") else return
  count = (box.height / F64(line_height)).to_int() else return
  @lines_in_view = (first_line, count)
}

pub view FileText(preamble: Preamble, study: Study) {
  task show_blame {
    restart on selection.reveals

    await next_draw()
    scroll_to_line((selection.suspect?.place.line else (preamble.count + 1)) - 1)
    await Window.wait_for_match("#blamed")
    Window.scroll_into_view("blamed")
  }

  <div
    id="text"
    class="text"
    role="region"
    aria-label="The file's text"
    tabindex="0"
    on.mount={note_view(0)}
    on.scroll={note_view(event.top_row_key.to_int() else 0)}
  >
    <div class="sheet">
      <div class="captions">
        <div class="gutter">
          <span>"Line"</span><span>"Record"</span><span class="fields">"Fields"</span>
        </div>
        <samp class="legend">
          for i, column in study.layout.columns.first_items(100) key i {
            <span class="ink-{i % 6}">{column.name}</span>
          }
        </samp>
      </div>
      for line in 0..study.sheet.total_lines() row_height 24 {
        if line < preamble.count {
          <SkippedLine preamble={preamble} line={line}/>
        } else {
          <Line study={study} line={line - preamble.count}/>
        }
      }
    </div>
  </div>
}

view SkippedLine(preamble: Preamble, line: Size) {
  if line >= preamble.count { return }

  <div class="line skipped">
    <div class="gutter"><span class="line-number">{(line + 1).with_commas()}</span></div>
    <samp>{preamble.text(line, most_bytes_in_line).replace("\t", "⇥")}</samp>
  </div>
}

// `line` counts from below the skipped lines.
view Line(study: Study, line: Size) {
  if line >= study.sheet.line_count() { return }

  start = study.sheet.line_starts[line]
  index = study.sheet.record_index(start)
  record = study.sheet.records[index]
  stretch = study.stretch_of(index)
  is_severe = stretch.map(it => study.stretches[it].is_severe())

  // A click here is only a shortcut. The strip and the list of findings do the same by keyboard.
  <div
    role="presentation"
    class="line"
    class.severe={is_severe == true}
    class.mild={is_severe == false}
    class.selected={stretch is not none and stretch == selection.selected}
    on.click={if stretch is some(it) and it != selection.selected { selection.select(it) }}
  >
    <div class="gutter">
      <span class="line-number">{study.sheet.line_number(start).with_commas()}</span>
      if record.start == start {
        <span class="record-number">{(index + 1).with_commas()}</span>
        <span class="field-count">{record.field_count}</span>
        <span
          class="bar"
          style.width="{bar_length(record.field_count, study.layout.width())}%"
        ></span>
      } else {
        <span class="continued" data-tip="Still record {(index + 1).with_commas()}">"⋮"</span>
      }
    </div>
    <Pieces
      pieces={highlight(study.sheet, line, selection.blame, most_bytes_in_line)}
      blame_id="blamed"
    />
  </div>
}

pub view Pieces(pieces: [Piece], blame_id: HtmlName? = none) {
  <samp>
    for i, piece in pieces key i {
      text = piece.text.replace("\t", "⇥")
      match piece.role {
        :gap => <mark
          id={blame_id}
          class="gap"
          role="img"
          aria-label="Something is missing here"
        ></mark>
        _ if piece.is_blamed => <mark id={blame_id}>{text}</mark>
        :value(column) => <span class="ink-{column % 6}">{text}</span>
        :runaway => <span class="runaway">{text}</span>
        :separator | :line_break | :ellipsis => <span class="punctuation">{text}</span>
      }
    }
  </samp>
}
