// The file's text, with each line's number, record and field count beside it.
import ../rules/highlighting { Piece, highlight }
import ../rules/study { Study }

const most_bytes_in_line = 2000

pub view FileText(study: Study) {
  <div id="text" class="text" role="region" aria-label="The file's text" tabindex="0">
    <div class="sheet">
      <div class="captions">
        <div class="gutter">
          <span>"Line"</span><span>"Record"</span><span class="fields">"Fields"</span>
        </div>
      </div>
      for line in 0..study.sheet.line_count() row_height 24 { <Line study={study} line={line}/> }
    </div>
  </div>
}

view Line(study: Study, line: Size) {
  start = study.sheet.line_starts.get(line) else return
  index = study.sheet.record_index(start)
  record = study.sheet.records[index]

  <div class="line">
    <div class="gutter">
      <span class="line-number">{(line + 1).with_commas()}</span>
      if record.start == start {
        <span class="record-number">{(index + 1).with_commas()}</span>
        <span class="field-count">{record.field_count}</span>
      } else {
        <span class="continued" title="Record {(index + 1).with_commas()} goes on">"⋮"</span>
      }
    </div>
    <Pieces pieces={highlight(study.sheet, line, none, most_bytes_in_line)}/>
  </div>
}

pub view Pieces(pieces: [Piece]) {
  <samp>
    for i, piece in pieces key i {
      text = piece.text.replace("\t", "⇥")
      match piece.role {
        _ if piece.is_blamed => <mark>{text}</mark>
        :value(column) => <span class="ink-{column % 6}">{text}</span>
        :runaway => <span class="runaway">{text}</span>
        :separator | :line_break | :gap | :ellipsis => <span class="punctuation">{text}</span>
      }
    }
  </samp>
}
