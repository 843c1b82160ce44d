// The strip beside the text, which has the field counts of the whole file from top to bottom.
import ../rules/overview { Band, bands_of, bar_length, patches_of, usual_bar }
import ../rules/study { Study }
import ../state/selection
import ./text { line_height, scroll_to_line }

const most_bands = 160

pub view Strip(study: Study) {
  live bands = bands_of(study, most_bands)
  live lines = study.sheet.total_lines()
  var is_held = false

  fn scrub(event: PointerEvent) {
    scroll_to_line((event.y / event.height * F64(@lines)).to_int_clamped(0, @lines - 1))
  }

  if @bands.is_empty() { return }
  <nav class="strip" aria-label="Field counts of the whole file">
    <span class="caption">"Whole file"</span>
    <div class="track" style.max-height="{@lines * line_height}px">
      <svg
        viewBox="0 0 100 {@bands.size}"
        preserveAspectRatio="none"
        role="img"
        aria-label="A bar for each part of the file, as long as its field count"
        on.pointerdown={
          @is_held = true
          scrub(event)
        }
        on.pointermove={if @is_held { scrub(event) }}
        on.pointerup={@is_held = false}
        on.pointercancel={@is_held = false}
      >
        for i, band in @bands key i {
          if band is some(it) { <Bar study={study} band={it} y={i}/> }
        }
        <line x1={usual_bar} x2={usual_bar} y1="0" y2={@bands.size}/>
      </svg>
      <Patches study={study} bands={@bands}/>
      <Lens lines={@lines}/>
    </div>
  </nav>
}

view Bar(study: Study, band: Band, y: Int) {
  width = study.layout.width()
  is_severe = band.stretch.map(index => study.stretches[index].is_severe())

  <g
    class.severe={is_severe == true}
    class.mild={is_severe == false}
    class.faint={band.is_continued}
  >
    if band.most != band.fewest {
      <rect
        class.faint={band.most <= width}
        y={y}
        height="0.8"
        width={bar_length(band.most, width)}
      />
    }
    <rect y={y} height="0.8" width={bar_length(band.fewest, width)}/>
  </g>
}

view Patches(study: Study, bands: [Band?]) {
  for patch in patches_of(bands) {
    stretch = study.stretches[patch.stretch]
    (line, _) = study.lines_of(stretch)
    label = "Damage from record {(stretch.first + 1).with_commas()}, line {line.with_commas()}"
    <button
      class="plain patch"
      aria-label={label}
      data-tip={label}
      aria-current={selection.selected == patch.stretch}
      style.top="{percent(patch.first, bands.size)}%"
      style.height="{percent(patch.end - patch.first, bands.size)}%"
      on.click={selection.select(patch.stretch)}
    ></button>
  }
}

// Marks the part of the file that the text is scrolled to.
view Lens(lines: Size) {
  (first, count) = text.lines_in_view

  if 0 < count < lines {
    <div
      class="lens"
      style.top="{percent(first, lines)}%"
      style.height="{percent(count, lines)}%"
    ></div>
  }
}

fn percent(part: Int, whole: Int) -> F64 { F64(part) * 100.0 / F64(whole) }
