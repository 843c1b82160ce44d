// Squeezes a whole file's field counts into a strip of bands, each of which covers some lines.
import ./study { Study }

// `fewest` and `most` are the extremes among the records on a band's lines, since an average would
// hide one bad row among hundreds. `stretch` is the worst that it touches. A band `is_continued` if
// it's all the middle or the end of one record.
pub data Band { fewest: Size, most: Size, stretch: Size?, is_continued: Bool }

// The bands from `first` up to `end` all lead to one stretch.
pub data Patch { key first: Size, end: Size, stretch: Size }

// A band is none if all its lines are skipped.
pub fn bands_of(study: Study, most_bands: Size) -> List<Band?> {
  sheet = study.sheet
  lines = sheet.total_lines()
  count = min(lines, most_bands)
  List.filled_by(count, band => {
    end_line = (band + 1) * lines / count - sheet.skipped_lines
    if end_line <= 0 { return none }

    start = sheet.line_starts[max(band * lines / count - sheet.skipped_lines, 0)]
    first = sheet.record_index(start)
    last = sheet.record_index(sheet.line_starts[end_line - 1])
    counts = sheet.records[first..=last].map(record => record.field_count)
    Band {
      fewest: counts.min() else panic("a band has no records"),
      most: counts.max() else panic("a band has no records"),
      stretch: worst_stretch(study, first, last),
      is_continued: sheet.records[last].start < start,
    }
  })
}

fn worst_stretch(study: Study, first: Size, last: Size) -> Size? {
  claim if result is some(index) {
    study.stretches.get(index) is some(worst) and worst.first <= last and first <= worst.last
  }

  claim every stretch in study.stretches {
    if stretch.first <= last and first <= stretch.last {
      result is some(index)
        and (study.stretches.get(index)?.is_severe() == true or not stretch.is_severe())
    }
  }

  from = try study.stretch_from(first)
  touched = study.stretches[from..study.stretches.partition_point(it => it.first <= last)]

  // The stretches are in order, so those that touch the records are side by side.
  prove every index, stretch in study.stretches {
    (stretch.first <= last) == (index < from + touched.size)
  }

  // Without this, the prover searches a long time for a stretch's place among those.
  prove every index in from..from + touched.size { study.stretches[index] == touched[index - from] }

  if touched.is_empty() { return none }
  from + (touched.find_where(stretch => stretch.is_severe()) else 0)
}

pub fn patches_of(bands: [Band?]) -> List<Patch> {
  var patches = List<Patch>(), first: Size = 0
  for run in bands.chunks_by(band => band?.stretch) {
    if run[0]?.stretch is some(stretch) {
      patches.push(Patch { first, end: first + run.size, stretch })
    }

    first += run.size
  }

  patches
}

pub const usual_bar = 60

// How long a record's bar is, out of 100. A miscount is exaggerated so that it shows even when it's
// one field in hundreds.
pub fn bar_length(count: Size, width: Size) -> Int {
  require width > 0
  claim 0 < result <= 100
  claim (result < usual_bar) == (count < width) and (result > usual_bar) == (count > width)
  claim count == width or (result - usual_bar).abs() >= 15

  scaled = usual_bar * count / width
  if count < width { return scaled.clamp(6, usual_bar - 18) }
  if count > width { scaled.clamp(usual_bar + 22, 100) } else { usual_bar }
}
