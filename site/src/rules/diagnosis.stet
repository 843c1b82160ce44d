// Names the character that's most likely to blame for a damaged stretch.
import ./columns { Layout }
import ./count_guesses
import ./guesses { Cause, Guess, Scene, removing }
import ./lineup { Lineup, Splice }
import ./quote_guesses { first_loose_quote }
import ./repairs { Repair }
import ./safe_fixes { is_safe }
import ./scanner { Field, fill }
import ./sheet { Place, Sheet }
import ./stretches { Stretch, Symptom, is_fair, swallower }
import ./trials { Trial, best_of, try_guess }

// A guess may read the record again, so one that's larger than this gets only a first impression.
const most_bytes_tried = 32_000
const most_fields_tried = 1000

// Hundreds of suspects may tie, each with a value for every column, so they're given a few at a
// time.
const suspects_at_a_time = 5

// `meant` has the value that each column would hold if this is right, or none for one that has
// none. It's empty if that can't be said. A doubtful suspect still leaves a value out of place.
pub data Suspect {
  cause: Cause,
  place: Place,
  repair: Repair?,
  meant: List<Text?> = [],
  is_doubtful: Bool = false,
}

// `suspects` has some of the `suspect_count` that explain the damage equally well.
pub data Finding { stretch: Stretch, suspects: List<Suspect>, suspect_count: Size = 1 }
  where not suspects.is_empty()

spec fn is_stretch(sheet: Sheet, layout: Layout, stretch: Stretch) -> Bool {
  stretch.first <= stretch.last < sheet.records.size and is_fair(stretch, sheet, layout)
}

// Whether a scene has a stretch's first record, and the file as far as some point in that stretch.
spec fn is_scene_of(scene: Scene, sheet: Sheet, stretch: Stretch) -> Bool {
  stretch.first <= stretch.last < sheet.records.size
    and scene.bytes.size <= sheet.records[stretch.last].end
    and scene.bytes == sheet.bytes[..scene.bytes.size]
    and scene.dialect == sheet.dialect
    and fill(
      scene.fields,
      sheet.bytes,
      sheet.dialect,
      sheet.records[stretch.first].start,
      sheet.records[stretch.first].end,
    )
}

// The end of the file counts as part of the last record.
spec fn has_byte(sheet: Sheet, stretch: Stretch, at: Int) -> Bool {
  stretch.first <= stretch.last < sheet.records.size
    and sheet.records[stretch.first].start <= at
    and (at < sheet.records[stretch.last].end
      or at == sheet.records[stretch.last].end == sheet.bytes.size)
}

// A repeated header's fix may take out only a byte order mark, the header's text and a line break.
pub spec fn Suspect.has_safe_fix(self, sheet: Sheet, layout: Layout) -> Bool {
  repair = @repair else return true
  if @cause is not :repeated_header { return is_safe(repair, @cause, sheet.bytes, sheet.dialect) }

  header = layout.header else return false
  repair.text.is_empty() and header.is_repeated_in(sheet.bytes, repair.start, repair.end)
}

// Its suspects begin with the one at index `first_suspect`, which has to be one that there is.
pub fn diagnose(
  sheet: Sheet,
  layout: Layout,
  stretch: Stretch,
  first_suspect: Size = 0,
) -> Finding {
  proved require is_stretch(sheet, layout, stretch)
  claim result.stretch == stretch
  claim every suspect in result.suspects { sheet.is_right(suspect.place) }
  claim every suspect in result.suspects { has_byte(sheet, stretch, suspect.place.offset) }
  claim every suspect in result.suspects { suspect.has_safe_fix(sheet, layout) }
  claim if stretch.symptom is :too_few {
    every suspect in result.suspects { suspect.repair is none }
  }

  claim if result.suspects.any(suspect => suspect.cause is :cut_off) {
    every suspect in result.suspects { suspect.repair is none }
  }

  // The rest of the row is lost, and mending its quote would only hide that.
  if sheet.is_cut_in_quote(stretch.last) {
    return Finding {
      stretch,
      suspects: [accuse(sheet, Guess { cause: :cut_off, at: sheet.bytes.size })],
    }
  }

  fields = sheet.fields(stretch.first)
  whole = Scene {
    bytes: sheet.bytes[..sheet.records[stretch.last].end],
    dialect: sheet.dialect,
    width: layout.width(),
    fields,
  }

  if part_to_try(whole, layout, stretch.symptom) is some(end) {
    scene = Scene { ..whole, bytes: sheet.bytes[..end] }
    lineup = if stretch.symptom is :too_few | :too_many {
      Lineup(scene, layout)
    } else {
      Lineup.unweighed(scene.width)
    }

    tied = likeliest(scene, layout, lineup, guesses_for(sheet, layout, scene, lineup, stretch))
    if not tied.is_empty() {
      suspects =
        tied[first_suspect..].first_items(suspects_at_a_time).map(it => describe(sheet, lineup, it))
      return Finding { stretch, suspects, suspect_count: tied.size }
    }
  }

  suspect = accuse(sheet, first_impression(whole, layout, stretch.symptom))
  prove if stretch.symptom is :blank { has_only_breaks(sheet, stretch.first, stretch.last) } by {
    blank_lines_are_breaks(sheet, stretch.first, stretch.last)
  }

  Finding { stretch, suspects: [suspect] }
}

// How far into the file the guesses are tried, or none if they shouldn't be.
fn part_to_try(scene: Scene, layout: Layout, symptom: Symptom) -> Size? {
  proved require scene.is_whole()
  claim if result is some(end) {
    end <= scene.bytes.size and match symptom {
      :broken_quote | :swallowed_rows => true
      :split_row => end == scene.bytes.size
      else => end >= scene.last_field().next
    }
  }

  if scene.fields.size > most_fields_tried { return none }

  limit = scene.start() + most_bytes_tried

  // A runaway field is mended near its start, however far it ran.
  if symptom is :broken_quote | :swallowed_rows {
    if scene.bytes.size <= limit { return scene.bytes.size }
    end = 1 + try scene.bytes[..limit].find_last_where(byte => byte is '\n' | '\r')
    return if runaway(scene, layout).start < end { end } else { none }
  }

  // A header's names can't be lined up by their types.
  if symptom is :too_few | :too_many and layout.is_header(scene.bytes, scene.fields) { return none }
  end = if symptom.forms_runs { scene.last_field().next } else { scene.bytes.size }
  if end <= limit { end } else { none }
}

spec fn Suspect.comes_from(self, guess: Guess) -> Bool {
  @cause == guess.cause
    and @place.offset == guess.at
    and if @repair is some(repair) { guess.change == :repair(repair) }
}

fn accuse(sheet: Sheet, guess: Guess) -> Suspect {
  repair = if guess.change is :repair(it) { some(it) } else { none }
  Suspect { cause: guess.cause, place: sheet.place(guess.at), repair }
}

fn describe(sheet: Sheet, lineup: Lineup, trial: Trial) -> Suspect {
  claim sheet.is_right(result.place) and result.comes_from(trial.guess)

  Suspect {
    ..accuse(sheet, trial.guess),
    meant: lineup.values_with(trial.splice),
    is_doubtful: trial.has_misfits(),
  }
}

// The best guesses. Of those that come to the same values, only the first is kept.
fn likeliest(scene: Scene, layout: Layout, lineup: Lineup, guesses: [Guess]) -> List<Trial> {
  claim every trial in result { guesses.has(trial.guess) }

  trials = best_of(layout, guesses.filter_map(it => try_guess(scene, layout, lineup, it)))
  var tied = List<Trial>(), seen = Set<Splice>()
  for trial in trials {
    if seen.has(trial.splice) { continue }
    seen.add(trial.splice)
    tied.push(trial)
  }

  tied
}

fn guesses_for(
  sheet: Sheet,
  layout: Layout,
  scene: Scene,
  lineup: Lineup,
  stretch: Stretch,
) -> List<Guess> {
  proved require is_stretch(sheet, layout, stretch) and is_scene_of(scene, sheet, stretch)
  proved require match stretch.symptom {
    :broken_quote | :swallowed_rows => true
    :split_row => scene.bytes.size == sheet.records[stretch.last].end
    else => scene.bytes.size >= sheet.records[stretch.first].end
  }

  claim every guess in result { has_byte(sheet, stretch, guess.at) }
  claim every guess in result { guess.is_safe_in(scene) }
  claim if stretch.symptom is :too_few {
    every guess in result { guess.change is :gap(_) }
  }

  match stretch.symptom {
    :broken_quote | :swallowed_rows => {
      // The field may run on past the end of the scene.
      quote_guesses.for_runaway(scene, runaway(Scene { ..scene, bytes: sheet.bytes }, layout))
    }
    :loose_quote => quote_guesses.for_loose_quote(scene)
    :split_row => {
      rest =
        List.filled_by(stretch.last - stretch.first, i => sheet.fields(stretch.first + 1 + i)[0])
      quote_guesses.for_split_row(scene, rest)
    }
    :too_many => quote_guesses.for_loose_quote(scene) + count_guesses.for_long_row(scene, lineup)
    :too_few if plain_shortfall(scene) is none => count_guesses.for_short_row(scene, lineup)
    :too_few | :shifted | :repeated_header | :blank => []
  }
}

// What can be said without trying anything. The scene ends where the stretch does.
fn first_impression(scene: Scene, layout: Layout, symptom: Symptom) -> Guess {
  proved require scene.is_whole()
  claim scene.record_has(result.at)
  claim if result.change is :repair(repair) {
    repair.start == scene.start() and repair.text.is_empty() and match (symptom, result.cause) {
      (:blank, :blank) => repair.end == scene.bytes.size
      (:repeated_header, :repeated_header) => layout.header is some(header)
        and header.is_repeated_in(scene.bytes, repair.start, repair.end)
      else => false
    }
  }

  (start, end, fields) = (scene.start(), scene.bytes.size, scene.fields)
  match symptom {
    :broken_quote | :swallowed_rows => Guess {
      cause: :stray_quote,
      at: runaway(scene, layout).start,
    }
    :loose_quote => Guess { cause: :loose_quote, at: first_loose_quote(fields)?.1 else start }
    :split_row => Guess { cause: :unquoted_break, at: scene.last_field().end }
    :too_many => Guess { cause: :extra_value, at: fields[scene.width - 1].end }
    :too_few => plain_shortfall(scene)
      else Guess { cause: :missing_value, at: scene.last_field().end }
    :shifted => Guess { cause: :shifted, at: fields[layout.misfits(scene.bytes, fields)[0]].start }
    :repeated_header => {
      // If it's misread, its last record may run on below it, so the fix goes by its own end.
      repeat = layout.header?.repeat_at(scene.bytes, start) else panic("there's no header here")
      Guess { cause: :repeated_header, at: start, change: removing(start, repeat.end) }
    }
    :blank => Guess { cause: :blank, at: start, change: removing(start, end) }
  }
}

// The field whose quote is at fault, in a record that has one.
fn runaway(scene: Scene, layout: Layout) -> Field {
  claim scene.fields.has(result) and result.opens_quote()

  column = scene.fields.find_where(field => field.is_misquoted())
    else swallower(scene.bytes, scene.dialect, layout, scene.fields)
    else panic("the record's quotes are sound")
  scene.fields[column]
}

// Why a row is short, if that's plain without weighing its values.
fn plain_shortfall(scene: Scene) -> Guess? {
  last = scene.last_field()
  if count_guesses.other_separator(scene) is some(at) {
    return Guess { cause: :other_separator, at }
  }

  if scene.fields.size == 1 and scene.width > 2 {
    return Guess { cause: :not_a_row, at: last.start }
  }

  if last.end != last.next { return none }

  // The file may end with an escaped line break, which has no line after it.
  text = scene.bytes[last.start..last.end]
  ending = if text.ends_with("\r\n") { 2 } else if text is [.., '\r' | '\n'] { 1 } else { 0 }
  Guess { cause: :cut_off, at: last.end - ending }
}

spec fn has_only_breaks(sheet: Sheet, first: Size, last: Size) -> Bool {
  first <= last < sheet.records.size
    and every at in sheet.records[first].start..sheet.records[last].end {
      sheet.bytes[at] is '\r' | '\n'
    }
}

proof fn blank_lines_are_breaks(sheet: Sheet, first: Size, last: Size) {
  require first <= last < sheet.records.size
  require every index in first..=last { sheet.records[index].is_blank }
  claim has_only_breaks(sheet, first, last)

  if first < last { blank_lines_are_breaks(sheet, first, last - 1) }
}
