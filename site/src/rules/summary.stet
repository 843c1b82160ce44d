// Sums up a whole file, in a sentence for the page and in a report to pass on.
import ./analysis { Analysis }
import ./diagnosis { Finding }
import ./groups { Group }
import ./stretches { breaks_an_import }
import ./study { Study }
import ./wording {
  consequence, group_extent, header_dispute, held_back, locate, mistake_title, skipped_notice,
  title,
}

const most_reported = 200

pub type Tone = broken | doubtful | sound

pub data Verdict { tone: Tone, headline: Text, detail: Text }

pub fn verdict(study: Study) -> Verdict {
  spec width = study.layout.width()
  spec records = study.sheet.records

  // It gives the all clear just when there are columns and no findings, and then it's true.
  claim (result.tone is :sound) == (width != 1 and study.stretches.is_empty())
  claim result.headline.starts_with("Every record") == (result.tone is :sound)
  claim if result.tone is :sound {
    result.headline == "Every record has {width.with_commas()} fields."
      and every record in records { record.field_count == width and record.quotes is :sound }
  }

  // If there's a severe stretch, it names the first one's first suspect.
  claim (result.tone is :broken) == (width != 1 and study.stretches.any(it => it.is_severe()))
  claim every index in 0..study.stretches.size {
    if width != 1 and study.first_goes_wrong_in(index) {
      result.headline
        == "The rows first go wrong at {locate(study.finding(index).suspects[0].place)}."
    }
  }

  // With just one column, the sentence below the headline does.
  claim every index in 0..study.stretches.size {
    if width == 1 and study.first_goes_wrong_in(index) {
      result.detail.contains(
        "the rows first go wrong at {locate(study.finding(index).suspects[0].place)}."
      )
    }
  }

  // Nobody is reassured about a file that would break an import, or sent past the damage.
  claim every position, record in records {
    if breaks_an_import(record, width) {
      (width == 1 or result.tone is :broken) and any index, stretch in study.stretches {
        study.first_goes_wrong_in(index) and stretch.first <= position
      }
    }
  }

  // The stretches are in order, so the first severe one starts above any other.
  prove every stretch in study.stretches {
    if stretch.is_severe() {
      study.first_trouble() is some(first)
        and study.first_goes_wrong_in(first)
        and study.stretches[first].first <= stretch.first
    }
  }

  found = verdict_on_rows(study)
  dispute = header_dispute(study) else return found
  Verdict { ..found, detail: "{found.detail} {dispute}" }
}

fn verdict_on_rows(study: Study) -> Verdict {
  width = study.layout.width()
  if width == 1 {
    var detail = "The file may have just one, or another separator."
    if damage_in_one_column(study) is some(damage) { detail.add(" {damage}") }
    return Verdict {
      tone: :doubtful,
      headline: "This reading doesn't split the file into columns.",
      detail,
    }
  }

  index = study.first_trouble() else return Verdict {
    tone: :sound,
    headline: "Every record has {width.with_commas()} fields.",
    detail: "No quote or separator seems out of place.",
  }

  finding = study.finding(index)
  suspect = finding.suspects[0]
  if not finding.stretch.is_severe() {
    return Verdict {
      tone: :doubtful,
      headline: "The columns line up, but an importer could still stumble.",
      detail: "The first flaw is at {locate(suspect.place)}: {cause_of(study, finding)}.",
    }
  }

  var detail = likely_cause(study, finding)
  if study.noticed_at(finding.stretch) is some(place) and place.line > suspect.place.line {
    later = (place.line - suspect.place.line).with_noun("line", "lines")
    detail.add(" An import may not fail until line {place.line.with_commas()}, {later} later.")
  }

  Verdict { tone: :broken, headline: "The rows first go wrong at {locate(suspect.place)}.", detail }
}

// A reading with one column may be the wrong one, so its damage is only given with that doubt.
fn damage_in_one_column(study: Study) -> Text? {
  if study.layout.width() != 1 { return none }
  finding = study.finding(try study.first_trouble())
  if not finding.stretch.is_severe() { return none }

  blame = "the rows first go wrong at {locate(finding.suspects[0].place)}."
  "If the file has just one column, {blame} {likely_cause(study, finding)}"
}

fn cause_of(study: Study, finding: Finding) -> Text {
  title(finding.suspects[0].cause, study.sheet.dialect.separator.noun).lower_ascii()
}

fn likely_cause(study: Study, finding: Finding) -> Text {
  var text = "Likely cause: {cause_of(study, finding)}."
  if finding.suspect_count > 1 {
    text.add(" That's one of {finding.suspect_count} suspects that tie.")
  }

  text
}

pub fn report(name: Str, analysis: Analysis, groups: [Group]) -> Text {
  (study, dialect) = (analysis.study, analysis.reading.dialect)
  var text = "{name}: {verdict(study).headline}\n"
  if damage_in_one_column(study) is some(damage) { text.add("{damage}\n") }
  if header_dispute(study) is some(dispute) { text.add("{dispute}\n") }
  if skipped_notice(study) is some(notice) { text.add("{notice}\n") }
  text.add("Read as: {dialect.label()}\n")
  for rival in analysis.rivals { text.add("Tied with: {rival.dialect.label()}\n") }

  if not groups.is_empty() { text.add("\nDamaged rows:\n") }
  for group in groups {
    entry = "{mistake_title(study, group.mistake)}: {group_extent(study, group)}."
    text.add("- {([entry] + held_back(group)).join(" ")}\n")
  }

  for index, stretch in study.stretches.first_items(most_reported) {
    finding = study.finding(index)
    entry = "{blames(study, finding)} {consequence(study, stretch, finding.suspects[0].place)}"
    text.add("\n{index + 1}. {entry.trim()}")
  }

  unlisted = study.stretches.size - most_reported
  if unlisted > 0 { text.add("\n…and {unlisted.with_commas()} more.") }
  text
}

fn blames(study: Study, finding: Finding) -> Text {
  separator = study.sheet.dialect.separator.noun
  var text =
    finding.suspects.map(it => "{title(it.cause, separator)} at {locate(it.place)}.").join(" Or: ")
  others = finding.suspect_count - finding.suspects.size
  if others > 0 {
    text.add(" And {others.with_noun("more ties", "more tie")}.")
  }

  text
}
