// Studies a file as the page does, for the tests of the rules.
import ../rules/analysis { analyze }
import ../rules/columns { Layout }
import ../rules/diagnosis { Suspect, diagnose }
import ../rules/sheet { Sheet }
import ../rules/stretches { Stretch }
import ../rules/study { Study }

pub fn study_of(file: [u8]) -> Study { analyze(file, none).study }

pub fn all_suspects(sheet: Sheet, layout: Layout, stretch: Stretch) -> List<Suspect> {
  count = diagnose(sheet, layout, stretch).suspect_count
  var suspects = List<Suspect>()
  while suspects.size < count {
    suspects.append(diagnose(sheet, layout, stretch, skipped: suspects.size).suspects)
  }

  suspects
}
