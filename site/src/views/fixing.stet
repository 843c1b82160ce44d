// Making a fix, taking it back, and downloading the result.
import icons { Icon }
import ../rules/diagnosis { Suspect }
import ../rules/study { Study }
import ../rules/wording
import ../state/downloads
import ../state/revisions
import ../state/selection
import ./group_fix { GroupOutcome }
import ./groups { Grouping }

pub view FixButton(suspect: Suspect) {
  repair = suspect.repair else return

  <div class="row">
    <button class="fix" on.click={revisions.revise(:fix(repair))}>
      <Icon name={icons.wrench}/>{wording.remedy(suspect.cause)}
    </button>
    <small class="muted">"This changes a copy, and can be undone."</small>
  </div>
}

pub view Mended(study: Study) {
  left = study.stretches.size

  <div class="empty mended">
    <Icon name={icons.circle_check}/>
    <h3>"Fixed"</h3>
    <GroupOutcome/>
    <p class="outcome">
      "The file now has {study.sheet.records.size.with_noun("record", "records")}, "
      "with {left.with_noun("finding", "findings")} left."
    </p>
    if selection.is_regrouping {
      <Grouping/>
    } else if selection.group is not none {
      <button autofocus on.click={selection.step(1)}>"Go to the group's next row"</button>
    } else if left > 0 {
      <button autofocus on.click={selection.step(1)}>"Go to the next finding"</button>
    }
  </div>
}

pub view Fixes() {
  if revisions.fix_count == 0 { return }

  <div class="row">
    <span class="badge success fix-count">{revisions.fix_count.with_noun("fix", "fixes")}</span>
    <button class="ghost" on.click={revisions.revise(:undo)}>
      <Icon name={icons.undo_2}/>"Undo"
    </button>
    <button on.click={downloads.save_file()}><Icon name={icons.download}/>"Download"</button>
  </div>
}
