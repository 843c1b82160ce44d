// Offers the sound rows and the rejects as two downloads.
import icons { Icon }
import ../rules/halves { is_header_rejected, reject_count }
import ../rules/study { Study }
import ../rules/wording
import ../state/downloads { Half }
import ../state/grouping

pub view Halves(study: Study) {
  rejected = reject_count(study)

  <section class="halves" aria-label="Set rows aside">
    <h3>"Set rows aside"</h3>
    if wording.skipped_notice(study) is some(notice) {
      <p class="alert">"{notice} Sound rows and Rejects leave skipped lines out."</p>
    }
    if is_header_rejected(study) {
      <p class="alert warning">"The header is a reject, so the sound rows won't have it."</p>
    }
    if grouping.groups is some(groups) and wording.swallow_warning(groups) is some(warning) {
      <p class="alert warning">{warning}</p>
    }
    <div class="row">
      <Download half={:sound} count={study.sheet.records.size - rejected}/>
      <Download half={:rejects} count={rejected}/>
    </div>
  </section>
}

// The rejects' causes, and the warning of swallowed lines, both come from the groups.
view Download(half: Half, count: Int) {
  <div class="half">
    <button
      class="small"
      aria-describedby="count-{half.name}"
      disabled={grouping.groups is none}
      on.click={downloads.save_half(half)}
    >
      <Icon name={icons.download}/>{half.label}
    </button>
    <small id="count-{half.name}" class="muted">{count.with_noun("record", "records")}</small>
  </div>
}
