// The damaged rows, grouped by cause and column.
import ../rules/groups { Group }
import ../rules/study { Study }
import ../rules/wording
import ../selection
import ../workspace

pub view Groups(study: Study) {
  <section class="groups" aria-label="Damaged rows">
    <h3>"Damaged rows"</h3>
    if workspace.groups is some(groups) {
      <ul>
        for group in groups row_height 64 { <li><GroupEntry study={study} group={group}/></li> }
      </ul>
    } else {
      <Grouping/>
    }
  </section>
}

pub view Grouping() {
  <p class="row muted" role="status"><span class="spinner"></span>"Grouping the damaged rows…"</p>
}

view GroupEntry(study: Study, group: Group) {
  <button
    class="plain group"
    aria-current={selection.scope == group.mistake}
    on.click={selection.select_group(group)}
  >
    <b>{wording.mistake_title(study, group.mistake)}</b>
    <small class="muted extent">{wording.group_extent(study, group)}</small>
    for sentence in wording.held_back(group) { <small class="held">{sentence}</small> }
  </button>
}
