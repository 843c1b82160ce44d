// The damaged rows, grouped by cause and column.
import icons { Icon }
import ../rules/groups { Group }
import ../rules/study { Study }
import ../rules/wording
import ../state/grouping
import ../state/selection
import ./group_fix { GroupFixDialog, GroupOutcome }

pub view Groups(study: Study) {
  <section class="groups" aria-label="Damaged rows" tabindex="-1">
    <h3>"Damaged rows"</h3>
    <GroupOutcome/>
    if grouping.groups is some(groups) {
      <GroupList study={study} groups={groups}/>
    } else {
      <Grouping/>
    }
  </section>
}

pub view Grouping() {
  <p class="row muted" role="status"><span class="spinner"></span>"Grouping the damaged rows…"</p>
}

view GroupList(study: Study, groups: [Group]) {
  // The position of the group whose fix is waiting to be confirmed.
  var proposed: Size? = none

  if groups.is_empty() { <p class="muted">"There are none."</p> }
  <ul>
    for index, group in groups row_height 64 {
      <li>
        <GroupEntry study={study} group={group}/>
        if not group.ready.is_empty() {
          <button class="small fix-group" on.click={@proposed = index}>
            <Icon name={icons.wrench}/>"Fix {group.ready.size.with_noun("row", "rows")}"
          </button>
        }
      </li>
    }
  </ul>
  if @proposed is some(index) and groups.get(index) is some(group) {
    <GroupFixDialog study={study} group={group} on.close={@proposed = none}/>
  }
}

view GroupEntry(study: Study, group: Group) {
  <button
    class="plain group"
    aria-current={selection.scope == group.mistake}
    on.click={selection.select_group(group)}
  >
    <b>{wording.mistake_title(study, group.mistake)}</b>
    <small class="muted extent">{wording.group_extent(study, group)}</small>
    for sentence in wording.held_back(group) { <small class="held">{sentence}</small> }
  </button>
}
