// Sorts a file's damaged rows into groups that have the same mistake.
import ./batches { Batch }
import ./readiness { Hold, Judgment, Mistake, judge }
import ./study { Study }

// A row is given as the index of its first record. `fixes` has a repair for each of the `ready`
// ones, and `held` counts the others.
pub data Group {
  key mistake: Mistake,
  rows: List<Size> = [],
  ready: List<Size> = [],
  fixes: Batch = Batch(),
  held: Map<Hold, Int> = Map(),
  swallowed_lines: Int = 0,
}

pub fn Group.held_count(self) -> Int { @rows.size - @ready.size }

pub fn Group.rows_before(self, record: Size) -> Size { @rows.partition_point(row => row < record) }

// The largest group is first, and equal ones are in file order.
pub fn group_rows(study: Study) -> List<Group> {
  var groups = Map<Mistake, Group>()
  for record in 0..study.sheet.records.size {
    if study.row_at(record)?.first != record { continue }

    judgment = judge(study, record)
    groups.get_or_insert(judgment.mistake, Group { mistake: judgment.mistake })
      .add(record, judgment)
  }

  groups.values().sorted_by(group => (-group.rows.size, group.rows[0]))
}

fn Group.add(edit self, row: Size, judgment: Judgment) {
  @rows.push(row)
  @swallowed_lines += judgment.swallowed_lines
  match judgment.fate {
    :ready(repair) => {
      @ready.push(row)
      @fixes.add(repair)
    }
    :held(hold) => @held.get_or_insert(hold, 0) += 1
  }
}
