// Sorts a file's damaged rows into groups that have the same mistake.
import ./batches { Batch }
import ./readiness { Hold, Judgment, Mistake, judge }
import ./study { Study }

// A row is given as the index of its first record. `fixes` has a repair for each of the `ready`
// ones, and `held` counts the others.
pub data Group {
  key mistake: Mistake,
  rows: List<Size> = [],
  ready: List<Size> = [],
  fixes: Batch = Batch(),
  held: Map<Hold, Int> = Map(),
  swallowed_lines: Int = 0,
}

pub fn Group.held_count(self) -> Int { @rows.size - @ready.size }

pub fn Group.rows_before(self, record: Size) -> Size { @rows.partition_point(row => row < record) }

spec fn starts_row(study: Study, record: Size) -> Bool { study.row_at(record)?.first == record }

// Whether its rows are in order, start before `end`, and each have its mistake.
spec fn Group.has_right_rows(self, study: Study, end: Int) -> Bool {
  (every i in 1..@rows.size { @rows[i - 1] < @rows[i] }) and every row in @rows {
    row < end and starts_row(study, row) and judge(study, row).mistake == @mistake
  }
}

// Whether it has the fix of each of its rows that's ready, and no other.
spec fn Group.has_right_fixes(self, study: Study) -> Bool {
  opaque

  @fixes.size() == @ready.size
    and (every row in @rows {
      if judge(study, row).fate is :ready(_) { @ready.has(row) }
    })
    and every i, row in @ready {
      @rows.has(row) and judge(study, row).fate is :ready(repair) and @fixes.has_at(i, repair)
    }
}

pub fn group_rows(study: Study) -> List<Group> {
  spec count = study.sheet.records.size
  claim every group in result {
    not group.rows.is_empty() and group.has_right_rows(study, count)
  }

  claim every group in result { group.has_right_fixes(study) }

  // Every row of the file is in a group, and no mistake has two.
  claim every record in 0..count {
    if starts_row(study, record) {
      any group in result { group.rows.has(record) }
    }
  }

  claim every later, group in result {
    every earlier in 0..later { result[earlier].mistake != group.mistake }
  }

  // The largest is first, and equal ones are in file order.
  claim every i in 1..result.size {
    (above, below) = (result[i - 1].rows, result[i].rows)
    above.size > below.size or (above.size == below.size and above[0] <= below[0])
  }

  var groups = Map<Mistake, Group>()
  for record in 0..study.sheet.records.size {
    invariant every mistake, group in groups {
      group.mistake == mistake and not group.rows.is_empty() and group.has_right_rows(study, record)
    }

    invariant every _, group in groups { group.has_right_fixes(study) }
    invariant every row in 0..record {
      if starts_row(study, row) {
        groups.get(judge(study, row).mistake) is some(group) and group.rows.has(row)
      }
    }

    if study.row_at(record)?.first != record { continue }

    judgment = judge(study, record)
    edit group = groups.get_or_insert(judgment.mistake, Group { mistake: judgment.mistake })
    spec smaller = group
    group.add(record, judgment)
    proof keeps_right_fixes(smaller, group, study, record, judgment)
  }

  groups.values().sorted_by(group => (-group.rows.size, group.rows[0]))
}

spec fn Group.extends(self, smaller: Group, row: Size, judgment: Judgment) -> Bool {
  @mistake == smaller.mistake
    and @rows == smaller.rows + [row]
    and if judgment.fate is :ready(repair) {
      @ready == smaller.ready + [row] and @fixes.extends(smaller.fixes, repair)
    } else {
      @ready == smaller.ready and identical(@fixes, smaller.fixes)
    }
}

fn Group.add(edit self, row: Size, judgment: Judgment) {
  claim @extends(old self, row, judgment)

  @rows.push(row)
  @swallowed_lines += judgment.swallowed_lines
  match judgment.fate {
    :ready(repair) => {
      @ready.push(row)
      @fixes.add(repair)
    }
    :held(hold) => @held.get_or_insert(hold, 0) += 1
  }
}

proof fn keeps_right_fixes(
  smaller: Group,
  group: Group,
  study: Study,
  row: Size,
  judgment: Judgment,
) {
  require smaller.has_right_fixes(study)
    and judge(study, row) returns _
    and identical(judge(study, row), judgment)
  require group.extends(smaller, row, judgment)
  claim group.has_right_fixes(study)
}
