// What the search for a cent keeps true.
part of placement

spec fn Placement.has_spent_the_exhausted(self) -> Bool {
  every row, is_exhausted in @exhausted {
    if is_exhausted { @spare[row] == 0 }
  }
}

// Whether the rows that were exhausted still are, and haven't been touched.
spec fn Placement.continues(self, before: Placement) -> Bool {
  @rearranges(before)
    and @has_spent_the_exhausted()
    and every row, was_exhausted in before.exhausted {
      if was_exhausted { @exhausted[row] and @cells[row] == before.cells[row] }
    }
}

// Whether the column has one more cent, the rest have as many, and no blocked one was touched.
spec fn Placement.has_gained(self, before: Placement, column: Int) -> Bool {
  @rearranges(before) and every other in 0..@column_count {
    received(@cells, other) == received(before.cells, other) + (if other == column { 1 } else { 0 })
      and (not is_blocked(before.cells, before.exhausted, other)
        or every at, row in @cells { row[other] == before.cells[at][other] })
  }
}

// Whether no cent has moved, and each newly exhausted row is stuck, apart from the `current` one.
spec fn Placement.has_searched(self, before: Placement, current: Int) -> Bool {
  @cells == before.cells and @spare == before.spare and every row, is_exhausted in @exhausted {
    if is_exhausted and not before.exhausted[row] and row != current { @is_stuck(row) }
  }
}

proof fn flagging_leaves_fewer(before: [Bool], after: [Bool], flagged: Int) {
  require before.size == after.size, every at, flag in before { after[at] or not flag }
  require 0 <= flagged < before.size, after[flagged], not before[flagged]
  claim after.count(flag => not flag) < before.count(flag => not flag)
}
