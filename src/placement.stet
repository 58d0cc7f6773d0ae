// Hands out each row's odd cents to the columns, with at most one in each cell.
part proofs/placement

// How an amount is rounded. One that's a whole number of cents stays as it is.
pub table Cell | cents: Int {
  whole        | 0
  down         | 0
  up           | 1
}

pub data Placement {
  cells: List<List<Cell>>,
  column_count: Size,
  spare: List<Size>,      // the cents that each row has yet to place
  exhausted: List<Bool>,  // the rows that have been searched, and can't free a cent
}
  where spare.size == cells.size
    and exhausted.size == cells.size
    and every row in cells { row.size == column_count }

pub fn cents_in_row(row: [Cell]) -> Size {
  claim result == row.sum(cell => cell.cents)

  row.count(cell => cell == :up)
}

pub fn cents_in_column(cells: [List<Cell>], column: Size) -> Size {
  proved require every row in cells { column < row.size }
  claim result == received(cells, column)

  cells.count(row => row[column] == :up)
}

pub spec fn received(cells: [List<Cell>], column: Int) -> Int {
  require every row in cells { 0 <= column < row.size }

  cells.sum(row => row[column].cents)
}

// Whether every row that could give the column another cent is flagged.
pub spec fn is_blocked(cells: [List<Cell>], flagged: [Bool], column: Int) -> Bool {
  flagged.size == cells.size and every at, row in cells {
    0 <= column < row.size and (row[column] != :down or flagged[at])
  }
}

// Whether the row has no spare cent, and can't take one back from any column.
pub spec fn Placement.is_stuck(self, row: Int) -> Bool {
  require 0 <= row < @cells.size

  @spare[row] == 0 and every column, cell in @cells[row] {
    if cell == :up { is_blocked(@cells, @exhausted, column) }
  }
}

pub spec fn Placement.is_settled(self) -> Bool {
  every row, is_exhausted in @exhausted {
    if is_exhausted { @is_stuck(row) }
  }
}

// Whether each row has as many cents as it had, and the same cells are whole.
pub spec fn Placement.rearranges(self, before: Placement) -> Bool {
  @cells.size == before.cells.size
    and @column_count == before.column_count
    and every at, row in @cells {
      row.sum(cell => cell.cents) + @spare[at]
          == before.cells[at].sum(cell => cell.cents) + before.spare[at]
        and every column, cell in row { (cell == :whole) == (before.cells[at][column] == :whole) }
    }
}

// Whether only this column's total has changed, and the columns that were blocked still are.
pub spec fn Placement.leaves_the_others(self, before: Placement, column: Int) -> Bool {
  @rearranges(before) and every other in 0..@column_count {
    (other == column or received(@cells, other) == received(before.cells, other))
      and (is_blocked(@cells, @exhausted, other)
        or not is_blocked(before.cells, before.exhausted, other))
  }
}

// Gives the column cents until it has `limit`, or there's no way to give it more without taking
// from another column.
pub fn Placement.fill(edit self, column: Size, limit: Int) {
  proved require column < @column_count, @is_settled()
  spec before = old self
  claim @is_settled(), @rearranges(before)
  claim received(@cells, column) >= limit or is_blocked(@cells, @exhausted, column)
  claim received(before.cells, column)
    <= received(@cells, column)
    <= max(limit, received(before.cells, column))
  claim @leaves_the_others(before, column)

  first = cents_in_column(@cells, column)
  for count in first..max(limit, first) {
    invariant @is_settled() and @rearranges(before) and received(@cells, column) == count
    invariant @leaves_the_others(before, column)

    // A search that succeeds passes over rows that a later one may need.
    exhausted = copy @exhausted
    if not @pull_cent(column) { return }
    @exhausted = exhausted
  }
}

// Gives the column a spare cent. Failing that, it takes one from another column, if that one can
// get a replacement in the same way.
fn Placement.pull_cent(edit self, column: Size) -> Bool {
  proved require column < @column_count, @has_spent_the_exhausted()
  decreases @exhausted.count(is_exhausted => not is_exhausted)
  claim terminates
  claim @continues(old self)
  claim if result {
    @has_gained(old self, column)
  } else {
    @has_searched(old self, -1) and is_blocked(@cells, @exhausted, column)
  }

  if @take_spare(column) { return true }

  for row in 0..@cells.size {
    invariant @continues(old self) and @has_searched(old self, -1)
    invariant every earlier in 0..row { @cells[earlier][column] != :down or @exhausted[earlier] }

    if @cells[row][column] != :down or @exhausted[row] { continue }
    @exhausted[row] = true

    // Try every short trade before any long one, or the search wanders.
    spec flagged = self
    for other in 0..@column_count {
      invariant self == flagged

      if @cells[row][other] == :up and @take_spare(other) {
        @move_cent(row, other, column)
        return true
      }
    }

    for other in 0..@column_count {
      invariant @continues(old self) and @has_searched(old self, row) and @exhausted[row]
      invariant every earlier in 0..row { @cells[earlier][column] != :down or @exhausted[earlier] }
      invariant every earlier in 0..other {
        @cells[row][earlier] != :up or is_blocked(@cells, @exhausted, earlier)
      }

      proof flagging_leaves_fewer(old @exhausted, @exhausted, row)
      if @cells[row][other] == :up and @pull_cent(other) {
        @move_cent(row, other, column)
        return true
      }
    }
  }

  false
}

fn Placement.move_cent(edit self, row: Size, from: Size, to: Size) {
  proved require row < @cells.size, from < @column_count, to < @column_count

  @cells[row][from] = :down
  @cells[row][to] = :up
}

fn Placement.take_spare(edit self, column: Size) -> Bool {
  proved require column < @column_count, @has_spent_the_exhausted()
  claim @continues(old self)
  claim if result {
    @has_gained(old self, column)
  } else {
    self == old self and every at, row in @cells { row[column] != :down or @spare[at] == 0 }
  }

  giver = @richest_giver(column) else return false
  @cells[giver][column] = :up
  @spare[giver] -= 1
  true
}

// Any row with a spare cent would do. But if the rows run out together, few cents need trading.
fn Placement.richest_giver(self, column: Size) -> Size? {
  proved require column < @column_count
  claim if result is some(row) {
    row < @cells.size and @cells[row][column] == :down and @spare[row] > 0
  } else {
    every at, row in @cells { row[column] != :down or @spare[at] == 0 }
  }

  var richest: Size? = none, most = 0
  for row, spare in @spare {
    invariant if richest is some(best) {
      best < row and @cells[best][column] == :down and @spare[best] == most and most > 0
    } else {
      most == 0
        and every earlier in 0..row { @cells[earlier][column] != :down or @spare[earlier] == 0 }
    }

    if spare > most and @cells[row][column] == :down {
      richest = row
      most = spare
    }
  }

  richest
}
