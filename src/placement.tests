fn placement_of(cells: [List<Cell>], spare: [Size]) -> Placement {
  Placement { cells, column_count: cells[0].size, spare, exhausted: cells.map(_ => false) }
}

test "a column takes spare cents up to its limit, and none through a whole cell" {
  var placement = placement_of([[:whole], [:down], [:down], [:down]], [1, 1, 1, 1])
  placement.fill(0, 2)
  expect placement.cells == [[:whole], [:up], [:up], [:down]]
  expect placement.spare == [1, 0, 0, 1]
}

test "columns trade cents along a chain to free one" {
  var placement =
    placement_of([[:down, :up, :whole], [:whole, :down, :up], [:whole, :whole, :down]], [0, 0, 1])
  placement.fill(0, 1)
  expect placement.cells == [[:up, :down, :whole], [:whole, :up, :down], [:whole, :whole, :up]]
}

test "a column never takes a cent that another can't replace" {
  var placement = placement_of([[:down, :up, :whole], [:whole, :whole, :down]], [0, 1])
  placement.fill(0, 1)
  expect placement.cells == [[:down, :up, :whole], [:whole, :whole, :down]]
}
