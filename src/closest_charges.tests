test "the check lets a unit miss by a cent, and rejects anything else" {
  settled: List<List<Cell>> = [[:up, :down, :down, :down], [:down, :down, :up, :up]]
  expect is_acceptable(settled, settled, [1, 0, 1, 1])
  expect is_acceptable(settled, settled, [1, 0, 2, 0])
  expect not is_acceptable(settled, settled, [1, 0, 3, 1])
  expect not is_acceptable(settled, settled, [0, 1, 1, 1])
  expect not is_acceptable([[:up, :down, :up, :down], [:down, :down, :down, :up]], settled, [
    1, 0, 1, 1,
  ])
}
