test "the check rejects a wrong row or column" {
  settled: List<List<Cell>> = [[:up, :down], [:down, :up]]
  expect have_same_totals([[:down, :up], [:up, :down]], settled, 2)
  expect not have_same_totals([[:up, :up], [:down, :down]], settled, 2)
  expect not have_same_totals([[:up, :down], [:up, :down]], settled, 2)
}
