import /cost_allocation { compare }
import ./samples { random_company }

// A table's lines, with one space between words and no commas in the numbers.
fn plain_lines(table: Str) -> List<Text> {
  table.lines().map(line => line.replace(",", "").words().list().join(" "))
}

// Each allocation has a column.
fn expected_lines(titles: Str, columns: [Allocation]) -> List<Text> {
  var lines = List<Text>()
  for at, unit in columns[0].units {
    costs = columns.map(column => column.units[at])
    lines.push("{unit.name} {titles}")
    lines.push(line_of("Direct cost", costs.map(cost => cost.direct_cost)))
    for origin in 0..unit.shares.size {
      lines.push(line_of("From S{origin}", costs.map(cost => cost.shares[origin].amount)))
    }

    lines.push(line_of("Total", costs.map(cost => cost.total)))
    lines.push("")
  }

  lines.push(
    line_of("All business units", columns.map(column => column.units.sum(unit => unit.total)))
  )
  lines
}

fn line_of(label: Str, amounts: [Money]) -> Text {
  ([Text(label)] + amounts.map(amount => "{amount}")).join(" ")
}

test "every amount is printed in its own row and column" (seed: u64) {
  compared = compare(random_company(seed)) catch _ { return }
  columns = [compared.step_down, compared.simultaneous, compared.difference]
  expect plain_lines(of_comparison(compared))
    == expected_lines("Step-down Simultaneous Difference", columns)
  expect plain_lines(of_allocation(compared.step_down, :step_down))
    == expected_lines("Step-down", [compared.step_down])
}
