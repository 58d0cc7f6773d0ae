// A schedule as a table for people to read.
import unicode
import /cost_allocation { Money, Quantity, Rate, Schedule }

pub fn of_schedule(scheduled: Schedule) -> Text {
  received = rows_by_user(scheduled)
  var rows = List<List<Text>>()
  for account in scheduled.support {
    rows.push(heading("{account.name} ({account.measure})"))
    rows.push(amount_row("  Direct cost", account.direct_cost))
    if received.get(account.name) is some(charges) { rows.extend(charges) }
    rows.push(rated_row("  Full cost", account.quantity, account.rate, account.full_cost))
    for charge in account.charges {
      rows.push(
        rated_row("  Charged to {charge.user}", charge.quantity, account.rate, charge.amount)
      )
    }

    rows.push([])
  }

  for unit in scheduled.units {
    rows.push(heading(unit.name))
    rows.push(amount_row("  Direct cost", unit.direct_cost))
    if received.get(unit.name) is some(charges) { rows.extend(charges) }
    if unit.rounding != 0 { rows.push(amount_row("  Rounding", unit.rounding)) }
    rows.push(amount_row("  Total", unit.total))
    rows.push([])
  }

  rows.push(amount_row("All business units", scheduled.units.sum(unit => unit.total)))
  unicode.format_table(rows, [:left, :right, :right, :right])
}

// The other side of every charge, under the name of the department that pays it.
fn rows_by_user(scheduled: Schedule) -> Map<Text, List<List<Text>>> {
  var received = Map<Text, List<List<Text>>>()
  for account in scheduled.support {
    for charge in account.charges {
      row = rated_row("  Charged by {account.name}", charge.quantity, account.rate, charge.amount)
      received.get_or_insert(charge.user, []).push(row)
    }
  }

  received
}

fn heading(title: Str) -> List<Text> { [Text(title), "Quantity", "Rate", "Amount"] }

fn amount_row(label: Str, amount: Money) -> List<Text> {
  [Text(label), "", "", amount.text().with_commas()]
}

fn rated_row(label: Str, quantity: Quantity, rate: Rate, amount: Money) -> List<Text> {
  [
    Text(label),
    quantity.text().without_trailing_zeros().with_commas(),
    rate.text().with_commas(),
    amount.text().with_commas(),
  ]
}
