// Allocations as tables for people to read.
import unicode
import /cost_allocation { Allocation, Comparison, Method, Money }

data Column { title: Str, allocated: read Allocation }

table title_of(method: Method) -> Str {
  :step_down    => "Step-down"
  :simultaneous => "Simultaneous"
}

pub fn of_allocation(allocated: Allocation, method: Method) -> Text {
  format_columns([Column { title: title_of(method), allocated }])
}

pub fn of_comparison(compared: Comparison) -> Text {
  format_columns([
    Column { title: title_of(:step_down), allocated: compared.step_down },
    Column { title: title_of(:simultaneous), allocated: compared.simultaneous },
    Column { title: "Difference", allocated: compared.difference },
  ])
}

// The columns are all for one company, so the first one's names label every row.
fn format_columns(columns: [Column]) -> Text {
  var rows = List<List<Text>>()
  for at, unit in columns[0].allocated.units {
    rows.push([unit.name] + columns.map(column => Text(column.title)))
    rows.push(row_of("  Direct cost", columns, allocated => allocated.units[at].direct_cost))
    for origin, share in unit.shares {
      label = "  From {share.origin}"
      rows.push(row_of(label, columns, allocated => allocated.units[at].shares[origin].amount))
    }

    rows.push(row_of("  Total", columns, allocated => allocated.units[at].total))
    rows.push([])
  }

  rows.push(row_of("All business units", columns, allocated => allocated.total()))
  unicode.format_table(rows, [unicode.Align.left] + List.filled(columns.size, unicode.Align.right))
}

fn row_of(label: Str, columns: [Column], amount: fn(Allocation) -> Money) -> List<Text> {
  [Text(label)] + columns.map(column => amount(column.allocated).text().with_commas())
}
