# Internal service cost allocation

A Stet library that builds each business unit's full operating cost when support departments also serve one another, with a small command that drives it. It gives each unit's total, traced to the departments where the cost began, by two methods, and the difference between them.

- **Step-down** clears the support departments in the order that they're listed. Each passes all that it holds to the departments after it and to the business units.
- **Simultaneous** solves all the mutual charges together.

Both work in exact fractions and round once, at the end. Every share and every unit's total is less than a cent from its exact value, and the cents add up by unit and by department.

## The command

    stet build
    tmp/main examples/company.json

```
Retail                 Step-down  Simultaneous  Difference
  Direct cost         400,000.00    400,000.00        0.00
  From Facilities     286,666.67    281,632.65   -5,034.02
  From Computing      103,111.11     98,244.90   -4,866.21
  Total               789,777.78    779,877.55   -9,900.23

Wholesale              Step-down  Simultaneous  Difference
  Direct cost         200,000.00    200,000.00        0.00
  From Facilities     313,333.33    318,367.35    5,034.02
  From Computing       12,888.89     17,755.10    4,866.21
  Total               526,222.22    536,122.45    9,900.23

All business units  1,316,000.00  1,316,000.00        0.00
```

`--method step-down` or `--method simultaneous` runs just one method, `--json` prints JSON, and `-` in place of the file reads standard input. The exit code is 1 if the figures are refused, 2 for a wrong option or an unreadable file, and 3 if output was lost.

This is that example's input:

```json
{
  "support": [
    {"name": "Facilities", "direct_cost": 600000, "allocate_by": "floor_space"},
    {"name": "Computing", "direct_cost": 116000, "allocate_by": "tickets"}
  ],
  "business_units": [
    {"name": "Retail", "direct_cost": 400000},
    {"name": "Wholesale", "direct_cost": 200000}
  ],
  "measures": {
    "floor_space": {"Computing": 1600, "Retail": 2400, "Wholesale": 4000},
    "tickets": {"Facilities": 200, "Retail": 1600, "Wholesale": 200}
  }
}
```

Each support department's cost is shared in proportion to the measure that it names. A department that a measure leaves out uses none of it. Costs have up to two decimal places, and quantities up to six.

## The library

Add it with `stet add PATH finance/cost_allocation`, where PATH is this folder.

```stet
import finance/cost_allocation { BusinessUnit, Company, Quantity, SupportDepartment }

fn main() {
  headcount: Map<Text, Quantity> = Map.of_pairs([("North", 20), ("South", 10)])
  company = Company {
    support: [SupportDepartment { name: "Payroll", direct_cost: 100, allocate_by: "headcount" }],
    business_units: [
      BusinessUnit { name: "North", direct_cost: 500 },
      BusinessUnit { name: "South", direct_cost: 300 },
    ],
    measures: Map.of_pairs([("headcount", headcount)]),
  }
  for unit in cost_allocation.allocate(company, :simultaneous).units {
    Console.print("{unit.name} {unit.total}")  // North 566.67, then South 333.33
  }
}
```

`compare(company)` returns both allocations and their difference. Either call fails with an `InputError` for a mistake in the figures, or a `RoutingError` if some cost can't reach a business unit. [cost_allocation.stet](cost_allocation.stet) lists the whole interface, and [NOTES.md](NOTES.md) has the finer rules.

With every department serving every other, a comparison takes about 0.1 s for 30 support departments and 200 units, and 6 s for 100 and 1,000. The time grows with roughly the fourth to fifth power of the number of support departments.

## How sure it is

**Proved,** for every call that returns:
- The exact solution balances: each support department charges out its direct cost plus all that it's charged, in proportion to use. Before rounding, all of its direct cost arrives in the business units.
- In the table of use that step-down solves, a department that's already cleared has no share of a later one's cost.
- The search for support departments that serve only one another finds all of them and no others, and refuses the figures exactly when there are some.

**Checked on every call:** the rounded amounts are each less than a cent from the exact ones, and so are their sums. A failed check would panic. Given that check, it's proved that the units' totals equal all the direct costs to the cent, that the shares add up by unit and by department, and that the differences between the units' totals add up to zero. The solver also checks that its pivots are positive and its divisions exact.

**Only tested,** mostly against a textbook model and Python's fractions: that those checks never fail; validating the figures and turning the measures into the table of use; that each amount and each error is reported under the right name; the other refusals; who gets an odd cent; the individual differences; and the command's input and output.
