# Internal service cost allocation

This Stet library works out each business unit's full operating cost in a company whose support departments also serve one another. You give it each department's direct cost and its measures of use, such as floor space or tickets. It returns each unit's total, traced to the departments where the cost began. A small command drives it, and there are two methods.

- **Step-down** clears the support departments in the order that they're listed. Each passes all that it holds to the departments after it and to the business units, so another order can give other amounts.
- **Simultaneous** solves all the mutual charges together.

Both work in exact fractions, and round to cents once, at the end.

## Running it

The command reads a company from a JSON file. This one is [examples/company.json](examples/company.json):

```json
{
  "support": [
    {"name": "Facilities", "direct_cost": 600000, "allocate_by": "floor_space"},
    {"name": "Computing", "direct_cost": 116000, "allocate_by": "tickets"}
  ],
  "business_units": [
    {"name": "Retail", "direct_cost": 400000},
    {"name": "Wholesale", "direct_cost": 200000}
  ],
  "measures": {
    "floor_space": {"Computing": 1600, "Retail": 2400, "Wholesale": 4000},
    "tickets": {"Facilities": 200, "Retail": 1600, "Wholesale": 200}
  }
}
```

Each support department's cost is shared in proportion to the measure that it names. A department that a measure leaves out uses none of it. Costs have up to two decimal places, and quantities have up to six.

Build the command, and run it on that file:

    stet build
    tmp/main examples/company.json

It prints a report by both methods. The difference is the simultaneous amount minus the step-down one.

```
Retail                 Step-down  Simultaneous  Difference
  Direct cost         400,000.00    400,000.00        0.00
  From Facilities     286,666.67    281,632.65   -5,034.02
  From Computing      103,111.11     98,244.90   -4,866.21
  Total               789,777.78    779,877.55   -9,900.23

Wholesale              Step-down  Simultaneous  Difference
  Direct cost         200,000.00    200,000.00        0.00
  From Facilities     313,333.33    318,367.35    5,034.02
  From Computing       12,888.89     17,755.10    4,866.21
  Total               526,222.22    536,122.45    9,900.23

All business units  1,316,000.00  1,316,000.00        0.00
```

Add `--method step-down` or `--method simultaneous` to run just one method, and `--json` to print JSON. A `-` in place of the file reads standard input. The exit code is 1 if the figures are refused, 2 for a wrong option or an unreadable file, and 3 if output was lost.

[examples/README.md](examples/README.md) lists more companies, with the options for each. [NOTES.md](NOTES.md) has every reason for a refusal, and the finer rules.

### The schedule

`--schedule` prints what to post, in place of the report: each support department's full cost, its rate and its charges. It needs `--method`, and takes `--json` too.

    tmp/main examples/company.json --schedule --method simultaneous

This is the first of [its four blocks](examples/schedules/company.txt):

```
Facilities (floor_space)  Quantity        Rate        Amount
  Direct cost                                     600,000.00
  Charged by Computing         200  120.408163     24,081.63
  Full cost                  8,000   78.010204    624,081.63
  Charged to Computing       1,600   78.010204    124,816.32
  Charged to Retail          2,400   78.010204    187,224.49
  Charged to Wholesale       4,000   78.010204    312,040.82
```

Every support department clears to zero, and every unit comes to its total in the report. Where no charges in whole cents can do both, as few units as possible get a Rounding line of 0.01 or -0.01, and those add up to zero. A charge comes from the exact full cost, so it can differ from the quantity times the printed rate.

A rate has six decimal places, or twelve if it's below 0.01 and isn't zero, ignoring its sign. A full cost can far exceed the direct costs, and a schedule is refused if an amount, a rate or a summed quantity is too large to hold. State a very large measure, such as revenue, in millions. That keeps its rate readable, and its sum within the limit of about 9.2 trillion.

### Dormant departments

A support department is **dormant** if its direct cost is zero and no other department has a quantity above zero in its measure. It can stay in the list. It keeps its line in the report, with 0.00, and its block in the schedule, where it charges nobody.

A dormant department can't pass cost on, so it's no way to a business unit for those that serve it. If the method would charge it some cost, as for floor space that it keeps, the figures are refused, and the error says what to change:

    'Training' is dormant, but 'Facilities' would charge it, so set its quantity in 'floor_space' to zero

### Calling it from Stet

Add it with `stet add PATH finance/cost_allocation`, where PATH is this folder.

```stet
import finance/cost_allocation { BusinessUnit, Company, Quantity, SupportDepartment }

fn main() {
  headcount: Map<Text, Quantity> = Map.of_pairs([("North", 20), ("South", 10)])
  company = Company {
    support: [SupportDepartment { name: "Payroll", direct_cost: 100, allocate_by: "headcount" }],
    business_units: [
      BusinessUnit { name: "North", direct_cost: 500 },
      BusinessUnit { name: "South", direct_cost: 300 },
    ],
    measures: Map.of_pairs([("headcount", headcount)]),
  }
  for unit in cost_allocation.allocate(company, :simultaneous).units {
    Console.print("{unit.name} {unit.total}")  // North 566.67, then South 333.33
  }
}
```

`compare(company)` returns both allocations and their difference, and `schedule(company, method)` returns the schedule's figures. A `Rate` there is `:six_places(number)` or `:twelve_places(number)`, where the number is a Decimal. It prints with all its places, and in JSON it's a plain number that reads back the same.

Each call fails with an `InputError` for a mistake in the figures, or a `RoutingError` if some cost can't reach a business unit. `schedule` can also fail with a `LimitError`, for a figure that's too large. Each reason is a case that holds the names, such as `:no_way_to_a_unit(departments)`. [cost_allocation.stet](cost_allocation.stet) lists the whole interface.

### Time and memory

These figures are for a comparison, on one core. It takes about as long in whatever order the support departments are listed.

| Support departments | Units | Each one serves | Time | Memory |
|-|-|-|-|-|
| 30 | 200 | every other department | 0.1 s | 0.01 GB |
| 100 | 1,000 | every other department | 4 s | 0.1 GB |
| 200 | 20 | every other department | 30 s | 0.1 GB |
| 600 | 20 | three units, and its team of five | 1 s | 0.1 GB |
| 600 | 20 | three units, its team of five, and a department in a later team | 12 s | 0.3 GB |
| 600 | 20 | three units, and any three later departments, or any three earlier ones | 2 s | 0.15 GB |
| 600 | 1,000 | the same | 15 s | 0.25 GB |
| 600 | 20 | three units, and the next three departments | 6 s | 0.5 GB |
| 2,000 | 20 | three units | 8 s | 0.7 GB |
| 30 | 20,000 | every unit, by one measure of revenue | 10 s | 0.3 GB |
| 600 | 1,000 | every unit, by one measure of revenue | 6 s | 0.25 GB |
| 600 | 1,000 | every unit, by a measure of revenue of its own | 15 s | 1.6 GB |

- The revenues are in the millions, with cents, and the other quantities are whole numbers up to 5,000. With revenues in place of those, expect up to three times the time and twice the memory.
- Where most support departments can reach one another through chains of services, the time grows with roughly the fourth to fifth power of their number. About a hundred is the practical limit.
- A schedule takes up to twice the time and memory of a comparison.

## What's proved, and what's only tested

The claims are on `allocate`, `compare` and `schedule`, in [cost_allocation.stet](cost_allocation.stet). These are **proved** for every company:

- **The cents add up.** The units' totals equal all the direct costs. Each total is the unit's own cost plus its shares, and each department's shares add up to its cost.
- **The amounts are right.** Every share, total, charge and full cost is less than a cent from the one exact solution of the method's equations. Step-down's shares and totals are also that near to those of clearing the departments in turn, where a cleared one receives nothing more. Each rate is the exact one, correctly rounded.
- **No unit is charged unfairly.** It pays nothing of a cost that can't reach it, and no share exceeds its cost or has the opposite sign. A dormant department's shares, full cost, quantity and rate are all zero.
- **A schedule balances.** Each support department charges just the users that it should, and clears to zero. Each unit comes to its total in the report, with a rounding of a cent at most, and the roundings add up to zero.
- **A comparison** holds each method's own answer and their difference, and is refused only if one of the methods is.
- **Figures are refused exactly when** they have a mistake, or the method leaves a department that isn't dormant with no way to a unit, or it would pass cost to a dormant one. The only other refusal is of a schedule with a figure past its limit, or with a unit whose charges come within a cent of it. What each error says is true.
- **The library's own code** can always solve the equations and place every odd cent, and none of its indexes or sums goes out of range.

The proofs have these limits:

- They take as given what Stet's own packages claim, including some claims that those only assume. Whether two names look alike is left to `unicode.name_key`.
- They don't show that those packages never panic, that the search for the closest rounding ends, or that time, memory and the stack suffice. The search for odd cents can go one call deeper for each support department.
- The library panics on a table of about a billion shares or more. `Allocation.total` also panics on hand-built totals whose sum is too large for `Money`.

Two things are **checked on every call**, and not proved. The closest rounding is used only if it keeps the sums above, and otherwise a proved rounding is. The common factor that shortens the solver's fractions is used only if it divides them all.

These are **only tested**:

- Which units get the odd cents is tested against a model that tries every rounding of small companies. So is the choice of the closest shares, the fewest roundings and the closest charges.
- Tests check which error comes first when several are true, its wording, and that a schedule gives the same one as the report. They also check that some order works whenever an error says "list it earlier", and that a full cost which rounds down to the limit is allowed.
- Tests check that adding dormant departments moves no odd cent among the others.
- The command's input, tables, JSON and exit codes are tested, and so is reading a schedule back from its JSON.
- Time and memory are tested for only some shapes of company, with up to 600 support departments and 1,000 units.

Generated companies with up to five support departments and five units are also compared with a textbook model, and larger ones with Python's fractions. `stet prove` checks the proofs, and `stet test --scripts` runs all the tests.
