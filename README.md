# Internal service cost allocation

A Stet library that builds each business unit's full operating cost when support departments also serve one another, with a small command that drives it. It gives each unit's total, traced to the departments where the cost began, by two methods, and the difference between them. It also gives the allocation schedule: each support department's full cost, its rate and its charges.

- **Step-down** clears the support departments in the order that they're listed. Each passes all that it holds to the departments after it and to the business units.
- **Simultaneous** solves all the mutual charges together.

Both work in exact fractions and round once, at the end. Every share and every unit's total is less than a cent from its exact value, and the cents add up by unit and by department.

## The command

    stet build
    tmp/main examples/company.json

```
Retail                 Step-down  Simultaneous  Difference
  Direct cost         400,000.00    400,000.00        0.00
  From Facilities     286,666.67    281,632.65   -5,034.02
  From Computing      103,111.11     98,244.90   -4,866.21
  Total               789,777.78    779,877.55   -9,900.23

Wholesale              Step-down  Simultaneous  Difference
  Direct cost         200,000.00    200,000.00        0.00
  From Facilities     313,333.33    318,367.35    5,034.02
  From Computing       12,888.89     17,755.10    4,866.21
  Total               526,222.22    536,122.45    9,900.23

All business units  1,316,000.00  1,316,000.00        0.00
```

`--method step-down` or `--method simultaneous` runs just one method, `--json` prints JSON, and `-` in place of the file reads standard input. The exit code is 1 if the figures are refused, 2 for a wrong option or an unreadable file, and 3 if output was lost.

This is that example's input:

```json
{
  "support": [
    {"name": "Facilities", "direct_cost": 600000, "allocate_by": "floor_space"},
    {"name": "Computing", "direct_cost": 116000, "allocate_by": "tickets"}
  ],
  "business_units": [
    {"name": "Retail", "direct_cost": 400000},
    {"name": "Wholesale", "direct_cost": 200000}
  ],
  "measures": {
    "floor_space": {"Computing": 1600, "Retail": 2400, "Wholesale": 4000},
    "tickets": {"Facilities": 200, "Retail": 1600, "Wholesale": 200}
  }
}
```

Each support department's cost is shared in proportion to the measure that it names. A department that a measure leaves out uses none of it. Costs have up to two decimal places, and quantities up to six.

A support department is **dormant** if its direct cost is zero and no other department has a quantity above zero in its measure. It can stay in the list. It keeps its line in the report, with 0.00, and its block in the schedule, where it charges nobody. [examples/dormant](examples/dormant) has some.

A dormant department can't pass cost on. So if the method would charge it some, as for floor space that it keeps, the figures are refused, and the error says what to change:

    'Training' is dormant, but 'Facilities' would charge it, so set its quantity in 'floor_space' to zero

Nor is it a way out for those that serve it. Departments with no chain of services to a business unit are refused by name, whatever their order.

## The schedule

`--schedule` prints what to post, in place of the report. It needs `--method`, and takes `--json` too.

    tmp/main examples/company.json --schedule --method simultaneous

This is the first of its four blocks. [examples/schedules](examples/schedules) has the rest, and other companies.

```
Facilities (floor_space)  Quantity        Rate        Amount
  Direct cost                                     600,000.00
  Charged by Computing         200  120.408163     24,081.63
  Full cost                  8,000   78.010204    624,081.63
  Charged to Computing       1,600   78.010204    124,816.32
  Charged to Retail          2,400   78.010204    187,224.49
  Charged to Wholesale       4,000   78.010204    312,040.82
```

Every support department clears to zero, and every unit comes to its total in the report. Where no charges in whole cents can do both, as few units as possible get a Rounding line of 0.01 or -0.01, and those add up to zero. A charge comes from the exact full cost, so it can differ from the quantity times the printed rate.

A rate has six decimal places, or twelve if it's below 0.01 and isn't zero, ignoring its sign. State a very large measure, such as revenue, in millions. That keeps its rate readable, and its sum within the limit of about 9.2 trillion.

A full cost can far exceed the direct costs. A schedule is refused if an amount, a rate or a summed quantity is too large to hold, and the error names the department.

## The library

Add it with `stet add PATH finance/cost_allocation`, where PATH is this folder.

```stet
import finance/cost_allocation { BusinessUnit, Company, Quantity, SupportDepartment }

fn main() {
  headcount: Map<Text, Quantity> = Map.of_pairs([("North", 20), ("South", 10)])
  company = Company {
    support: [SupportDepartment { name: "Payroll", direct_cost: 100, allocate_by: "headcount" }],
    business_units: [
      BusinessUnit { name: "North", direct_cost: 500 },
      BusinessUnit { name: "South", direct_cost: 300 },
    ],
    measures: Map.of_pairs([("headcount", headcount)]),
  }
  for unit in cost_allocation.allocate(company, :simultaneous).units {
    Console.print("{unit.name} {unit.total}")  // North 566.67, then South 333.33
  }
}
```

`compare(company)` returns both allocations and their difference. `schedule(company, method)` returns the schedule's figures. A `Rate` there is `:six_places(number)` or `:twelve_places(number)`, where the number is a Decimal. It prints with all its places, and in JSON it's a plain number that reads back the same. Each call fails with an `InputError` for a mistake in the figures, or a `RoutingError` if some cost can't reach a business unit. Each has a case for each reason, with the names in it, such as `:no_way_to_a_unit(departments)` and `:charges_dormant(department, provider, measure)`. `schedule` can also fail with a `LimitError`, for a figure that's too large. [cost_allocation.stet](cost_allocation.stet) lists the whole interface, and [NOTES.md](NOTES.md) has the finer rules.

## Time and memory

These are for a comparison, on one core. The order of the list makes little difference.

| Support departments | Units | Each one serves | Time | Memory |
|-|-|-|-|-|
| 30 | 200 | every other department | 0.1 s | 0.01 GB |
| 100 | 1,000 | every other department | 4 s | 0.1 GB |
| 200 | 20 | every other department | 30 s | 0.1 GB |
| 600 | 20 | three units, and its team of five | 1 s | 0.1 GB |
| 600 | 20 | three units, its team of five, and a department in a later team | 12 s | 0.3 GB |
| 600 | 20 | three units, and any three later departments, or any three earlier ones | 2 s | 0.15 GB |
| 600 | 1,000 | the same | 15 s | 0.25 GB |
| 600 | 20 | three units, and the next three departments | 6 s | 0.5 GB |
| 2,000 | 20 | three units | 8 s | 0.7 GB |
| 30 | 20,000 | every unit, by one measure of revenue | 10 s | 0.3 GB |
| 600 | 1,000 | every unit, by one measure of revenue | 6 s | 0.25 GB |
| 600 | 1,000 | every unit, by a measure of revenue of its own | 15 s | 1.6 GB |

- The revenues are in the millions, with cents, and the other quantities are whole numbers up to 5,000. With revenues in place of those, expect up to three times the time and twice the memory.
- Where most support departments can reach one another through chains of services, the time grows with roughly the fourth to fifth power of their number. About a hundred is the practical limit.
- A schedule takes up to twice the time and memory of a comparison.

## How sure it is

The claims are on the public `allocate`, `compare` and `schedule`, in [cost_allocation.stet](cost_allocation.stet). They go from the company that's passed in to the amounts that come back.

**Proved** of the report and the comparison, for every company:
- The units' totals equal all the direct costs, to the cent. Each total is the unit's own cost plus its shares, each department's shares add up to its cost, and every amount is under the right name.
- Every share and every total is less than a cent from its exact value. That's the one answer in which each support department charges out its direct cost plus all that it's charged, in proportion to the company's measure of use.
- The step-down amounts are also less than a cent from those of clearing the departments one at a time, where a cleared department receives nothing more.
- A unit pays nothing of a cost that has no route to it, not even an odd cent. No share has the opposite sign to its department's cost, or is larger than that cost.
- Every unit's share of a dormant department is 0.00.
- Figures are refused in these three cases, and no others:
  - They have a mistake, such as a repeated name, an unknown measure or a negative quantity.
  - The method leaves a support department with no way to a business unit, and that department isn't dormant.
  - The method would pass some cost to a dormant department.
- The reason for a refusal is true. A dormant department is named only as dormant, with a department that charges it directly by that method, and that one's measure. That department holds some cost, or the method leaves it no way to a unit.
- The error for departments that serve only one another names all of them, and also any department whose services lead only to them. It names no others.
- The error for having no way to a business unit names, in order, just the support departments that aren't dormant and have no chain of services to one. "List it earlier" is said only if there are none.
- A comparison has each method's own answer under its name, and each difference is the simultaneous amount minus the step-down one. The differences between the totals add up to zero. It's refused exactly when one of the methods is.
- The library's own code can always solve the equations and place every odd cent, and none of its indexes or sums goes out of range. How long that takes isn't proved.

**Proved** of the schedule, for every company:
- Each support department charges just the users that it should, in order, under the right names and for the right quantities.
- What it charges out equals its direct cost plus what it's charged, to the cent. Each charge is held once, so it's the same on both sides.
- Each unit's direct cost, charges and rounding add up to its total in the report. No rounding is more than a cent, and they add up to zero.
- Every charge and every full cost is less than a cent from its exact value, in the one solution of the method's equations. Each rate is the exact one, rounded with halves away from zero, to twelve places if it's below 0.01 and isn't zero, and otherwise to six. So it's out by at most one part in 20,000, or half a trillionth if that's more.
- A dormant department's full cost, quantity and rate are zero. It charges nobody, and what it's charged comes to 0.00.
- It's refused whenever the report is, for a reason that's true.
- Otherwise it's refused only for a figure that's too large, and the error names a department that has one. For a support department, that's an exact full cost, a rate or a summed quantity past its limit. For a unit, it's exact charges whose sum is past the limit for money, or within a cent of it.

**Where the proofs stop:**
- They take as given what Stet's own packages claim, including some claims that those only assume. Whether two names look alike is left to `unicode.name_key`.
- It isn't proved that those packages never panic, or that the search for the closest rounding ends. That search is the minimum-cost flow from `graph`. It also isn't proved that memory and the stack suffice. The search for odd cents can go one call deeper for each support department.
- Two panics are written in the library. One is for a table of about a billion shares or more, which that flow can't hold. The other is in `Allocation.total`, for hand-built totals whose sum is too large for `Money`.

**Checked on every call:** the search for the closest rounding proposes which shares or charges to round up so that they move least. Its proposal is used only if it keeps every total, or in a schedule, if every support department clears and no unit is out by more than a cent. Otherwise a proved rounding is used, so nothing above depends on that search being right. Likewise, the common factor that shortens the solver's fractions is used only if it divides them all.

**Only tested:**
- Which units get the odd cents, and that the shares are rounded as closely as they can be. A model that tries every rounding judges generated companies and tables.
- That a schedule has the fewest roundings, and then the closest charges. A model tries every rounding of small ones, and a script searches large ones for any change that would be better.
- That a full cost which rounds down to the limit is allowed.
- Which error is reported when several are true, that the schedule picks the same one as the report, and the errors' wording.
- That some order gets a step-down answer whenever an error says "list it earlier". A test tries every order of small companies.
- That adding dormant departments moves no odd cent among the others.
- How much time and memory a call takes, and only for some shapes of company.
- That a schedule reads back from its JSON, with each rate's places.
- The command: reading JSON, the printed table and JSON, and the exit codes.

The tests also compare both methods, and their schedules, with a textbook model, on generated companies with up to five support departments and five units, with and without dormant ones, and with costs and quantities up to their limits. A script checks larger companies against Python's fractions, and limits their time: 30 support departments that serve one another, with 200 units for a schedule, up to 600 that each serve only a few, and 300 that are dormant. Another checks that six shapes of company take about as long when they're reversed or shuffled, and a third that 600 support departments with 1,000 units fit in 1 GB, for three mixes of measures.
