import ./company { InputError }
import ./samples { company_of, mutual_pair }

fn Allocation.totals(self) -> List<Money> { @units.map(unit => unit.total) }
fn UnitCost.amounts(self) -> List<Money> { @shares.map(share => share.amount) }

// By hand, U0 gets 46/98 of S0's cost and 83/98 of S1's.
test "a mutual pair is solved together, and traced" {
  allocated = allocate(mutual_pair(), :simultaneous)
  expect allocated.totals() == [779_877.55, 536_122.45]
  expect allocated.total() == 1_316_000
  expect allocated.units[0].shares
    == [Share { origin: "S0", amount: 281_632.65 }, Share { origin: "S1", amount: 98_244.90 }]
}

test "with no support departments, the units keep their direct costs" {
  expect allocate(company_of([], [5, -2]), each(Method.all)).totals() == [5, -2]
}

test "a credit is passed along like a cost" {
  allocated =
    allocate(company_of([(-30, [0, 1, 0, 0]), (60, [0, 0, 2, 1])], [0, 0]), each(Method.all))
  expect allocated.units.map(unit => unit.amounts()) == [[-20, 40], [-10, 20]]
}

test "the largest cost is allocated to the cent" {
  largest = Money.units(Int.max_value())
  expect allocate(company_of([(largest, [0, 1, 1])], [0, 0]), each(Method.all)).totals()
    == [46_116_860_184_273_879.04, 46_116_860_184_273_879.03]
}

test "mistaken figures are refused" {
  expect allocate(company_of([(1, [0, -1])], [0]), each(Method.all)) fails InputError(
    :negative_quantity("m0", "U0")
  )
}

test "departments that serve only one another are named, even if they cost nothing" {
  cost = Money(each(0, 100))
  given = company_of([(1, [0, 1, 0, 1]), (cost, [0, 0, 1, 0]), (cost, [0, 1, 0, 0])], [0])
  expect allocate(given, each(Method.all)) fails RoutingError(:serve_only_one_another(["S1", "S2"]))
}

test "a department that nobody else uses is named" {
  given = company_of([(1, [0, 1, 0]), (1, [0, each(0, 7), 0])], [0])
  expect allocate(given, each(Method.all)) fails RoutingError(:unused_service("S1"))
}

// S0 gives 120,000 to S1, which then divides 236,000 between the units, 8 to 1.
test "step-down passes costs along in the listed order" {
  allocated = allocate(mutual_pair(), :step_down)
  expect allocated.totals() == [789_777.78, 526_222.22]
  expect allocated.units[0].amounts() == [286_666.67, 103_111.11]
}

// S1 gives 11,600 to S0, which then divides 611,600 between the units, 3 to 5.
test "another order changes step-down, but not the simultaneous method" {
  var given = mutual_pair()
  given.support.reverse()
  expect allocate(given, :step_down).totals() == [722_150, 593_850]
  expect allocate(given, :simultaneous).totals() == [779_877.55, 536_122.45]
}

// U0 uses only S0, so any of S1's cost that went back to S0 would show up there.
test "a cleared department receives nothing more, however much it uses" (use: u32) {
  given = company_of([(0, [0, 1, 1, 0]), (100, [use, 0, 0, 1])], [0, 0])
  expect allocate(given, :step_down).totals() == [0, 100]
}

test "step-down refuses a department whose users are all cleared" {
  given = company_of([(1, [0, 0, 1]), (2, [1, 0, 0])], [0])
  expect allocate(given, :step_down) fails RoutingError(:serves_only_cleared("S1"))
  expect allocate(given, :simultaneous).totals() == [3]
}
