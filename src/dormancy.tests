import ./allocation { allocate }
import ./company { InputError, Money }
import ./comparison { compare }
import ./routing { RoutingError }
import ./samples { company_of }
import ./scheduling { Charge, SupportAccount, schedule }

// Each unit's shares.
fn shares_of(given: Company, method: Method) -> List<List<Money>> {
  allocate(given, method).units.map(unit => unit.shares.map(share => share.amount))
}

test "dormant departments keep their places, with shares of nothing" {
  own_use = each(0, 40)
  given = company_of([(0, [own_use]), (100, [0, 0, 0, 2, 1]), (0, [0, 0, 0, 0, 0])], [500, 300])
  expect shares_of(given, each(Method.all)) == [[0, 66.67, 0], [0, 33.33, 0]]
}

test "every support department may be dormant" {
  compared = compare(company_of([(0, []), (0, [])], [500, -300]))
  expect compared.step_down.units.map(unit => unit.total) == [500, -300]
  expect compared.simultaneous == compared.step_down
}

test "a dormant department's account has no quantity, rate or charges" {
  scheduled = schedule(company_of([(0, [3, 0, 0]), (9, [0, 0, 1])], [0]), each(Method.all))
  expect scheduled.support[0] == SupportAccount {
    name: "S0",
    direct_cost: 0,
    full_cost: 0,
    measure: "m0",
    quantity: 0,
    rate: :six_places(0),
    charges: [],
  }
}

test "a department that nobody uses isn't dormant if it has any direct cost" {
  given = company_of([(0, []), (Money.units(each(1, -1)), [])], [0])
  expect allocate(given, each(Method.all)) fails RoutingError(:unused_service("S1"))
}

test "a department with a user isn't dormant, even if that user is cleared" {
  given = company_of([(100, [0, 0, 20]), (0, [2, 0, 0])], [0])
  expect allocate(given, :step_down) fails RoutingError(:serves_only_cleared("S1"))
  expect shares_of(given, :simultaneous) == [[100, 0]]
}

test "a dormant department's measure has to exist" {
  var given = company_of([(0, [])], [0])
  given.support[0].allocate_by = "courses"
  expect allocate(given, each(Method.all)) fails InputError(:unknown_measure("S0", "courses"))
}

test "a dormant department isn't named among those that serve only one another" {
  given = company_of([(0, []), (1, [0, 0, 1, 0]), (1, [0, 1, 0, 0])], [0])
  expect allocate(given, each(Method.all)) fails RoutingError(:serve_only_one_another(["S1", "S2"]))
}

test "a dormant department is refused if it's charged any cost, however little" {
  given = company_of([(Money.units(each(1, -1, 60_000_000)), [0, 1, 1_000_000]), (0, [])], [0])
  method = each(Method.all)
  expect allocate(given, method) fails RoutingError(:charges_dormant("S1", "S0", "m0"))
  expect schedule(given, method) fails RoutingError(:charges_dormant("S1", "S0", "m0"))
}

test "a cost can reach a dormant department through others that cost nothing" {
  given =
    company_of([(0, [0, 0, 0, 1, 1]), (0, [1, 0, 0, 0, 1]), (5, [0, 1, 0, 0, 1]), (0, [])], [0])
  expect allocate(given, :simultaneous) fails RoutingError(:charges_dormant("S3", "S0", "m0"))
  expect shares_of(given, :step_down) == [[0, 0, 5, 0]]
}

// The totals would add up, but neither department's shares would.
test "a credit doesn't cancel a cost that's charged to a dormant department" {
  given = company_of([(100, [0, 0, 1, 1]), (-100, [0, 0, 1, 1]), (0, [])], [0])
  expect allocate(given, each(Method.all)) fails RoutingError(:charges_dormant("S2", "S0", "m0"))
}

test "step-down lets a dormant department use those that are listed after it" {
  given = company_of([(0, []), (90, [7, 0, 1, 2])], [0, 0])
  expect shares_of(given, :step_down) == [[0, 30], [0, 60]]
  expect allocate(given, :simultaneous) fails RoutingError(:charges_dormant("S0", "S1", "m1"))
  expect compare(given) fails RoutingError(:charges_dormant("S0", "S1", "m1"))
}

test "a dormant department may use one that has no cost to pass on" {
  given = company_of([(0, [0, 0, 3, 1]), (8, [0, 0, 0, 1]), (0, [])], [0])
  method = each(Method.all)
  expect shares_of(given, method) == [[0, 8, 0]]
  expect schedule(given, method).support[0].charges == [
    Charge { user: "S2", quantity: 3, amount: 0 },
    Charge { user: "U0", quantity: 1, amount: 0 },
  ]
}

test "a dormant department is no way out, even for those that cost nothing" {
  given = company_of([(0, [0, 1, 0, 0]), (0, [each(0, 1), 0, 1, 0]), (0, [])], [0])
  expect allocate(given, each(Method.all)) fails RoutingError(:no_way_to_a_unit(["S0", "S1"]))
}

test "the errors about an unused department, and then a closed group, come before having no way" {
  // S0 serves only the dormant S1, and S2 and S3 serve only each other.
  var support: List<(Money, List<Int>)> = [(1, [0, 1]), (0, []), (1, [0, 0, 0, 1]), (1, [0, 0, 1])]
  method = each(Method.all)
  expect allocate(company_of(support, [0]), method) fails RoutingError(:serve_only_one_another([
    "S2", "S3",
  ]))

  support.push((1, []))
  expect allocate(company_of(support, [0]), method) fails RoutingError(:unused_service("S4"))
}

test "in step-down, a dormant department is no way out for one whose other users are cleared" {
  var given =
    company_of([(1, [0, 0, 0, 0, 1]), (0, [1, 0, 0, 1]), (0, [0, 0, 0, 1, 1]), (0, [])], [0])
  expect allocate(given, :step_down) fails RoutingError(:charges_dormant("S3", "S1", "m1"))

  // A charge that carries some cost is named first.
  given.support[2].direct_cost = 1
  expect allocate(given, :step_down) fails RoutingError(:charges_dormant("S3", "S2", "m2"))
}
