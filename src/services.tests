import ./company { Quantity }
import ./samples { company_of, mutual_pair }

// Each row lists the use by every support department, and then by one business unit.
fn services_of(usage: [List<Int>]) -> Services {
  Services.of_company(company_of(usage.map(row => (company.Money(1), row)), [0]))
}

test "weights come from the provider's measure, without its own use" {
  var given = mutual_pair()
  given.measures["m1"] = Map.of_pairs([("U1", Quantity(2.5)), ("S1", 9), ("S0", 0.000001)])
  expect Services.of_company(given).providers[1]
    == Service { to_support: [1, 0], to_units: [0, 2_500_000] }
}

test "weights are reduced to lowest terms" {
  expect Services.of_company(mutual_pair()).providers[0]
    == Service { to_support: [0, 2], to_units: [3, 5] }
}

test "a department that serves only itself is unused" {
  services = services_of([[5, 0, 0], [1, 0, 0]])
  expect services.providers.map(service => service.is_unused()) == [true, false]
}

test "two departments that serve only each other are closed" {
  expect services_of([[0, 1, 0, 0], [1, 0, 0, 0], [1, 1, 0, 1]]).trapped() == [true, true, false]
}

test "a department that serves only a closed pair is closed with it" {
  expect services_of([[0, 1, 0, 0], [0, 0, 1, 0], [0, 1, 0, 0]]).trapped() == [true, true, true]
}

test "one way out opens a whole ring" {
  var usage: List<List<Int>> = [[0, 1, 0, 0], [0, 0, 1, 0], [1, 0, 0, 0]]
  usage[each(0..3)][3] = 1
  expect services_of(usage).trapped() == [false, false, false]
}

test "stepping down drops only the services that run backward" {
  expect services_of([[1, 2, 3, 4], [5, 6, 7, 8], [9, 10, 11, 12]]).charged_by(:step_down).providers
    == [
      Service { to_support: [0, 2, 3], to_units: [4] },
      Service { to_support: [0, 0, 7], to_units: [8] },
      Service { to_support: [0, 0, 0], to_units: [12] },
    ]
}
