// Companies that several modules' tests share.
import random
import ./company { BusinessUnit, Company, Money, Quantity, SupportDepartment }

// Builds a company with support departments S0, S1… and business units U0, U1…. Each support
// department has a direct cost and a measure of its own, m0, m1…, whose whole quantities are listed
// for the support departments and then for the units.
pub fn company_of(support: [(Money, List<Int>)], unit_costs: [Money]) -> Company {
  var built = Company { support: [], business_units: [], measures: Map() }
  for at, direct_cost in unit_costs {
    built.business_units.push(BusinessUnit { name: "U{at}", direct_cost })
  }

  for at, (direct_cost, usage) in support {
    built.support.push(SupportDepartment { name: "S{at}", direct_cost, allocate_by: "m{at}" })
    var quantities = Map<Text, Quantity>()
    for user, quantity in usage {
      name = if user < support.size { "S{user}" } else { "U{user - support.size}" }
      quantities[name] = Quantity(quantity)
    }

    built.measures["m{at}"] = quantities
  }

  built
}

// S0 gives 20% of its service to S1, which gives 10% of its own back.
pub fn mutual_pair() -> Company {
  company_of([(600_000, [0, 1600, 2400, 4000]), (116_000, [200, 0, 1600, 200])], [400_000, 200_000])
}

// It has up to five support departments and five units. Departments may share a measure, and a
// measure lists its users in any order, or leaves them out.
pub fn random_company(seed: u64) -> Company {
  var rng = random.new(seed)
  support_count = rng.below(6)
  unit_count = 1 + rng.below(5)
  cost_limit = random_limit(edit rng, Int.max_value() / (support_count + unit_count))
  costs = List.filled_by(support_count + unit_count, _ => {
    Money.units(rng.below(cost_limit) * if rng.below(4) == 0 { -1 } else { 1 })
  })

  var given =
    company_of(costs[..support_count].map(cost => (cost, List<Int>())), costs[support_count..])
  names = given.support.map(origin => origin.name) + given.business_units.map(unit => unit.name)
  for edit department in given.support {
    var users = copy names[..if rng.below(4) == 0 { support_count } else { names.size }]
    rng.shuffle(edit users)
    quantity_limit = random_limit(edit rng, Int.max_value())
    for user in users[rng.below(users.size / 2 + 1)..] {
      given.measures[department.allocate_by][user] = Quantity.units(rng.below(quantity_limit))
    }

    if rng.below(4) == 0 { department.allocate_by = "m{rng.below(support_count)}" }
  }

  given
}

// A random company in a quiet month. Some support departments cost nothing, and some of those are
// dormant. Most of the dormant ones have stopped using the others too.
pub fn quiet_company(seed: u64) -> Company {
  var given = random_company(seed), rng = random.new(~seed)
  for edit department in given.support {
    if rng.below(3) == 0 { continue }
    department.direct_cost = 0
    if rng.below(2) == 0 { continue }

    if rng.below(3) > 0 {
      for _, edit quantities in given.measures { quantities[department.name] = 0 }
    }

    department.allocate_by = "only {department.name}"
    given.measures[department.allocate_by] =
      Map.of_pairs([(department.name, Quantity.units(rng.below(2)))])
  }

  given
}

// It has three or four support departments, which each serve a few others. Only the first
// has a cost, so the report can give its odd cents to any units, and a schedule often can't follow.
pub fn branching_company(seed: u64) -> Company {
  var rng = random.new(seed)
  support_count = 3 + rng.below(2)
  unit_count = 9
  var usage = List.filled(support_count, List.filled(support_count + unit_count, 0))
  for at in 1..support_count {
    usage[0][at] = 1
    if rng.below(4) == 0 { usage[at][rng.below(support_count)] = rng.below(20) }
  }

  for unit in 0..unit_count {
    usage[1 + unit % (support_count - 1)][support_count + unit] = 1 + rng.below(20)
  }

  cost = Money.units((rng.below(2000) - 500) * (support_count - 1))
  support = List.filled_by(support_count, at => (if at == 0 { cost } else { 0 }, usage[at]))
  company_of(support, List.filled(unit_count, Money.units(0)))
}

// Small numbers make ties and common factors, and the largest ones try the arithmetic.
fn random_limit(edit rng: random.Rng, largest: Int) -> Int {
  [4, 100, 1_000_000_000, largest][rng.below(4)]
}
