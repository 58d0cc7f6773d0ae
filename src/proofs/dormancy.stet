// Why an outlet changes no amount, so long as no charge to a dormant department is fatal.
part of dormancy

pub spec fn flags_the_dormant(flags: [Bool], given: Company) -> Bool {
  flags.size == given.support.size and every at, flag in flags { flag == is_dormant(given, at) }
}

// The use that the solver is given: what the method charges for, and the outlets.
pub spec fn routes_of(given: Company, method: Method) -> Usage {
  claim result.quantities.size == given.support.size
  claim result.department_count == given.support.size + given.business_units.size
  claim every provider, row in result.quantities {
    row.size == result.department_count
      and every user, quantity in row { quantity == routed_use(given, method, provider, user) }
  }

  departments = range_list(0, given.names().size)
  Usage {
    quantities: range_list(0, given.support.size)
      .map(provider => departments.map(user => routed_use(given, method, provider, user))),
    department_count: departments.size,
  }
}

pub spec fn routed_use(given: Company, method: Method, provider: Int, user: Int) -> Int {
  require 0 <= provider < given.support.size, 0 <= user < given.names().size

  if is_dormant(given, provider) and user == given.support.size { return 1 }
  usage_of(given, method).quantities[provider][user]
}

spec fn adds_outlet(opened: Service, service: Service) -> Bool {
  opened.to_support == service.to_support
    and opened.to_units.size == service.to_units.size
    and every unit, weight in opened.to_units {
      weight == if unit == 0 { 1 } else { service.to_units[unit] }
    }
}

pub spec fn adds_outlets(opened: Services, all: Services, dormant: [Bool]) -> Bool {
  opened.providers.size == all.providers.size
    and dormant.size == all.providers.size
    and opened.unit_count == all.unit_count
    and every at, service in opened.providers {
      if dormant[at] {
        adds_outlet(service, all.providers[at])
      } else {
        service == all.providers[at]
      }
    }
}

pub proof fn outlets_follow(
  given: Company,
  method: Method,
  charged: Services,
  dormant: [Bool],
  opened: Services,
) {
  spec used = usage_of(given, method)
  spec routes = routes_of(given, method)

  require charged.follow(used), flags_the_dormant(dormant, given)
  require adds_outlets(opened, charged, dormant)

  claim opened.follow(routes)

  prove every at, service in opened.providers {
    service.is_in_proportion(routes.quantities[at])
  } by {
    if dormant[at] { prove service.scales_to(routes.quantities[at], 1) }
  }
}

// Only a dormant department's row differs, and it has nothing but its outlet.
pub proof fn routes_differ_by_outlets(given: Company, method: Method) {
  spec used = usage_of(given, method)
  spec routes = routes_of(given, method)

  require given.is_well_formed()

  claim used.is_valid(), routes.is_valid()
  claim every at, row in routes.quantities {
    if is_dormant(given, at) {
      used.is_unused(at) and row[given.support.size] == 1
    } else {
      row == used.quantities[at]
    }
  }

  claim every at in 0..given.support.size {
    routes.is_unused(at) == (used.is_unused(at) and not is_dormant(given, at))
  }
}

pub proof fn outlets_open_their_groups(given: Company, method: Method) {
  require given.is_well_formed()
  claim every group: List<Bool> {
    routes_of(given, method).is_closed(group)
      == (usage_of(given, method).is_closed(group) and has_no_dormant(group, given))
  }

  routes_differ_by_outlets(given, method)
}

spec fn gets_cost_by_a_charge(given: Company, method: Method, user: Int) -> Bool {
  require 0 <= user < given.support.size

  used = usage_of(given, method)
  any provider, row in used.quantities {
    row[user] != 0 and not used.gets_no_cost(provider, costs_of(given))
  }
}

// If none of the holders charges it, they still hold every cost without it.
proof fn cost_comes_by_a_charge(given: Company, method: Method, user: Int) {
  spec used = usage_of(given, method)

  require is_dormant(given, user)

  claim used.gets_no_cost(user, costs_of(given)) == not gets_cost_by_a_charge(given, method, user)

  holders = holders_of(given, method)
  prove used.holds_every_cost(holders, costs_of(given))
  if not gets_cost_by_a_charge(given, method, user) {
    others = range_list(0, holders.size).map(at => holders[at] and at != user)
    prove used.holds_every_cost(others, costs_of(given)) and not others[user]
  }
}

// A closed group that charges no dormant department is still closed without its dormant members.
pub proof fn soundness_by_routes(given: Company, method: Method) {
  spec used = usage_of(given, method)
  spec routes = routes_of(given, method)

  require given.is_well_formed()

  claim is_sound(given, method)
    == (not has_fatal_charge(given, method) and not routes.has_closed_group())
  claim if is_sound(given, method) { is_solvable(routes) }

  prove every at in 0..given.support.size {
    if is_dormant(given, at) {
      used.gets_no_cost(at, costs_of(given)) == not gets_cost_by_a_charge(given, method, at)
    }
  } by {
    cost_comes_by_a_charge(given, method, at)
  }

  routes_differ_by_outlets(given, method)
  prove every group: List<Bool> {
    if used.is_closed(group)
        and not has_fatal_charge(given, method)
        and not routes.has_closed_group() {
      every at, is_member in group { is_dormant(given, at) or not is_member }
    }
  } by {
    spec active = range_list(0, group.size).map(at => group[at] and not is_dormant(given, at))
    prove every at, is_member in group { used.is_trapped(at) or not is_member }
    prove routes.is_closed(active)
  }
}

// Flags the support departments that hold any cost, of their own or from another.
spec fn holders_of(given: Company, method: Method) -> [Bool] {
  claim result.size == given.support.size

  range_list(0, given.support.size)
    .map(at => not usage_of(given, method).gets_no_cost(at, costs_of(given)))
}

proof fn cost_avoids_the_outlets(given: Company, method: Method) {
  spec holders = holders_of(given, method)

  require is_sound(given, method)

  claim routes_of(given, method).holds_every_cost(holders, costs_of(given))
  claim has_no_dormant(holders, given)
}

// The solver's charges follow the company's own use, if those with no direct cost add nothing.
proof fn outlets_carry_nothing(given: Company, method: Method, charges: [List<Int>]) {
  spec used = usage_of(given, method)
  spec routes = routes_of(given, method)

  require is_sound(given, method), follow_use(charges, routes)
  require every at, sent in charges {
    costs_of(given)[at] != 0 or sent.sum() == charges.sum(row => row[at])
  }

  claim follow_use(charges, used), goes_only_to_users(charges, used)

  soundness_by_routes(given, method)
  routes_differ_by_outlets(given, method)

  // No dormant department holds any cost, and those that hold none charge nothing.
  cost_avoids_the_outlets(given, method)
  outsiders_charge_nothing(routes, charges, holders_of(given, method))
  everyone_is_used(routes)
  prove every at, row in charges {
    is_shared_by(row, used.quantities[at])
      and every user, charge in row { charge == 0 or used.quantities[at][user] != 0 }
  } by {
    shares_have_one_sign(row, routes.quantities[at])
  }
}

proof fn empty_outlets_fit(given: Company, method: Method, charges: [List<Int>]) {
  spec used = usage_of(given, method)

  require given.is_well_formed(), follow_use(charges, used), goes_only_to_users(charges, used)

  claim follow_use(charges, routes_of(given, method))

  routes_differ_by_outlets(given, method)
  prove every at, row in charges { is_shared_by(row, routes_of(given, method).quantities[at]) } by {
    if is_dormant(given, at) {
      prove every charge in row { charge == 0 }
    }
  }
}

pub proof fn solving_traces_every_cost(given: Company, method: Method, found: ExactShares) {
  spec used = usage_of(given, method)
  spec routes = routes_of(given, method)

  require is_sound(given, method), found.solve(routes)

  claim found.trace(used, costs_of(given))

  prove every origin, cost in costs_of(given) {
    if cost != 0 {
      any ledger: Ledger { found.are_traced_by(ledger, origin, used) }
    }
  } by {
    prove every ledger: Ledger {
      if found.are_from(ledger, origin, routes) { found.are_traced_by(ledger, origin, used) }
    } by {
      outlets_carry_nothing(given, method, ledger.charges)
    }
  }
}

pub proof fn tracing_is_unique(
  given: Company,
  method: Method,
  found: ExactShares,
  other: ExactShares,
) {
  spec used = usage_of(given, method)
  spec routes = routes_of(given, method)

  require is_sound(given, method), found.solve(routes), other.trace(used, costs_of(given))

  claim found.equal(other, costs_of(given))

  soundness_by_routes(given, method)
  prove every origin, row in found.numerators {
    if costs_of(given)[origin] != 0 {
      are_alike(row, found.whole, other.numerators[origin], other.whole)
    }
  } by {
    prove every ledger: Ledger {
      if other.are_traced_by(ledger, origin, used) {
        are_alike(row, found.whole, other.numerators[origin], other.whole)
      }
    } by {
      empty_outlets_fit(given, method, ledger.charges)
      row_is_unique(routes, found, other, origin, ledger)
    }
  }
}

// Of a group that keeps a cost away from a unit, take just those that hold any. None has an outlet.
pub proof fn outlets_add_no_route(given: Company, method: Method, origin: Int, unit: Int) {
  spec used = usage_of(given, method)
  spec routes = routes_of(given, method)

  require is_sound(given, method), used.has_no_route(origin, unit)
  require 0 <= origin < given.support.size, costs_of(given)[origin] != 0

  claim routes.has_no_route(origin, unit)

  cost_avoids_the_outlets(given, method)
  prove every group: List<Bool> {
    if used.keeps_away(group, origin, unit) { routes.has_no_route(origin, unit) }
  } by {
    spec both = range_list(0, group.size).map(at => group[at] and holders_of(given, method)[at])
    prove routes.keeps_away(both, origin, unit)
  }
}

pub proof fn solving_settles(given: Company, method: Method, found: ExactCharges) {
  require is_sound(given, method), found.solve(routes_of(given, method), costs_of(given))
  claim found.settle(usage_of(given, method), costs_of(given))

  outlets_carry_nothing(given, method, found.numerators)
}

// A sound company's charges can be settled in only one way, whether or not any are dormant.
pub proof fn settling_is_unique(
  given: Company,
  method: Method,
  first: ExactCharges,
  second: ExactCharges,
) {
  spec used = usage_of(given, method)

  require is_sound(given, method)
  require first.settle(used, costs_of(given)), second.settle(used, costs_of(given))

  claim every provider, row in first.numerators {
    are_alike(row, first.whole, second.numerators[provider], second.whole)
  }

  soundness_by_routes(given, method)

  // Both solve the solver's equations too, and those have only one solution.
  empty_outlets_fit(given, method, first.numerators)
  empty_outlets_fit(given, method, second.numerators)
  charges_are_unique(routes_of(given, method), costs_of(given), first, second)
}
