// Why the rounded shares keep the promises of `allocate`: they recover all the costs, are near to
// any solution of the equations, are fair to each unit, and add up to totals that fit in Money.
part of allocation

proof fn tracing_recovers_all_costs(allocated: Allocation, given: Company) {
  require allocated.traces_every_cent(given)
  claim allocated.recovers_all_costs(given)

  first_origins_add_up(allocated, given, given.support.size)
}

spec fn UnitCost.first_shares(self, count: Int) -> Int {
  require 0 <= count <= @shares.size

  @shares[..count].sum(share => share.amount.units)
}

proof fn first_origins_add_up(allocated: Allocation, given: Company, count: Int) {
  require allocated.traces_every_cent(given), 0 <= count <= given.support.size
  claim allocated.units.sum(unit => unit.first_shares(count))
    == given.support[..count].sum(origin => origin.direct_cost.units)

  if count > 0 {
    last = count - 1
    first_origins_add_up(allocated, given, last)
  }
}

proof fn one_solution_will_do(
  allocated: Allocation,
  given: Company,
  method: Method,
  found: ExactShares,
) {
  spec used = usage_of(given, method)

  require is_sound(given, method),
    found.solve(routes_of(given, method)),
    rounds(allocated, found, given)

  claim allocated.rounds_the_solution(given, method)
  claim if method == :step_down { allocated.rounds_clearing_in_turn(given) }

  solving_traces_every_cost(given, method, found)
  prove every exact: ExactShares {
    if exact.trace(used, costs_of(given)) { rounds(allocated, exact, given) }
  } by {
    tracing_is_unique(given, method, found, exact)
    equal_fractions_round_alike(allocated, given, found, exact)
  }

  // Clearing in turn gives the same fractions, over another denominator.
  if method == :step_down {
    solving_is_clearing(used, found, costs_of(given))
    equal_fractions_round_alike(allocated, given, found, cleared_in_turn(used))
  }
}

proof fn equal_fractions_round_alike(
  allocated: Allocation,
  given: Company,
  first: ExactShares,
  second: ExactShares,
) {
  require rounds(allocated, first, given), first.equal(second, costs_of(given))
  claim rounds(allocated, second, given)

  prove every at, unit in allocated.units {
    unit.is_near_to(due_to(at, second, given), second.whole)
  } by {
    spec one = due_to(at, first, given)
    spec other = due_to(at, second, given)
    prove every origin, department in given.support {
      one[origin] * second.whole == other[origin] * first.whole
    }

    equal_amounts_round_alike(unit, one, first.whole, other, second.whole)
  }
}

proof fn equal_amounts_round_alike(
  unit: UnitCost,
  first: [Int],
  first_whole: Int,
  second: [Int],
  second_whole: Int,
) {
  require unit.is_near_to(first, first_whole), first_whole > 0, second_whole > 0
  require are_alike(first, first_whole, second, second_whole)
  claim unit.is_near_to(second, second_whole)

  prove every at, share in unit.shares {
    is_near(share.amount.units, second[at], second_whole)
  } by {
    nearness_carries_over(share.amount.units, first[at], first_whole, second[at], second_whole)
  }

  common = first.map(amount => amount * second_whole)
  sum_is_linear(first, 0, second, first_whole, common)
}

proof fn nearness_carries_over(
  cents: Int,
  first: Int,
  first_whole: Int,
  second: Int,
  second_whole: Int,
) {
  require is_near(cents, first, first_whole),
    second_whole > 0,
    first * second_whole == second * first_whole
  claim is_near(cents, second, second_whole)
}

proof fn no_share_is_unfair(
  allocated: Allocation,
  given: Company,
  method: Method,
  exact: ExactShares,
) {
  spec routes = routes_of(given, method)

  require is_sound(given, method), exact.solve(routes), rounds(allocated, exact, given)
  require every row in exact.numerators { row.sum() == exact.whole }

  claim allocated.charges_only_by_routes(given, method), allocated.keeps_shares_in_bounds(given)

  soundness_by_routes(given, method)
  shares_follow_routes(routes, exact)
  prove every at, unit in allocated.units {
    every origin, share in unit.shares {
      is_part_of(share.amount.units, given.support[origin].direct_cost.units)
        and (share.amount.units == 0 or exact.numerators[origin][at] != 0)
    }
  } by {
    rounding_stays_in_bounds(
      share.amount.units,
      given.support[origin].direct_cost.units,
      exact.numerators[origin][at],
      exact.whole,
    )
  }

  prove every at, unit in allocated.units {
    every origin, share in unit.shares {
      if usage_of(given, method).has_no_route(origin, at) { share.amount.units == 0 }
    }
  } by {
    if costs_of(given)[origin] != 0 { outlets_add_no_route(given, method, origin, at) }
  }
}

proof fn no_share_is_negative(given: Company, method: Method, shares: Fractions) {
  spec exact = as_shares(shares)

  require is_sound(given, method), exact.solve(routes_of(given, method))
  require shares.are_shares(given.support.size, given.business_units.size)

  claim shares.are_fractions_of_one()

  soundness_by_routes(given, method)
  shares_follow_routes(routes_of(given, method), exact)
}

pub spec fn gross_of(origins: [SupportDepartment]) -> Int {
  origins.sum(origin => magnitude(origin.direct_cost.units))
}

pub proof fn one_unit_fits(given: Company, unit: Int) {
  require given.gross_cents() <= Int.max_value(), 0 <= unit < given.business_units.size
  claim magnitude(given.business_units[unit].direct_cost.units) + gross_of(given.support)
    <= Int.max_value()
}

pub proof fn shares_fit(shares: [Share], origins: [SupportDepartment], count: Int) {
  require shares.size == origins.size, 0 <= count <= shares.size
  require every at, share in shares {
    is_part_of(share.amount.units, origins[at].direct_cost.units)
  }

  claim every done in 0..=count {
    magnitude(shares[..done].sum(share => share.amount.units)) <= gross_of(origins[..count])
  }

  if count > 0 { shares_fit(shares, origins, count - 1) }
}
