// Builds each business unit's full operating cost by one method. comparison.stet runs both.
part promises, proofs/allocation

import json { Json }
import ./charges { as_shares }
import ./clearing { cleared_in_turn, solving_is_clearing }
import ./company { BusinessUnit, Company, InputError, Money, SupportDepartment, magnitude }
import ./dormancy {
  outlets_add_no_route, routes_of, solving_traces_every_cost, soundness_by_routes,
  tracing_is_unique,
}
import ./exact {
  ExactShares, are_alike, is_near, is_part_of, rounding_stays_in_bounds, shares_follow_routes,
  sum_is_linear,
}
import ./fractions { Fractions }
import ./methods { Method }
import ./rounding
import ./routing { RoutingError, checked_services, is_sound }
import ./usage { costs_of, is_dormant, usage_of }

// The part of a support department's direct cost that ends up in a business unit, by any route.
pub data Share { origin: Text, amount: Money }

// `shares` has an entry for every support department, in the company's order.
pub data UnitCost { name: Text, direct_cost: Money, shares: List<Share>, total: Money }

// `units` has an entry for every business unit, in the company's order.
pub data Allocation { units: List<UnitCost> }

pub Allocation is Json

pub fn Allocation.total(self) -> Money {
  claim result.units == @units.sum(unit => unit.total.units)

  cents = Int.of(@units.sum(unit => i128(unit.total.units)))
  Money.units(cents else panic("these totals didn't come from allocating one company"))
}

// Fails with a company.InputError or a RoutingError.
pub fn allocate(given: Company, method: Method) -> Allocation {
  claim succeeds == is_sound(given, method)
  claim if fails InputError(mistake) { given.has_mistake(mistake) and not given.is_well_formed() }
  claim if fails RoutingError(reason) {
    reason.is_true_of(given, method) and given.is_well_formed()
  }

  claim if succeeds {
    result.recovers_all_costs(given) and result.traces_every_cent(given)
  }

  claim if succeeds { result.rounds_the_solution(given, method) }
  claim if succeeds and method == :step_down { result.rounds_clearing_in_turn(given) }
  claim if succeeds {
    result.charges_only_by_routes(given, method) and result.keeps_shares_in_bounds(given)
  }

  claim if succeeds { result.has_nothing_from_the_dormant(given) }

  given.validate()
  shares = charges.unit_shares(checked_services(given, method))
  proof no_share_is_negative(given, method, shares)
  spec exact = as_shares(shares)
  allocated = apportion(given, shares)
  proof one_solution_will_do(allocated, given, method, exact)
  proof no_share_is_unfair(allocated, given, method, exact)
  allocated
}

// Divides each support department's direct cost among the units, by its row of `shares`.
fn apportion(given: Company, take shares: Fractions) -> Allocation {
  proved require shares.are_shares(given.support.size, given.business_units.size)
  proved require shares.are_fractions_of_one(), given.gross_cents() <= Int.max_value()
  claim result.recovers_all_costs(given), result.traces_every_cent(given)
  claim rounds(result, as_shares(old shares), given)

  costs = given.support.map(origin => origin.direct_cost.units)
  spec before = shares
  cents = rounding.split(costs, shares, given.business_units.size)
  units = List.filled_by(given.business_units.size, at => {
    proof one_unit_fits(given, at)
    itemize(given.business_units[at], given.support, cents.map(row => row[at]))
  })

  spec exact = as_shares(before)
  prove every at, unit in units { unit.is_near_to(due_to(at, exact, given), exact.whole) } by {
    spec due = due_to(at, exact, given)
    prove every origin, cost in costs {
      due[origin] == before.numerators[origin][at].value() * cost
    }

    prove due.sum() == range_list(0, costs.size)
      .sum(origin => before.numerators[origin][at].value() * costs[origin])
    prove unit.total.units - unit.direct_cost.units == cents.sum(row => row[at])
  }

  allocated = Allocation { units }
  proof tracing_recovers_all_costs(allocated, given)
  allocated
}

fn itemize(unit: BusinessUnit, origins: [SupportDepartment], cents: [Int]) -> UnitCost {
  require cents.size == origins.size
  proved require every at, origin in origins { is_part_of(cents[at], origin.direct_cost.units) }
  proved require magnitude(unit.direct_cost.units) + gross_of(origins) <= Int.max_value()
  claim result.is_itemized(unit, origins)
  claim every at, share in result.shares { share.amount.units == cents[at] }

  shares = List.filled_by(origins.size, at => Share {
    origin: origins[at].name,
    amount: Money.units(cents[at]),
  })

  proof shares_fit(shares, origins, shares.size)
  total = unit.direct_cost + shares.sum(share => share.amount)
  UnitCost { name: unit.name, direct_cost: unit.direct_cost, shares, total }
}
