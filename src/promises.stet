// The terms in which `allocate` makes its claims. None of this runs.
part of allocation

pub spec fn Allocation.recovers_all_costs(self, given: Company) -> Bool {
  @units.sum(unit => unit.total.units)
    == given.support.sum(department => department.direct_cost.units)
      + given.business_units.sum(unit => unit.direct_cost.units)
}

pub spec fn Allocation.traces_every_cent(self, given: Company) -> Bool {
  @units.size == given.business_units.size
    and every at, unit in @units { unit.is_itemized(given.business_units[at], given.support) }
    and every at, origin in given.support {
      @units.sum(unit => unit.shares[at].amount.units) == origin.direct_cost.units
    }
}

pub spec fn UnitCost.is_itemized(self, unit: BusinessUnit, origins: [SupportDepartment]) -> Bool {
  @name == unit.name
    and @direct_cost == unit.direct_cost
    and @shares.size == origins.size
    and every at, origin in origins { @shares[at].origin == origin.name }
    and @total.units == @direct_cost.units + @shares.sum(share => share.amount.units)
}

// Whether the method's equations have a solution, and the amounts are near to any that they have.
pub spec fn Allocation.rounds_the_solution(self, given: Company, method: Method) -> Bool {
  used = usage_of(given, method)
  any exact: ExactShares { exact.trace(used, costs_of(given)) } and every exact: ExactShares {
    if exact.trace(used, costs_of(given)) { rounds(self, exact, given) }
  }
}

pub spec fn Allocation.rounds_clearing_in_turn(self, given: Company) -> Bool {
  used = usage_of(given, :step_down)
  used.is_valid() and rounds(self, cleared_in_turn(used), given)
}

// Whether a unit pays nothing of a cost that can't reach it, not even an odd cent.
pub spec fn Allocation.charges_only_by_routes(self, given: Company, method: Method) -> Bool {
  every at, unit in @units {
    every origin, share in unit.shares {
      if usage_of(given, method).has_no_route(origin, at) { share.amount.units == 0 }
    }
  }
}

// Whether no cost turns into a credit or the reverse, and no share is more than the whole.
pub spec fn Allocation.keeps_shares_in_bounds(self, given: Company) -> Bool {
  every unit in @units {
    unit.shares.size == given.support.size and every at, share in unit.shares {
      is_part_of(share.amount.units, given.support[at].direct_cost.units)
    }
  }
}

// Whether each dormant department has its place among every unit's shares, with nothing in it.
pub spec fn Allocation.has_nothing_from_the_dormant(self, given: Company) -> Bool {
  every unit in @units {
    unit.shares.size == given.support.size and every at, share in unit.shares {
      if is_dormant(given, at) {
        share.origin == given.support[at].name and share.amount.units == 0
      }
    }
  }
}

// Whether every share, and every unit's total, is less than a cent from its exact amount.
pub spec fn rounds(allocated: Allocation, exact: ExactShares, given: Company) -> Bool {
  exact.numerators.size == given.support.size
    and every row in exact.numerators { row.size == allocated.units.size }
    and every at, unit in allocated.units { unit.is_near_to(due_to(at, exact, given), exact.whole) }
}

// The cents that a unit is due from each origin, over `exact.whole`.
pub spec fn due_to(unit: Int, exact: ExactShares, given: Company) -> [Int] {
  require exact.numerators.size == given.support.size
  require every row in exact.numerators { 0 <= unit < row.size }

  range_list(0, given.support.size)
    .map(origin => exact.numerators[origin][unit] * given.support[origin].direct_cost.units)
}

pub spec fn UnitCost.is_near_to(self, due: [Int], whole: Int) -> Bool {
  @shares.size == due.size
    and every at, share in @shares { is_near(share.amount.units, due[at], whole) }
    and is_near(@total.units - @direct_cost.units, due.sum(), whole)
}
