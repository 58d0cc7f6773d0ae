// The terms in which `allocate` makes its claims. None of this runs.
part of allocation

// Whether the figures are well formed, and the method has a way to take every cost to a unit. A
// dormant department has no such way, so it has to be left with nothing to pass on.
pub spec fn is_sound(given: Company, method: Method) -> Bool {
  used = usage_of(given, method)
  given.is_well_formed() and every at in 0..given.support.size {
    if is_dormant(given, at) {
      used.gets_no_cost(at, costs_of(given))
    } else {
      not used.is_trapped(at)
    }
  }
}

// Whether what the error says of the figures is true.
pub spec fn RoutingError.is_true_of(self, given: Company, method: Method) -> Bool {
  match self {
    :unused_service(department) => names_unused(department, given, usage_of(given, :simultaneous))
    :serve_only_one_another(departments) => names_just(departments, given, closed_members(given))
    :no_way_to_a_unit(departments) => names_just(departments, given, those_with_no_way(given))
    :charges_dormant(department, provider, measure) => any at, user in given.support {
      user.name == department and any from, origin in given.support {
        origin.name == provider
          and origin.allocate_by == measure
          and is_fatal_charge(given, method, from, at)
      }
    }
    :serves_only_cleared(department) => method == :step_down
      and names_unused(department, given, usage_of(given, :step_down))
      and every at in 0..given.support.size {
        not serves_only_its_group(given, at) and not has_no_way(given, at)
      }
  }
}

// Whether it names a department that has nobody to charge, and that isn't dormant.
spec fn names_unused(name: Text, given: Company, used: Usage) -> Bool {
  any at in 0..given.support.size {
    given.support[at].name == name and used.is_unused(at) and not is_dormant(given, at)
  }
}

// Whether it isn't dormant, and no chain of services leads from it to a unit. No order helps then.
spec fn has_no_way(given: Company, department: Int) -> Bool {
  usage_of(given, :simultaneous).is_trapped(department) and not is_dormant(given, department)
}

// Whether it's one of some support departments, none of them dormant, that serve only one another.
spec fn serves_only_its_group(given: Company, department: Int) -> Bool {
  0 <= department < given.support.size and any group: List<Bool> {
    usage_of(given, :simultaneous).is_closed(group)
      and has_no_dormant(group, given)
      and group[department]
  }
}

spec fn closed_members(given: Company) -> [Bool] {
  range_list(0, given.support.size).map(at => serves_only_its_group(given, at))
}

spec fn those_with_no_way(given: Company) -> [Bool] {
  range_list(0, given.support.size).map(at => has_no_way(given, at))
}

// Whether these are all the flagged support departments, in the listed order, and there are some.
spec fn names_just(names: [Text], given: Company, flags: [Bool]) -> Bool {
  flags.size == given.support.size
    and names.size > 0
    and names == flagged_names(given, flags, flags.size)
}

// Those of the first `count` support departments that are flagged.
spec fn flagged_names(given: Company, flags: [Bool], count: Int) -> [Text] {
  require 0 <= count <= flags.size, flags.size == given.support.size

  range_list(0, count).filter(at => flags[at]).map(at => given.support[at].name)
}

pub spec fn Allocation.recovers_all_costs(self, given: Company) -> Bool {
  @units.sum(unit => unit.total.units)
    == given.support.sum(department => department.direct_cost.units)
      + given.business_units.sum(unit => unit.direct_cost.units)
}

pub spec fn Allocation.traces_every_cent(self, given: Company) -> Bool {
  @units.size == given.business_units.size
    and every at, unit in @units { unit.is_itemized(given.business_units[at], given.support) }
    and every at, origin in given.support {
      @units.sum(unit => unit.shares[at].amount.units) == origin.direct_cost.units
    }
}

pub spec fn UnitCost.is_itemized(self, unit: BusinessUnit, origins: [SupportDepartment]) -> Bool {
  @name == unit.name
    and @direct_cost == unit.direct_cost
    and @shares.size == origins.size
    and every at, origin in origins { @shares[at].origin == origin.name }
    and @total.units == @direct_cost.units + @shares.sum(share => share.amount.units)
}

// Whether the method's equations have a solution, and the amounts are near to any that they have.
pub spec fn Allocation.rounds_the_solution(self, given: Company, method: Method) -> Bool {
  used = usage_of(given, method)
  any exact: ExactShares { exact.trace(used, costs_of(given)) } and every exact: ExactShares {
    if exact.trace(used, costs_of(given)) { rounds(self, exact, given) }
  }
}

pub spec fn Allocation.rounds_clearing_in_turn(self, given: Company) -> Bool {
  used = usage_of(given, :step_down)
  used.is_valid() and rounds(self, cleared_in_turn(used), given)
}

// Whether a unit pays nothing of a cost that can't reach it, not even an odd cent.
pub spec fn Allocation.charges_only_by_routes(self, given: Company, method: Method) -> Bool {
  every at, unit in @units {
    every origin, share in unit.shares {
      if usage_of(given, method).has_no_route(origin, at) { share.amount.units == 0 }
    }
  }
}

// Whether no cost turns into a credit or the reverse, and no share is more than the whole.
pub spec fn Allocation.keeps_shares_in_bounds(self, given: Company) -> Bool {
  every unit in @units {
    unit.shares.size == given.support.size and every at, share in unit.shares {
      is_part_of(share.amount.units, given.support[at].direct_cost.units)
    }
  }
}

// Whether each dormant department has its place among every unit's shares, with nothing in it.
pub spec fn Allocation.has_nothing_from_the_dormant(self, given: Company) -> Bool {
  every unit in @units {
    unit.shares.size == given.support.size and every at, share in unit.shares {
      if is_dormant(given, at) {
        share.origin == given.support[at].name and share.amount.units == 0
      }
    }
  }
}

// Whether every share, and every unit's total, is less than a cent from its exact amount.
pub spec fn rounds(allocated: Allocation, exact: ExactShares, given: Company) -> Bool {
  exact.numerators.size == given.support.size
    and every row in exact.numerators { row.size == allocated.units.size }
    and every at, unit in allocated.units { unit.is_near_to(due_to(at, exact, given), exact.whole) }
}

// The cents that a unit is due from each origin, over `exact.whole`.
pub spec fn due_to(unit: Int, exact: ExactShares, given: Company) -> [Int] {
  require exact.numerators.size == given.support.size
  require every row in exact.numerators { 0 <= unit < row.size }

  range_list(0, given.support.size)
    .map(origin => exact.numerators[origin][unit] * given.support[origin].direct_cost.units)
}

pub spec fn UnitCost.is_near_to(self, due: [Int], whole: Int) -> Bool {
  @shares.size == due.size
    and every at, share in @shares { is_near(share.amount.units, due[at], whole) }
    and is_near(@total.units - @direct_cost.units, due.sum(), whole)
}
