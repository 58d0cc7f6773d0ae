// Both methods' allocations, and the difference between them.
part proofs/comparison

import json { Json }
import ./allocation { Allocation, Share, UnitCost, allocate, gross_of }
import ./company { Company, InputError, SupportDepartment, magnitude }
import ./exact { is_part_of }
import ./routing { RoutingError, is_sound }

// Each amount in `difference` is the simultaneous one minus the step-down one.
pub data Comparison { step_down: Allocation, simultaneous: Allocation, difference: Allocation }

pub Comparison is Json

pub spec fn Comparison.has_the_right_difference(self) -> Bool {
  is_difference(@difference, @simultaneous, @step_down)
}

spec fn is_difference(difference: Allocation, allocated: Allocation, other: Allocation) -> Bool {
  difference.units.size == allocated.units.size
    and other.units.size == allocated.units.size
    and every at, unit in difference.units {
      is_unit_difference(unit, allocated.units[at], other.units[at])
    }
}

spec fn is_unit_difference(difference: UnitCost, unit: UnitCost, other: UnitCost) -> Bool {
  difference.name == unit.name
    and difference.direct_cost.units == unit.direct_cost.units - other.direct_cost.units
    and difference.total.units == unit.total.units - other.total.units
    and difference.shares.size == unit.shares.size
    and other.shares.size == unit.shares.size
    and every at, share in difference.shares {
      share.origin == unit.shares[at].origin
        and share.amount.units == unit.shares[at].amount.units - other.shares[at].amount.units
    }
}

// Fails as `allocate` does, if either method fails.
pub fn compare(given: Company) -> Comparison {
  claim succeeds == (is_sound(given, :step_down) and is_sound(given, :simultaneous))
  claim if fails InputError(mistake) { given.has_mistake(mistake) and not given.is_well_formed() }
  claim if fails RoutingError(reason) {
    given.is_well_formed()
      and if is_sound(given, :step_down) {
        reason.is_true_of(given, :simultaneous)
      } else {
        reason.is_true_of(given, :step_down)
      }
  }

  claim if succeeds {
    result.step_down == allocate(given, :step_down)
      and result.simultaneous == allocate(given, :simultaneous)
  }

  claim if succeeds { result.has_the_right_difference() }
  claim if succeeds {
    result.step_down.recovers_all_costs(given) and result.simultaneous.recovers_all_costs(given)
  }

  // Changing the method only moves cost between the units.
  claim if succeeds { result.difference.units.sum(unit => unit.total.units) == 0 }

  step_down = allocate(given, :step_down)
  simultaneous = allocate(given, :simultaneous)
  proof differences_fit(given, simultaneous, step_down)
  difference = subtract(simultaneous, step_down)
  Comparison { step_down, simultaneous, difference }
}

fn subtract(allocated: Allocation, other: Allocation) -> Allocation {
  require allocated.units.size == other.units.size
  proved require every at, unit in allocated.units { can_subtract(unit, other.units[at]) }
  claim is_difference(result, allocated, other)
  claim result.units.sum(unit => unit.total.units)
    == allocated.units.sum(unit => unit.total.units) - other.units.sum(unit => unit.total.units)

  var units = List<UnitCost>()
  for at, minuend in allocated.units { units.push(subtract_unit(minuend, other.units[at])) }

  Allocation { units }
}

fn subtract_unit(unit: UnitCost, other: UnitCost) -> UnitCost {
  proved require can_subtract(unit, other)
  claim is_unit_difference(result, unit, other)

  shares = List.filled_by(unit.shares.size, at => Share {
    origin: unit.shares[at].origin,
    amount: unit.shares[at].amount - other.shares[at].amount,
  })

  UnitCost {
    name: unit.name,
    direct_cost: unit.direct_cost - other.direct_cost,
    shares,
    total: unit.total - other.total,
  }
}
