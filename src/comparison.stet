// Both methods' allocations, and the difference between them.
import json { Json }
import ./allocation { Allocation, Share, UnitCost, allocate }
import ./company { Company }

// Each amount in `difference` is the simultaneous one minus the step-down one.
pub data Comparison { step_down: Allocation, simultaneous: Allocation, difference: Allocation }

pub Comparison is Json

// Fails as `allocate` does, if either method fails.
pub fn compare(given: Company) -> Comparison {
  claim if succeeds {
    result.step_down.recovers_all_costs(given) and result.simultaneous.recovers_all_costs(given)
  }

  // Changing the method only moves cost between the units.
  claim if succeeds { result.difference.units.sum(unit => unit.total.units) == 0 }

  step_down = allocate(given, :step_down)
  simultaneous = allocate(given, :simultaneous)
  difference = subtract(simultaneous, step_down)
  Comparison { step_down, simultaneous, difference }
}

fn subtract(allocated: Allocation, other: Allocation) -> Allocation {
  require allocated.units.size == other.units.size
  claim result.units.sum(unit => unit.total.units)
    == allocated.units.sum(unit => unit.total.units) - other.units.sum(unit => unit.total.units)

  var units = List<UnitCost>()
  for at, minuend in allocated.units {
    invariant units.sum(unit => unit.total.units)
      == allocated.units[..at].sum(unit => unit.total.units)
        - other.units[..at].sum(unit => unit.total.units)

    units.push(subtract_unit(minuend, other.units[at]))
  }

  Allocation { units }
}

fn subtract_unit(unit: UnitCost, other: UnitCost) -> UnitCost {
  var shares = unit.shares
  for at, share in other.shares { shares[at].amount -= share.amount }

  UnitCost {
    name: unit.name,
    direct_cost: unit.direct_cost - other.direct_cost,
    shares,
    total: unit.total - other.total,
  }
}
