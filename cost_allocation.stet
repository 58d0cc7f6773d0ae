// Builds each business unit's full operating cost when support departments also serve one another.
// This is the library's public face. The types are described where they're declared, and the
// claims' terms are defined in src/promises.stet, and in the other files of promises beside it.
pub module

// Sound figures have to get an answer, so every index, sum and conversion is proved.
must only panic explicitly

import ./src/allocation
import ./src/company
import ./src/comparison
import ./src/methods
import ./src/rate
import ./src/routing
import ./src/scheduling

// What goes in.
pub type Company = company.Company
pub type SupportDepartment = company.SupportDepartment
pub type BusinessUnit = company.BusinessUnit
pub type Money = company.Money
pub type Quantity = company.Quantity
pub type Method = methods.Method

// What comes out.
pub type Allocation = allocation.Allocation
pub type UnitCost = allocation.UnitCost
pub type Share = allocation.Share
pub type Comparison = comparison.Comparison
pub type Schedule = scheduling.Schedule
pub type SupportAccount = scheduling.SupportAccount
pub type UnitAccount = scheduling.UnitAccount
pub type Charge = scheduling.Charge
pub type Rate = rate.Rate
pub type SixPlaces = rate.SixPlaces
pub type TwelvePlaces = rate.TwelvePlaces

// Why a call can fail.
pub type InputError = company.InputError
pub type RoutingError = routing.RoutingError
pub type LimitError = scheduling.LimitError

// Returns each business unit's total by one method, traced to the original departments.
pub fn allocate(given: Company, method: Method) -> Allocation fails InputError | RoutingError {
  // Sound figures are never refused, and all others are, for a reason that's true.
  claim succeeds == routing.is_sound(given, method)
  claim if fails InputError(mistake) { given.has_mistake(mistake) and not given.is_well_formed() }
  claim if fails RoutingError(reason) {
    reason.is_true_of(given, method) and given.is_well_formed()
  }

  // The cents add up, by unit and by origin.
  claim if succeeds {
    result.recovers_all_costs(given) and result.traces_every_cent(given)
  }

  // Each amount is less than a cent from what the method gives.
  claim if succeeds { result.rounds_the_solution(given, method) }
  claim if succeeds and method == :step_down { result.rounds_clearing_in_turn(given) }

  // No unit pays for what can't reach it, and no share has the wrong sign or exceeds its cost.
  claim if succeeds {
    result.charges_only_by_routes(given, method) and result.keeps_shares_in_bounds(given)
  }

  // Every unit's share of a dormant department is 0.00.
  claim if succeeds { result.has_nothing_from_the_dormant(given) }

  allocation.allocate(given, method)
}

// Returns both methods' allocations, and the simultaneous one minus the step-down one.
pub fn compare(given: Company) -> Comparison fails InputError | RoutingError {
  claim succeeds == (routing.is_sound(given, :step_down) and routing.is_sound(given, :simultaneous))
  claim if fails InputError(mistake) { given.has_mistake(mistake) and not given.is_well_formed() }
  claim if fails RoutingError(reason) {
    given.is_well_formed()
      and if routing.is_sound(given, :step_down) {
        reason.is_true_of(given, :simultaneous)
      } else {
        reason.is_true_of(given, :step_down)
      }
  }

  claim if succeeds {
    result.step_down == allocate(given, :step_down)
      and result.simultaneous == allocate(given, :simultaneous)
  }

  claim if succeeds { result.has_the_right_difference() }

  // Changing the method only moves cost between the units.
  claim if succeeds { result.difference.units.sum(unit => unit.total.units) == 0 }

  comparison.compare(given)
}

// Returns each support department's full cost, rate and charges by one method, in cents that
// balance, and what each business unit is charged.
pub fn schedule(given: Company, method: Method) -> Schedule
    fails InputError | RoutingError | LimitError {
  // It refuses what `allocate` does, and otherwise only a figure that's too large.
  claim (fails InputError(_) or fails RoutingError(_)) == not routing.is_sound(given, method)
  claim if fails InputError(mistake) { given.has_mistake(mistake) and not given.is_well_formed() }
  claim if fails RoutingError(reason) {
    reason.is_true_of(given, method) and given.is_well_formed()
  }

  claim if fails LimitError(reason) { reason.is_true_of(given, method) }

  // Each support department charges the right users, and clears to zero.
  claim if succeeds {
    result.lists_every_use(given, method) and result.clears_every_department()
  }

  // Each unit comes to its total in the report.
  claim if succeeds {
    result.adds_up_to(allocate(given, method)) and result.has_harmless_roundings()
  }

  // Each charge and full cost is less than a cent from its exact value, and each rate is the
  // nearest, and near enough to check a charge by.
  claim if succeeds { result.rounds_the_solution(given, method) }

  // A dormant department has no cost, quantity or rate, and charges nobody.
  claim if succeeds { result.leaves_the_dormant_empty(given) }

  scheduling.schedule(given, method)
}
