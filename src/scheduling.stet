// Builds the allocation schedule: each support department's full cost, its rate and its charges.
part schedule_promises, proofs/scheduling

import big { Integer }
import json { Json }
import ./allocation { Allocation, UnitCost, allocate, due_to, one_unit_fits, rounds, shares_fit }
import ./balancing { are_near, gain_from, has_columns, is_fair_gain }
import ./charges { as_charges }
import ./closest_charges { is_allowed_miss }
import ./company { Company, InputError, Money, Quantity, SupportDepartment, magnitude }
import ./dormancy { routes_of, solving_settles, solving_traces_every_cost }
import ./exact { ExactShares, is_near, is_shared_by }
import ./exact_charges { ExactCharges }
import ./fractions { Fractions }
import ./integers { column_total, row_total, within_limit }
import ./methods { Method }
import ./rate { Rate, SixPlaces, is_fit_to_check_by, is_rate, is_rate_too_large, rate_of }
import ./routing { RoutingError, checked_services, is_sound }
import ./services { Weight, service_of }
import ./usage { Usage, costs_of, is_dormant, usage_of }

pub data Charge { user: Text, quantity: Quantity, amount: Money }

// `full_cost` is the direct cost plus all that the department is charged, and `charges` add up to
// it. They're in the company's order, support first. `quantity` is the sum of their quantities.
pub data SupportAccount {
  name: Text,
  direct_cost: Money,
  full_cost: Money,
  measure: Text,
  quantity: Quantity,
  rate: Rate,
  charges: List<Charge>,
}

// `total` is the one that `allocate` gives. `rounding` is the cent, if any, by which the direct
// cost and the charges miss it.
pub data UnitAccount {
  name: Text,
  direct_cost: Money,
  charged: Money,
  rounding: Money,
  total: Money,
}

// Every department has an account, in the company's order.
pub data Schedule { support: List<SupportAccount>, units: List<UnitAccount> }

pub Schedule is Json

// The company can be allocated, but a figure in its schedule is too large to hold.
pub type LimitError =
  | amount_too_large(department: Text)
  | rate_too_large(department: Text)
  | quantity_too_large(department: Text)

pub LimitError is Shown {
  fn text(self) -> Text {
    match self {
      :amount_too_large(department) =>
        "'{department}' has an amount beyond the limit of {Money.units(Int.max_value())}"
      :rate_too_large(department) =>
        "'{department}' has a rate beyond the limit of {SixPlaces.units(Int.max_value())}"
      :quantity_too_large(department) =>
        "'{department}' has a total quantity beyond the limit of {Quantity.units(Int.max_value())}"
    }
  }
}

// Fails as `allocate` does, or else with a LimitError.
pub fn schedule(given: Company, method: Method) -> Schedule {
  claim (fails InputError(_) or fails RoutingError(_)) == not is_sound(given, method)
  claim if fails InputError(mistake) { given.has_mistake(mistake) and not given.is_well_formed() }
  claim if fails RoutingError(reason) {
    reason.is_true_of(given, method) and given.is_well_formed()
  }

  claim if fails LimitError(reason) { reason.is_true_of(given, method) }
  claim if succeeds {
    result.lists_every_use(given, method) and result.clears_every_department()
  }

  claim if succeeds {
    result.adds_up_to(allocate(given, method)) and result.has_harmless_roundings()
  }

  claim if succeeds { result.rounds_the_solution(given, method) }
  claim if succeeds { result.leaves_the_dormant_empty(given) }

  allocated = allocate(given, method)
  costs = given.support.map(department => department.direct_cost.units)
  exact = charges.between_departments(checked_services(given, method), costs)
  gains = gains_of(given, allocated)
  proof the_report_is_near(given, method, allocated, exact, gains)
  cents = balancing.round_charges(exact, gains)
  proof units_can_be_accounted(given, method, allocated, exact, gains, cents)
  scheduled = Schedule {
    support: support_accounts(given, method, exact, cents),
    units: unit_accounts(allocated, cents),
  }

  proof the_books_balance(given, method, allocated, exact, gains, cents, scheduled)
  proof the_dormant_are_empty(given, method, scheduled)
  scheduled
}

// What each department has to be charged, less what it charges out.
fn gains_of(given: Company, allocated: Allocation) -> List<Int> {
  proved require given.gross_cents() <= Int.max_value()
  proved require allocated.traces_every_cent(given), allocated.keeps_shares_in_bounds(given)
  claim are_gains(result, given, allocated)

  proof gains_fit(given, allocated)
  given.support.map(department => -department.direct_cost.units)
    + allocated.units.map(unit => unit.total.units - unit.direct_cost.units)
}

fn support_accounts(
  given: Company,
  method: Method,
  exact: Fractions,
  cents: [List<Integer>],
) -> List<SupportAccount> {
  proved require is_sound(given, method), are_rounded(given, method, exact, cents)
  claim if fails reason { reason.is_true_of(given, method) }
  claim if succeeds {
    result.size == given.support.size
      and every at, account in result { account.shows(given, method, exact, cents, at) }
  }

  names =
    given.support.map(department => department.name) + given.business_units.map(unit => unit.name)
  var accounts = List<SupportAccount>()
  for at, department in given.support {
    invariant accounts.size == at

    quantities = charged_quantities(given, method, at)
    proof one_row_is_rounded(given, method, exact, cents, at)
    accounts.push(
      support_account(
        department,
        names,
        quantities,
        exact.numerators[at],
        exact.denominator,
        cents[at],
      )
    )
  }

  accounts
}

// The quantity that a support department charges each department for. Unlike the solver's weights,
// these aren't in lowest terms.
fn charged_quantities(given: Company, method: Method, provider: Size) -> List<Weight> {
  proved require given.has_sound_measures(), provider < given.support.size
  claim result == usage_of(given, method).quantities[provider]

  service = service_of(given, provider).charged_by(method, provider)
  service.to_support + service.to_units
}

// The lists have an entry for every department. `exact` has the charges' numerators over `whole`,
// and `cents` has them rounded.
fn support_account(
  department: SupportDepartment,
  names: [Text],
  quantities: [Weight],
  exact: [Integer],
  whole: Integer,
  cents: [Integer],
) -> SupportAccount {
  proved require names.size == quantities.size,
    is_rounded_row(cents, exact, whole.value(), quantities)
  claim if fails reason {
    reason.is_true_of_support(department.name, row_total(exact), whole.value(), quantities.sum())
  }

  claim if succeeds {
    result.is_for(department)
      and result.shows_row(names, quantities, cents)
      and is_rate(result.rate, row_total(exact), whole.value(), quantities.sum())
  }

  proof large_amounts_need_a_large_full_cost(cents, exact, whole.value(), quantities)
  quantity = total_quantity(quantities) else fail LimitError.quantity_too_large(department.name)
  SupportAccount {
    name: department.name,
    direct_cost: department.direct_cost,
    full_cost: amount_for(department.name, integers.sum(cents)),
    measure: department.allocate_by,
    quantity,
    rate: rate_of(integers.sum(exact), whole, quantity)
      else fail LimitError.rate_too_large(department.name),
    charges: list_charges(department.name, names, quantities, cents),
  }
}

fn total_quantity(quantities: [Weight]) -> Quantity? {
  claim if result is some(total) {
    total.units == quantities.sum()
  } else {
    quantities.sum() > Int.max_value()
  }

  Quantity.units(try Int.of(quantities.sum(quantity => i128(quantity))))
}

fn list_charges(
  provider: Str,
  names: [Text],
  quantities: [Weight],
  cents: [Integer],
) -> List<Charge> {
  proved require names.size == quantities.size, cents.size == quantities.size
  claim if fails reason {
    reason is :amount_too_large(department)
      and department == provider
      and any amount in cents { magnitude(amount.value()) > Int.max_value() }
  }

  claim if succeeds {
    lists_users(result, names, quantities) and has_amounts(result, quantities, cents)
  }

  users = List.filled_by(quantities.size, user => Int(user)).filter(user => quantities[user] > 0)
  prove users == users_of(quantities)
  var listed = List<Charge>()
  for at, user in users {
    invariant listed.size == at

    amount = amount_for(provider, cents[user])
    listed.push(Charge { user: names[user], quantity: Quantity.units(quantities[user]), amount })
  }

  listed
}

fn unit_accounts(allocated: Allocation, cents: [List<Integer>]) -> List<UnitAccount> {
  proved require has_columns(cents, cents.size + allocated.units.size)
  proved require every at, unit in allocated.units {
    can_account(unit, column_total(cents, cents.size + at))
  }

  claim if fails reason {
    any at, unit in allocated.units {
      names_large_amount(reason, unit.name, column_total(cents, cents.size + at))
    }
  }

  claim if succeeds {
    result.size == allocated.units.size and every at, account in result {
      account.adds_up_to(allocated.units[at])
        and account.charged.units == column_total(cents, cents.size + at)
    }
  }

  var accounts = List<UnitAccount>()
  for at, unit in allocated.units {
    accounts.push(unit_account(unit, integers.sum(cents.map(row => row[cents.size + at]))))
  }

  accounts
}

fn unit_account(unit: UnitCost, cents: Integer) -> UnitAccount {
  proved require can_account(unit, cents.value())
  claim if fails reason { names_large_amount(reason, unit.name, cents.value()) }
  claim if succeeds {
    result.adds_up_to(unit) and result.charged.units == cents.value()
  }

  charged = amount_for(unit.name, cents)
  rounding = unit.total - unit.direct_cost - charged
  UnitAccount {
    name: unit.name,
    direct_cost: unit.direct_cost,
    charged,
    rounding,
    total: unit.total,
  }
}

fn amount_for(department: Str, cents: Integer) -> Money {
  Money.units(within_limit(cents) else fail LimitError.amount_too_large(department))
}
