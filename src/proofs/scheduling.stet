// Why the rounded table of charges makes a schedule that keeps its promises.
part of scheduling

spec fn are_gains(gains: [Int], given: Company, allocated: Allocation) -> Bool {
  gains.size == given.support.size + allocated.units.size
    and every at, department in given.support { gains[at] == -department.direct_cost.units }
    and every at, unit in allocated.units {
      gains[given.support.size + at] == unit.total.units - unit.direct_cost.units
    }
}

proof fn gains_fit(given: Company, allocated: Allocation) {
  require given.gross_cents() <= Int.max_value()
  require allocated.traces_every_cent(given), allocated.keeps_shares_in_bounds(given)
  claim every department in given.support {
    magnitude(department.direct_cost.units) <= Int.max_value()
  }

  claim every at, unit in allocated.units {
    magnitude(unit.total.units - unit.direct_cost.units) <= Int.max_value()
  } by {
    one_unit_fits(given, at)
    shares_fit(unit.shares, given.support, given.support.size)
  }
}

// What `round_charges` needs to know.
spec fn can_round(exact: Fractions, gains: [Int]) -> Bool {
  cent = exact.denominator.value()
  cent > 0
    and has_columns(exact.numerators, gains.size)
    and every at, row in exact.numerators { row[at].value() == 0 }
    and every column, gain in gains {
      is_fair_gain(gain, gain_from(exact.numerators, column), cent, column < exact.numerators.size)
    }
}

proof fn charges_keep_their_values(exact: Fractions, columns: Int) {
  spec found = as_charges(exact)

  require has_columns(exact.numerators, columns)

  claim every at, row in exact.numerators { found.numerators[at].sum() == row_total(row) }
  claim every column in 0..columns {
    found.received(column) == column_total(exact.numerators, column)
  }
}

proof fn the_report_is_near(
  given: Company,
  method: Method,
  allocated: Allocation,
  exact: Fractions,
  gains: [Int],
) {
  spec used = usage_of(given, method)
  spec routes = routes_of(given, method)
  spec found = as_charges(exact)

  require is_sound(given, method), are_gains(gains, given, allocated)
  require allocated.units.size == given.business_units.size,
    allocated.rounds_the_solution(given, method)
  require any shares: ExactShares { found.agree_with(shares, routes, costs_of(given)) }

  claim found.settle(used, costs_of(given)), can_round(exact, gains)

  solving_settles(given, method, found)
  charges_keep_their_values(exact, gains.size)
  prove every at, row in exact.numerators { row[at].value() == 0 } by {
    prove found.numerators[at][at] == row[at].value()
  }

  count = given.support.size
  prove every at in 0..count { gains[at] * found.whole == gain_from(exact.numerators, at) }
  prove every at, unit in allocated.units {
    is_near(gains[count + at], found.received(count + at), found.whole)
  } by {
    prove every shares: ExactShares {
      if found.agree_with(shares, routes, costs_of(given)) {
        is_near(gains[count + at], found.received(count + at), found.whole)
      }
    } by {
      solving_traces_every_cost(given, method, shares)
      prove rounds(allocated, shares, given)
      prove unit.is_near_to(due_to(at, shares, given), shares.whole)
      prove due_to(at, shares, given).sum() == found.received(count + at)
    }
  }
}

spec fn are_rounded(
  given: Company,
  method: Method,
  exact: Fractions,
  cents: [List<Integer>],
) -> Bool {
  as_charges(exact).settle(usage_of(given, method), costs_of(given))
    and are_near(cents, exact)
    and every at, row in cents {
      is_near(row_total(row), row_total(exact.numerators[at]), exact.denominator.value())
    }
}

spec fn is_rounded_row(cents: [Integer], exact: [Integer], whole: Int, quantities: [Int]) -> Bool {
  whole > 0
    and cents.size == exact.size
    and every quantity in quantities { quantity >= 0 }
    and is_shared_by(exact.map(charge => charge.value()), quantities)
    and every user, charge in exact { charge.value() == 0 or quantities[user] != 0 }
    and every user, amount in cents { is_near(amount.value(), exact[user].value(), whole) }
    and is_near(row_total(cents), row_total(exact), whole)
}

proof fn one_row_is_rounded(
  given: Company,
  method: Method,
  exact: Fractions,
  cents: [List<Integer>],
  at: Int,
) {
  spec used = usage_of(given, method)

  require is_sound(given, method),
    are_rounded(given, method, exact, cents),
    0 <= at < given.support.size

  claim cents.size == given.support.size, exact.numerators.size == given.support.size
  claim is_rounded_row(
    cents[at],
    exact.numerators[at],
    exact.denominator.value(),
    used.quantities[at],
  )
  claim as_charges(exact).numerators[at].sum() == row_total(exact.numerators[at])
}

proof fn large_amounts_need_a_large_full_cost(
  cents: [Integer],
  exact: [Integer],
  whole: Int,
  quantities: [Int],
) {
  spec is_too_large = magnitude(row_total(exact)) > Int.max_value() * whole

  require is_rounded_row(cents, exact, whole, quantities)

  claim is_too_large or magnitude(row_total(cents)) <= Int.max_value()
  claim every user, amount in cents {
    is_too_large or magnitude(amount.value()) <= Int.max_value()
  } by {
    if quantities[user] > 0 {
      a_part_is_no_larger(exact[user].value(), row_total(exact), quantities[user], quantities.sum())
    }

    rounding_stays_within(amount.value(), exact[user].value(), whole, Int.max_value())
  }

  rounding_stays_within(row_total(cents), row_total(exact), whole, Int.max_value())
}

proof fn a_part_is_no_larger(part: Int, all: Int, quantity: Int, total: Int) {
  require 0 <= quantity <= total, total > 0, part * total == all * quantity
  claim magnitude(part) <= magnitude(all)
}

proof fn rounding_stays_within(cents: Int, exact: Int, whole: Int, limit: Int) {
  require is_near(cents, exact, whole)
  claim magnitude(cents) <= limit or magnitude(exact) > limit * whole
}

spec fn has_amounts(listed: [Charge], quantities: [Int], cents: [Integer]) -> Bool {
  cents.size == quantities.size
    and listed.size == users_of(quantities).size
    and every at, user in users_of(quantities) { listed[at].amount.units == cents[user].value() }
}

spec fn SupportAccount.shows_row(self, names: [Text], quantities: [Int], cents: [Integer]) -> Bool {
  @quantity.units == quantities.sum()
    and @full_cost.units == row_total(cents)
    and lists_users(@charges, names, quantities)
    and has_amounts(@charges, quantities, cents)
}

spec fn SupportAccount.shows(
  self,
  given: Company,
  method: Method,
  exact: Fractions,
  cents: [List<Integer>],
  at: Int,
) -> Bool {
  0 <= at < given.support.size
    and at < cents.size
    and at < exact.numerators.size
    and @is_for(given.support[at])
    and @shows_row(given.names(), usage_of(given, method).quantities[at], cents[at])
    and is_rate(
      @rate,
      row_total(exact.numerators[at]),
      exact.denominator.value(),
      usage_of(given, method).quantities[at].sum(),
    )
}

spec fn can_account(unit: UnitCost, charged: Int) -> Bool {
  gain = unit.total.units - unit.direct_cost.units
  magnitude(gain) <= Int.max_value() and -1 <= charged - gain <= 1
}

spec fn names_large_amount(reason: LimitError, name: Text, cents: Int) -> Bool {
  reason is :amount_too_large(department)
    and department == name
    and magnitude(cents) > Int.max_value()
}

// All that's known once the charges are rounded.
spec fn are_books(
  given: Company,
  method: Method,
  allocated: Allocation,
  exact: Fractions,
  gains: [Int],
  cents: [List<Integer>],
) -> Bool {
  is_sound(given, method)
    and allocated.traces_every_cent(given)
    and allocated.keeps_shares_in_bounds(given)
    and allocated.recovers_all_costs(given)
    and are_gains(gains, given, allocated)
    and can_round(exact, gains)
    and are_rounded(given, method, exact, cents)
    and cents.size == given.support.size
    and has_columns(cents, gains.size)
    and every column, gain in gains {
      is_allowed_miss(gain_from(cents, column) - gain, column, cents.size)
    }
}

proof fn units_can_be_accounted(
  given: Company,
  method: Method,
  allocated: Allocation,
  exact: Fractions,
  gains: [Int],
  cents: [List<Integer>],
) {
  require are_books(given, method, allocated, exact, gains, cents)
  claim every at, unit in allocated.units {
    can_account(unit, column_total(cents, cents.size + at))
  }

  claim every reason: LimitError {
    every at, unit in allocated.units {
      if names_large_amount(reason, unit.name, column_total(cents, cents.size + at)) {
        reason.is_true_of(given, method)
      }
    }
  } by {
    spec found = as_charges(exact)
    spec column = cents.size + at
    charges_keep_their_values(exact, gains.size)
    rounding_stays_within(gains[column], found.received(column), found.whole, Int.max_value() - 1)
  }

  gains_fit(given, allocated)
}

// A department that isn't listed would have been charged nothing, and no two have the same name.
proof fn listing_loses_nothing(
  listed: [Charge],
  names: [Text],
  quantities: [Int],
  cents: [Integer],
) {
  require lists_users(listed, names, quantities), has_amounts(listed, quantities, cents)
  require every user, amount in cents { amount.value() == 0 or quantities[user] > 0 }
  require every at, name in names {
    every earlier in 0..at { names[earlier] != name }
  }

  claim listed.sum(charge => charge.amount.units) == row_total(cents)
  claim every user, name in names { billed_to(name, listed) == cents[user].value() }

  all = range_list(0, quantities.size)
  users = users_of(quantities)
  prove listed.sum(charge => charge.amount.units) == users.sum(user => cents[user].value())
  prove every user, name in names { billed_to(name, listed) == cents[user].value() } by {
    prove every at, other in users { (listed[at].user == name) == (other == user) }
    prove billed_to(name, listed)
      == users.sum(other => if other == user { cents[other].value() } else { 0 })
    sum_differs_at(
      all,
      user,
      other => if quantities[other] > 0 {
        if other == user { cents[other].value() } else { 0 }
      } else {
        0
      },
      _ => 0,
    )
  }
}

// Every charge is one department's gain and another's loss.
proof fn gains_cancel(cents: [List<Integer>], columns: Int, count: Int) {
  require has_columns(cents, columns), 0 <= count <= cents.size
  claim range_list(0, columns).sum(column => column_total(cents[..count], column))
    == cents[..count].sum(row => row_total(row))

  if count > 0 {
    last = count - 1
    gains_cancel(cents, columns, last)
  }
}

proof fn units_are_charged_the_direct_costs(cents: [List<Integer>], costs: [Int], unit_count: Int) {
  require cents.size == costs.size, unit_count >= 0, has_columns(cents, costs.size + unit_count)
  require every at, cost in costs { row_total(cents[at]) == cost + column_total(cents, at) }
  claim range_list(0, unit_count).sum(at => column_total(cents, costs.size + at)) == costs.sum()

  gains_cancel(cents, costs.size + unit_count, cents.size)
  totals = range_list(0, costs.size + unit_count).map(column => column_total(cents, column))
  prove totals.sum() == totals[..costs.size].sum() + totals[costs.size..].sum()
}

proof fn one_account_is_right(
  given: Company,
  method: Method,
  exact: Fractions,
  cents: [List<Integer>],
  at: Int,
  account: SupportAccount,
) {
  spec quantities = usage_of(given, method).quantities[at]
  spec found = as_charges(exact)

  require is_sound(given, method),
    are_rounded(given, method, exact, cents),
    account.shows(given, method, exact, cents, at)

  claim account.rounds(found.numerators[at], found.whole, quantities)
  claim account.charges.sum(charge => charge.amount.units) == row_total(cents[at])
  claim every user, name in given.names() {
    billed_to(name, account.charges) == cents[at][user].value()
  }

  one_row_is_rounded(given, method, exact, cents, at)
  listing_loses_nothing(account.charges, given.names(), quantities, cents[at])
}

proof fn the_books_balance(
  given: Company,
  method: Method,
  allocated: Allocation,
  exact: Fractions,
  gains: [Int],
  cents: [List<Integer>],
  scheduled: Schedule,
) {
  spec used = usage_of(given, method)
  spec found = as_charges(exact)

  require are_books(given, method, allocated, exact, gains, cents)
  require scheduled.support.size == given.support.size, scheduled.units.size == allocated.units.size
  require every at, account in scheduled.support { account.shows(given, method, exact, cents, at) }
  require every at, account in scheduled.units {
    account.adds_up_to(allocated.units[at])
      and account.charged.units == column_total(cents, cents.size + at)
  }

  claim scheduled.lists_every_use(given, method), scheduled.clears_every_department()
  claim scheduled.adds_up_to(allocated), scheduled.has_harmless_roundings()
  claim scheduled.rounds_the_solution(given, method)

  prove every at, account in scheduled.support {
    account.rounds(found.numerators[at], found.whole, used.quantities[at])
      and account.charges.sum(charge => charge.amount.units) == row_total(cents[at])
      and every user, name in given.names() {
        billed_to(name, account.charges) == cents[at][user].value()
      }
  } by {
    one_account_is_right(given, method, exact, cents, at, account)
  }

  prove found.settle(used, costs_of(given)) and scheduled.rounds(found, used)
  prove every user, name in given.names() {
    scheduled.charged_to(name) == column_total(cents, user)
  }

  prove every at, account in scheduled.support { account.name == given.names()[at] }
  prove every at, account in scheduled.units { account.name == given.names()[cents.size + at] }
  prove every at, cost in costs_of(given) { row_total(cents[at]) == cost + column_total(cents, at) }
  units_are_charged_the_direct_costs(cents, costs_of(given), allocated.units.size)
  prove scheduled.units.sum(unit => unit.charged.units) == costs_of(given).sum()
  prove scheduled.units.sum(unit => unit.total.units)
    == allocated.units.sum(unit => unit.total.units)
  prove scheduled.units.sum(unit => unit.direct_cost.units)
    == given.business_units.sum(unit => unit.direct_cost.units)
  prove costs_of(given).sum() == given.support.sum(department => department.direct_cost.units)
  roundings_take_up_the_rest(scheduled.units)
}

proof fn the_dormant_are_empty(given: Company, method: Method, scheduled: Schedule) {
  spec used = usage_of(given, method)

  require scheduled.lists_every_use(given, method), scheduled.clears_every_department()
  require scheduled.rounds_the_solution(given, method)

  claim scheduled.leaves_the_dormant_empty(given)

  prove every at, account in scheduled.support {
    if is_dormant(given, at) { account.is_empty() }
  } by {
    prove used.is_unused(at)
    prove used.quantities[at].sum() == 0
    prove users_of(used.quantities[at]).size == 0
  }
}

proof fn roundings_take_up_the_rest(units: [UnitAccount]) {
  require every unit in units {
    unit.direct_cost.units + unit.charged.units + unit.rounding.units == unit.total.units
  }

  claim units.sum(unit => unit.direct_cost.units)
      + units.sum(unit => unit.charged.units)
      + units.sum(unit => unit.rounding.units)
    == units.sum(unit => unit.total.units)
}
