// Checks schedules against a model that shares no code with the library. It finds the full costs by
// Cramer's rule, and takes the report's totals as given, since model.tests checks those.
import json
import ./allocation { allocate }
import ./balancing_model { expect_best_charges }
import ./company { Company }
import ./methods { Method }
import ./model { determinant, model_of }
import ./rate { Rate, SixPlaces, TwelvePlaces }
import ./ratio { Ratio, ratio, total_of }
import ./routing { RoutingError }
import ./samples { branching_company, quiet_company, random_company }
import ./scheduling { LimitError, Schedule, schedule }

// `quantities` has what each support department (a row) charges each department for. The full costs
// are in cents.
data Books { names: List<Text>, quantities: List<List<Ratio>>, full_costs: List<Ratio> }

fn books_of(given: Company, method: Method) -> Books {
  used = model_of(given)
  count = given.support.size
  quantities = List.filled_by(count, provider => List.filled_by(used.names.size, user => {
    is_cleared = method == :step_down and user < provider
    if user == provider or is_cleared { ratio(0) } else { used.use_of(provider, user) }
  }))

  equations = List.filled_by(count, user => List.filled_by(count, provider => {
    part = divided(quantities[provider][user], total_of(quantities[provider]))
    ratio(if user == provider { 1 } else { 0 }).minus(part)
  }))

  divisor = determinant(equations)
  full_costs = List.filled_by(count, provider => {
    var replaced = copy equations
    for at, user in given.support { replaced[at][provider] = ratio(user.direct_cost.units) }
    determinant(replaced).over(divisor)
  })

  Books { names: used.names, quantities, full_costs }
}

// A dormant department has no quantity to divide by. It charges nobody, at a rate of 0.
fn divided(amount: Ratio, quantity: Ratio) -> Ratio {
  if quantity.is_zero() { ratio(0) } else { amount.over(quantity) }
}

fn Books.quantity(self, provider: Int) -> Ratio { total_of(@quantities[provider]) }

fn Books.charges(self, provider: Int) -> List<Ratio> {
  @quantities[provider].map(used => divided(@full_costs[provider].times(used), @quantity(provider)))
}

// The exact rate, without its sign.
fn Books.plain_rate(self, provider: Int) -> Ratio {
  divided(magnitude_of(@full_costs[provider]).over(ratio(100)), @quantity(provider))
}

// That rate in units of its last place, and plus a half so that it can be rounded down.
fn Books.raised_rate(self, provider: Int, places: Size) -> Ratio {
  @plain_rate(provider).times(ratio(10.pow(places))).plus(ratio(1, 2))
}

fn Books.rate(self, provider: Int) -> Rate {
  sign = @full_costs[provider].top.sign()
  if sign != 0 and ratio(1, 100).exceeds(@plain_rate(provider)) {
    :twelve_places(TwelvePlaces.units(@raised_rate(provider, 12).floor() * sign))
  } else {
    :six_places(SixPlaces.units(@raised_rate(provider, 6).floor() * sign))
  }
}

fn magnitude_of(number: Ratio) -> Ratio { Ratio { ..number, top: number.top.abs() } }

// Every reason to refuse. No sample's full cost is within a cent of the limit, so the exact one can
// stand for the rounded one here, and scheduling.tests tries that edge.
fn Books.refusals(self) -> List<LimitError> {
  limit = ratio(Int.max_value())
  var reasons = List<LimitError>()
  for at, full_cost in @full_costs {
    if magnitude_of(full_cost).exceeds(limit) { reasons.push(:amount_too_large(@names[at])) }
    if not limit.plus(ratio(1)).exceeds(@raised_rate(at, 6)) {
      reasons.push(:rate_too_large(@names[at]))
    }

    if @quantity(at).times(ratio(1_000_000)).exceeds(limit) {
      reasons.push(:quantity_too_large(@names[at]))
    }
  }

  reasons
}

// The cents that each support department (a row) charges each department.
fn Books.table_of(self, scheduled: Schedule) -> List<List<Int>> {
  scheduled.support.map(account => @names.map(name => {
    account.charges.filter(charge => charge.user == name).sum(charge => charge.amount.units)
  }))
}

fn Books.expect_support(self, given: Company, scheduled: Schedule) {
  cents = @table_of(scheduled)
  expect scheduled.support.map(account => (account.name, account.direct_cost, account.measure))
    == given.support.map(origin => (origin.name, origin.direct_cost, origin.allocate_by))
  for at, account in scheduled.support {
    users = List.filled_by(@names.size, user => (@names[user], @quantities[at][user]))
    expect account.charges.map(charge => (charge.user, ratio(charge.quantity.units, 1_000_000)))
      == users.filter(((_, quantity)) => not quantity.is_zero())
    expect ratio(account.quantity.units, 1_000_000) == @quantity(at)
    expect account.rate == @rate(at)

    expect @full_costs[at].is_near(account.full_cost.units)
    for user, exact in @charges(at) { expect exact.is_near(cents[at][user]) }
    expect account.full_cost == account.charges.sum(charge => charge.amount)
    expect i128(account.full_cost.units) - i128(account.direct_cost.units) == received(cents, at)
  }
}

fn received(cents: [List<Int>], user: Int) -> i128 { cents.sum(row => i128(row[user])) }

fn expect_agreement(given: Company, method: Method) {
  allocated = allocate(given, method) catch RoutingError(reason) {
    expect refusal_of(given, method) == reason
    return
  }

  books = books_of(given, method)
  scheduled = schedule(given, method) catch LimitError(reason) {
    expect books.refusals().has(reason)
    return
  }

  expect books.refusals().is_empty()
  expect json.decode<Schedule>(json.encode(scheduled)) == scheduled
  books.expect_support(given, scheduled)

  cents = books.table_of(scheduled)
  expect scheduled.units.map(unit => (unit.name, unit.direct_cost, unit.total))
    == allocated.units.map(unit => (unit.name, unit.direct_cost, unit.total))
  expect scheduled.units.sum(unit => unit.rounding) == 0
  for at, unit in scheduled.units {
    expect i128(unit.charged.units) == received(cents, given.support.size + at)
    expect unit.direct_cost + unit.charged + unit.rounding == unit.total
    expect unit.rounding.abs() <= 0.01
  }

  // Each charge doubles the ways to round. test/large.py judges larger schedules by another method.
  if scheduled.support.sum(account => account.charges.size) <= 16 {
    gains = given.support.map(origin => -origin.direct_cost.units)
      + allocated.units.map(unit => unit.total.units - unit.direct_cost.units)
    expect_best_charges(List.filled_by(cents.size, at => books.charges(at)), cents, gains)
  }
}

fn refusal_of(given: Company, method: Method) -> RoutingError? {
  _ = schedule(given, method) catch RoutingError(reason) { return reason }
  none
}

test "schedules of every shape and scale agree with the model" (seed: u64) {
  for method in Method.all { expect_agreement(random_company(seed), method) }
}

test "schedules with dormant departments agree with the model" (seed: u64) {
  for method in Method.all { expect_agreement(quiet_company(seed), method) }
}

test "schedules that may need roundings agree with the model" (seed: u64) {
  for method in Method.all { expect_agreement(branching_company(seed), method) }
}

test "the samples often need roundings, and pass each limit" {
  var with_roundings = 0, reasons = List<LimitError>()
  for seed in 0..1000 {
    units = schedule(branching_company(u64(seed)), :simultaneous).units
    if units.any(unit => unit.rounding != 0) { with_roundings += 1 }

    given = random_company(u64(seed))
    _ = allocate(given, :simultaneous) catch _ { continue }
    reasons.extend(books_of(given, :simultaneous).refusals())
  }

  expect with_roundings >= 100
  expect reasons.any(reason => reason is :amount_too_large(_))
  expect reasons.any(reason => reason is :rate_too_large(_))
  expect reasons.any(reason => reason is :quantity_too_large(_))
}
