// Checks the library against both methods as a textbook gives them. The model shares no code with
// the library: it clears departments one at a time, or uses Cramer's rule.
import ./allocation { Allocation, allocate }
import ./company { Company, Money }
import ./methods { Method }
import ./odd_cents_model { expect_best_rounding }
import ./ratio { Ratio, ratio, total_of }
import ./routing { RoutingError }
import ./samples { company_of, quiet_company, random_company }

// Departments are numbered with the support departments first, and then the business units.
pub data Model { given: Company, support_count: Size, names: List<Text> }

pub fn model_of(given: Company) -> Model {
  names =
    given.support.map(department => department.name) + given.business_units.map(unit => unit.name)
  Model { given, support_count: given.support.size, names }
}

pub fn Model.use_of(self, provider: Int, user: Int) -> Ratio {
  quantities = @given.measures[@given.support[provider].allocate_by]
  ratio((quantities.get(@names[user]) else 0).units, 1_000_000)
}

// How much the other departments, from `first_user` on, use the provider.
fn Model.total_use(self, provider: Int, first_user: Int = 0) -> Ratio {
  var total = ratio(0)
  for user in first_user..@names.size {
    if user != provider { total = total.plus(@use_of(provider, user)) }
  }

  total
}

pub fn Model.is_dormant(self, provider: Int) -> Bool {
  @given.support[provider].direct_cost == 0 and @total_use(provider).is_zero()
}

// The fraction of the origin's cost that each unit holds once every department is cleared.
fn Model.step_down(self, origin: Int) -> List<Ratio> {
  var held = List.filled(@names.size, ratio(0))
  held[origin] = ratio(1)
  for provider in 0..@support_count {
    if @is_dormant(provider) { continue }
    rate = held[provider].over(@total_use(provider, provider + 1))
    for user in provider + 1..@names.size {
      held[user] = held[user].plus(rate.times(@use_of(provider, user)))
    }
  }

  held[@support_count..]
}

// Each department's full cost, less its share of every other's full cost, is its direct cost.
fn Model.simultaneous(self, origin: Int) -> List<Ratio> {
  totals = List.filled_by(@support_count, provider => @total_use(provider))
  equations = List.filled_by(@support_count, user => List.filled_by(@support_count, provider => {
    if user == provider {
      ratio(1)
    } else if @is_dormant(provider) {
      ratio(0)
    } else {
      @use_of(provider, user).over(totals[provider]).negated()
    }
  }))

  divisor = determinant(equations)
  rates = List.filled_by(@support_count, provider => {
    if @is_dormant(provider) { return ratio(0) }
    var replaced = copy equations
    for user in 0..@support_count {
      replaced[user][provider] = ratio(if user == origin { 1 } else { 0 })
    }

    determinant(replaced).over(divisor).over(totals[provider])
  })

  List.filled_by(@given.business_units.size, unit => {
    total_of(List.filled_by(rates.size, at => rates[at].times(@use_of(at, @support_count + unit))))
  })
}

pub fn determinant(rows: [List<Ratio>]) -> Ratio {
  if rows.is_empty() { return ratio(1) }

  var total = ratio(0)
  for column, entry in rows[0] {
    if entry.is_zero() { continue }
    term = entry.times(determinant(rows[1..].map(row => row[..column] + row[column + 1..])))
    total = if column % 2 == 0 { total.plus(term) } else { total.minus(term) }
  }

  total
}

// The cents that each unit (a column) is due from each origin (a row).
fn Model.exact_cents(self, method: Method) -> List<List<Ratio>> {
  List.filled_by(@support_count, origin => {
    fractions = match method {
      :step_down => @step_down(origin)
      :simultaneous => @simultaneous(origin)
    }

    fractions.map(fraction => fraction.times(ratio(@given.support[origin].direct_cost.units)))
  })
}

// Whether the support departments whose bits are set in `group` serve nobody else.
fn Model.is_closed(self, group: Int) -> Bool {
  for provider in 0..@support_count {
    for user in 0..@names.size {
      if is_in(provider, group)
          and not is_in(user, group)
          and not @use_of(provider, user).is_zero() {
        return false
      }
    }
  }

  true
}

fn is_in(department: Int, group: Int) -> Bool { (group >> department) % 2 == 1 }

fn Model.charges(self, method: Method, provider: Int, user: Int) -> Bool {
  provider < @support_count
    and user != provider
    and (method == :simultaneous or user > provider)
    and not @use_of(provider, user).is_zero()
}

// Whether a chain of up to `steps` charges leads from one department to another.
fn Model.leads_to(self, method: Method, from: Int, to: Int, steps: Int) -> Bool {
  if @charges(method, from, to) { return true }
  steps > 1
    and List
      .filled_by(@support_count, at => at)
      .any(next => @charges(method, from, next) and @leads_to(method, next, to, steps - 1))
}

fn Model.reaches_a_unit(self, method: Method, origin: Int) -> Bool {
  units = List.filled_by(@given.business_units.size, at => @support_count + at)
  units.any(unit => @leads_to(method, origin, unit, @support_count))
}

fn Model.holds_cost(self, method: Method, holder: Int) -> Bool {
  any origin, department in @given.support {
    department.direct_cost != 0
      and (origin == holder or @leads_to(method, origin, holder, @support_count))
  }
}

// Whether a chain of charges leads to it from a department that has a cost, or no way to a unit.
fn Model.is_dead_end(self, method: Method, dormant: Int) -> Bool {
  for origin, department in @given.support {
    if not @leads_to(method, origin, dormant, @support_count) { continue }
    if department.direct_cost != 0 { return true }
    if not @reaches_a_unit(method, origin) { return true }
  }

  false
}

fn Model.refusal(self, method: Method) -> RoutingError? {
  providers = List.filled_by(@support_count, at => at)
  dormant = providers.filter(at => @is_dormant(at))
  active = providers.filter(at => not @is_dormant(at))
  if active.first_where(at => @total_use(at).is_zero()) is some(at) {
    return :unused_service(@names[at])
  }

  groups = List
    .filled_by(1 << @support_count, group => group)
    .filter(group => @is_closed(group) and not dormant.any(at => is_in(at, group)))
  closed = providers.filter(at => groups.any(group => is_in(at, group)))
  if not closed.is_empty() { return :serve_only_one_another(closed.map(at => @names[at])) }

  stranded = active.filter(at => not @reaches_a_unit(:simultaneous, at))
  if not stranded.is_empty() { return :no_way_to_a_unit(stranded.map(at => @names[at])) }

  if dormant.first_where(at => @is_dead_end(method, at)) is some(at) {
    chargers = providers.filter(provider => @charges(method, provider, at))
    cause = chargers.first_where(provider => @holds_cost(method, provider))
      else chargers.first_where(provider => not @reaches_a_unit(method, provider))
      else panic("some charge makes it a dead end")
    return :charges_dormant(@names[at], @names[cause], @given.support[cause].allocate_by)
  }

  if method == :step_down
      and active.first_where(at => @total_use(at, at + 1).is_zero()) is some(at) {
    return :serves_only_cleared(@names[at])
  }

  none
}

fn Model.expect_amounts(self, method: Method, allocated: Allocation) {
  expect allocated.total()
    == @given.support.sum(department => department.direct_cost)
      + @given.business_units.sum(unit => unit.direct_cost)
  expect allocated.units.map(unit => unit.name) == @names[@support_count..]

  exact = @exact_cents(method)
  for at, unit in allocated.units {
    due = exact.map(row => row[at])
    expect unit.shares.map(share => share.origin) == @names[..@support_count]
    for origin, share in unit.shares { expect due[origin].is_near(share.amount.units) }

    direct_cost = ratio(@given.business_units[at].direct_cost.units)
    expect total_of(due).plus(direct_cost).is_near(unit.total.units)
  }

  rounded = List.filled_by(@support_count, origin => {
    allocated.units.map(unit => unit.shares[origin].amount.units)
  })

  expect_best_rounding(exact, rounded, allocated.units.size)
}

fn Model.expect_method(self, method: Method) {
  allocated = allocate(@given, method) catch RoutingError(reason) {
    expect @refusal(method) == reason
    return
  }

  expect @refusal(method) is none
  @expect_amounts(method, allocated)
}

fn expect_agreement(given: Company) {
  for method in Method.all { model_of(given).expect_method(method) }
}

// Half of the values mean no use at all, so that closed groups are common.
type Draw = Int where -4 <= it <= 5

data Provider { cents: i16, draws: [Draw; 7] }

test "both methods agree with the model" (providers: [Provider; 4], unit_cents: [i16; 3]) {
  support = providers.map(provider => {
    (Money.units(provider.cents), provider.draws.map(draw => Int(max(draw, 0))))
  })

  expect_agreement(company_of(support, unit_cents.map(cents => Money.units(cents))))
}

// Each of three departments does or doesn't serve each of the other two, and the units.
fn three_in_pattern(pattern: Int) -> Company {
  var support = List<(Money, List<Int>)>.filled(4, (10, [0, 0, 0, 0, 1, 2, 4]))
  for at in 0..3 {
    edit usage = support[at].1
    if not is_in(3 * at, pattern) { usage = List.filled(7, 0) }
    if is_in(3 * at + 1, pattern) { usage[(at + 1) % 3] = 3 }
    if is_in(3 * at + 2, pattern) { usage[(at + 2) % 3] = 5 }
  }

  company_of(support, [0.01, 0.02, 0.03])
}

test "every pattern of service among three departments agrees with the model" {
  for pattern in 0..512 { expect_agreement(three_in_pattern(pattern)) }
}

test "every pattern of service agrees with the model when some departments cost nothing" {
  free = each(1..8)
  for pattern in 0..512 {
    var given = three_in_pattern(pattern)
    for at in 0..3 {
      if is_in(at, free) { given.support[at].direct_cost = 0 }
    }

    expect_agreement(given)
  }
}

// Whether step-down answers for some order that begins with the first `fixed` departments.
fn works_in_some_order(given: Company, fixed: Size = 0) -> Bool {
  if fixed == given.support.size { return refusal_by_step_down(given) is none }
  for at in fixed..given.support.size {
    var reordered = copy given
    reordered.support.swap(fixed, at)
    if works_in_some_order(reordered, fixed + 1) { return true }
  }

  false
}

fn refusal_by_step_down(given: Company) -> RoutingError? {
  _ = allocate(given, :step_down) catch RoutingError(reason) { return reason }
  none
}

test "a department is told to move only if some order gets an answer" {
  for pattern in 0..512 {
    // The last department is dormant, is listed first, and uses any of the others.
    var given = three_in_pattern(pattern)
    given.support[3].direct_cost = 0
    given.measures["m3"] = Map()
    for used in 0..8 {
      var listed = copy given
      for at in 0..3 {
        if is_in(at, used) { listed.measures["m{at}"]["S3"] = 1 }
      }

      listed.support.reverse()
      if refusal_by_step_down(listed) is some(:serves_only_cleared(_)) {
        expect works_in_some_order(listed)
      }
    }
  }
}

test "companies with dormant departments agree with the model" (seed: u64) {
  expect_agreement(quiet_company(seed))
}

test "companies of every shape and scale agree with the model" (seed: u64) {
  expect_agreement(random_company(seed))
}

test "random companies are often allocated, and are refused for each reason" {
  reasons = List.filled_by(200, seed => model_of(random_company(u64(seed))).refusal(:step_down))
  expect reasons.count(reason => reason is none) >= 100
  expect reasons.any(reason => reason is some(:unused_service(_)))
  expect reasons.any(reason => reason is some(:serve_only_one_another(_)))
  expect reasons.any(reason => reason is some(:serves_only_cleared(_)))
}

test "quiet companies often have a dormant department that's let through, or that's a dead end" {
  var let_through = 0, dead_ends = 0, stranded = 0
  for seed in 0..200 {
    used = model_of(quiet_company(u64(seed)))
    dormant = List.filled_by(used.support_count, at => at).filter(at => used.is_dormant(at))
    if not dormant.is_empty() and used.refusal(:simultaneous) is none { let_through += 1 }
    if dormant.any(at => used.is_dead_end(:simultaneous, at)) { dead_ends += 1 }
    if used.refusal(:simultaneous) is some(:no_way_to_a_unit(_)) { stranded += 1 }
  }

  expect let_through >= 50 and dead_ends >= 20 and stranded >= 3
}
