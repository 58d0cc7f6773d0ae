// Checks the library against both methods as a textbook gives them. The model shares no code with
// the library: it clears departments one at a time, or uses Cramer's rule, in small fractions.
import ./allocation { Allocation, Method, RoutingError, allocate }
import ./company { Company, Money }
import ./samples { company_of }

const support_count = 4
const unit_count = 3
const department_count = support_count + unit_count

// Half of the values mean no use at all, so that closed groups are common.
type Draw = Int where -4 <= it <= 5

data Provider { cents: i16, draws: [Draw; department_count] }
data World { providers: [Provider; support_count], unit_cents: [i16; unit_count] }

fn World.use_of(self, provider: Int, user: Int) -> Int { max(@providers[provider].draws[user], 0) }

fn World.company(self) -> Company {
  support = List.filled_by(support_count, at => {
    (Money.units(@providers[at].cents), List.filled_by(department_count, user => @use_of(at, user)))
  })

  company_of(support, @unit_cents.map(cents => Money.units(cents)))
}

data Ratio { top: Int, bottom: Int = 1 }

fn ratio(top: Int, bottom: Int) -> Ratio {
  common = top.gcd(bottom) * bottom.sign()
  Ratio { top: top / common, bottom: bottom / common }
}

fn Ratio.plus(self, other: Ratio) -> Ratio {
  ratio(@top * other.bottom + other.top * @bottom, @bottom * other.bottom)
}

fn Ratio.times(self, other: Ratio) -> Ratio { ratio(@top * other.top, @bottom * other.bottom) }
fn Ratio.over(self, other: Ratio) -> Ratio { ratio(@top * other.bottom, @bottom * other.top) }
fn Ratio.is_near(self, amount: Money) -> Bool { (amount.units * @bottom - @top).abs() < @bottom }

// How much the other departments, from `first_user` on, use the provider.
fn World.total_use(self, provider: Int, first_user: Int = 0) -> Int {
  var total = 0
  for user in first_user..department_count {
    if user != provider { total += @use_of(provider, user) }
  }

  total
}

// The fraction of the origin's cost that the unit holds once every department is cleared.
fn World.step_down(self, origin: Int, unit: Int) -> Ratio {
  var held = List.filled(department_count, Ratio { top: 0 })
  held[origin] = Ratio { top: 1 }
  for provider in 0..support_count {
    for user in provider + 1..department_count {
      share = ratio(@use_of(provider, user), @total_use(provider, provider + 1))
      held[user] = held[user].plus(held[provider].times(share))
    }
  }

  held[support_count + unit]
}

// Each department's full cost, less its share of every other's full cost, is its direct cost.
fn World.simultaneous(self, origin: Int, unit: Int) -> Ratio {
  equations = List.filled_by(support_count, user => List.filled_by(support_count, provider => {
    if user == provider {
      Ratio { top: 1 }
    } else {
      ratio(-@use_of(provider, user), @total_use(provider))
    }
  }))

  var received = Ratio { top: 0 }
  for provider in 0..support_count {
    var replaced = copy equations
    for user in 0..support_count {
      replaced[user][provider] = Ratio { top: if user == origin { 1 } else { 0 } }
    }

    full_cost = determinant(replaced).over(determinant(equations))
    share = ratio(@use_of(provider, support_count + unit), @total_use(provider))
    received = received.plus(full_cost.times(share))
  }

  received
}

fn determinant(rows: [List<Ratio>]) -> Ratio {
  if rows.is_empty() { return Ratio { top: 1 } }

  var total = Ratio { top: 0 }
  for column, entry in rows[0] {
    minor = rows[1..].map(row => row[..column] + row[column + 1..])
    sign = Ratio { top: if column % 2 == 0 { 1 } else { -1 } }
    total = total.plus(sign.times(entry).times(determinant(minor)))
  }

  total
}

// Whether the support departments whose bits are set in `group` serve nobody else.
fn World.is_closed(self, group: Int) -> Bool {
  for provider in 0..support_count {
    for user in 0..department_count {
      if is_in(provider, group) and not is_in(user, group) and @use_of(provider, user) > 0 {
        return false
      }
    }
  }

  true
}

fn is_in(department: Int, group: Int) -> Bool { (group >> department) % 2 == 1 }

fn World.refusal(self, method: Method) -> RoutingError? {
  providers = List.filled_by(support_count, at => at)
  if providers.find_where(at => @total_use(at) == 0) is some(at) { return :unused_service("S{at}") }

  groups = List.filled_by(1 << support_count, group => group).filter(group => @is_closed(group))
  closed = providers.filter(at => groups.any(group => is_in(at, group)))
  if not closed.is_empty() { return :serve_only_one_another(closed.map(at => "S{at}")) }

  if method == :step_down and providers.find_where(at => @total_use(at, at + 1) == 0) is some(at) {
    return :serves_only_cleared("S{at}")
  }

  none
}

fn World.expect_amounts(self, method: Method, allocated: Allocation) {
  expect allocated.total().units
    == @providers.sum(provider => Int(provider.cents)) + @unit_cents.sum(cents => Int(cents))

  for unit in 0..unit_count {
    var total = Ratio { top: @unit_cents[unit] }
    for origin, provider in @providers {
      fraction = match method {
        :step_down => @step_down(origin, unit)
        :simultaneous => @simultaneous(origin, unit)
      }

      exact = fraction.times(Ratio { top: provider.cents })
      expect exact.is_near(allocated.units[unit].shares[origin].amount)
      total = total.plus(exact)
    }

    expect total.is_near(allocated.units[unit].total)
  }
}

fn World.expect_agreement(self, method: Method) {
  allocated = allocate(@company(), method) catch RoutingError(reason) {
    expect @refusal(method) == reason
    return
  }

  expect @refusal(method) is none
  @expect_amounts(method, allocated)
}

test "both methods agree with the model" (world: World) {
  for method in Method.all { world.expect_agreement(method) }
}

// Each of three departments does or doesn't serve each of the other two, and the units.
test "every pattern of service among three departments agrees with the model" {
  for pattern in 0..512 {
    var world = World {
      providers: [Provider { cents: 1000, draws: [0, 0, 0, 0, 1, 2, 4] }; 4],
      unit_cents: [1, 2, 3],
    }

    for at in 0..3 {
      edit draws = world.providers[at].draws
      if not is_in(3 * at, pattern) { draws = [0; department_count] }
      if is_in(3 * at + 1, pattern) { draws[(at + 1) % 3] = 3 }
      if is_in(3 * at + 2, pattern) { draws[(at + 2) % 3] = 5 }
    }

    for method in Method.all { world.expect_agreement(method) }
  }
}
