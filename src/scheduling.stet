// Builds the allocation schedule: each support department's full cost, its rate and its charges.
import big { Integer }
import json { Json }
import ./allocation { Method, UnitCost, allocate, chargeable_services }
import ./balancing
import ./charges
import ./company { Company, Money, Quantity, SupportDepartment }
import ./matrix
import ./services { Weight, service_of }

// An amount of money for each unit of a measure.
pub type Rate = Decimal(6)

pub data Charge { user: Text, quantity: Quantity, amount: Money }

// `full_cost` is the direct cost plus all that the department is charged, and `charges` add up to
// it. They're in the company's order, support first. `quantity` is the sum of their quantities.
pub data SupportAccount {
  name: Text,
  direct_cost: Money,
  full_cost: Money,
  measure: Text,
  quantity: Quantity,
  rate: Rate,
  charges: List<Charge>,
}

// `total` is the one that `allocate` gives. `rounding` is the cent, if any, by which the direct
// cost and the charges miss it.
pub data UnitAccount {
  name: Text,
  direct_cost: Money,
  charged: Money,
  rounding: Money,
  total: Money,
}

// Every department has an account, in the company's order.
pub data Schedule { support: List<SupportAccount>, units: List<UnitAccount> }

pub Schedule is Json

// The company can be allocated, but a figure in its schedule is too large to hold.
pub type LimitError =
  | amount_too_large(department: Text)
  | rate_too_large(department: Text)
  | quantity_too_large(department: Text)

pub LimitError is Shown {
  fn text(self) -> Text {
    match self {
      :amount_too_large(department) =>
        "'{department}' has an amount beyond the limit of {Money.units(Int.max_value())}"
      :rate_too_large(department) =>
        "'{department}' has a rate beyond the limit of {Rate.units(Int.max_value())}"
      :quantity_too_large(department) =>
        "'{department}' has a total quantity beyond the limit of {Quantity.units(Int.max_value())}"
    }
  }
}

// Fails as `allocate` does, or else with a LimitError.
pub fn schedule(given: Company, method: Method) -> Schedule {
  allocated = allocate(given, method)
  costs = given.support.map(department => department.direct_cost.units)
  exact = charges.between_departments(chargeable_services(given, method), costs)
  gains = costs.map(cost => -cost)
    + allocated.units.map(unit => unit.total.units - unit.direct_cost.units)
  cents = balancing.round_charges(exact, gains)

  names =
    given.support.map(department => department.name) + given.business_units.map(unit => unit.name)
  var support = List<SupportAccount>()
  for at, department in given.support {
    quantities = charged_quantities(given, method, at)
    quantity = total_quantity(quantities) else fail LimitError.quantity_too_large(department.name)
    support.push(SupportAccount {
      name: department.name,
      direct_cost: department.direct_cost,
      full_cost: amount_for(department.name, matrix.sum(cents[at])),
      measure: department.allocate_by,
      quantity,
      rate: rate_of(matrix.sum(exact.numerators[at]), exact.denominator, quantity)
        else fail LimitError.rate_too_large(department.name),
      charges: list_charges(department.name, names, quantities, cents[at]),
    })
  }

  var units = List<UnitAccount>()
  for at, unit in allocated.units {
    units.push(unit_account(unit, matrix.sum(cents.map(row => row[support.size + at]))))
  }

  Schedule { support, units }
}

// The quantity that a support department charges each department for. Unlike the solver's weights,
// these aren't in lowest terms.
fn charged_quantities(given: Company, method: Method, provider: Size) -> List<Weight> {
  service = match method {
    :simultaneous => service_of(given, provider)
    :step_down => service_of(given, provider).without_first(provider + 1)
  }

  service.to_support + service.to_units
}

fn total_quantity(quantities: [Weight]) -> Quantity? {
  Quantity.units(try Int.of(quantities.sum(quantity => i128(quantity))))
}

// The full cost is `numerator / denominator` cents. Returns none if the rate is too large.
fn rate_of(numerator: Integer, denominator: Integer, quantity: Quantity) -> Rate? {
  // A cent is 10,000 of a rate's millionths, and the quantity is in millionths too.
  scaled = numerator.mul_int(10_000 * 1_000_000)
  millionths = scaled.div_rounded(denominator.mul_int(quantity.units), :half_up) else never
  Rate.units(try within_limit(millionths))
}

fn list_charges(
  provider: Str,
  names: [Text],
  quantities: [Weight],
  cents: [Integer],
) -> List<Charge> {
  var listed = List<Charge>()
  for user, quantity in quantities {
    if quantity == 0 { continue }
    amount = amount_for(provider, cents[user])
    listed.push(Charge { user: names[user], quantity: Quantity.units(quantity), amount })
  }

  listed
}

fn unit_account(unit: UnitCost, cents: Integer) -> UnitAccount {
  charged = amount_for(unit.name, cents)
  rounding = unit.total - unit.direct_cost - charged
  UnitAccount {
    name: unit.name,
    direct_cost: unit.direct_cost,
    charged,
    rounding,
    total: unit.total,
  }
}

fn amount_for(department: Str, cents: Integer) -> Money {
  Money.units(within_limit(cents) else fail LimitError.amount_too_large(department))
}

// As for the direct costs, the limit is the same for either sign.
fn within_limit(number: Integer) -> Int? {
  small = try number.to_int()
  if small == Int.min_value() { none } else { small }
}
