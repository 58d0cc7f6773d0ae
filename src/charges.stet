// Solves the mutual charges between support departments, in exact fractions.
//
// Each support department charges all its users one *price* for each unit of weight. The weights
// are in lowest terms, so that isn't the rate that a schedule shows. The prices are right when
// every department charges out just what it has: its direct cost, plus what the others charge it.
// Those equations are linear, so we solve them for each *origin*, as if that department had a
// direct cost of 1 and the rest had none. That's what lets a cost be traced.
part proofs/charges, proofs/full_costs

import big { Integer }
import ./exact {
  ExactShares, Ledger, everyone_is_used, is_shared_by, nothing_comes_from_nothing, sum_is_linear,
}
import ./exact_charges { ExactCharges }
import ./fractions { Fractions }
import ./matrix { Multipliers }
import ./services { Service, Services, Weight }
import ./usage { Usage }

// This and `as_charges` give a result in the claims' terms.
pub spec fn as_shares(table: Fractions) -> ExactShares {
  ExactShares {
    numerators: table.numerators.map(row => row.map(share => share.value())),
    whole: table.denominator.value(),
  }
}

pub spec fn as_charges(table: Fractions) -> ExactCharges {
  ExactCharges {
    numerators: table.numerators.map(row => row.map(charge => charge.value())),
    whole: table.denominator.value(),
  }
}

// Returns the fraction of each support department's direct cost (a row) that ends up in each
// business unit (a column).
pub fn unit_shares(services: Services) -> Fractions {
  proved require not services.has_closed_group()
  claim every used: Usage {
    if services.follow(used) { as_shares(result).solve(used) }
  }

  // All of each department's cost arrives.
  claim result.are_shares(services.providers.size, services.unit_count)

  prices = solve_prices(services)
  var numerators = List<List<Integer>>()
  for origin, origin_prices in prices.numerators {
    invariant numerators.size == origin
    invariant every done, row in numerators {
      are_charged_to_units(row, services, prices.numerators[done])
    }

    shares = charge_units(services, origin_prices)
    proof nothing_is_lost(services, origin_prices, origin, prices.denominator.value(), shares)
    numerators.push(shares)
  }

  spec solved = prices
  fractions = Fractions { numerators, denominator: prices.denominator }
  prove every used: Usage {
    if services.follow(used) { as_shares(fractions).solve(used) }
  } by {
    prices_solve(services, used, solved, as_shares(fractions))
  }

  fractions
}

// Returns the cents that each support department (a row) charges each department (a column), when
// the support departments have these direct costs.
pub fn between_departments(services: Services, costs: [Int]) -> Fractions {
  proved require not services.has_closed_group(), costs.size == services.providers.size

  // They solve the equations, and give each unit what its shares do.
  claim every used: Usage {
    if services.follow(used) {
      any shares: ExactShares { as_charges(result).agree_with(shares, used, costs) }
    }
  }

  by_origin = solve_prices(services)
  prices = prices_for(costs, by_origin)
  numerators = List.filled_by(costs.size, at => charge_users(services.providers[at], prices[at]))
  spec solved = by_origin
  charged = Fractions { numerators, denominator: by_origin.denominator }
  prove every used: Usage {
    if services.follow(used) {
      any shares: ExactShares { as_charges(charged).agree_with(shares, used, costs) }
    }
  } by {
    mixed_prices_solve(services, used, costs, solved, prices, as_charges(charged))
  }

  charged
}

spec fn whole_weight(service: Service) -> Int { service.to_support.sum() + service.to_units.sum() }

spec fn charged_to_support(services: Services, prices: [Integer], user: Int) -> Int {
  require prices.size == services.providers.size, 0 <= user < prices.size

  range_list(0, prices.size).sum(at => prices[at].value() * services.providers[at].to_support[user])
}

spec fn charged_to_unit(services: Services, prices: [Integer], unit: Int) -> Int {
  require prices.size == services.providers.size, 0 <= unit < services.unit_count

  charged_by_first(prices.size, services, prices, unit)
}

spec fn charged_by_first(providers: Int, services: Services, prices: [Integer], unit: Int) -> Int {
  require 0 <= providers <= prices.size, prices.size == services.providers.size
  require 0 <= unit < services.unit_count

  range_list(0, providers).sum(at => prices[at].value() * services.providers[at].to_units[unit])
}

spec fn are_charged_to_units(charges: [Integer], services: Services, prices: [Integer]) -> Bool {
  prices.size == services.providers.size
    and charges.size == services.unit_count
    and every unit, charge in charges { charge.value() == charged_to_unit(services, prices, unit) }
}

// Whether every support department charges out its direct cost plus all that it's charged, when
// only `origin` has a direct cost.
spec fn is_balanced(services: Services, prices: [Integer], origin: Int, direct_cost: Int) -> Bool {
  prices.size == services.providers.size and every at, service in services.providers {
    prices[at].value() * whole_weight(service)
      == charged_to_support(services, prices, at) + if at == origin { direct_cost } else { 0 }
  }
}

// Returns a row for each origin, with the price of each support department.
fn solve_prices(services: Services) -> Fractions {
  proved require not services.has_closed_group()
  claim result.numerators.size == services.providers.size, result.denominator.value() > 0
  claim every origin, prices in result.numerators {
    is_balanced(services, prices, origin, result.denominator.value())
  }

  coefficients = List.filled_by(services.providers.size, at => coefficients_of(services, at))
  proof coefficients_keep_a_positive(services, coefficients)
  inverse = matrix.invert(coefficients)
  prove every origin, prices in inverse.numerators {
    is_balanced(services, prices, origin, inverse.denominator.value())
  } by {
    inverse_balances(services, coefficients, prices, origin, inverse.denominator.value())
  }

  inverse
}

// What a price of 1 at this provider takes out of each support department. It takes the whole
// weight out of the provider, and a negative amount out of each user.
fn coefficients_of(services: Services, provider: Size) -> List<Integer> {
  require provider < services.providers.size
  claim are_coefficients(result, services.providers[provider], provider)

  service = services.providers[provider]
  var row = service.to_support.map(weight => Integer.from_int(-weight))
  row[provider] = row[provider].add(exact_sum(service.to_support)).add(exact_sum(service.to_units))
  row
}

fn exact_sum(weights: [Weight]) -> Integer {
  claim result.value() == weights.sum()

  Integer.from_i128(weights.sum(weight => i128(weight)))
}

fn charge_units(services: Services, prices: [Integer]) -> List<Integer> {
  require prices.size == services.providers.size
  claim are_charged_to_units(result, services, prices)

  var charges = List.filled(services.unit_count, Integer.from_int(0))
  for provider, price in prices {
    invariant charges.size == services.unit_count
    invariant every unit, charge in charges {
      charge.value() == charged_by_first(provider, services, prices, unit)
    }

    // In a large company, most costs pass through only a few of the departments.
    if price.is_zero() { continue }
    weights = services.providers[provider].to_units
    charges =
      List.filled_by(services.unit_count, unit => charges[unit].add(price.mul_int(weights[unit])))
  }

  charges
}

// Adds up the origins' prices, each times its direct cost.
fn prices_for(costs: [Int], by_origin: Fractions) -> List<Integer> {
  proved require matrix.is_square(by_origin.numerators, costs.size)
  claim are_mixed_from(result, by_origin.numerators, costs, costs.size)

  var prices = List.filled(costs.size, Integer.from_int(0))
  for origin, added in by_origin.numerators {
    invariant are_mixed_from(prices, by_origin.numerators, costs, origin)

    prices = List.filled_by(costs.size, at => prices[at].add(added[at].mul_int(costs[origin])))
  }

  prices
}

fn charge_users(service: Service, price: Integer) -> List<Integer> {
  claim result.size == service.weights().size
  claim every user, weight in service.weights() { result[user].value() == price.value() * weight }

  // Most weights are 0 in a large company, and their products would each keep the price's memory.
  zero = Integer.from_int(0)
  weights = service.to_support + service.to_units
  weights.map(weight => if weight == 0 { zero } else { price.mul_int(weight) })
}
