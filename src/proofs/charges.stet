// Why a row of the inverse balances every department, and why balanced prices lose nothing.
part of charges

spec fn are_coefficients(row: [Integer], service: Service, provider: Int) -> Bool {
  row.size == service.to_support.size and every user, weight in service.to_support {
    row[user].value() == (if user == provider { whole_weight(service) } else { 0 }) - weight
  }
}

proof fn inverse_balances(
  services: Services,
  coefficients: [List<Integer>],
  prices: [Integer],
  origin: Int,
  direct_cost: Int,
) {
  require prices.size == services.providers.size, coefficients.size == prices.size
  require every at, row in coefficients { are_coefficients(row, services.providers[at], at) }
  require every user in 0..prices.size {
    matrix.product(prices, coefficients, user) == if user == origin { direct_cost } else { 0 }
  }

  claim is_balanced(services, prices, origin, direct_cost)

  providers = range_list(0, prices.size)
  prove every user, service in services.providers {
    matrix.product(prices, coefficients, user)
      == prices[user].value() * whole_weight(service) - charged_to_support(services, prices, user)
  } by {
    sum_differs_at(
      providers,
      user,
      at => prices[at].value() * coefficients[at][user].value(),
      at => -(prices[at].value() * services.providers[at].to_support[user]),
    )
    sum_scaled(
      providers,
      -1,
      at => prices[at].value() * services.providers[at].to_support[user],
      at => -(prices[at].value() * services.providers[at].to_support[user]),
    )
  }
}

// Add up every department's equation. The charges between support departments are on both sides,
// which leaves the direct cost on one side and the charges to the units on the other.
proof fn nothing_is_lost(
  services: Services,
  prices: [Integer],
  origin: Int,
  direct_cost: Int,
  shares: [Integer],
) {
  require is_balanced(services, prices, origin, direct_cost), 0 <= origin < prices.size
  require shares.size == services.unit_count
  require every unit, share in shares { share.value() == charged_to_unit(services, prices, unit) }
  claim shares.sum(share => share.value()) == direct_cost

  support = range_list(0, prices.size)
  units = range_list(0, services.unit_count)
  to_support = services.providers.map(service => service.to_support)
  to_units = services.providers.map(service => service.to_units)
  charges_add_up(prices, to_support, prices.size, prices.size)
  charges_add_up(prices, to_units, prices.size, services.unit_count)

  prove every user in support {
    received(prices, to_support, prices.size, user) == charged_to_support(services, prices, user)
  }

  prove every unit in units {
    received(prices, to_units, prices.size, unit) == charged_to_unit(services, prices, unit)
  }

  sum_differs_at(
    support,
    origin,
    at => prices[at].value() * to_support[at].sum() + prices[at].value() * to_units[at].sum(),
    user => received(prices, to_support, prices.size, user),
  )
  prove support.sum(
    at => prices[at].value() * to_support[at].sum() + prices[at].value() * to_units[at].sum()
  ) == sent(prices, to_support, prices.size) + sent(prices, to_units, prices.size)
  prove shares.sum(share => share.value())
    == units.sum(unit => received(prices, to_units, prices.size, unit))
}

// All that the first `providers` rows of weights charge out.
spec fn sent(prices: [Integer], weights: [List<Weight>], providers: Int) -> Int {
  require providers <= prices.size, providers <= weights.size

  range_list(0, providers).sum(at => prices[at].value() * weights[at].sum())
}

// What one user is charged by those rows.
spec fn received(prices: [Integer], weights: [List<Weight>], providers: Int, user: Int) -> Int {
  require providers <= prices.size, providers <= weights.size
  require every row in weights { 0 <= user < row.size }

  range_list(0, providers).sum(at => prices[at].value() * weights[at][user])
}

proof fn charges_add_up(prices: [Integer], weights: [List<Weight>], providers: Int, users: Int) {
  require 0 <= providers <= prices.size, providers <= weights.size
  require every row in weights { row.size == users }
  claim sent(prices, weights, providers)
    == range_list(0, users).sum(user => received(prices, weights, providers, user))

  if providers > 0 {
    last = providers - 1
    charges_add_up(prices, weights, last, users)
    price_distributes(prices[last].value(), weights[last])
    prove every user in 0..users {
      received(prices, weights, providers, user)
        == received(prices, weights, last, user) + prices[last].value() * weights[last][user]
    }

    prove range_list(0, users).sum(user => received(prices, weights, providers, user))
      == range_list(0, users).sum(user => received(prices, weights, last, user))
        + range_list(0, users).sum(user => prices[last].value() * weights[last][user])
  }
}

proof fn price_distributes(price: Int, weights: [Weight]) {
  claim price * weights.sum() == range_list(0, weights.size).sum(at => price * weights[at])
}

// What each department is charged at these prices.
spec fn charges_at(services: Services, prices: [Integer]) -> [List<Int>] {
  require prices.size == services.providers.size

  range_list(0, prices.size)
    .map(at => services.providers[at].weights().map(weight => prices[at].value() * weight))
}

proof fn charges_total(services: Services, prices: [Integer]) {
  require prices.size == services.providers.size

  spec charges = charges_at(services, prices)
  claim charges.size == prices.size
  claim every row in charges { row.size == prices.size + services.unit_count }
  claim every at, row in charges {
    row.sum() == prices[at].value() * whole_weight(services.providers[at])
  }

  claim every user in 0..prices.size {
    charges.sum(row => row[user]) == charged_to_support(services, prices, user)
  }

  claim every unit in 0..services.unit_count {
    charges.sum(row => row[prices.size + unit]) == charged_to_unit(services, prices, unit)
  }

  prove every at, row in charges {
    row.sum() == prices[at].value() * whole_weight(services.providers[at])
  } by {
    scaling_scales_the_sum(services.providers[at].weights(), prices[at].value(), row)
  }
}

proof fn scaling_scales_the_sum(numbers: [Int], factor: Int, scaled: [Int]) {
  require scaled.size == numbers.size, every at, number in numbers { scaled[at] == factor * number }
  claim scaled.sum() == factor * numbers.sum()

  if numbers.size > 0 {
    last = numbers.size - 1
    scaling_scales_the_sum(numbers[..last], factor, scaled[..last])
  }
}

proof fn one_price_is_in_proportion(
  service: Service,
  quantities: [Int],
  price: Int,
  charges: [Int],
) {
  require service.is_in_proportion(quantities),
    charges == service.weights().map(weight => price * weight)
  claim is_shared_by(charges, quantities), every quantity in quantities { quantity >= 0 }

  scaling_scales_the_sum(service.weights(), price, charges)
  prove every factor: Int {
    if service.scales_to(quantities, factor) { is_shared_by(charges, quantities) }
  } by {
    scaling_scales_the_sum(service.weights(), factor, quantities)
  }
}

proof fn prices_solve(services: Services, used: Usage, prices: Fractions, exact: ExactShares) {
  require services.follow(used), exact.whole == prices.denominator.value(), exact.whole > 0
  require prices.numerators.size == services.providers.size,
    exact.numerators.size == services.providers.size
  require every origin, row in prices.numerators {
    is_balanced(services, row, origin, exact.whole)
      and exact.numerators[origin].size == services.unit_count
      and every unit, share in exact.numerators[origin] {
        share == charged_to_unit(services, row, unit)
      }
  }

  claim exact.solve(used)

  prove every origin, row in prices.numerators {
    any ledger: Ledger { exact.are_from(ledger, origin, used) }
  } by {
    spec charged = Ledger { origin, direct_cost: exact.whole, charges: charges_at(services, row) }
    charges_total(services, row)
    prove every at, service in services.providers {
      is_shared_by(charged.charges[at], used.quantities[at])
        and every quantity in used.quantities[at] { quantity >= 0 }
    } by {
      one_price_is_in_proportion(service, used.quantities[at], row[at].value(), charged.charges[at])
    }

    prove charged.balances(used)
    prove exact.are_from(charged, origin, used)
  }
}

// If each department with a positive price were charged as much as it charges out, they'd be
// closed.
proof fn coefficients_keep_a_positive(services: Services, coefficients: [List<Integer>]) {
  require not services.has_closed_group(), coefficients.size == services.providers.size
  require every at, row in coefficients { are_coefficients(row, services.providers[at], at) }
  claim matrix.keeps_a_positive(coefficients)

  prove every prices: Multipliers { prices.keeps_a_positive(coefficients) } by {
    if prices.values.size == coefficients.size and every at, price in prices.values {
      price <= 0 or matrix.weighted(prices.values, coefficients, at) <= 0
    } {
      prices_need_a_source(services, coefficients, prices.values)
    }
  }
}

proof fn prices_need_a_source(services: Services, coefficients: [List<Integer>], prices: [Int]) {
  require not services.has_closed_group(),
    coefficients.size == services.providers.size,
    prices.size == coefficients.size
  require every at, row in coefficients { are_coefficients(row, services.providers[at], at) }
  require every at, price in prices { price <= 0 or matrix.weighted(prices, coefficients, at) <= 0 }
  claim every price in prices { price <= 0 }

  used = Usage {
    quantities: services.providers.map(service => service.weights()),
    department_count: prices.size + services.unit_count,
  }

  everyone_is_used(used)

  charges = range_list(0, prices.size)
    .map(at => services.providers[at].weights().map(weight => prices[at] * weight))
  prove every at, row in charges {
    is_shared_by(row, used.quantities[at]) and row.sum() == prices[at] * used.quantities[at].sum()
  } by {
    scaling_scales_the_sum(used.quantities[at], prices[at], row)
  }

  prove every user, sent in charges {
    matrix.weighted(prices, coefficients, user) == sent.sum() - charges.sum(row => row[user])
  } by {
    spec net = range_list(0, prices.size).map(at => prices[at] * coefficients[at][user].value())
    prove every at, row in charges {
      net[at] == (if at == user { sent.sum() } else { 0 }) - row[user]
    } by {
      spec weight = services.providers[at].to_support[user]
      prove row[user] == prices[at] * weight
      prove coefficients[at][user].value()
        == (if at == user { used.quantities[at].sum() } else { 0 }) - weight
    }
  }

  // A department charges something out just when its price is positive.
  prove every at, row in charges { (row.sum() > 0) == (prices[at] > 0) }
  nothing_comes_from_nothing(used, charges)
}
