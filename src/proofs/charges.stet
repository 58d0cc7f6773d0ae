// Why a row of the inverse balances every department, and why balanced rates lose nothing.
part of charges

spec fn are_coefficients(row: [Integer], service: Service, provider: Int) -> Bool {
  row.size == service.to_support.size and every user, weight in service.to_support {
    row[user].value() == (if user == provider { whole_weight(service) } else { 0 }) - weight
  }
}

proof fn inverse_balances(
  services: Services,
  coefficients: [List<Integer>],
  rates: [Integer],
  origin: Int,
  direct_cost: Int,
) {
  require rates.size == services.providers.size, coefficients.size == rates.size
  require every at, row in coefficients { are_coefficients(row, services.providers[at], at) }
  require every user in 0..rates.size {
    matrix.product(rates, coefficients, user) == if user == origin { direct_cost } else { 0 }
  }

  claim is_balanced(services, rates, origin, direct_cost)

  providers = range_list(0, rates.size)
  prove every user, service in services.providers {
    matrix.product(rates, coefficients, user)
      == rates[user].value() * whole_weight(service) - charged_to_support(services, rates, user)
  } by {
    sum_differs_at(
      providers,
      user,
      at => rates[at].value() * coefficients[at][user].value(),
      at => -(rates[at].value() * services.providers[at].to_support[user]),
    )
    sum_scaled(
      providers,
      -1,
      at => rates[at].value() * services.providers[at].to_support[user],
      at => -(rates[at].value() * services.providers[at].to_support[user]),
    )
  }
}

// Add up every department's equation. The charges between support departments are on both sides,
// which leaves the direct cost on one side and the charges to the units on the other.
proof fn nothing_is_lost(
  services: Services,
  rates: [Integer],
  origin: Int,
  direct_cost: Int,
  shares: [Integer],
) {
  require is_balanced(services, rates, origin, direct_cost), 0 <= origin < rates.size
  require shares.size == services.unit_count
  require every unit, share in shares { share.value() == charged_to_unit(services, rates, unit) }
  claim shares.sum(share => share.value()) == direct_cost

  support = range_list(0, rates.size)
  units = range_list(0, services.unit_count)
  to_support = services.providers.map(service => service.to_support)
  to_units = services.providers.map(service => service.to_units)
  charges_add_up(rates, to_support, rates.size, rates.size)
  charges_add_up(rates, to_units, rates.size, services.unit_count)

  prove every user in support {
    received(rates, to_support, rates.size, user) == charged_to_support(services, rates, user)
  }

  prove every unit in units {
    received(rates, to_units, rates.size, unit) == charged_to_unit(services, rates, unit)
  }

  sum_differs_at(
    support,
    origin,
    at => rates[at].value() * to_support[at].sum() + rates[at].value() * to_units[at].sum(),
    user => received(rates, to_support, rates.size, user),
  )
  prove support.sum(
    at => rates[at].value() * to_support[at].sum() + rates[at].value() * to_units[at].sum()
  ) == sent(rates, to_support, rates.size) + sent(rates, to_units, rates.size)
  prove shares.sum(share => share.value())
    == units.sum(unit => received(rates, to_units, rates.size, unit))
}

// All that the first `providers` rows of weights charge out.
spec fn sent(rates: [Integer], weights: [List<Weight>], providers: Int) -> Int {
  require providers <= rates.size, providers <= weights.size

  range_list(0, providers).sum(at => rates[at].value() * weights[at].sum())
}

// What one user is charged by those rows.
spec fn received(rates: [Integer], weights: [List<Weight>], providers: Int, user: Int) -> Int {
  require providers <= rates.size, providers <= weights.size
  require every row in weights { 0 <= user < row.size }

  range_list(0, providers).sum(at => rates[at].value() * weights[at][user])
}

proof fn charges_add_up(rates: [Integer], weights: [List<Weight>], providers: Int, users: Int) {
  require 0 <= providers <= rates.size, providers <= weights.size
  require every row in weights { row.size == users }
  claim sent(rates, weights, providers)
    == range_list(0, users).sum(user => received(rates, weights, providers, user))

  if providers > 0 {
    last = providers - 1
    charges_add_up(rates, weights, last, users)
    rate_distributes(rates[last].value(), weights[last])
    prove every user in 0..users {
      received(rates, weights, providers, user)
        == received(rates, weights, last, user) + rates[last].value() * weights[last][user]
    }

    prove range_list(0, users).sum(user => received(rates, weights, providers, user))
      == range_list(0, users).sum(user => received(rates, weights, last, user))
        + range_list(0, users).sum(user => rates[last].value() * weights[last][user])
  }
}

proof fn rate_distributes(rate: Int, weights: [Weight]) {
  claim rate * weights.sum() == range_list(0, weights.size).sum(at => rate * weights[at])
}

// What each department is charged at these rates.
spec fn charges_at(services: Services, rates: [Integer]) -> [List<Int>] {
  require rates.size == services.providers.size

  range_list(0, rates.size)
    .map(at => services.providers[at].weights().map(weight => rates[at].value() * weight))
}

proof fn charges_total(services: Services, rates: [Integer]) {
  require rates.size == services.providers.size

  spec charges = charges_at(services, rates)
  claim charges.size == rates.size
  claim every row in charges { row.size == rates.size + services.unit_count }
  claim every at, row in charges {
    row.sum() == rates[at].value() * whole_weight(services.providers[at])
  }

  claim every user in 0..rates.size {
    charges.sum(row => row[user]) == charged_to_support(services, rates, user)
  }

  claim every unit in 0..services.unit_count {
    charges.sum(row => row[rates.size + unit]) == charged_to_unit(services, rates, unit)
  }

  prove every at, row in charges {
    row.sum() == rates[at].value() * whole_weight(services.providers[at])
  } by {
    scaling_scales_the_sum(services.providers[at].weights(), rates[at].value(), row)
  }
}

proof fn scaling_scales_the_sum(numbers: [Int], factor: Int, scaled: [Int]) {
  require scaled.size == numbers.size, every at, number in numbers { scaled[at] == factor * number }
  claim scaled.sum() == factor * numbers.sum()

  if numbers.size > 0 {
    last = numbers.size - 1
    scaling_scales_the_sum(numbers[..last], factor, scaled[..last])
  }
}

proof fn one_rate_is_in_proportion(service: Service, quantities: [Int], rate: Int, charges: [Int]) {
  require service.is_in_proportion(quantities),
    charges == service.weights().map(weight => rate * weight)
  claim is_shared_by(charges, quantities), every quantity in quantities { quantity >= 0 }

  scaling_scales_the_sum(service.weights(), rate, charges)
  prove every factor: Int {
    if service.scales_to(quantities, factor) { is_shared_by(charges, quantities) }
  } by {
    scaling_scales_the_sum(service.weights(), factor, quantities)
  }
}

proof fn rates_solve(services: Services, used: Usage, rates: Fractions, exact: ExactShares) {
  require services.follow(used), exact.whole == rates.denominator.value(), exact.whole > 0
  require rates.numerators.size == services.providers.size,
    exact.numerators.size == services.providers.size
  require every origin, row in rates.numerators {
    is_balanced(services, row, origin, exact.whole)
      and exact.numerators[origin].size == services.unit_count
      and every unit, share in exact.numerators[origin] {
        share == charged_to_unit(services, row, unit)
      }
  }

  claim exact.solve(used)

  prove every origin, row in rates.numerators {
    any ledger: Ledger { exact.are_from(ledger, origin, used) }
  } by {
    spec charged = Ledger { origin, direct_cost: exact.whole, charges: charges_at(services, row) }
    charges_total(services, row)
    prove every at, service in services.providers {
      is_shared_by(charged.charges[at], used.quantities[at])
        and every quantity in used.quantities[at] { quantity >= 0 }
    } by {
      one_rate_is_in_proportion(service, used.quantities[at], row[at].value(), charged.charges[at])
    }

    prove charged.balances(used)
    prove exact.are_from(charged, origin, used)
  }
}

// If each department with a positive rate were charged as much as it charges out, they'd be closed.
proof fn coefficients_keep_a_positive(services: Services, coefficients: [List<Integer>]) {
  require not services.has_closed_group(), coefficients.size == services.providers.size
  require every at, row in coefficients { are_coefficients(row, services.providers[at], at) }
  claim matrix.keeps_a_positive(coefficients)

  prove every rates: Multipliers { rates.keeps_a_positive(coefficients) } by {
    if rates.values.size == coefficients.size and every at, rate in rates.values {
      rate <= 0 or matrix.weighted(rates.values, coefficients, at) <= 0
    } {
      rates_need_a_source(services, coefficients, rates.values)
    }
  }
}

proof fn rates_need_a_source(services: Services, coefficients: [List<Integer>], rates: [Int]) {
  require not services.has_closed_group(),
    coefficients.size == services.providers.size,
    rates.size == coefficients.size
  require every at, row in coefficients { are_coefficients(row, services.providers[at], at) }
  require every at, rate in rates { rate <= 0 or matrix.weighted(rates, coefficients, at) <= 0 }
  claim every rate in rates { rate <= 0 }

  used = Usage {
    quantities: services.providers.map(service => service.weights()),
    department_count: rates.size + services.unit_count,
  }

  everyone_is_used(used)

  charges = range_list(0, rates.size)
    .map(at => services.providers[at].weights().map(weight => rates[at] * weight))
  prove every at, row in charges {
    is_shared_by(row, used.quantities[at]) and row.sum() == rates[at] * used.quantities[at].sum()
  } by {
    scaling_scales_the_sum(used.quantities[at], rates[at], row)
  }

  prove every user, sent in charges {
    matrix.weighted(rates, coefficients, user) == sent.sum() - charges.sum(row => row[user])
  } by {
    spec net = range_list(0, rates.size).map(at => rates[at] * coefficients[at][user].value())
    prove every at, row in charges {
      net[at] == (if at == user { sent.sum() } else { 0 }) - row[user]
    } by {
      spec weight = services.providers[at].to_support[user]
      prove row[user] == rates[at] * weight
      prove coefficients[at][user].value()
        == (if at == user { used.quantities[at].sum() } else { 0 }) - weight
    }

    net_of_charges(net, charges.map(row => row[user]), user, sent.sum())
  }

  // A department charges something out just when its rate is positive.
  prove every at, row in charges { (row.sum() > 0) == (rates[at] > 0) }
  nothing_comes_from_nothing(used, charges)
}

proof fn net_of_charges(net: [Int], charged: [Int], user: Int, sent: Int) {
  require net.size == charged.size, 0 <= user
  require every at, amount in net {
    amount == (if at == user { sent } else { 0 }) - charged[at]
  }

  claim net.sum() == (if user < net.size { sent } else { 0 }) - charged.sum()

  if net.size > 0 {
    net_of_charges(net[..net.size - 1], charged[..net.size - 1], user, sent)
  }
}
