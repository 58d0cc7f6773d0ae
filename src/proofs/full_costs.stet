// Why the origins' prices, each times its direct cost, add up to the company's prices.
part of charges

spec fn are_mixed_from(
  prices: [Integer],
  by_origin: [List<Integer>],
  costs: [Int],
  count: Int,
) -> Bool {
  matrix.is_square(by_origin, costs.size)
    and 0 <= count <= costs.size
    and prices.size == costs.size
    and every at, price in prices {
      price.value()
        == range_list(0, count).sum(origin => by_origin[origin][at].value() * costs[origin])
    }
}

// What the first `count` providers charge a user with these weights.
spec fn billed(prices: [Integer], weights: [Int], count: Int) -> Int {
  require 0 <= count <= prices.size, prices.size == weights.size

  range_list(0, count).sum(at => prices[at].value() * weights[at])
}

proof fn mixing_mixes_bills(
  prices: [Integer],
  by_origin: [List<Integer>],
  costs: [Int],
  weights: [Int],
  count: Int,
) {
  require are_mixed_from(prices, by_origin, costs, costs.size), weights.size == costs.size
  require 0 <= count <= costs.size
  claim billed(prices, weights, count) == range_list(0, costs.size)
    .sum(origin => billed(by_origin[origin], weights, count) * costs[origin])

  if count > 0 {
    last = count - 1
    all = range_list(0, costs.size)
    mixing_mixes_bills(prices, by_origin, costs, weights, last)
    prove every row in by_origin {
      billed(row, weights, count) == billed(row, weights, last) + row[last].value() * weights[last]
    }

    sum_is_linear(
      all.map(origin => billed(by_origin[origin], weights, last) * costs[origin]),
      1,
      all.map(origin => by_origin[origin][last].value() * costs[origin]),
      weights[last],
      all.map(origin => billed(by_origin[origin], weights, count) * costs[origin]),
    )
  }
}

proof fn mixed_prices_balance(
  services: Services,
  costs: [Int],
  by_origin: Fractions,
  prices: [Integer],
  user: Int,
) {
  require are_mixed_from(prices, by_origin.numerators, costs, costs.size)
  require costs.size == services.providers.size, 0 <= user < costs.size
  require every origin, row in by_origin.numerators {
    is_balanced(services, row, origin, by_origin.denominator.value())
  }

  claim prices[user].value() * whole_weight(services.providers[user])
    == charged_to_support(services, prices, user) + costs[user] * by_origin.denominator.value()

  all = range_list(0, costs.size)
  whole = whole_weight(services.providers[user])
  weights = all.map(at => Int(services.providers[at].to_support[user]))
  mixing_mixes_bills(prices, by_origin.numerators, costs, weights, costs.size)
  prove billed(prices, weights, costs.size) == charged_to_support(services, prices, user)
  prove every row in by_origin.numerators {
    billed(row, weights, costs.size) == charged_to_support(services, row, user)
  }

  sum_scaled(
    all,
    whole,
    origin => by_origin.numerators[origin][user].value() * costs[origin],
    origin => by_origin.numerators[origin][user].value() * whole * costs[origin],
  )
  sum_differs_at(
    all,
    user,
    origin => by_origin.numerators[origin][user].value() * whole * costs[origin],
    origin => billed(by_origin.numerators[origin], weights, costs.size) * costs[origin],
  )
}

proof fn mixed_prices_solve(
  services: Services,
  used: Usage,
  costs: [Int],
  by_origin: Fractions,
  prices: [Integer],
  charged: ExactCharges,
) {
  require services.follow(used), costs.size == services.providers.size
  require are_mixed_from(prices, by_origin.numerators, costs, costs.size)
  require charged.whole == by_origin.denominator.value(), charged.whole > 0
  require every origin, row in by_origin.numerators {
    is_balanced(services, row, origin, charged.whole)
  }

  require charged.numerators == charges_at(services, prices)

  claim any shares: ExactShares { charged.agree_with(shares, used, costs) }

  charges_total(services, prices)
  prove every at, service in services.providers {
    is_shared_by(charged.numerators[at], used.quantities[at])
      and every quantity in used.quantities[at] { quantity >= 0 }
  } by {
    one_price_is_in_proportion(
      service,
      used.quantities[at],
      prices[at].value(),
      charged.numerators[at],
    )
  }

  prove every at, row in charged.numerators {
    row.sum() == costs[at] * charged.whole + charged.received(at)
  } by {
    mixed_prices_balance(services, costs, by_origin, prices, at)
  }

  prove charged.solve(used, costs)

  all = range_list(0, costs.size)
  found = ExactShares {
    numerators: all.map(origin => {
      range_list(0, services.unit_count)
        .map(unit => charged_to_unit(services, by_origin.numerators[origin], unit))
    }),
    whole: charged.whole,
  }

  prices_solve(services, used, by_origin, found)
  prove every unit in 0..services.unit_count {
    charged.received(costs.size + unit)
      == all.sum(origin => found.numerators[origin][unit] * costs[origin])
  } by {
    spec weights = all.map(at => Int(services.providers[at].to_units[unit]))
    mixing_mixes_bills(prices, by_origin.numerators, costs, weights, costs.size)
    prove billed(prices, weights, costs.size) == charged_to_unit(services, prices, unit)
    prove every origin, row in by_origin.numerators {
      billed(row, weights, costs.size) == found.numerators[origin][unit]
    }
  }

  prove charged.agree_with(found, used, costs)
}
