// Why there's only one exact answer, if no group is closed.
part of exact

// A proof's lists can be any size, but the list that flags a group can't.
pub spec fn is_solvable(used: Usage) -> Bool {
  used.is_valid() and used.quantities.size <= 1 << 48 and not used.has_closed_group()
}

pub proof fn everyone_is_used(used: Usage) {
  require is_solvable(used)
  claim every row in used.quantities { row.sum() > 0 }

  prove every provider, row in used.quantities { row.sum() > 0 } by {
    if used.is_unused(provider) { unused_is_closed(used, provider) }
  }
}

pub proof fn no_part_exceeds_the_sum(parts: [Int]) {
  require every part in parts { part >= 0 }
  claim parts.sum() >= 0, every part in parts { part <= parts.sum() }
}

// The part of a row that goes to the group.
pub spec fn inside(row: [Int], group: [Bool], count: Int) -> Int {
  require 0 <= count <= group.size <= row.size

  range_list(0, count).sum(user => if group[user] { row[user] } else { 0 })
}

pub proof fn inside_by_rows_or_columns(charges: [List<Int>], group: [Bool], count: Int) {
  require 0 <= count <= group.size, every row in charges { group.size <= row.size }
  claim charges.sum(row => inside(row, group, count))
    == range_list(0, count).sum(user => if group[user] { charges.sum(row => row[user]) } else { 0 })

  if count > 0 {
    last = count - 1
    inside_by_rows_or_columns(charges, group, last)
    prove every row in charges {
      inside(row, group, count)
        == inside(row, group, last) + if group[last] { row[last] } else { 0 }
    }
  }
}

proof fn the_rest_goes_outside(row: [Int], group: [Bool]) {
  require group.size <= row.size, every charge in row { charge >= 0 }
  claim inside(row, group, group.size) <= row.sum()
  claim if inside(row, group, group.size) == row.sum() {
    every user, charge in row { charge == 0 or user < group.size and group[user] }
  }

  outside = range_list(0, group.size).map(user => if group[user] { 0 } else { row[user] })
  no_part_exceeds_the_sum(outside)
  no_part_exceeds_the_sum(row[group.size..])
}

pub proof fn shares_have_one_sign(charges: [Int], quantities: [Int]) {
  require is_shared_by(charges, quantities), quantities.sum() > 0
  require every quantity in quantities { quantity >= 0 }
  claim every user, charge in charges {
    (charge > 0) == (charges.sum() > 0 and quantities[user] > 0)
      and (charge < 0) == (charges.sum() < 0 and quantities[user] > 0)
  }
}

// Suppose that no department charges out a positive amount that's more than it's charged. Take the
// group that do charge out something. All of that has to come back to them, so they're closed.
pub proof fn nothing_comes_from_nothing(used: Usage, charges: [List<Int>]) {
  require is_solvable(used), follow_use(charges, used)
  require every provider, sent in charges {
    if sent.sum() > 0 { sent.sum() <= charges.sum(row => row[provider]) }
  }

  claim every row in charges { row.sum() <= 0 }

  group = charges.map(row => row.sum() > 0)
  count = group.size
  everyone_is_used(used)
  prove every provider, row in charges {
    every user, charge in row {
      (charge > 0) == (group[provider] and used.quantities[provider][user] > 0)
        and (charge >= 0 or not group[provider])
    }
  }

  leaks = charges.map(row => max(row.sum(), 0) - inside(row, group, count))
  prove every provider, row in charges { leaks[provider] >= 0 } by {
    if group[provider] { the_rest_goes_outside(row, group) }
  }

  inside_by_rows_or_columns(charges, group, count)
  sum_le(
    range_list(0, count),
    user => max(charges[user].sum(), 0),
    user => if group[user] { charges.sum(row => row[user]) } else { 0 },
  )
  prove leaks.sum() <= 0
  prove every provider, row in charges {
    if group[provider] {
      every user, charge in row { charge == 0 or user < count and group[user] }
    }
  } by {
    the_rest_goes_outside(row, group)
  }

  prove used.is_closed(group)
  prove not group.has(true)
}

pub spec fn mixed(first: [Int], x: Int, second: [Int], y: Int) -> [Int] {
  require first.size == second.size
  claim result.size == first.size,
    every at, item in result { item == first[at] * x + second[at] * y }

  range_list(0, first.size).map(at => first[at] * x + second[at] * y)
}

pub proof fn sum_is_linear(first: [Int], x: Int, second: [Int], y: Int, both: [Int]) {
  require first.size == both.size, second.size == both.size
  require every at, item in both { item == first[at] * x + second[at] * y }
  claim both.sum() == first.sum() * x + second.sum() * y

  if both.size > 0 {
    last = both.size - 1
    sum_is_linear(first[..last], x, second[..last], y, both[..last])
  }
}

pub proof fn mixing_keeps_proportion(
  first: [Int],
  x: Int,
  second: [Int],
  y: Int,
  quantities: [Int],
) {
  require is_shared_by(first, quantities), is_shared_by(second, quantities)

  spec both = mixed(first, x, second, y)
  claim is_shared_by(both, quantities), both.sum() == first.sum() * x + second.sum() * y
}

// Balanced ledgers can be added up. If that leaves no direct cost, then nobody holds any.
proof fn no_cost_no_charge(used: Usage, first: Ledger, x: Int, second: Ledger, y: Int) {
  require is_solvable(used), first.balances(used), second.balances(used)
  require first.origin == second.origin, first.direct_cost * x + second.direct_cost * y <= 0
  claim every department in 0..used.department_count {
    first.held(department) * x + second.held(department) * y <= 0
  }

  charges = range_list(0, used.quantities.size)
    .map(at => mixed(first.charges[at], x, second.charges[at], y))
  prove every at, row in charges {
    is_shared_by(row, used.quantities[at]) and row.sum() == first.held(at) * x + second.held(at) * y
  } by {
    mixing_keeps_proportion(first.charges[at], x, second.charges[at], y, used.quantities[at])
  }

  prove every user in 0..used.department_count {
    first.held(user) * x + second.held(user) * y <= charges.sum(row => row[user])
  }

  nothing_comes_from_nothing(used, charges)
  everyone_is_used(used)
  prove every at, row in charges {
    every charge in row { charge <= 0 }
  } by {
    shares_have_one_sign(row, used.quantities[at])
  }
}

pub proof fn row_is_unique(
  used: Usage,
  first: ExactShares,
  second: ExactShares,
  origin: Int,
  other: Ledger,
) {
  require is_solvable(used), first.solve(used), second.fit(used), 0 <= origin < used.quantities.size
  require second.are_from(other, origin, used)
  claim are_alike(first.numerators[origin], first.whole, second.numerators[origin], second.whole)

  prove every one: Ledger {
    if first.are_from(one, origin, used) {
      are_alike(first.numerators[origin], first.whole, second.numerators[origin], second.whole)
    }
  } by {
    no_cost_no_charge(used, one, second.whole, other, -first.whole)
    no_cost_no_charge(used, one, -second.whole, other, first.whole)
  }
}

// Those outside the group are charged only by one another, and have no direct cost to start from.
pub proof fn outsiders_charge_nothing(used: Usage, charges: [List<Int>], group: [Bool]) {
  require is_solvable(used), follow_use(charges, used), used.keeps_within(group)
  require every at, sent in charges { group[at] or sent.sum() == charges.sum(row => row[at]) }
  claim every at, row in charges { group[at] or row.sum() == 0 }

  outsiders_gain_nothing(used, charges, group, 1)
  outsiders_gain_nothing(used, charges, group, -1)
}

proof fn outsiders_gain_nothing(used: Usage, charges: [List<Int>], group: [Bool], sign: Int) {
  require is_solvable(used), follow_use(charges, used), used.keeps_within(group)
  require every at, sent in charges { group[at] or sent.sum() == charges.sum(row => row[at]) }
  claim every at, row in charges { group[at] or row.sum() * sign <= 0 }

  everyone_is_used(used)
  others = range_list(0, group.size)
    .map(at => mixed(charges[at], if group[at] { 0 } else { sign }, charges[at], 0))
  prove every at, row in others {
    is_shared_by(row, used.quantities[at])
      and row.sum() == if group[at] { 0 } else { charges[at].sum() * sign }
  } by {
    spec factor = if group[at] { 0 } else { sign }
    mixing_keeps_proportion(charges[at], factor, charges[at], 0, used.quantities[at])
  }

  prove every user, is_member in group {
    if not is_member {
      others.sum(row => row[user]) == charges.sum(row => row[user]) * sign
    }
  } by {
    prove every at, row in others { row[user] == charges[at][user] * sign } by {
      shares_have_one_sign(charges[at], used.quantities[at])
    }

    spec column = charges.map(row => row[user])
    sum_is_linear(column, sign, column, 0, others.map(row => row[user]))
  }

  nothing_comes_from_nothing(used, others)
}

proof fn nothing_is_negative(used: Usage, ledger: Ledger) {
  require is_solvable(used), ledger.balances(used), ledger.direct_cost >= 0
  claim every department in 0..used.department_count { ledger.held(department) >= 0 }

  no_cost_no_charge(used, ledger, -1, ledger, 0)
}

// Leave out the group's own charges. What remains has no direct cost to start from.
proof fn cost_stays_in_its_group(used: Usage, ledger: Ledger, group: [Bool], unit: Int) {
  require is_solvable(used), ledger.balances(used), used.keeps_away(group, ledger.origin, unit)
  require 0 <= unit < used.department_count - group.size
  claim ledger.held(group.size + unit) <= 0

  everyone_is_used(used)
  nothing = range_list(0, used.department_count).map(_ => 0)
  others = range_list(0, group.size).map(at => if group[at] { nothing } else { ledger.charges[at] })
  prove nothing.sum() == 0
  prove follow_use(others, used)
  prove every user in 0..used.department_count {
    if user == group.size + unit or user < group.size and not group[user] {
      ledger.held(user) == others.sum(row => row[user])
    }
  } by {
    prove every at, row in others { row[user] == ledger.charges[at][user] }
  }

  nothing_comes_from_nothing(used, others)
  prove every at, row in others { row[group.size + unit] <= 0 } by {
    shares_have_one_sign(row, used.quantities[at])
  }
}

pub proof fn shares_follow_routes(used: Usage, exact: ExactShares) {
  require is_solvable(used), exact.solve(used)
  claim every origin, row in exact.numerators {
    every unit, share in row {
      share >= 0 and (share == 0 or not used.has_no_route(origin, unit))
    }
  }

  prove every origin, row in exact.numerators {
    every share in row { share >= 0 }
  } by {
    prove every ledger: Ledger {
      if exact.are_from(ledger, origin, used) { share >= 0 }
    } by {
      nothing_is_negative(used, ledger)
    }
  }

  prove every origin, row in exact.numerators {
    every unit, share in row {
      if used.has_no_route(origin, unit) { share <= 0 }
    }
  } by {
    prove every ledger: Ledger {
      every group: List<Bool> {
        if exact.are_from(ledger, origin, used) and used.keeps_away(group, origin, unit) {
          share <= 0
        }
      }
    } by {
      cost_stays_in_its_group(used, ledger, group, unit)
    }
  }
}

pub proof fn rounding_stays_in_bounds(cents: Int, cost: Int, numerator: Int, whole: Int) {
  require 0 <= numerator <= whole, is_near(cents, numerator * cost, whole)
  claim is_part_of(cents, cost), cents == 0 or numerator != 0
}
