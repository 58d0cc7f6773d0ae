// What the exact answer is, as the claims see it. None of this runs.
part proofs/exact

import ./usage { Usage, unused_is_closed }

// The fraction of each support department's direct cost (a row) that ends up in each business unit
// (a column). Each is its numerator over `whole`.
pub spec data ExactShares { numerators: List<List<Int>>, whole: Int }

pub spec fn ExactShares.fit(self, used: Usage) -> Bool {
  @whole > 0
    and @numerators.size == used.quantities.size
    and every row in @numerators { row.size == used.department_count - used.quantities.size }
}

// Whether the two tables have the same fractions of each cost that isn't zero.
pub spec fn ExactShares.equal(self, other: ExactShares, costs: [Int]) -> Bool {
  @whole > 0
    and other.whole > 0
    and @numerators.size == other.numerators.size
    and @numerators.size == costs.size
    and every origin, row in @numerators {
      row.size == other.numerators[origin].size
        and (costs[origin] == 0 or are_alike(row, @whole, other.numerators[origin], other.whole))
    }
}

pub spec fn are_alike(first: [Int], first_whole: Int, second: [Int], second_whole: Int) -> Bool {
  first.size == second.size
    and every at, numerator in first { numerator * second_whole == second[at] * first_whole }
}

// Whether each row is what the units hold in a balanced ledger of that department's cost.
pub spec fn ExactShares.solve(self, used: Usage) -> Bool {
  @fit(used) and every origin in 0..@numerators.size {
    any ledger: Ledger { @are_from(ledger, origin, used) }
  }
}

pub spec fn ExactShares.are_from(self, ledger: Ledger, origin: Int, used: Usage) -> Bool {
  require @fit(used), 0 <= origin < @numerators.size

  ledger.origin == origin
    and ledger.direct_cost == @whole
    and ledger.balances(used)
    and every unit, share in @numerators[origin] { share == ledger.held(@numerators.size + unit) }
}

// As `solve`, for a company that may have dormant departments. They have nobody to charge, so only
// a cost that isn't zero needs a ledger. Any fraction of the others comes to nothing.
pub spec fn ExactShares.trace(self, used: Usage, costs: [Int]) -> Bool {
  @fit(used) and costs.size == @numerators.size and every origin, cost in costs {
    if cost != 0 {
      any ledger: Ledger { @are_traced_by(ledger, origin, used) }
    }
  }
}

pub spec fn ExactShares.are_traced_by(self, ledger: Ledger, origin: Int, used: Usage) -> Bool {
  require @fit(used), 0 <= origin < @numerators.size

  @are_from(ledger, origin, used) and goes_only_to_users(ledger.charges, used)
}

// Follows the direct cost of one support department, `origin`. `charges` has what each support
// department (a row) charges each department (a column).
pub spec data Ledger { origin: Int, direct_cost: Int, charges: List<List<Int>> }

// A department's direct cost, plus all that it's charged.
pub spec fn Ledger.held(self, department: Int) -> Int {
  require every row in @charges { 0 <= department < row.size }

  @charges.sum(row => row[department]) + if department == @origin { @direct_cost } else { 0 }
}

// Whether each support department charges out all that it holds, in proportion to use.
pub spec fn Ledger.balances(self, used: Usage) -> Bool {
  follow_use(@charges, used) and every provider, row in @charges { row.sum() == @held(provider) }
}

pub spec fn follow_use(charges: [List<Int>], used: Usage) -> Bool {
  used.is_valid()
    and charges.size == used.quantities.size
    and every row in charges { row.size == used.department_count }
    and every provider, row in charges { is_shared_by(row, used.quantities[provider]) }
}

pub spec fn is_shared_by(charges: [Int], quantities: [Int]) -> Bool {
  charges.size == quantities.size and every user, charge in charges {
    charge * quantities.sum() == charges.sum() * quantities[user]
  }
}

// Any charges are in proportion to no use at all, so this is what stops a dormant department's.
pub spec fn goes_only_to_users(charges: [List<Int>], used: Usage) -> Bool {
  charges.size == used.quantities.size and every provider, row in charges {
    row.size == used.quantities[provider].size
      and every user, charge in row { charge == 0 or used.quantities[provider][user] != 0 }
  }
}

// Whether `cents` is less than a cent away from `numerator / denominator`. If that fraction is a
// whole number of cents, the two are equal.
pub spec fn is_near(cents: Int, numerator: Int, denominator: Int) -> Bool {
  -denominator < cents * denominator - numerator < denominator
}

// Whether `part` is between 0 and `whole`, which may be negative.
pub spec fn is_part_of(part: Int, whole: Int) -> Bool { min(whole, 0) <= part <= max(whole, 0) }
