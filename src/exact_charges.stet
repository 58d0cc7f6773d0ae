// What a schedule's exact figures are, as the claims see them. None of this runs.
part proofs/exact_charges

import ./exact {
  ExactShares, are_alike, everyone_is_used, follow_use, goes_only_to_users, is_shared_by,
  is_solvable, mixed, mixing_keeps_proportion, nothing_comes_from_nothing, shares_have_one_sign,
}
import ./usage { Usage }

// The cents that each support department (a row) charges each department (a column). Each is its
// numerator over `whole`, and a row adds up to that department's full cost.
pub spec data ExactCharges { numerators: List<List<Int>>, whole: Int }

pub spec fn ExactCharges.received(self, department: Int) -> Int {
  require every row in @numerators { 0 <= department < row.size }

  @numerators.sum(row => row[department])
}

// Whether each support department charges out its direct cost plus all that it's charged, in
// proportion to use.
pub spec fn ExactCharges.solve(self, used: Usage, costs: [Int]) -> Bool {
  @whole > 0
    and costs.size == @numerators.size
    and follow_use(@numerators, used)
    and every provider, row in @numerators {
      row.sum() == costs[provider] * @whole + @received(provider)
    }
}

// As `solve`, for a company that may have dormant departments, which charge nobody.
pub spec fn ExactCharges.settle(self, used: Usage, costs: [Int]) -> Bool {
  @solve(used, costs) and goes_only_to_users(@numerators, used)
}

// Whether each unit's charges add up to its shares of the direct costs.
pub spec fn ExactCharges.agree_with(self, shares: ExactShares, used: Usage, costs: [Int]) -> Bool {
  @solve(used, costs)
    and shares.solve(used)
    and shares.whole == @whole
    and every unit in 0..used.department_count - costs.size {
      @received(costs.size + unit)
        == range_list(0, costs.size).sum(origin => shares.numerators[origin][unit] * costs[origin])
    }
}

// The equations have only one solution, though it can be written over any denominator.
pub proof fn charges_are_unique(
  used: Usage,
  costs: [Int],
  first: ExactCharges,
  second: ExactCharges,
) {
  require is_solvable(used), first.solve(used, costs), second.solve(used, costs)
  claim every provider, row in first.numerators {
    are_alike(row, first.whole, second.numerators[provider], second.whole)
  }

  no_charge_is_larger(used, costs, first, second)
  no_charge_is_larger(used, costs, second, first)
}
