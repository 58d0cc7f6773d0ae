// Why two solutions can't differ: the difference between them has no direct cost to start from.
part of exact_charges

proof fn no_charge_is_larger(used: Usage, costs: [Int], first: ExactCharges, second: ExactCharges) {
  require is_solvable(used), first.solve(used, costs), second.solve(used, costs)
  claim every provider, row in first.numerators {
    every user, charge in row {
      charge * second.whole <= second.numerators[provider][user] * first.whole
    }
  }

  gaps = range_list(0, costs.size)
    .map(at => mixed(first.numerators[at], second.whole, second.numerators[at], -first.whole))
  prove every at, row in gaps {
    is_shared_by(row, used.quantities[at]) and row.sum() == gaps.sum(other => other[at])
  } by {
    mixing_keeps_proportion(
      first.numerators[at],
      second.whole,
      second.numerators[at],
      -first.whole,
      used.quantities[at],
    )
  }

  nothing_comes_from_nothing(used, gaps)
  everyone_is_used(used)
  prove every at, row in gaps {
    every gap in row { gap <= 0 }
  } by {
    shares_have_one_sign(row, used.quantities[at])
  }
}
