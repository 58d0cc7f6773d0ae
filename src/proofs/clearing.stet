// Why a balanced ledger with no backward charges is what clearing the departments in turn gives.
part of clearing

pub spec fn runs_only_forward(used: Usage) -> Bool {
  every provider, row in used.quantities {
    every user, quantity in row { user > provider or quantity == 0 }
  }
}

pub proof fn solving_is_clearing(used: Usage, exact: ExactShares, costs: [Int]) {
  require used.is_valid(), runs_only_forward(used), exact.trace(used, costs)

  spec cleared = cleared_in_turn(used)
  claim exact.equal(cleared, costs)

  wholes_are_positive(used, used.quantities.size)
  prove every origin, row in exact.numerators {
    if costs[origin] != 0 {
      are_alike(row, exact.whole, cleared.numerators[origin], cleared.whole)
    }
  } by {
    prove every ledger: Ledger {
      if exact.are_traced_by(ledger, origin, used) {
        are_alike(row, exact.whole, cleared.numerators[origin], cleared.whole)
      }
    } by {
      clearing_follows_the_ledger(used, ledger, used.quantities.size)
    }
  }
}

spec fn is_forward_ledger(ledger: Ledger, used: Usage) -> Bool {
  runs_only_forward(used) and ledger.balances(used) and goes_only_to_users(ledger.charges, used)
}

proof fn later_users_are_all(used: Usage, ledger: Ledger, provider: Int) {
  require is_forward_ledger(ledger, used), 0 <= provider < used.quantities.size
  claim every user, charge in ledger.charges[provider] {
    charge * divisor_of(used, provider) == ledger.held(provider) * used.quantities[provider][user]
  }

  prove used.quantities[provider][provider + 1..].sum() == used.quantities[provider].sum()
}

proof fn wholes_are_positive(used: Usage, cleared: Int) {
  require used.is_valid(), 0 <= cleared <= used.quantities.size
  claim whole_after(used, cleared) > 0

  if cleared > 0 { wholes_are_positive(used, cleared - 1) }
}

// A department's direct cost, plus what the first `cleared` charge it.
spec fn received(ledger: Ledger, cleared: Int, department: Int) -> Int {
  require 0 <= cleared <= ledger.charges.size,
    every row in ledger.charges { 0 <= department < row.size }

  ledger.charges[..cleared].sum(row => row[department])
    + if department == ledger.origin { ledger.direct_cost } else { 0 }
}

proof fn nothing_arrives_late(used: Usage, ledger: Ledger, provider: Int) {
  require is_forward_ledger(ledger, used), 0 <= provider < used.quantities.size
  claim ledger.held(provider) == received(ledger, provider, provider)
}

proof fn clearing_follows_the_ledger(used: Usage, ledger: Ledger, cleared: Int) {
  require is_forward_ledger(ledger, used), 0 <= cleared <= used.quantities.size
  claim every department in cleared..used.department_count {
    held_after(used, cleared, ledger.origin, department) * ledger.direct_cost
      == received(ledger, cleared, department) * whole_after(used, cleared)
  }

  if cleared > 0 {
    provider = cleared - 1
    clearing_follows_the_ledger(used, ledger, provider)
    later_users_are_all(used, ledger, provider)
    nothing_arrives_late(used, ledger, provider)
  }
}
