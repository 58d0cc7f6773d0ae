// The step-down method as a textbook gives it, for the claims. None of this runs: the library
// solves equations instead, and the proof shows that they come to the same.
part proofs/clearing

import ./exact { ExactShares, Ledger, are_alike, goes_only_to_users }
import ./usage { Usage }

// What the units hold once all the support departments have been cleared, one at a time.
pub spec fn cleared_in_turn(used: Usage) -> ExactShares {
  require used.is_valid()

  support_count = used.quantities.size
  numerators = range_list(0, support_count).map(origin => {
    range_list(support_count, used.department_count)
      .map(unit => held_after(used, support_count, origin, unit))
  })

  ExactShares { numerators, whole: whole_after(used, support_count) }
}

// The part of the origin's cost that a department holds once the first `cleared` are cleared, over
// `whole_after(used, cleared)`.
spec fn held_after(used: Usage, cleared: Int, origin: Int, department: Int) -> Int {
  require used.is_valid(), 0 <= cleared <= used.quantities.size
  require 0 <= department < used.department_count

  if cleared == 0 {
    return if department == origin { 1 } else { 0 }
  }

  // A department that's been cleared holds nothing from then on.
  if department < cleared { return 0 }

  // Any other keeps what it had, and gets its share of what the latest one had.
  provider = cleared - 1
  held_after(used, provider, origin, department) * divisor_of(used, provider)
    + held_after(used, provider, origin, provider) * used.quantities[provider][department]
}

spec fn whole_after(used: Usage, cleared: Int) -> Int {
  require used.is_valid(), 0 <= cleared <= used.quantities.size

  if cleared == 0 { return 1 }
  whole_after(used, cleared - 1) * divisor_of(used, cleared - 1)
}

// The use by all the later departments. A dormant department has none, and passes nothing on.
spec fn divisor_of(used: Usage, provider: Int) -> Int {
  require used.is_valid(), 0 <= provider < used.quantities.size

  max(used.quantities[provider][provider + 1..].sum(), 1)
}
