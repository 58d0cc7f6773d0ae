// Why no difference is too large to hold: both amounts are parts of the same costs.
part of comparison

spec fn can_subtract(unit: UnitCost, other: UnitCost) -> Bool {
  unit.direct_cost == other.direct_cost
    and magnitude(unit.total.units - other.total.units) <= Int.max_value()
    and unit.shares.size == other.shares.size
    and every at, share in unit.shares {
      magnitude(share.amount.units - other.shares[at].amount.units) <= Int.max_value()
    }
}

proof fn shares_differ_by_little(shares: [Share], others: [Share], origins: [SupportDepartment]) {
  require shares.size == origins.size, others.size == origins.size
  require every at, origin in origins {
    is_part_of(shares[at].amount.units, origin.direct_cost.units)
      and is_part_of(others[at].amount.units, origin.direct_cost.units)
  }

  claim magnitude(shares.sum(share => share.amount.units) - others.sum(share => share.amount.units))
    <= gross_of(origins)
  claim every at, share in shares {
    magnitude(share.amount.units - others[at].amount.units) <= gross_of(origins)
  }

  if origins.size > 0 {
    last = origins.size - 1
    shares_differ_by_little(shares[..last], others[..last], origins[..last])
  }
}

proof fn differences_fit(given: Company, allocated: Allocation, other: Allocation) {
  require given.gross_cents() <= Int.max_value()
  require allocated.traces_every_cent(given), allocated.keeps_shares_in_bounds(given)
  require other.traces_every_cent(given), other.keeps_shares_in_bounds(given)
  claim every at, unit in allocated.units { can_subtract(unit, other.units[at]) }

  prove every at, unit in allocated.units { can_subtract(unit, other.units[at]) } by {
    shares_differ_by_little(unit.shares, other.units[at].shares, given.support)
  }
}
