// Why tracing every cent means that all the costs are recovered.
part of allocation

proof fn tracing_recovers_all_costs(allocated: Allocation, given: Company) {
  require allocated.traces_every_cent(given)
  claim allocated.recovers_all_costs(given)

  first_origins_add_up(allocated, given, given.support.size)
}

spec fn UnitCost.first_shares(self, count: Int) -> Int {
  require 0 <= count <= @shares.size

  @shares[..count].sum(share => share.amount.units)
}

proof fn first_origins_add_up(allocated: Allocation, given: Company, count: Int) {
  require allocated.traces_every_cent(given), 0 <= count <= given.support.size
  claim allocated.units.sum(unit => unit.first_shares(count))
    == given.support[..count].sum(origin => origin.direct_cost.units)

  if count > 0 {
    last = count - 1
    first_origins_add_up(allocated, given, last)
  }
}
