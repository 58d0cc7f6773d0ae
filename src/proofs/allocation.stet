// Why tracing every cent means that all the costs are recovered.
part of allocation

proof fn tracing_recovers_all_costs(allocated: Allocation, given: Company) {
  require allocated.traces_every_cent(given)
  claim allocated.recovers_all_costs(given)

  first_origins_add_up(allocated, given, given.support.size)
}

spec fn UnitCost.first_shares(self, count: Int) -> Int {
  require 0 <= count <= @shares.size

  @shares[..count].sum(share => share.amount.units)
}

proof fn first_origins_add_up(allocated: Allocation, given: Company, count: Int) {
  require allocated.traces_every_cent(given), 0 <= count <= given.support.size
  claim allocated.units.sum(unit => unit.first_shares(count))
    == given.support[..count].sum(origin => origin.direct_cost.units)

  if count > 0 {
    last = count - 1
    first_origins_add_up(allocated, given, last)
  }
}

proof fn unused_is_closed(used: Usage, provider: Int) {
  require used.is_unused(provider), used.quantities.size <= 1 << 48
  claim used.has_closed_group()

  group = range_list(0, used.quantities.size).map(at => at == provider)
  prove used.is_closed(group) and group[provider]
}

// Step-down only drops uses, so a closed group stays closed. And the last member of a group that's
// closed in step-down has nobody to charge.
proof fn closed_groups_by_method(given: Company) {
  spec forward = usage_of(given, :step_down)
  claim if usage_of(given, :simultaneous).has_closed_group() { forward.has_closed_group() }
  claim if forward.has_closed_group() {
    any at in 0..given.support.size { forward.is_unused(at) }
  }

  prove every group: List<Bool> {
    if usage_of(given, :simultaneous).is_closed(group) { forward.is_closed(group) }
  }

  prove every group: List<Bool> {
    if forward.is_closed(group) and group.has(true) {
      any at in 0..given.support.size { forward.is_unused(at) }
    }
  } by {
    if group.find_last_where(is_member => is_member) is some(last) { prove forward.is_unused(last) }
  }
}
