// Why the weights stay in proportion to the company's measures when some are dropped, and why a
// search of them finds what's true of those measures.
part of services

pub proof fn charged_services_follow(
  given: Company,
  method: Method,
  all: Services,
  charged: Services,
) {
  require all.follow(usage_of(given, :simultaneous)), charged.is_charged_part_of(all, method)
  claim charged.follow(usage_of(given, method))

  if method == :step_down {
    stepping_down_follows(usage_of(given, :simultaneous), usage_of(given, method), all, charged)
  }
}

proof fn stepping_down_follows(before: Usage, after: Usage, all: Services, forward: Services) {
  require all.follow(before), forward.is_stepped_down(all), after.is_forward_part_of(before)
  claim forward.follow(after)
}

// Only whether a weight is 0 matters here, and a common factor doesn't change that.
pub proof fn same_closed_groups(services: Services, used: Usage) {
  require services.follow(used)
  claim every at, service in services.providers { service.is_unused() == used.is_unused(at) }
  claim every group: List<Bool> { services.is_closed(group) == used.is_closed(group) }
}

// Whether the flagged providers serve no support department that's outside the group.
spec fn serve_within(charged: Services, providers: [Bool], group: [Bool]) -> Bool {
  providers.size == charged.providers.size
    and group.size == charged.providers.size
    and every provider, service in charged.providers {
      every user, weight in service.to_support {
        if providers[provider] and weight > 0 { group[user] }
      }
    }
}

spec fn is_spread(group: [Bool], origins: [Bool], charged: Services) -> Bool {
  is_within(origins, group) and serve_within(charged, group, group)
}

pub spec fn is_least_spread(reached: [Bool], origins: [Bool], charged: Services) -> Bool {
  is_spread(reached, origins, charged) and every group: List<Bool> {
    if is_spread(group, origins, charged) { is_within(reached, group) }
  }
}

// The least group that holds every cost has just the departments that get some.
pub proof fn costs_reach_their_holders(
  charged: Services,
  used: Usage,
  costs: [Int],
  reached: [Bool],
) {
  spec origins = costs.map(cost => cost != 0)

  require charged.follow(used), is_least_spread(reached, origins, charged)

  claim every at, flag in reached { flag == not used.gets_no_cost(at, costs) }
}
