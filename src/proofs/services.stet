// Why reducing the weights, or dropping some, keeps them in proportion to the company's measures.
part of services

pub proof fn charged_services_follow(
  given: Company,
  method: Method,
  all: Services,
  charged: Services,
) {
  require all.follow(usage_of(given, :simultaneous)), charged.is_charged_part_of(all, method)
  claim charged.follow(usage_of(given, method))

  if method == :step_down {
    stepping_down_follows(usage_of(given, :simultaneous), usage_of(given, method), all, charged)
  }
}

proof fn stepping_down_follows(before: Usage, after: Usage, all: Services, forward: Services) {
  require all.follow(before), forward.is_stepped_down(all), after.is_forward_part_of(before)
  claim forward.follow(after)
}

// Only whether a weight is 0 matters here, and a common factor doesn't change that.
pub proof fn same_dead_ends(services: Services, used: Usage) {
  require services.follow(used)
  claim every at, service in services.providers { service.is_unused() == used.is_unused(at) }
  claim every group: List<Bool> { services.is_closed(group) == used.is_closed(group) }
}
