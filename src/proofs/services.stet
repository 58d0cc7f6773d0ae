// Why reducing the weights, or dropping some, keeps them in proportion to the company's measures.
part of services

proof fn divisors_chain(small: Int, middle: Int, large: Int) {
  require small > 0, middle > 0, large >= 0, middle % small == 0, large % middle == 0
  claim large % small == 0

  division_is_unique(large, small, (large / middle) * (middle / small), 0)
}

pub proof fn stepping_down_follows(given: Company, all: Services, forward: Services) {
  require all.follow(usage_of(given, :simultaneous)), forward.is_stepped_down(all)
  claim forward.follow(usage_of(given, :step_down))

  spec before = usage_of(given, :simultaneous)
  spec after = usage_of(given, :step_down)
  prove every at, service in forward.providers {
    service.is_in_proportion(after.quantities[at])
  } by {
    prove every factor: Int {
      if all.providers[at].scales_to(before.quantities[at], factor) {
        service.scales_to(after.quantities[at], factor)
      }
    }
  }
}

// Only whether a weight is 0 matters here, and a common factor doesn't change that.
pub proof fn same_dead_ends(services: Services, used: Usage) {
  require services.follow(used)
  claim every at, service in services.providers { service.is_unused() == used.is_unused(at) }
  claim every group: List<Bool> { services.is_closed(group) == used.is_closed(group) }

  prove every at, service in services.providers {
    used.quantities[at].size == used.department_count
      and every user, weight in service.to_support {
        (weight == 0) == (used.quantities[at][user] == 0)
      }
      and every unit, weight in service.to_units {
        (weight == 0) == (used.quantities[at][services.providers.size + unit] == 0)
      }
      and every user, quantity in used.quantities[at] {
        (quantity == 0) == (service.weights()[user] == 0)
      }
  }
}
