// Why reducing the weights, or dropping some, keeps them in proportion to the company's measures.
part of services

proof fn divisors_chain(small: Int, middle: Int, large: Int) {
  require small > 0, middle > 0, large >= 0, middle % small == 0, large % middle == 0
  claim large % small == 0

  division_is_unique(large, small, (large / middle) * (middle / small), 0)
}

pub proof fn stepping_down_follows(given: Company, all: Services, forward: Services) {
  require all.follow(usage_of(given, :simultaneous)), forward.is_stepped_down(all)
  claim forward.follow(usage_of(given, :step_down))

  spec before = usage_of(given, :simultaneous)
  spec after = usage_of(given, :step_down)
  prove every at, service in forward.providers {
    service.is_in_proportion(after.quantities[at])
  } by {
    prove every factor: Int {
      if all.providers[at].scales_to(before.quantities[at], factor) {
        service.scales_to(after.quantities[at], factor)
      }
    }
  }
}
