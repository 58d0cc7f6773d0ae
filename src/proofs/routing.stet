// Why the checks refuse just the figures that aren't sound, and each for a true reason.
part of routing

// Whether the method leaves a department that isn't dormant with nobody to charge.
spec fn has_unused(given: Company, method: Method) -> Bool {
  any at in 0..given.support.size {
    usage_of(given, method).is_unused(at) and not is_dormant(given, at)
  }
}

// Whether the first three checks pass.
spec fn passes_in_any_order(given: Company) -> Bool {
  not has_unused(given, :simultaneous) and every at in 0..given.support.size {
    not serves_only_its_group(given, at) and not has_no_way(given, at)
  }
}

proof fn the_checks_decide(given: Company, method: Method) {
  require given.is_well_formed()
  claim is_sound(given, method)
    == (passes_in_any_order(given)
      and not has_fatal_charge(given, method)
      and not has_unused(given, method))
  claim if is_sound(given, method) { not routes_of(given, method).has_closed_group() }

  soundness_by_routes(given, method)
  closed_groups_by_method(given)
  no_way_is_unsound(given, method)
  outlets_open_their_groups(given, :simultaneous)
  prove routes_of(given, :simultaneous).has_closed_group()
    == any at in 0..given.support.size { serves_only_its_group(given, at) }
  unused_is_unsound(given, :simultaneous)
  unused_is_unsound(given, method)
}

// A department that has nobody to charge is a closed group of one.
proof fn unused_is_unsound(given: Company, method: Method) {
  spec routes = routes_of(given, method)

  require given.is_well_formed()

  claim has_unused(given, method) == any at in 0..given.support.size { routes.is_unused(at) }
  claim if has_unused(given, method) { routes.has_closed_group() }

  routes_differ_by_outlets(given, method)
  prove every at in 0..given.support.size {
    if routes.is_unused(at) { routes.has_closed_group() }
  } by {
    unused_is_closed(routes, at)
  }
}

// Step-down only drops uses, so a closed group stays closed. And the last member of a group that's
// closed in step-down has nobody to charge.
proof fn closed_groups_by_method(given: Company) {
  spec forward = routes_of(given, :step_down)
  claim forward.is_forward_part_of(routes_of(given, :simultaneous))
  claim if routes_of(given, :simultaneous).has_closed_group() { forward.has_closed_group() }
  claim if forward.has_closed_group() {
    any at in 0..given.support.size { forward.is_unused(at) }
  }

  prove every group: List<Bool> {
    if routes_of(given, :simultaneous).is_closed(group) { forward.is_closed(group) }
  }

  prove every group: List<Bool> {
    if forward.is_closed(group) and group.has(true) {
      any at in 0..given.support.size { forward.is_unused(at) }
    }
  }
}

// Step-down only drops uses, so it has no chain that the other method lacks.
proof fn no_way_is_unsound(given: Company, method: Method) {
  claim every at in 0..given.support.size {
    if has_no_way(given, at) { not is_sound(given, method) }
  }

  prove every group: List<Bool> {
    if usage_of(given, :simultaneous).is_closed(group) { usage_of(given, method).is_closed(group) }
  }
}

proof fn the_searches_find_fatal_charges(
  given: Company,
  method: Method,
  charged: Services,
  has_cost: [Bool],
  trapped: [Bool],
) {
  spec used = usage_of(given, method)

  require charged.follow(used), trapped.size == given.support.size
  require is_least_spread(has_cost, costs_of(given).map(cost => cost != 0), charged)
  require every at, flag in trapped { flag == used.is_trapped(at) }

  claim every provider, service in charged.providers {
    every at, weight in service.to_support {
      is_fatal_charge(given, method, provider, at)
        == (is_dormant(given, at) and weight > 0 and (has_cost[provider] or trapped[provider]))
    }
  }

  costs_reach_their_holders(charged, used, costs_of(given), has_cost)
}
