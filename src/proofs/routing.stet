// Why the checks refuse just the figures that aren't sound, and each for a true reason.
part of routing

// Step-down only drops uses, so a closed group stays closed. And the last member of a group that's
// closed in step-down has nobody to charge.
proof fn closed_groups_by_method(given: Company) {
  spec forward = routes_of(given, :step_down)
  claim forward.is_forward_part_of(routes_of(given, :simultaneous))
  claim if routes_of(given, :simultaneous).has_closed_group() { forward.has_closed_group() }
  claim if forward.has_closed_group() {
    any at in 0..given.support.size { forward.is_unused(at) }
  }

  prove every group: List<Bool> {
    if routes_of(given, :simultaneous).is_closed(group) { forward.is_closed(group) }
  }

  prove every group: List<Bool> {
    if forward.is_closed(group) and group.has(true) {
      any at in 0..given.support.size { forward.is_unused(at) }
    }
  }
}

// Step-down only drops uses, so it has no chain that the other method lacks.
proof fn no_way_is_unsound(given: Company, method: Method) {
  claim every at in 0..given.support.size {
    if has_no_way(given, at) { not is_sound(given, method) }
  }

  prove every group: List<Bool> {
    if usage_of(given, :simultaneous).is_closed(group) { usage_of(given, method).is_closed(group) }
  }
}

proof fn unused_is_named(given: Company, method: Method, at: Int) {
  require given.is_well_formed(), routes_of(given, method).is_unused(at)
  claim routes_of(given, method).has_closed_group()
  claim names_unused(given.support[at].name, given, usage_of(given, method))

  routes_differ_by_outlets(given, method)
  unused_is_closed(routes_of(given, method), at)
}
