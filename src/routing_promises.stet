// Which figures have to get an answer, and what each refusal has to mean. None of this runs.
part of routing

// Whether the figures are well formed, and the method has a way to take every cost to a unit. A
// dormant department has no such way, so it has to be left with nothing to pass on.
pub spec fn is_sound(given: Company, method: Method) -> Bool {
  used = usage_of(given, method)
  given.is_well_formed() and every at in 0..given.support.size {
    if is_dormant(given, at) {
      used.gets_no_cost(at, costs_of(given))
    } else {
      not used.is_trapped(at)
    }
  }
}

// Whether what the error says of the figures is true.
pub spec fn RoutingError.is_true_of(self, given: Company, method: Method) -> Bool {
  match self {
    :unused_service(department) => names_unused(department, given, usage_of(given, :simultaneous))
    :serve_only_one_another(departments) => names_just(departments, given, closed_members(given))
    :no_way_to_a_unit(departments) => names_just(departments, given, those_with_no_way(given))
    :charges_dormant(department, provider, measure) => any at, user in given.support {
      user.name == department and any from, origin in given.support {
        origin.name == provider
          and origin.allocate_by == measure
          and is_fatal_charge(given, method, from, at)
      }
    }
    :serves_only_cleared(department) => method == :step_down
      and names_unused(department, given, usage_of(given, :step_down))
      and every at in 0..given.support.size {
        not serves_only_its_group(given, at) and not has_no_way(given, at)
      }
  }
}

// Whether it names a department that has nobody to charge, and that isn't dormant.
spec fn names_unused(name: Text, given: Company, used: Usage) -> Bool {
  any at in 0..given.support.size {
    given.support[at].name == name and used.is_unused(at) and not is_dormant(given, at)
  }
}

// Whether it isn't dormant, and no chain of services leads from it to a unit. No order helps then.
spec fn has_no_way(given: Company, department: Int) -> Bool {
  usage_of(given, :simultaneous).is_trapped(department) and not is_dormant(given, department)
}

// Whether it's one of some support departments, none of them dormant, that serve only one another.
spec fn serves_only_its_group(given: Company, department: Int) -> Bool {
  0 <= department < given.support.size and any group: List<Bool> {
    usage_of(given, :simultaneous).is_closed(group)
      and has_no_dormant(group, given)
      and group[department]
  }
}

spec fn closed_members(given: Company) -> [Bool] {
  range_list(0, given.support.size).map(at => serves_only_its_group(given, at))
}

spec fn those_with_no_way(given: Company) -> [Bool] {
  range_list(0, given.support.size).map(at => has_no_way(given, at))
}

// Whether these are all the flagged support departments, in the listed order, and there are some.
spec fn names_just(names: [Text], given: Company, flags: [Bool]) -> Bool {
  flags.size == given.support.size
    and names.size > 0
    and names == flagged_names(given, flags, flags.size)
}

// Those of the first `count` support departments that are flagged.
spec fn flagged_names(given: Company, flags: [Bool], count: Int) -> [Text] {
  require 0 <= count <= flags.size, flags.size == given.support.size

  range_list(0, count).filter(at => flags[at]).map(at => given.support[at].name)
}
