// Checks that every cost has a way to the business units, and says why if one hasn't.
part routing_promises, proofs/routing

import ./company { Company }
import ./dormancy {
  flags_the_dormant, outlets_follow, outlets_open_their_groups, routes_differ_by_outlets, routes_of,
  soundness_by_routes,
}
import ./methods { Method }
import ./services { Services, charged_services_follow, same_dead_ends }
import ./usage {
  Usage, costs_of, has_no_dormant, is_dormant, is_fatal_charge, unused_is_closed, usage_of,
}

// The figures are well formed, but some cost can't get to a business unit.
pub type RoutingError =
  | unused_service(department: Text)
  | serve_only_one_another(departments: List<Text>)
  | no_way_to_a_unit(departments: List<Text>)
  | charges_dormant(department: Text, provider: Text, measure: Text)
  | serves_only_cleared(department: Text)

pub RoutingError is Shown {
  fn text(self) -> Text {
    match self {
      :unused_service(department) =>
        "no other department uses '{department}', so its cost has nowhere to go"
      :serve_only_one_another(departments) =>
        "these support departments serve only one another: {quoted(departments)}"
      :no_way_to_a_unit(departments) =>
        "these support departments have no way to a business unit: {quoted(departments)}"
      :charges_dormant(department, provider, measure) =>
        "'{department}' is dormant, but '{provider}' would charge it, "
          + "so set its quantity in '{measure}' to zero"
      :serves_only_cleared(department) =>
        "step-down has already cleared everyone that '{department}' serves, so list it earlier"
    }
  }
}

fn quoted(names: [Text]) -> Text { names.map(name => "'{name}'").join(", ") }

pub fn chargeable_services(given: Company, method: Method) -> Services {
  proved require given.is_well_formed()
  claim succeeds == is_sound(given, method)
  claim if fails reason { reason.is_true_of(given, method) }
  claim if succeeds {
    result.follow(routes_of(given, method)) and not result.has_closed_group()
  }

  claim if succeeds and method == :step_down { result.run_only_forward() }
  claim if succeeds {
    result.providers.size == given.support.size and result.unit_count == given.business_units.size
  }

  all = Services.of_company(given)
  dormant = dormancy.find_dormant(given, all)
  services = dormancy.with_outlets(all, dormant)
  proof outlets_follow(given, :simultaneous, all, dormant, services)
  proof same_dead_ends(services, routes_of(given, :simultaneous))
  proof closed_groups_by_method(given)
  proof soundness_by_routes(given, method)
  proof no_way_is_unsound(given, method)
  if services.find_unused() is some(at) {
    proof unused_is_named(given, :simultaneous, at)
    fail RoutingError.unused_service(given.support[at].name)
  }

  check_no_closed_group(given, services)
  check_every_way_out(given, all, dormant)
  charged = all.charged_by(method)
  proof charged_services_follow(given, method, all, charged)
  if dormancy.find_dead_end(given, method, charged, dormant) is some((at, from)) {
    provider = given.support[from]
    fail RoutingError.charges_dormant(given.support[at].name, provider.name, provider.allocate_by)
  }

  spec before = charged
  routes = dormancy.with_outlets(charged, dormant)
  proof outlets_follow(given, method, before, dormant, routes)
  proof same_dead_ends(routes, routes_of(given, method))
  if routes.find_unused() is some(at) {
    proof unused_is_named(given, method, at)
    fail RoutingError.serves_only_cleared(given.support[at].name)
  }

  routes
}

fn check_no_closed_group(given: Company, services: Services) {
  proved require given.is_well_formed(), services.follow(routes_of(given, :simultaneous))
  claim fails == routes_of(given, :simultaneous).has_closed_group()
  claim fails == any at in 0..given.support.size { serves_only_its_group(given, at) }
  claim if fails reason {
    reason.is_true_of(given, :simultaneous) and reason is :serve_only_one_another(_)
  }

  closed = services.closed_group()
  proof same_dead_ends(services, routes_of(given, :simultaneous))
  proof outlets_open_their_groups(given, :simultaneous)
  prove closed == closed_members(given)
  if closed.has(true) {
    fail RoutingError.serve_only_one_another(names_of(given, closed))
  }
}

// A dormant department is no way out. `all` has every service, so the order plays no part.
fn check_every_way_out(given: Company, all: Services, dormant: [Bool]) {
  proved require all.follow(usage_of(given, :simultaneous)), flags_the_dormant(dormant, given)
  claim fails == any at in 0..given.support.size { has_no_way(given, at) }
  claim if fails reason {
    reason.is_true_of(given, :simultaneous) and reason is :no_way_to_a_unit(_)
  }

  trapped = all.closed_group()
  proof same_dead_ends(all, usage_of(given, :simultaneous))
  prove every at, flag in trapped { flag == usage_of(given, :simultaneous).is_trapped(at) }
  stranded = List.filled_by(trapped.size, at => trapped[at] and not dormant[at])
  prove stranded == those_with_no_way(given)
  if stranded.has(true) {
    fail RoutingError.no_way_to_a_unit(names_of(given, stranded))
  }
}

fn names_of(given: Company, flags: [Bool]) -> List<Text> {
  proved require flags.size == given.support.size
  claim result == flagged_names(given, flags, flags.size), (result.size > 0) == flags.has(true)

  var names = List<Text>()
  for at, department in given.support {
    invariant names == flagged_names(given, flags, at)
    invariant (names.size > 0) == flags[..at].has(true)

    if flags[at] { names.push(department.name) }
  }

  names
}
