// Checks that every cost has a way to the business units, and says why if one hasn't.
//
// A group of support departments is *closed* if its members serve only one another. They're then
// *trapped*, with no chain of services to a unit. A dormant department serves nobody, so it's
// always trapped. That's allowed, so long as no charge to it is *fatal*: made by a department that
// holds some cost, or that's trapped too.
part routing_promises, proofs/routing

import ./company { Company }
import ./dormancy {
  flags_the_dormant, outlets_follow, outlets_open_their_groups, routes_differ_by_outlets, routes_of,
  soundness_by_routes,
}
import ./methods { Method }
import ./services {
  Services, charged_services_follow, costs_reach_their_holders, is_least_spread, is_within,
  same_closed_groups,
}
import ./usage {
  Usage, costs_of, has_fatal_charge, has_no_dormant, is_dormant, is_fatal_charge, unused_is_closed,
  usage_of,
}

// The figures are well formed, but some cost can't get to a business unit.
pub type RoutingError =
  | unused_service(department: Text)
  | serve_only_one_another(departments: List<Text>)
  | no_way_to_a_unit(departments: List<Text>)
  | charges_dormant(department: Text, provider: Text, measure: Text)
  | serves_only_cleared(department: Text)

pub RoutingError is Shown {
  fn text(self) -> Text {
    match self {
      :unused_service(department) =>
        "no other department uses '{department}', so its cost has nowhere to go"
      :serve_only_one_another(departments) =>
        "these support departments serve only one another: {quoted(departments)}"
      :no_way_to_a_unit(departments) =>
        "these support departments have no way to a business unit: {quoted(departments)}"
      :charges_dormant(department, provider, measure) =>
        "'{department}' is dormant, but '{provider}' would charge it, "
          + "so set its quantity in '{measure}' to zero"
      :serves_only_cleared(department) =>
        "step-down has already cleared everyone that '{department}' serves, so list it earlier"
    }
  }
}

fn quoted(names: [Text]) -> Text { names.map(name => "'{name}'").join(", ") }

// Makes the five checks, in the order that their errors take, and returns the services to solve.
pub fn checked_services(given: Company, method: Method) -> Services {
  proved require given.is_well_formed()
  claim succeeds == is_sound(given, method)
  claim if fails reason { reason.is_true_of(given, method) }
  claim if succeeds {
    result.follow(routes_of(given, method)) and not result.has_closed_group()
  }

  claim if succeeds and method == :step_down { result.run_only_forward() }
  claim if succeeds {
    result.providers.size == given.support.size and result.unit_count == given.business_units.size
  }

  // These three look at every service, so no method and no order would get past them.
  all = Services.of_company(given)
  dormant = dormancy.find_dormant(given, all)
  proof the_checks_decide(given, method)
  check_none_is_unused(given, all, dormant)
  check_none_serve_only_one_another(given, all, dormant)
  check_all_have_a_way(given, all, dormant)

  // These two look at just the services that this method charges for.
  charged = all.charged_by(method)
  proof charged_services_follow(given, method, all, charged)
  check_no_charge_is_fatal(given, method, charged, dormant)
  check_none_serves_only_cleared(given, method, charged, dormant)

  spec before = charged
  routes = dormancy.with_outlets(charged, dormant)
  proof outlets_follow(given, method, before, dormant, routes)
  proof same_closed_groups(routes, routes_of(given, method))
  routes
}

fn check_none_is_unused(given: Company, all: Services, dormant: [Bool]) {
  proved require all.follow(usage_of(given, :simultaneous)), flags_the_dormant(dormant, given)
  claim fails == has_unused(given, :simultaneous)
  claim if fails reason {
    reason.is_true_of(given, :simultaneous) and reason is :unused_service(_)
  }

  proof same_closed_groups(all, usage_of(given, :simultaneous))
  if find_unused(all, dormant) is some(at) {
    fail RoutingError.unused_service(given.support[at].name)
  }
}

fn check_none_serve_only_one_another(given: Company, all: Services, dormant: [Bool]) {
  proved require all.follow(usage_of(given, :simultaneous)), flags_the_dormant(dormant, given)
  claim fails == any at in 0..given.support.size { serves_only_its_group(given, at) }
  claim if fails reason {
    reason.is_true_of(given, :simultaneous) and reason is :serve_only_one_another(_)
  }

  active = dormant.map(flag => not flag)
  closed = all.closed_group_among(active)
  proof same_closed_groups(all, usage_of(given, :simultaneous))
  prove every group: List<Bool> {
    if group.size == active.size { has_no_dormant(group, given) == is_within(group, active) }
  }

  prove closed == closed_members(given)
  if closed.has(true) {
    fail RoutingError.serve_only_one_another(names_of(given, closed))
  }
}

// Any that are still trapped have services that end at a dormant department.
fn check_all_have_a_way(given: Company, all: Services, dormant: [Bool]) {
  proved require all.follow(usage_of(given, :simultaneous)), flags_the_dormant(dormant, given)
  claim fails == any at in 0..given.support.size { has_no_way(given, at) }
  claim if fails reason {
    reason.is_true_of(given, :simultaneous) and reason is :no_way_to_a_unit(_)
  }

  trapped = all.trapped()
  with_no_way = List.filled_by(trapped.size, at => trapped[at] and not dormant[at])
  if with_no_way.has(true) {
    fail RoutingError.no_way_to_a_unit(names_of(given, with_no_way))
  }
}

// By now, only the step-down order can leave a provider trapped.
fn check_no_charge_is_fatal(given: Company, method: Method, charged: Services, dormant: [Bool]) {
  proved require charged.follow(usage_of(given, method)), flags_the_dormant(dormant, given)
  claim fails == has_fatal_charge(given, method)
  claim if fails reason {
    reason.is_true_of(given, method) and reason is :charges_dormant(_, _, _)
  }

  if not dormant.has(true) { return }

  has_cost = charged.reached_from(given.support.map(department => department.direct_cost != 0))
  trapped = charged.trapped()
  proof the_searches_find_fatal_charges(given, method, charged, has_cost, trapped)
  for at, user in given.support {
    invariant every done in 0..at {
      every from in 0..given.support.size { not is_fatal_charge(given, method, from, done) }
    }

    if not dormant[at] { continue }
    cause = charged.find_provider(has_cost, at) else charged.find_provider(trapped, at)
    if cause is some(from) {
      provider = given.support[from]
      fail RoutingError.charges_dormant(user.name, provider.name, provider.allocate_by)
    }
  }
}

// The first check found a user for each department, so only step-down can fail this one. It comes
// last, because it advises another order, and that's no help with the other faults.
fn check_none_serves_only_cleared(
  given: Company,
  method: Method,
  charged: Services,
  dormant: [Bool],
) {
  proved require charged.follow(usage_of(given, method)), flags_the_dormant(dormant, given)
  proved require passes_in_any_order(given)
  claim fails == has_unused(given, method)
  claim if fails reason {
    reason.is_true_of(given, method) and reason is :serves_only_cleared(_)
  }

  proof same_closed_groups(charged, usage_of(given, method))
  if find_unused(charged, dormant) is some(at) {
    fail RoutingError.serves_only_cleared(given.support[at].name)
  }
}

// Finds the first support department that has nobody to charge, and isn't dormant.
fn find_unused(services: Services, dormant: [Bool]) -> Size? {
  proved require dormant.size == services.providers.size

  for at, service in services.providers {
    if not dormant[at] and service.is_unused() { return at }
  }

  none
}

fn names_of(given: Company, flags: [Bool]) -> List<Text> {
  proved require flags.size == given.support.size
  claim result == flagged_names(given, flags, flags.size), (result.size > 0) == flags.has(true)

  var names = List<Text>()
  for at, department in given.support {
    invariant names == flagged_names(given, flags, at)
    invariant (names.size > 0) == flags[..at].has(true)

    if flags[at] { names.push(department.name) }
  }

  names
}
