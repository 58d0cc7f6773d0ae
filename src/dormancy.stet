// Dormant support departments, which cost nothing and which no other department uses.
part proofs/dormancy

import ./company { Company }
import ./exact {
  ExactShares, Ledger, are_alike, everyone_is_used, follow_use, goes_only_to_users, is_shared_by,
  is_solvable, outsiders_charge_nothing, row_is_unique, shares_have_one_sign,
}
import ./exact_charges { ExactCharges, charges_are_unique }
import ./methods { Method }
import ./routing { is_sound }
import ./services { Service, Services, is_within, same_dead_ends }
import ./usage {
  Usage, costs_of, has_no_dormant, is_dead_end, is_dormant, is_fatal_charge, usage_of,
}

// Flags the dormant departments. `all` has every service, even those that step-down leaves out.
pub fn find_dormant(given: Company, all: Services) -> List<Bool> {
  proved require all.follow(usage_of(given, :simultaneous))
  claim flags_the_dormant(result, given)

  proof same_dead_ends(all, usage_of(given, :simultaneous))
  List.filled_by(given.support.size, at => {
    given.support[at].direct_cost == 0 and all.providers[at].is_unused()
  })
}

// Finds the first dormant department that's a dead end: the method charges it some cost, which it
// can't pass on, or it's charged by a department that has no way to a business unit. Returns
// it, and then a department whose charge is the cause.
pub fn find_dead_end(
  given: Company,
  method: Method,
  charged: Services,
  dormant: [Bool],
) -> (Size, Size)? {
  proved require charged.follow(usage_of(given, method)), flags_the_dormant(dormant, given)
  claim if result is some((at, provider)) {
    is_dead_end(given, method, at) and is_fatal_charge(given, method, provider, at)
  } else {
    has_no_dead_end(given, method)
  }

  if not dormant.has(true) { return none }

  origins = given.support.map(department => department.direct_cost != 0)
  has_cost = reached_from(origins, charged)
  trapped = charged.closed_group()
  proof these_are_the_dead_ends(given, method, charged, origins, has_cost, trapped)
  for at, is_member in dormant {
    if not is_member { continue }
    cause = find_provider(has_cost, at, charged) else find_provider(trapped, at, charged)
    if cause is some(provider) { return (at, provider) }
  }

  none
}

// Flags the origins, and the support departments that a chain of services leads to from one.
fn reached_from(origins: [Bool], charged: Services) -> List<Bool> {
  proved require origins.size == charged.providers.size
  claim terminates
  claim is_least_spread(result, origins, charged), is_fed(result, origins, charged)

  var reached = copy origins, followed = List.filled(origins.size, false)
  loop {
    decreases followed.count(is_followed => not is_followed)
    invariant followed.size == origins.size and is_within(origins, reached)
    invariant serve_within(charged, followed, reached) and is_fed(reached, origins, charged)
    invariant every group: List<Bool> {
      if is_spread(group, origins, charged) { is_within(reached, group) }
    }

    provider = find_unfollowed(reached, followed) else return reached
    followed[provider] = true
    weights = charged.providers[provider].to_support
    reached = List.filled_by(origins.size, user => reached[user] or weights[user] > 0)
  }
}

fn find_unfollowed(reached: [Bool], followed: [Bool]) -> Int? {
  proved require reached.size == followed.size

  for at, is_reached in reached {
    if is_reached and not followed[at] { return at }
  }

  none
}

// Finds the first member of the group that charges this user.
fn find_provider(group: [Bool], user: Size, charged: Services) -> Size? {
  proved require group.size == charged.providers.size, user < group.size
  claim if result is some(provider) {
    provider < group.size and group[provider] and charged.providers[provider].to_support[user] > 0
  } else {
    not has_provider_in(group, user, charged)
  }

  for provider, service in charged.providers {
    if group[provider] and service.to_support[user] > 0 { return provider }
  }

  none
}

// The solver needs a way out of every department, so a dormant one gets an *outlet*, to the first
// business unit. No cost goes through it unless the department is a dead end.
pub fn with_outlets(take services: Services, dormant: [Bool]) -> Services {
  proved require dormant.size == services.providers.size, services.unit_count > 0
  claim adds_outlets(result, old services, dormant)

  var providers = List<Service>()
  for at, service in take services.providers {
    providers.push(if dormant[at] { with_outlet(service) } else { service })
  }

  Services { providers, unit_count: services.unit_count }
}

fn with_outlet(service: Service) -> Service {
  proved require service.to_units.size > 0
  claim result.to_support.size == service.to_support.size
  claim result.to_units.size == service.to_units.size
  claim adds_outlet(result, service)

  var to_units = copy service.to_units
  to_units[0] = 1
  Service { to_support: service.to_support, to_units }
}
