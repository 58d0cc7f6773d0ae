// Dormant support departments, which cost nothing and which no other department uses.
import ./allocation { Method }
import ./company { Company }
import ./services { Service, Services }

// Flags the dormant departments. `all` has every service, even those that step-down leaves out.
pub fn find_dormant(given: Company, all: Services) -> List<Bool> {
  List.filled_by(given.support.size, at => {
    given.support[at].direct_cost == 0 and all.providers[at].is_unused()
  })
}

// Finds the first dormant department that's a dead end: the method charges it some cost, which it
// can't pass on, or it's charged by a department that has no way to a business unit.
pub fn find_dead_end(given: Company, method: Method, all: Services, dormant: [Bool]) -> Int? {
  if not dormant.has(true) { return none }

  charged = match method {
    :simultaneous => all
    :step_down => all.stepped_down()
  }

  has_cost = reached_from(given.support.map(department => department.direct_cost != 0), charged)
  trapped = charged.closed_group()
  for at, is_dormant in dormant {
    if is_dormant and (has_cost[at] or is_served_by(trapped, at, charged)) { return at }
  }

  none
}

// Flags the origins, and the support departments that a chain of services leads to from one.
fn reached_from(origins: [Bool], charged: Services) -> List<Bool> {
  var reached = copy origins, followed = List.filled(origins.size, false)
  loop {
    provider = find_unfollowed(reached, followed) else return reached
    followed[provider] = true
    weights = charged.providers[provider].to_support
    reached = List.filled_by(origins.size, user => reached[user] or weights[user] > 0)
  }
}

fn find_unfollowed(reached: [Bool], followed: [Bool]) -> Int? {
  for at, is_reached in reached {
    if is_reached and not followed[at] { return at }
  }

  none
}

fn is_served_by(group: [Bool], user: Size, charged: Services) -> Bool {
  for provider, service in charged.providers {
    if group[provider] and service.to_support[user] > 0 { return true }
  }

  false
}

// The solver needs a way out of every department, so a dormant one gets an *outlet*, to the first
// business unit. No cost goes through it unless the department is a dead end.
pub fn with_outlets(all: Services, dormant: [Bool]) -> Services {
  providers = List.filled_by(dormant.size, at => {
    if dormant[at] { with_outlet(all.providers[at]) } else { all.providers[at] }
  })

  Services { providers, unit_count: all.unit_count }
}

fn with_outlet(service: Service) -> Service {
  var to_units = copy service.to_units
  to_units[0] = 1
  Service { to_support: service.to_support, to_units }
}
