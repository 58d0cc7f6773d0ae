// Dormant support departments, which cost nothing and which no other department uses.
part proofs/dormancy

import ./company { Company }
import ./exact {
  ExactShares, Ledger, are_alike, everyone_is_used, follow_use, goes_only_to_users, is_shared_by,
  is_solvable, outsiders_charge_nothing, row_is_unique, shares_have_one_sign,
}
import ./exact_charges { ExactCharges, charges_are_unique }
import ./methods { Method }
import ./routing { is_sound }
import ./services { Service, Services, same_closed_groups }
import ./usage { Usage, costs_of, has_fatal_charge, has_no_dormant, is_dormant, usage_of }

// Flags the dormant departments. `all` has every service, even those that step-down leaves out.
pub fn find_dormant(given: Company, all: Services) -> List<Bool> {
  proved require all.follow(usage_of(given, :simultaneous))
  claim flags_the_dormant(result, given)

  proof same_closed_groups(all, usage_of(given, :simultaneous))
  List.filled_by(given.support.size, at => {
    given.support[at].direct_cost == 0 and all.providers[at].is_unused()
  })
}

// The solver needs a way out of every department, so a dormant one gets an *outlet*, to the first
// business unit. No cost goes through it, once the routing checks have passed.
pub fn with_outlets(take services: Services, dormant: [Bool]) -> Services {
  proved require dormant.size == services.providers.size, services.unit_count > 0
  claim adds_outlets(result, old services, dormant)

  var providers = List<Service>()
  for at, service in take services.providers {
    providers.push(if dormant[at] { with_outlet(service) } else { service })
  }

  Services { providers, unit_count: services.unit_count }
}

fn with_outlet(service: Service) -> Service {
  proved require service.to_units.size > 0
  claim result.to_support.size == service.to_support.size
  claim result.to_units.size == service.to_units.size
  claim adds_outlet(result, service)

  var to_units = copy service.to_units
  to_units[0] = 1
  Service { to_support: service.to_support, to_units }
}
