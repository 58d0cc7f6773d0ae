// Who serves whom, and how much. Departments are known here only by their positions in a Company.
part proofs/services

import ./company { Company }
import ./methods { Method }
import ./usage { Usage, usage_of }

// A quantity of use. Only its proportion to the others in the same Service matters.
pub type Weight = Int where it >= 0

// How much each department uses one support department.
pub data Service { to_support: List<Weight>, to_units: List<Weight> }

// `providers` has the Service of each support department.
pub data Services { providers: List<Service>, unit_count: Size }
  where every service in providers {
    service.to_support.size == providers.size and service.to_units.size == unit_count
  }

// The weights of all the departments, by number.
pub spec fn Service.weights(self) -> [Int] { @to_support + @to_units }

// Whether the weights are these quantities, divided by a common factor.
pub spec fn Service.is_in_proportion(self, quantities: [Int]) -> Bool {
  any factor: Int { @scales_to(quantities, factor) }
}

pub spec fn Service.scales_to(self, quantities: [Int], factor: Int) -> Bool {
  factor > 0
    and quantities.size == @weights().size
    and every user, weight in @weights() { weight * factor == quantities[user] }
}

pub spec fn Services.follow(self, used: Usage) -> Bool {
  @providers.size == used.quantities.size
    and @providers.size + @unit_count == used.department_count
    and every at, service in @providers { service.is_in_proportion(used.quantities[at]) }
}

pub fn Services.of_company(given: Company) -> Services {
  proved require given.has_sound_measures()
  claim result.follow(usage_of(given, :simultaneous))

  providers = List.filled_by(given.support.size, at => service_of(given, at).in_lowest_terms())
  Services { providers, unit_count: given.business_units.size }
}

pub fn service_of(given: Company, provider: Size) -> Service {
  proved require given.has_sound_measures(), provider < given.support.size
  claim result.to_support.size == given.support.size
  claim result.to_units.size == given.business_units.size
  claim result.weights() == usage_of(given, :simultaneous).quantities[provider]

  quantities = given.measures[given.support[provider].allocate_by]
  var to_support = given.support.map(user => weight_of(user.name, quantities))

  // What a department charges itself comes straight back to be shared among the others.
  to_support[provider] = 0

  Service {
    to_support,
    to_units: given.business_units.map(user => weight_of(user.name, quantities)),
  }
}

fn weight_of(department: Str, quantities: Map<Text, company.Quantity>) -> Weight {
  proved require every _, quantity in quantities { quantity >= 0 }

  if quantities.get(department) is some(quantity) { quantity.units } else { 0 }
}

// Quantities are counted in millionths, and those extra digits would slow the solver down.
fn Service.in_lowest_terms(self) -> Service {
  claim result.is_in_proportion(@weights()), result.to_support.size == @to_support.size
  claim result.to_units.size == @to_units.size

  factor = common_factor(@to_support + @to_units)
  reduced = Service {
    to_support: @to_support.map(weight => Weight(weight / factor)),
    to_units: @to_units.map(weight => Weight(weight / factor)),
  }

  prove reduced.scales_to(@weights(), factor)
  reduced
}

fn common_factor(weights: [Weight]) -> Int {
  claim result > 0, every weight in weights { weight % result == 0 }

  var common = 0
  for at, weight in weights {
    invariant every done in weights[..at] {
      if common == 0 { done == 0 } else { done % common == 0 }
    }

    common = common.gcd(weight)
  }

  max(common, 1)
}

pub fn Service.is_unused(self) -> Bool {
  @to_support.all(weight => weight == 0) and @to_units.all(weight => weight == 0)
}

// Whether no support department serves itself, or one that's listed before it.
pub spec fn Services.run_only_forward(self) -> Bool {
  every provider, service in @providers {
    every cleared in 0..=provider { service.to_support[cleared] == 0 }
  }
}

// Whether every use that runs forward counts as it does in `all`, and no other use counts.
pub spec fn Services.is_stepped_down(self, all: Services) -> Bool {
  @run_only_forward()
    and @providers.size == all.providers.size
    and @unit_count == all.unit_count
    and every at, service in @providers {
      service.to_units == all.providers[at].to_units and every user in at + 1..@providers.size {
        service.to_support[user] == all.providers[at].to_support[user]
      }
    }
}

pub spec fn Services.is_charged_part_of(self, all: Services, method: Method) -> Bool {
  match method {
    :simultaneous => self == all
    :step_down => @is_stepped_down(all)
  }
}

// Keeps the services that a method charges for. The two methods differ in nothing else: with none
// running backward, the equations say just what clearing the departments in turn does.
pub fn Services.charged_by(self, method: Method) -> Services {
  claim result.is_charged_part_of(self, method)

  providers = List.filled_by(@providers.size, at => @providers[at].charged_by(method, at))
  Services { providers, unit_count: @unit_count }
}

// `provider` is the position of the department whose service this is.
pub fn Service.charged_by(take self, method: Method, provider: Size) -> Service {
  require provider < @to_support.size
  claim result.to_support.size == (old @to_support).size, result.to_units == old @to_units
  claim every user, weight in old @to_support {
    result.to_support[user] == if method == :step_down and user <= provider { 0 } else { weight }
  }

  cleared = match method {
    :simultaneous => 0
    :step_down => provider + 1
  }

  var charged = take self
  for user in 0..cleared { charged.to_support[user] = 0 }
  charged
}

// Whether the flagged support departments serve only one another.
pub spec fn Services.is_closed(self, group: [Bool]) -> Bool {
  group.size == @providers.size and every provider, service in @providers {
    if group[provider] {
      every weight in service.to_units { weight == 0 }
        and every user, weight in service.to_support { weight == 0 or group[user] }
    }
  }
}

pub spec fn Services.has_closed_group(self) -> Bool {
  any group: List<Bool> { @is_closed(group) and group.has(true) }
}

// Flags the *trapped* support departments, from which no chain of services leads to a business
// unit. Those are just the members of closed groups.
pub fn Services.trapped(self) -> List<Bool> {
  claim result.size == @providers.size
  claim every used: Usage {
    if @follow(used) {
      every at, flag in result { flag == used.is_trapped(at) }
    }
  }

  @closed_group_among(List.filled(@providers.size, true))
}

// Flags the largest closed group whose members are all candidates.
pub fn Services.closed_group_among(self, candidates: [Bool]) -> List<Bool> {
  proved require candidates.size == @providers.size
  claim terminates
  claim @is_closed(result), is_within(result, candidates)

  // No department that belongs to such a group is missed.
  claim every group: List<Bool> {
    if @is_closed(group) and is_within(group, candidates) { is_within(group, result) }
  }

  var suspects = copy candidates
  loop {
    decreases suspects.count(is_suspect => is_suspect)

    // A member of a closed group serves nobody outside the suspects, so it's never let off.
    invariant every group: List<Bool> {
      if @is_closed(group) and is_within(group, candidates) { is_within(group, suspects) }
    }

    invariant is_within(suspects, candidates)

    member = @find_serving_outside(suspects) else return suspects
    suspects[member] = false
  }
}

pub spec fn is_within(inner: [Bool], outer: [Bool]) -> Bool {
  inner.size == outer.size and every at, is_member in inner {
    if is_member { outer[at] }
  }
}

// Finds a member of the group that serves someone outside it.
fn Services.find_serving_outside(self, group: [Bool]) -> Int? {
  require group.size == @providers.size

  for provider, service in @providers {
    if not group[provider] { continue }
    if service.to_units.any(weight => weight > 0) { return provider }
    for user, weight in service.to_support {
      if weight > 0 and not group[user] { return provider }
    }
  }

  none
}

// Flags the origins, and the support departments that a chain of services leads to from one.
pub fn Services.reached_from(self, origins: [Bool]) -> List<Bool> {
  proved require origins.size == @providers.size
  claim terminates
  claim is_least_spread(result, origins, self)

  var reached = copy origins, followed = List.filled(origins.size, false)
  loop {
    decreases followed.count(is_followed => not is_followed)
    invariant followed.size == origins.size and is_within(origins, reached)
    invariant serve_within(self, followed, reached)
    invariant every group: List<Bool> {
      if is_spread(group, origins, self) { is_within(reached, group) }
    }

    provider = find_unfollowed(reached, followed) else return reached
    followed[provider] = true
    weights = @providers[provider].to_support
    reached = List.filled_by(origins.size, user => reached[user] or weights[user] > 0)
  }
}

fn find_unfollowed(reached: [Bool], followed: [Bool]) -> Int? {
  proved require reached.size == followed.size

  for at, is_reached in reached {
    if is_reached and not followed[at] { return at }
  }

  none
}

// Finds the first member of the group that serves this support department.
pub fn Services.find_provider(self, group: [Bool], user: Size) -> Size? {
  proved require group.size == @providers.size, user < group.size
  claim if result is some(provider) {
    provider < group.size and group[provider] and @providers[provider].to_support[user] > 0
  } else {
    every provider, service in @providers { not group[provider] or service.to_support[user] == 0 }
  }

  for provider, service in @providers {
    if group[provider] and service.to_support[user] > 0 { return provider }
  }

  none
}
