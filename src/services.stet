// Who serves whom, and how much. Departments are known here only by their positions in a Company.
import ./company { Company }

// A quantity of use. Only its proportion to the others in the same Service matters.
pub type Weight = Int where it >= 0

// How much each department uses one support department.
pub data Service { to_support: List<Weight>, to_units: List<Weight> }

// `providers` has the Service of each support department.
pub data Services { providers: List<Service>, unit_count: Size }
  where every service in providers {
    service.to_support.size == providers.size and service.to_units.size == unit_count
  }

// The company has to have been validated.
pub fn Services.of_company(given: Company) -> Services {
  var providers = List<Service>()
  for at, provider in given.support {
    quantities = given.measures.get(provider.allocate_by) else panic("the measure was validated")
    var to_support = given.support.map(user => weight_of(user.name, quantities))

    // What a department charges itself comes straight back to be shared among the others.
    to_support[at] = 0

    to_units = given.business_units.map(user => weight_of(user.name, quantities))
    providers.push(Service { to_support, to_units }.in_lowest_terms())
  }

  Services { providers, unit_count: given.business_units.size }
}

fn weight_of(department: Str, quantities: Map<Text, company.Quantity>) -> Weight {
  if quantities.get(department) is some(quantity) { quantity.units } else { 0 }
}

// Quantities are counted in millionths, and those extra digits would slow the solver down.
fn Service.in_lowest_terms(self) -> Service {
  var common = 0
  for weight in @to_support + @to_units { common = common.gcd(weight) }
  if common == 0 { return self }

  Service {
    to_support: @to_support.map(weight => Weight(weight / common)),
    to_units: @to_units.map(weight => Weight(weight / common)),
  }
}

// Finds the first support department that nobody uses.
pub fn Services.find_unused(self) -> Int? { @providers.find_where(service => service.is_unused()) }

fn Service.is_unused(self) -> Bool {
  @to_support.all(weight => weight == 0) and @to_units.all(weight => weight == 0)
}

// Whether no support department serves itself, or one that's listed before it.
pub spec fn Services.run_only_forward(self) -> Bool {
  every provider, service in @providers {
    every cleared in 0..=provider { service.to_support[cleared] == 0 }
  }
}

// Leaves out what each support department does for those that are cleared before it.
pub fn Services.stepped_down(self) -> Services {
  claim result.run_only_forward()

  // Every other use counts as it did.
  claim result.providers.size == @providers.size, result.unit_count == @unit_count
  claim every at, service in result.providers {
    service.to_units == @providers[at].to_units and every user in at + 1..@providers.size {
      service.to_support[user] == @providers[at].to_support[user]
    }
  }

  providers = List.filled_by(@providers.size, at => @providers[at].without_first(at + 1))
  Services { providers, unit_count: @unit_count }
}

fn Service.without_first(self, cleared: Size) -> Service {
  var to_support = copy @to_support
  for user in 0..cleared { to_support[user] = 0 }
  Service { to_support, to_units: @to_units }
}

// Whether the flagged support departments serve only one another.
pub spec fn Services.is_closed(self, group: [Bool]) -> Bool {
  group.size == @providers.size and every provider, service in @providers {
    if group[provider] {
      every weight in service.to_units { weight == 0 }
        and every user, weight in service.to_support { weight == 0 or group[user] }
    }
  }
}

// Flags the support departments whose costs have no way to reach a business unit.
pub fn Services.closed_group(self) -> List<Bool> {
  claim @is_closed(result)

  // No department that belongs to such a group is missed.
  claim every group: List<Bool> {
    if @is_closed(group) { is_within(group, result) }
  }

  var suspects = List.filled(@providers.size, true)
  loop {
    // A member of a closed group serves nobody outside the suspects, so it's never let off.
    invariant every group: List<Bool> {
      if @is_closed(group) { is_within(group, suspects) }
    }

    outlet = @find_outlet(suspects) else return suspects
    suspects[outlet] = false
  }
}

spec fn is_within(inner: [Bool], outer: [Bool]) -> Bool {
  inner.size == outer.size and every at, is_member in inner {
    if is_member { outer[at] }
  }
}

// Finds a member of the group that serves someone outside it.
fn Services.find_outlet(self, group: [Bool]) -> Int? {
  require group.size == @providers.size

  for provider, service in @providers {
    if not group[provider] { continue }
    if service.to_units.any(weight => weight > 0) { return provider }
    for user, weight in service.to_support {
      if weight > 0 and not group[user] { return provider }
    }
  }

  none
}
