// Who uses whose service, as the claims see it. None of this runs, and it shares nothing with the
// code in services.stet, which is proved against it.
import ./company { Company }
import ./methods { Method }

// `quantities` has a row for each support department, and a column for each department's number.
pub spec data Usage { quantities: List<List<Int>>, department_count: Int }

pub spec fn Usage.is_valid(self) -> Bool {
  @quantities.size <= @department_count and every row in @quantities {
    row.size == @department_count and every quantity in row { quantity >= 0 }
  }
}

// The use that a method charges for.
pub spec fn usage_of(given: Company, method: Method) -> Usage {
  claim result.quantities.size == given.support.size
  claim result.department_count == given.support.size + given.business_units.size
  claim every provider, row in result.quantities {
    row.size == result.department_count
      and every user, quantity in row { quantity == charged_use(given, method, provider, user) }
  }

  departments = range_list(0, given.names().size)
  Usage {
    quantities: range_list(0, given.support.size)
      .map(provider => departments.map(user => charged_use(given, method, provider, user))),
    department_count: departments.size,
  }
}

pub spec fn charged_use(given: Company, method: Method, provider: Int, user: Int) -> Int {
  require 0 <= provider < given.support.size, 0 <= user < given.names().size

  is_charged = match method {
    :step_down => user > provider
    :simultaneous => user != provider
  }

  quantities = given.measures.get(given.support[provider].allocate_by) else return 0
  quantity = quantities.get(given.names()[user]) else return 0
  if is_charged { quantity.units } else { 0 }
}

pub spec fn Usage.is_unused(self, provider: Int) -> Bool {
  0 <= provider < @quantities.size and every quantity in @quantities[provider] { quantity == 0 }
}

// Whether the flagged support departments serve only one another.
pub spec fn Usage.is_closed(self, group: [Bool]) -> Bool {
  group.size == @quantities.size and every provider, row in @quantities {
    every user, quantity in row {
      if group[provider] and quantity != 0 { user < group.size and group[user] }
    }
  }
}

// Whether it's in a closed group, so that no chain of services leads from it to a business unit.
pub spec fn Usage.is_trapped(self, provider: Int) -> Bool {
  0 <= provider < @quantities.size
    and any group: List<Bool> { @is_closed(group) and group[provider] }
}

// Whether no chain of services leads from a support department to a business unit. There's none if
// the origin is in a group that serves neither that unit nor any support department outside it.
pub spec fn Usage.has_no_route(self, origin: Int, unit: Int) -> Bool {
  any group: List<Bool> { @keeps_away(group, origin, unit) }
}

pub spec fn Usage.keeps_away(self, group: [Bool], origin: Int, unit: Int) -> Bool {
  group.size == @quantities.size
    and 0 <= origin < group.size
    and group[origin]
    and every provider, row in @quantities {
      every user, quantity in row {
        if group[provider] and quantity != 0 {
          if user < group.size { group[user] } else { user != group.size + unit }
        }
      }
    }
}

// Whether some cost has no way to reach a business unit. A department that has nobody to charge is
// a closed group of one.
pub spec fn Usage.has_closed_group(self) -> Bool {
  any group: List<Bool> { @is_closed(group) and group.has(true) }
}

// Whether this has just the uses in `all` that are by later departments.
pub spec fn Usage.is_forward_part_of(self, all: Usage) -> Bool {
  @department_count == all.department_count
    and @quantities.size == all.quantities.size
    and every provider, row in @quantities {
      row.size == all.quantities[provider].size and every user, quantity in row {
        quantity == if user > provider { all.quantities[provider][user] } else { 0 }
      }
    }
}

// The support departments' direct costs, in cents.
pub spec fn costs_of(given: Company) -> [Int] {
  given.support.map(department => department.direct_cost.units)
}

// Whether no chain of services leads to a support department from a cost that isn't zero, and its
// own cost is zero.
pub spec fn Usage.gets_no_cost(self, department: Int, costs: [Int]) -> Bool {
  0 <= department < @quantities.size
    and any group: List<Bool> { @holds_every_cost(group, costs) and not group[department] }
}

pub spec fn Usage.holds_every_cost(self, group: [Bool], costs: [Int]) -> Bool {
  @keeps_within(group)
    and costs.size == group.size
    and every at, cost in costs { cost == 0 or group[at] }
}

// Whether the flagged support departments serve no other support department.
pub spec fn Usage.keeps_within(self, group: [Bool]) -> Bool {
  group.size == @quantities.size and every provider, row in @quantities {
    every user, quantity in row {
      if group[provider] and quantity != 0 and user < group.size { group[user] }
    }
  }
}

// Whether a support department costs nothing, and no other department uses it, cleared or not.
pub spec fn is_dormant(given: Company, department: Int) -> Bool {
  usage_of(given, :simultaneous).is_unused(department)
    and given.support[department].direct_cost.units == 0
}

pub spec fn has_no_dormant(group: [Bool], given: Company) -> Bool {
  every at, is_member in group {
    if is_member { not is_dormant(given, at) }
  }
}

// Whether the method has the provider charge a dormant department directly, when the provider holds
// some cost or has no way to a unit.
pub spec fn is_fatal_charge(given: Company, method: Method, provider: Int, user: Int) -> Bool {
  used = usage_of(given, method)
  is_dormant(given, user)
    and 0 <= provider < given.support.size
    and used.quantities[provider][user] != 0
    and (not used.gets_no_cost(provider, costs_of(given)) or used.is_trapped(provider))
}

pub spec fn has_fatal_charge(given: Company, method: Method) -> Bool {
  any user in 0..given.support.size {
    any provider in 0..given.support.size { is_fatal_charge(given, method, provider, user) }
  }
}

pub proof fn unused_is_closed(used: Usage, provider: Int) {
  require used.is_unused(provider), used.quantities.size <= 1 << 48
  claim used.has_closed_group()

  group = range_list(0, used.quantities.size).map(at => at == provider)
  prove used.is_closed(group) and group[provider]
}
