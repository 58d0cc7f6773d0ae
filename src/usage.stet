// Who uses whose service, as the claims see it. None of this runs, and it shares nothing with the
// code in services.stet, which is proved against it.
import ./allocation { Method }
import ./company { Company }

// `quantities` has a row for each support department, and a column for each department's number.
pub spec data Usage { quantities: List<List<Int>>, department_count: Int }

pub spec fn Usage.is_valid(self) -> Bool {
  @quantities.size <= @department_count and every row in @quantities {
    row.size == @department_count and every quantity in row { quantity >= 0 }
  }
}

// The use that a method charges for.
pub spec fn usage_of(given: Company, method: Method) -> Usage {
  claim result.quantities.size == given.support.size
  claim result.department_count == given.support.size + given.business_units.size
  claim every provider, row in result.quantities {
    row.size == result.department_count
      and every user, quantity in row { quantity == charged_use(given, method, provider, user) }
  }

  departments = range_list(0, given.names().size)
  Usage {
    quantities: range_list(0, given.support.size)
      .map(provider => departments.map(user => charged_use(given, method, provider, user))),
    department_count: departments.size,
  }
}

pub spec fn charged_use(given: Company, method: Method, provider: Int, user: Int) -> Int {
  require 0 <= provider < given.support.size, 0 <= user < given.names().size

  is_charged = match method {
    :step_down => user > provider
    :simultaneous => user != provider
  }

  quantities = given.measures.get(given.support[provider].allocate_by) else return 0
  quantity = quantities.get(given.names()[user]) else return 0
  if is_charged { quantity.units } else { 0 }
}

pub spec fn Usage.is_unused(self, provider: Int) -> Bool {
  0 <= provider < @quantities.size and every quantity in @quantities[provider] { quantity == 0 }
}

// Whether the flagged support departments serve only one another.
pub spec fn Usage.is_closed(self, group: [Bool]) -> Bool {
  group.size == @quantities.size and every provider, row in @quantities {
    every user, quantity in row {
      if group[provider] and quantity != 0 { user < group.size and group[user] }
    }
  }
}

pub spec fn Usage.is_trapped(self, provider: Int) -> Bool {
  0 <= provider < @quantities.size
    and any group: List<Bool> { @is_closed(group) and group[provider] }
}

// Whether no chain of services leads from a support department to a business unit. There's none if
// the origin is in a group that serves neither that unit nor any support department outside it.
pub spec fn Usage.has_no_route(self, origin: Int, unit: Int) -> Bool {
  any group: List<Bool> { @keeps_away(group, origin, unit) }
}

pub spec fn Usage.keeps_away(self, group: [Bool], origin: Int, unit: Int) -> Bool {
  group.size == @quantities.size
    and 0 <= origin < group.size
    and group[origin]
    and every provider, row in @quantities {
      every user, quantity in row {
        if group[provider] and quantity != 0 {
          if user < group.size { group[user] } else { user != group.size + unit }
        }
      }
    }
}

// Whether some cost has no way to reach a business unit. A department that has nobody to charge is
// a closed group of one.
pub spec fn Usage.has_closed_group(self) -> Bool {
  any group: List<Bool> { @is_closed(group) and group.has(true) }
}

pub proof fn unused_is_closed(used: Usage, provider: Int) {
  require used.is_unused(provider), used.quantities.size <= 1 << 48
  claim used.has_closed_group()

  group = range_list(0, used.quantities.size).map(at => at == provider)
  prove used.is_closed(group) and group[provider]
}
