// The terms in which `schedule` makes its claims. None of this runs.
part of scheduling

// Whether each support department has an account, which charges just the users that it should.
pub spec fn Schedule.lists_every_use(self, given: Company, method: Method) -> Bool {
  @support.size == given.support.size and every at, account in @support {
    account.is_for(given.support[at])
      and account.quantity.units == usage_of(given, method).quantities[at].sum()
      and lists_users(account.charges, given.names(), usage_of(given, method).quantities[at])
  }
}

spec fn SupportAccount.is_for(self, department: SupportDepartment) -> Bool {
  @name == department.name
    and @direct_cost == department.direct_cost
    and @measure == department.allocate_by
}

// The numbers of the departments whose quantities are above zero, in order.
spec fn users_of(quantities: [Int]) -> [Int] {
  claim every user in result { 0 <= user < quantities.size }

  range_list(0, quantities.size).filter(user => quantities[user] > 0)
}

spec fn lists_users(listed: [Charge], names: [Text], quantities: [Int]) -> Bool {
  names.size == quantities.size
    and listed.size == users_of(quantities).size
    and every at, user in users_of(quantities) {
      listed[at].user == names[user] and listed[at].quantity.units == quantities[user]
    }
}

// Whether each support department charges out its direct cost plus all that it's charged.
pub spec fn Schedule.clears_every_department(self) -> Bool {
  every account in @support {
    account.full_cost.units == account.charges.sum(charge => charge.amount.units)
      and account.full_cost.units == account.direct_cost.units + @charged_to(account.name)
  }
}

spec fn Schedule.charged_to(self, name: Text) -> Int {
  @support.sum(account => billed_to(name, account.charges))
}

spec fn billed_to(name: Text, listed: [Charge]) -> Int {
  listed.sum(charge => if charge.user == name { charge.amount.units } else { 0 })
}

// Whether each unit's direct cost, charges and rounding add up to its total in the report.
pub spec fn Schedule.adds_up_to(self, allocated: Allocation) -> Bool {
  @units.size == allocated.units.size and every at, unit in @units {
    unit.adds_up_to(allocated.units[at]) and unit.charged.units == @charged_to(unit.name)
  }
}

spec fn UnitAccount.adds_up_to(self, reported: UnitCost) -> Bool {
  @name == reported.name
    and @direct_cost == reported.direct_cost
    and @total == reported.total
    and @direct_cost.units + @charged.units + @rounding.units == @total.units
}

// Whether no rounding is more than a cent, and they neither make nor lose any money.
pub spec fn Schedule.has_harmless_roundings(self) -> Bool {
  every unit in @units { -1 <= unit.rounding.units <= 1 }
    and @units.sum(unit => unit.rounding.units) == 0
}

// Whether each dormant department has an account with nothing in it, and is charged nothing.
pub spec fn Schedule.leaves_the_dormant_empty(self, given: Company) -> Bool {
  @support.size == given.support.size and every at, account in @support {
    if is_dormant(given, at) { account.is_empty() and @charged_to(account.name) == 0 }
  }
}

spec fn SupportAccount.is_empty(self) -> Bool {
  @full_cost.units == 0 and @quantity.units == 0 and @rate == :six_places(0) and @charges.size == 0
}

// Whether the charges, full costs and rates are those that solve the method's equations, once
// they're rounded. `settling_is_unique` shows that there's only one solution.
pub spec fn Schedule.rounds_the_solution(self, given: Company, method: Method) -> Bool {
  used = usage_of(given, method)
  any exact: ExactCharges { exact.settle(used, costs_of(given)) and @rounds(exact, used) }
}

spec fn Schedule.rounds(self, exact: ExactCharges, used: Usage) -> Bool {
  exact.numerators.size == @support.size
    and used.quantities.size == @support.size
    and every at, account in @support {
      account.rounds(exact.numerators[at], exact.whole, used.quantities[at])
    }
}

spec fn SupportAccount.rounds(self, exact: [Int], whole: Int, quantities: [Int]) -> Bool {
  exact.size == quantities.size
    and @charges.size == users_of(quantities).size
    and every at, user in users_of(quantities) {
      is_near(@charges[at].amount.units, exact[user], whole)
    }
    and is_near(@full_cost.units, exact.sum(), whole)
    and is_rate(@rate, exact.sum(), whole, quantities.sum())
    and is_fit_to_check_by(@rate, exact.sum(), whole, quantities.sum())
}

// Whether the department that the error names has such a figure.
pub spec fn LimitError.is_true_of(self, given: Company, method: Method) -> Bool {
  used = usage_of(given, method)
  any exact: ExactCharges {
    exact.settle(used, costs_of(given))
      and (any at, department in given.support {
        @is_true_of_support(
          department.name,
          exact.numerators[at].sum(),
          exact.whole,
          used.quantities[at].sum(),
        )
      }
        or any at, unit in given.business_units {
          @is_true_of_unit(unit.name, exact.received(given.support.size + at), exact.whole)
        })
  }
}

spec fn LimitError.is_true_of_support(
  self,
  name: Text,
  full_cost: Int,
  whole: Int,
  quantity: Int,
) -> Bool {
  match self {
    :amount_too_large(department) =>
      department == name and magnitude(full_cost) > Int.max_value() * whole
    :rate_too_large(department) =>
      department == name and is_rate_too_large(full_cost, whole, quantity)
    :quantity_too_large(department) => department == name and quantity > Int.max_value()
  }
}

// A unit's charges can be a cent more than the report allocates to it, so this leaves a cent's
// room.
spec fn LimitError.is_true_of_unit(self, name: Text, charged: Int, whole: Int) -> Bool {
  self is :amount_too_large(department)
    and department == name
    and magnitude(charged) > (Int.max_value() - 1) * whole
}
