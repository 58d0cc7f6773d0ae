// What the operations department supplies, and the reasons for which it can be refused.
import json { Json }
import unicode

// An amount in any one currency. A negative cost is a credit.
pub type Money = Decimal(2)

// How much of something a department uses, such as 1,200 square meters or 12.5 people.
pub type Quantity = Decimal(6)

pub data Company {
  // The step-down method clears these in the order that they're listed.
  support: List<SupportDepartment>,
  business_units: List<BusinessUnit>,
  // Each measure's quantities, by department. A department that's left out uses none.
  measures: Map<Text, Map<Text, Quantity>>,
}

// `allocate_by` names the measure by which the department's cost is shared out.
pub data SupportDepartment { name: Text, direct_cost: Money, allocate_by: Text }
pub data BusinessUnit { name: Text, direct_cost: Money }

pub Company is Json

pub type InputError =
  | no_business_units
  | blank_name
  | duplicate_name(department: Text)
  | unknown_measure(department: Text, measure: Text)
  | unknown_department(measure: Text, department: Text)
  | negative_quantity(measure: Text, department: Text)
  | costs_too_large

pub InputError is Shown {
  fn text(self) -> Text {
    match self {
      :no_business_units => "there are no business units to receive the costs"
      :blank_name => "a department's name is blank"
      :duplicate_name(department) => "more than one department is named '{department}'"
      :unknown_measure(department, measure) =>
        "'{department}' is allocated by '{measure}', which isn't one of the measures"
      :unknown_department(measure, department) =>
        "the measure '{measure}' lists '{department}', which isn't a department"
      :negative_quantity(measure, department) =>
        "the measure '{measure}' is negative for '{department}'"
      :costs_too_large =>
        "the direct costs, ignoring signs, add up to more than {Money.units(Int.max_value())}"
    }
  }
}

// Every department's name, with the support departments first. A department's *number* is its
// position in this list.
pub spec fn Company.names(self) -> [Text] {
  @support.map(department => department.name) + @business_units.map(unit => unit.name)
}

pub spec fn Company.is_well_formed(self) -> Bool {
  @business_units.size > 0
    and are_distinct(@names())
    and @has_sound_measures()
    and @gross_cents() <= Int.max_value()
}

// Whether none of the names is blank, and no two look alike.
spec fn are_distinct(names: [Text]) -> Bool {
  every at, name in names {
    not unicode.name_key(name).is_empty()
      and every earlier in 0..at { unicode.name_key(names[earlier]) != unicode.name_key(name) }
  }
}

pub spec fn Company.has_sound_measures(self) -> Bool {
  every department in @support { @measures.has(department.allocate_by) }
    and every _, quantities in @measures {
      every department, quantity in quantities { @names().has(department) and quantity >= 0 }
    }
}

// All the direct costs, ignoring their signs.
pub spec fn Company.gross_cents(self) -> Int {
  @support.sum(department => magnitude(department.direct_cost.units))
    + @business_units.sum(unit => magnitude(unit.direct_cost.units))
}

pub spec fn magnitude(cents: Int) -> Int { max(cents, -cents) }

// Whether what the error says of the figures is true.
pub spec fn Company.has_mistake(self, mistake: InputError) -> Bool {
  match mistake {
    :no_business_units => @business_units.size == 0
    :blank_name => any name in @names() { unicode.name_key(name).is_empty() }
    :duplicate_name(department) => is_repeated(department, @names())
    :unknown_measure(department, measure) => not @measures.has(measure)
      and any provider in @support {
        provider.name == department and provider.allocate_by == measure
      }
    :unknown_department(measure, department) =>
      @measures.has(measure) and @measures[measure].has(department) and not @names().has(department)
    :negative_quantity(measure, department) => @measures.has(measure)
      and @measures[measure].has(department)
      and @measures[measure][department] < 0
    :costs_too_large => @gross_cents() > Int.max_value()
  }
}

spec fn is_repeated(name: Text, names: [Text]) -> Bool {
  any at in 0..names.size {
    names[at] == name
      and any earlier in 0..at { unicode.name_key(names[earlier]) == unicode.name_key(name) }
  }
}

// Fails with the first mistake that it finds in the figures.
pub fn Company.validate(self) fails InputError {
  claim succeeds == @is_well_formed()
  claim if fails mistake { @has_mistake(mistake) }

  if @business_units.is_empty() { fail InputError.no_business_units }

  names = @support.map(department => department.name) + @business_units.map(unit => unit.name)
  check_names(names)
  @check_measures(Set.of(names))
  @check_costs_fit()
}

// Names that differ only in case or outer spaces would look like one department in a report.
fn check_names(names: [Text]) {
  claim succeeds == are_distinct(names)
  claim if fails mistake {
    mistake is :blank_name and any name in names { unicode.name_key(name).is_empty() }
      or mistake is :duplicate_name(name) and is_repeated(name, names)
  }

  var seen = Set<Text>()
  for at, name in names {
    invariant every key: Text {
      seen.has(key) == any earlier in 0..at { unicode.name_key(names[earlier]) == key }
    }

    key = unicode.name_key(name)
    if key.is_empty() { fail InputError.blank_name }
    if not seen.add(key) { fail InputError.duplicate_name(name) }
  }
}

fn Company.check_measures(self, departments: Set<Text>) {
  proved require every name: Text { departments.has(name) == @names().has(name) }
  claim succeeds == @has_sound_measures()
  claim if fails mistake { @has_mistake(mistake) }

  for department in @support {
    if not @measures.has(department.allocate_by) {
      fail InputError.unknown_measure(department.name, department.allocate_by)
    }
  }

  for measure, quantities in @measures {
    for department, quantity in quantities {
      if not departments.has(department) { fail InputError.unknown_department(measure, department) }
      if quantity < 0 { fail InputError.negative_quantity(measure, department) }
    }
  }
}

// No share, total or difference can be larger than the sum of the costs without their signs.
fn Company.check_costs_fit(self) {
  claim succeeds == (@gross_cents() <= Int.max_value())
  claim if fails mistake { mistake is :costs_too_large }

  costs = @support.map(department => department.direct_cost)
    + @business_units.map(unit => unit.direct_cost)
  if costs.sum(cost => i128(cost.units).abs()) > Int.max_value() { fail InputError.costs_too_large }
}
