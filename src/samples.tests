// Companies that several modules' tests share.
import ./company { BusinessUnit, Company, Money, Quantity, SupportDepartment }

// Builds a company with support departments S0, S1… and business units U0, U1…. Each support
// department has a direct cost and a measure of its own, m0, m1…, whose whole quantities are listed
// for the support departments and then for the units.
pub fn company_of(support: [(Money, List<Int>)], unit_costs: [Money]) -> Company {
  var built = Company { support: [], business_units: [], measures: Map() }
  for at, direct_cost in unit_costs {
    built.business_units.push(BusinessUnit { name: "U{at}", direct_cost })
  }

  for at, (direct_cost, usage) in support {
    built.support.push(SupportDepartment { name: "S{at}", direct_cost, allocate_by: "m{at}" })
    var quantities = Map<Text, Quantity>()
    for user, quantity in usage {
      name = if user < support.size { "S{user}" } else { "U{user - support.size}" }
      quantities[name] = Quantity(quantity)
    }

    built.measures["m{at}"] = quantities
  }

  built
}

// S0 gives 20% of its service to S1, which gives 10% of its own back.
pub fn mutual_pair() -> Company {
  company_of([(600_000, [0, 1600, 2400, 4000]), (116_000, [200, 0, 1600, 200])], [400_000, 200_000])
}
