{
  "support": [
    {"name": "Facilities", "direct_cost": 90000, "allocate_by": "floor_space"},
    {"name": "Computing", "direct_cost": 45000.50, "allocate_by": "tickets"},
    {"name": "Payroll", "direct_cost": 12000, "allocate_by": "headcount"}
  ],
  "business_units": [
    {"name": "Retail", "direct_cost": 1000},
    {"name": "Wholesale", "direct_cost": 2500.25}
  ],
  "measures": {
    "floor_space": {"Computing": 300, "Payroll": 100, "Retail": 700, "Wholesale": 600},
    "tickets": {"Facilities": 40, "Payroll": 25, "Retail": 110, "Wholesale": 57},
    "headcount": {"Facilities": 6, "Computing": 9.5, "Retail": 41, "Wholesale": 23}
  }
}
