{
  "support": [
    {"name": "Canteen", "direct_cost": 0.00, "allocate_by": "meals"},
    {"name": "Payroll", "direct_cost": 100, "allocate_by": "headcount"},
    {"name": "Training", "direct_cost": 0, "allocate_by": "courses"}
  ],
  "business_units": [
    {"name": "North", "direct_cost": 500},
    {"name": "South", "direct_cost": 300}
  ],
  "measures": {
    "meals": {"Canteen": 40},
    "headcount": {"North": 20, "South": 10},
    "courses": {"Payroll": 0, "North": 0, "South": 0}
  }
}
