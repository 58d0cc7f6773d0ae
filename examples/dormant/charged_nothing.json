{
  "support": [
    {"name": "Canteen", "direct_cost": 0, "allocate_by": "meals"},
    {"name": "Payroll", "direct_cost": 800, "allocate_by": "headcount"},
    {"name": "Training", "direct_cost": 0, "allocate_by": "courses"}
  ],
  "business_units": [
    {"name": "North", "direct_cost": 0},
    {"name": "South", "direct_cost": 50}
  ],
  "measures": {
    "meals": {"Training": 30, "North": 10},
    "headcount": {"North": 3, "South": 1},
    "courses": {"Training": 4}
  }
}
