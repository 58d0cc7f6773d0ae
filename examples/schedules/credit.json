{
  "support": [
    {"name": "Canteen", "direct_cost": -1000.01, "allocate_by": "meals"},
    {"name": "Payroll", "direct_cost": 0, "allocate_by": "staff"}
  ],
  "business_units": [
    {"name": "North", "direct_cost": 500},
    {"name": "South", "direct_cost": 300},
    {"name": "West", "direct_cost": 0}
  ],
  "measures": {
    "meals": {"South": 7499.5, "Canteen": 900, "North": 12500.5, "West": 0},
    "staff": {"North": 12.5, "Canteen": 4}
  }
}
