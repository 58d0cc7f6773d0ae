{
  "support": [
    {"name": "Payroll", "direct_cost": 100, "allocate_by": "headcount"},
    {"name": "Training", "direct_cost": 0, "allocate_by": "courses"}
  ],
  "business_units": [
    {"name": "North", "direct_cost": 500}
  ],
  "measures": {
    "headcount": {"North": 20},
    "courses": {"Payroll": 2}
  }
}
