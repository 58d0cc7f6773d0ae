{
  "support": [
    {"name": "Payroll", "direct_cost": 100, "allocate_by": "headcount"}
  ],
  "business_units": [
    {"name": "North", "direct_cost": 0},
    {"name": "north", "direct_cost": 0}
  ],
  "measures": {
    "headcount": {}
  }
}
