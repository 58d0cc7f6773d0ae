{
  "support": [
    {"name": "Rebate", "direct_cost": "-1.00", "allocate_by": "headcount"}
  ],
  "business_units": [
    {"name": "North", "direct_cost": "12.50"},
    {"name": "South", "direct_cost": "0"},
    {"name": "West", "direct_cost": "0"}
  ],
  "measures": {
    "headcount": {"Rebate": "50", "North": "2.5", "South": "2.5", "West": "2.5"},
    "floor_space": {"North": "9"}
  }
}
