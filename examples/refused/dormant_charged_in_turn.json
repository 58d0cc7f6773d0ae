{
  "support": [
    {"name": "Canteen", "direct_cost": 0, "allocate_by": "meals"},
    {"name": "Facilities", "direct_cost": 900, "allocate_by": "floor_space"},
    {"name": "Security", "direct_cost": 0, "allocate_by": "badges"},
    {"name": "Training", "direct_cost": 0, "allocate_by": "courses"},
    {"name": "Computing", "direct_cost": 100, "allocate_by": "tickets"}
  ],
  "business_units": [
    {"name": "North", "direct_cost": 0}
  ],
  "measures": {
    "meals": {"Training": 3, "North": 40},
    "floor_space": {"Security": 10, "North": 80},
    "badges": {"Training": 2, "North": 30},
    "courses": {},
    "tickets": {"Training": 4, "North": 50}
  }
}
