{
  "support": [
    {"name": "Canteen", "direct_cost": 10, "allocate_by": "meals"},
    {"name": "Security", "direct_cost": 0, "allocate_by": "badges"},
    {"name": "Facilities", "direct_cost": 600, "allocate_by": "floor_space"},
    {"name": "Training", "direct_cost": 0, "allocate_by": "courses"},
    {"name": "Computing", "direct_cost": 116, "allocate_by": "tickets"}
  ],
  "business_units": [
    {"name": "North", "direct_cost": 0}
  ],
  "measures": {
    "meals": {"Training": 5},
    "badges": {"Facilities": 2},
    "floor_space": {"Computing": 16},
    "courses": {},
    "tickets": {"Facilities": 2}
  }
}
