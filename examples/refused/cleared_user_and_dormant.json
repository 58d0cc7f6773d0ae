{
  "support": [
    {"name": "Training", "direct_cost": 0, "allocate_by": "courses"},
    {"name": "Facilities", "direct_cost": 600, "allocate_by": "floor_space"},
    {"name": "Computing", "direct_cost": 116, "allocate_by": "tickets"}
  ],
  "business_units": [
    {"name": "North", "direct_cost": 0}
  ],
  "measures": {
    "courses": {},
    "floor_space": {"Training": 5, "North": 20},
    "tickets": {"Facilities": 2}
  }
}
