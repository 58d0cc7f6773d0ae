{
  "support": [
    {"name": "Training", "direct_cost": 0, "allocate_by": "courses"},
    {"name": "Facilities", "direct_cost": 9000, "allocate_by": "floor_space"}
  ],
  "business_units": [
    {"name": "North", "direct_cost": 100},
    {"name": "South", "direct_cost": 200}
  ],
  "measures": {
    "courses": {},
    "floor_space": {"Training": 500, "North": 100, "South": 200}
  }
}
