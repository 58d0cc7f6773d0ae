{
  "support": [
    {"name": "Training", "direct_cost": 0, "allocate_by": "courses"},
    {"name": "Facilities", "direct_cost": 900, "allocate_by": "floor_space"},
    {"name": "Computing", "direct_cost": 100, "allocate_by": "tickets"}
  ],
  "business_units": [
    {"name": "North", "direct_cost": 0}
  ],
  "measures": {
    "floor_space": {"Training": 10, "Computing": 80},
    "tickets": {"Facilities": 5},
    "courses": {}
  }
}
