{
  "support": [
    {"name": "Facilities", "direct_cost": 900, "allocate_by": "floor_space"},
    {"name": "Training", "direct_cost": 0, "allocate_by": "courses"}
  ],
  "business_units": [
    {"name": "North", "direct_cost": 0}
  ],
  "measures": {
    "floor_space": {"Training": 10, "North": 80},
    "courses": {}
  }
}
