{
  "support": [
    {"name": "Facilities", "direct_cost": 900, "allocate_by": "floor_space"},
    {"name": "Canteen", "direct_cost": 0, "allocate_by": "meals"},
    {"name": "Training", "direct_cost": 0, "allocate_by": "courses"}
  ],
  "business_units": [
    {"name": "North", "direct_cost": 0}
  ],
  "measures": {
    "floor_space": {"North": 80},
    "meals": {"Training": 5},
    "courses": {}
  }
}
