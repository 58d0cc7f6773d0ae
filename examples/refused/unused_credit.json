{
  "support": [
    {"name": "Training", "direct_cost": 0, "allocate_by": "courses"},
    {"name": "Canteen", "direct_cost": -0.01, "allocate_by": "meals"}
  ],
  "business_units": [
    {"name": "North", "direct_cost": 500}
  ],
  "measures": {
    "courses": {},
    "meals": {"North": 0}
  }
}
