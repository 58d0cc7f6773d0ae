{
  "support": [
    {"name": "Training", "direct_cost": 0, "allocate_by": "courses"}
  ],
  "business_units": [
    {"name": "North", "direct_cost": 500},
    {"name": "South", "direct_cost": 300}
  ],
  "measures": {
    "courses": {}
  }
}
