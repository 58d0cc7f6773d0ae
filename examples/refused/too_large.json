{
  "support": [
    {"name": "Computing", "direct_cost": 0, "allocate_by": "tickets"},
    {"name": "Facilities", "direct_cost": 50000000000000000, "allocate_by": "floor_space"}
  ],
  "business_units": [
    {"name": "Retail", "direct_cost": 0}
  ],
  "measures": {
    "floor_space": {"Computing": 1000000, "Retail": 1000000},
    "tickets": {"Facilities": 1000000}
  }
}
