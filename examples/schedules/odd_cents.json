{
  "support": [
    {"name": "Facilities", "direct_cost": 2200, "allocate_by": "floor_space"},
    {"name": "Computing", "direct_cost": 7200, "allocate_by": "tickets"}
  ],
  "business_units": [
    {"name": "North", "direct_cost": 1000},
    {"name": "South", "direct_cost": 2000},
    {"name": "West", "direct_cost": 3000}
  ],
  "measures": {
    "floor_space": {"Computing": 10, "North": 70, "South": 70, "West": 10},
    "tickets": {"Facilities": 8, "North": 5, "South": 4, "West": 2}
  }
}
