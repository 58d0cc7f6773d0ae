{
  "support": [
    {"name": "Training", "direct_cost": 0, "allocate_by": "courses"},
    {"name": "Facilities", "direct_cost": 600000, "allocate_by": "floor_space"},
    {"name": "Computing", "direct_cost": 116000, "allocate_by": "tickets"}
  ],
  "business_units": [
    {"name": "Retail", "direct_cost": 400000},
    {"name": "Wholesale", "direct_cost": 200000}
  ],
  "measures": {
    "floor_space": {"Computing": 1600, "Retail": 2400, "Wholesale": 4000},
    "tickets": {"Facilities": 200, "Retail": 1600, "Wholesale": 200},
    "courses": {"Training": 3, "Retail": 0}
  }
}
