{
  "support": [
    {"name": "Facilities", "direct_cost": 600000, "allocate_by": "floor_space"},
    {"name": "Finance", "direct_cost": 250000, "allocate_by": "revenue"}
  ],
  "business_units": [
    {"name": "Retail", "direct_cost": 400000},
    {"name": "Wholesale", "direct_cost": 200000}
  ],
  "measures": {
    "floor_space": {"Finance": 1600, "Retail": 2400, "Wholesale": 4000},
    "revenue": {"Facilities": 1200000, "Retail": 412345678, "Wholesale": 298765432}
  }
}
