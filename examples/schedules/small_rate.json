{
  "support": [
    {"name": "Audit", "direct_cost": 55000, "allocate_by": "revenue"}
  ],
  "business_units": [
    {"name": "North", "direct_cost": 0},
    {"name": "South", "direct_cost": 0}
  ],
  "measures": {
    "revenue": {"North": 30000000000, "South": 10000000000}
  }
}
