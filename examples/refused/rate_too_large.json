{
  "support": [
    {"name": "Audit", "direct_cost": 10000000, "allocate_by": "hours"}
  ],
  "business_units": [
    {"name": "North", "direct_cost": 0}
  ],
  "measures": {
    "hours": {"North": 0.000001}
  }
}
