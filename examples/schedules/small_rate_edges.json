{
  "support": [
    {"name": "Legal", "direct_cost": 10000, "allocate_by": "sales"},
    {"name": "Audit", "direct_cost": 9999.99, "allocate_by": "sales"},
    {"name": "Rebate", "direct_cost": -0.01, "allocate_by": "calls"},
    {"name": "Post", "direct_cost": 0, "allocate_by": "sales"}
  ],
  "business_units": [
    {"name": "North", "direct_cost": 0},
    {"name": "South", "direct_cost": 0}
  ],
  "measures": {
    "sales": {"North": 700000, "South": 300000},
    "calls": {"North": 3000000000, "South": 1000000000}
  }
}
