{
  "support": [
    {"name": "Facilities", "direct_cost": 1000.02, "allocate_by": "floor_space"},
    {"name": "Computing", "direct_cost": 0, "allocate_by": "tickets"},
    {"name": "Payroll", "direct_cost": 0, "allocate_by": "staff"}
  ],
  "business_units": [
    {"name": "Online", "direct_cost": 10},
    {"name": "Retail", "direct_cost": 20},
    {"name": "Farms", "direct_cost": 30},
    {"name": "Mills", "direct_cost": 40},
    {"name": "Ports", "direct_cost": 50}
  ],
  "measures": {
    "floor_space": {"Computing": 50, "Payroll": 50},
    "tickets": {"Online": 55, "Retail": 45},
    "staff": {"Farms": 40, "Mills": 35, "Ports": 25}
  }
}
