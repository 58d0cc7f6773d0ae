{"step_down":{"units":[{"name":"Retail","direct_cost":1000.00,"shares":[{"origin":"Facilities","amount":50874.45},{"origin":"Computing","amount":29535.24},{"origin":"Payroll","amount":7687.50}],"total":89097.19},{"name":"Wholesale","direct_cost":2500.25,"shares":[{"origin":"Facilities","amount":39125.55},{"origin":"Computing","amount":15465.26},{"origin":"Payroll","amount":4312.50}],"total":61403.56}]},"simultaneous":{"units":[{"name":"Retail","direct_cost":1000.00,"shares":[{"origin":"Facilities","amount":50573.30},{"origin":"Computing","amount":28773.26},{"origin":"Payroll","amount":7614.47}],"total":87961.03},{"name":"Wholesale","direct_cost":2500.25,"shares":[{"origin":"Facilities","amount":39426.70},{"origin":"Computing","amount":16227.24},{"origin":"Payroll","amount":4385.53}],"total":62539.72}]},"difference":{"units":[{"name":"Retail","direct_cost":0.00,"shares":[{"origin":"Facilities","amount":-301.15},{"origin":"Computing","amount":-761.98},{"origin":"Payroll","amount":-73.03}],"total":-1136.16},{"name":"Wholesale","direct_cost":0.00,"shares":[{"origin":"Facilities","amount":301.15},{"origin":"Computing","amount":761.98},{"origin":"Payroll","amount":73.03}],"total":1136.16}]}}
