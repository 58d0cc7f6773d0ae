{"units":[{"name":"North","direct_cost":500.00,"shares":[{"origin":"Canteen","amount":0.00},{"origin":"Payroll","amount":66.67},{"origin":"Training","amount":0.00}],"total":566.67},{"name":"South","direct_cost":300.00,"shares":[{"origin":"Canteen","amount":0.00},{"origin":"Payroll","amount":33.33},{"origin":"Training","amount":0.00}],"total":333.33}]}
