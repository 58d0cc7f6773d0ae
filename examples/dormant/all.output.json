{"support":[{"name":"Training","direct_cost":0.00,"full_cost":0.00,"measure":"courses","quantity":0.000000,"rate":0.000000,"charges":[]}],"units":[{"name":"North","direct_cost":500.00,"charged":0.00,"rounding":0.00,"total":500.00},{"name":"South","direct_cost":300.00,"charged":0.00,"rounding":0.00,"total":300.00}]}
