Facilities (floor_space)     Quantity            Rate        Amount
  Direct cost                                            600,000.00
  Charged by Finance        1,200,000  0.000519611026        623.53
  Full cost                     8,000       75.077942    600,623.53
  Charged to Finance            1,600       75.077942    120,124.70
  Charged to Retail             2,400       75.077942    180,187.06
  Charged to Wholesale          4,000       75.077942    300,311.77

Finance (revenue)            Quantity            Rate        Amount
  Direct cost                                            250,000.00
  Charged by Facilities         1,600       75.077942    120,124.70
  Full cost               712,311,110  0.000519611026    370,124.70
  Charged to Facilities     1,200,000  0.000519611026        623.53
  Charged to Retail       412,345,678  0.000519611026    214,259.36
  Charged to Wholesale    298,765,432  0.000519611026    155,241.81

Retail                       Quantity            Rate        Amount
  Direct cost                                            400,000.00
  Charged by Facilities         2,400       75.077942    180,187.06
  Charged by Finance      412,345,678  0.000519611026    214,259.36
  Total                                                  794,446.42

Wholesale                    Quantity            Rate        Amount
  Direct cost                                            200,000.00
  Charged by Facilities         4,000       75.077942    300,311.77
  Charged by Finance      298,765,432  0.000519611026    155,241.81
  Total                                                  655,553.58

All business units                                     1,450,000.00
