Facilities (floor_space)  Quantity       Rate    Amount
  Direct cost                                  1,000.02
  Full cost                    100  10.000200  1,000.02
  Charged to Computing          50  10.000200    500.01
  Charged to Payroll            50  10.000200    500.01

Computing (tickets)       Quantity       Rate    Amount
  Direct cost                                      0.00
  Charged by Facilities         50  10.000200    500.01
  Full cost                    100   5.000100    500.01
  Charged to Online             55   5.000100    275.01
  Charged to Retail             45   5.000100    225.00

Payroll (staff)           Quantity       Rate    Amount
  Direct cost                                      0.00
  Charged by Facilities         50  10.000200    500.01
  Full cost                    100   5.000100    500.01
  Charged to Farms              40   5.000100    200.01
  Charged to Mills              35   5.000100    175.00
  Charged to Ports              25   5.000100    125.00

Online                    Quantity       Rate    Amount
  Direct cost                                     10.00
  Charged by Computing          55   5.000100    275.01
  Total                                          285.01

Retail                    Quantity       Rate    Amount
  Direct cost                                     20.00
  Charged by Computing          45   5.000100    225.00
  Rounding                                         0.01
  Total                                          245.01

Farms                     Quantity       Rate    Amount
  Direct cost                                     30.00
  Charged by Payroll            40   5.000100    200.01
  Rounding                                        -0.01
  Total                                          230.00

Mills                     Quantity       Rate    Amount
  Direct cost                                     40.00
  Charged by Payroll            35   5.000100    175.00
  Total                                          215.00

Ports                     Quantity       Rate    Amount
  Direct cost                                     50.00
  Charged by Payroll            25   5.000100    125.00
  Total                                          175.00

All business units                             1,150.02
