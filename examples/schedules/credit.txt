Canteen (meals)       Quantity       Rate     Amount
  Direct cost                              -1,000.01
  Full cost             20,000  -0.050001  -1,000.01
  Charged to North    12,500.5  -0.050001    -625.03
  Charged to South     7,499.5  -0.050001    -374.98

Payroll (staff)       Quantity       Rate     Amount
  Direct cost                                   0.00
  Full cost               12.5   0.000000       0.00
  Charged to North        12.5   0.000000       0.00

North                 Quantity       Rate     Amount
  Direct cost                                 500.00
  Charged by Canteen  12,500.5  -0.050001    -625.03
  Charged by Payroll      12.5   0.000000       0.00
  Total                                      -125.03

South                 Quantity       Rate     Amount
  Direct cost                                 300.00
  Charged by Canteen   7,499.5  -0.050001    -374.98
  Total                                       -74.98

West                  Quantity       Rate     Amount
  Direct cost                                   0.00
  Total                                         0.00

All business units                           -200.01
