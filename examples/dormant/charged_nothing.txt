Canteen (meals)        Quantity        Rate  Amount
  Direct cost                                  0.00
  Full cost                  40    0.000000    0.00
  Charged to Training        30    0.000000    0.00
  Charged to North           10    0.000000    0.00

Payroll (headcount)    Quantity        Rate  Amount
  Direct cost                                800.00
  Full cost                   4  200.000000  800.00
  Charged to North            3  200.000000  600.00
  Charged to South            1  200.000000  200.00

Training (courses)     Quantity        Rate  Amount
  Direct cost                                  0.00
  Charged by Canteen         30    0.000000    0.00
  Full cost                   0    0.000000    0.00

North                  Quantity        Rate  Amount
  Direct cost                                  0.00
  Charged by Canteen         10    0.000000    0.00
  Charged by Payroll          3  200.000000  600.00
  Total                                      600.00

South                  Quantity        Rate  Amount
  Direct cost                                 50.00
  Charged by Payroll          1  200.000000  200.00
  Total                                      250.00

All business units                           850.00
