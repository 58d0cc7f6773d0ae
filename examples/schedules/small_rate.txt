Audit (revenue)           Quantity            Rate     Amount
  Direct cost                                       55,000.00
  Full cost         40,000,000,000  0.000001375000  55,000.00
  Charged to North  30,000,000,000  0.000001375000  41,250.00
  Charged to South  10,000,000,000  0.000001375000  13,750.00

North                     Quantity            Rate     Amount
  Direct cost                                            0.00
  Charged by Audit  30,000,000,000  0.000001375000  41,250.00
  Total                                             41,250.00

South                     Quantity            Rate     Amount
  Direct cost                                            0.00
  Charged by Audit  10,000,000,000  0.000001375000  13,750.00
  Total                                             13,750.00

All business units                                  55,000.00
