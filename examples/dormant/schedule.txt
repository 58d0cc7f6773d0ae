Training (courses)        Quantity        Rate        Amount
  Direct cost                                           0.00
  Full cost                      0    0.000000          0.00

Facilities (floor_space)  Quantity        Rate        Amount
  Direct cost                                     600,000.00
  Charged by Computing         200  120.408163     24,081.63
  Full cost                  8,000   78.010204    624,081.63
  Charged to Computing       1,600   78.010204    124,816.32
  Charged to Retail          2,400   78.010204    187,224.49
  Charged to Wholesale       4,000   78.010204    312,040.82

Computing (tickets)       Quantity        Rate        Amount
  Direct cost                                     116,000.00
  Charged by Facilities      1,600   78.010204    124,816.32
  Full cost                  2,000  120.408163    240,816.32
  Charged to Facilities        200  120.408163     24,081.63
  Charged to Retail          1,600  120.408163    192,653.06
  Charged to Wholesale         200  120.408163     24,081.63

Retail                    Quantity        Rate        Amount
  Direct cost                                     400,000.00
  Charged by Facilities      2,400   78.010204    187,224.49
  Charged by Computing       1,600  120.408163    192,653.06
  Total                                           779,877.55

Wholesale                 Quantity        Rate        Amount
  Direct cost                                     200,000.00
  Charged by Facilities      4,000   78.010204    312,040.82
  Charged by Computing         200  120.408163     24,081.63
  Total                                           536,122.45

All business units                              1,316,000.00
