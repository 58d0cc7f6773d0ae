Retail                 Step-down  Simultaneous  Difference
  Direct cost         400,000.00    400,000.00        0.00
  From Facilities     286,666.67    281,632.65   -5,034.02
  From Training             0.00          0.00        0.00
  From Computing      103,111.11     98,244.90   -4,866.21
  Total               789,777.78    779,877.55   -9,900.23

Wholesale              Step-down  Simultaneous  Difference
  Direct cost         200,000.00    200,000.00        0.00
  From Facilities     313,333.33    318,367.35    5,034.02
  From Training             0.00          0.00        0.00
  From Computing       12,888.89     17,755.10    4,866.21
  Total               526,222.22    536,122.45    9,900.23

All business units  1,316,000.00  1,316,000.00        0.00
