North               Step-down
  Direct cost          100.00
  From Training          0.00
  From Facilities    3,000.00
  Total              3,100.00

South               Step-down
  Direct cost          200.00
  From Training          0.00
  From Facilities    6,000.00
  Total              6,200.00

All business units   9,300.00
