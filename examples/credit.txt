North               Step-down
  Direct cost           12.50
  From Rebate           -0.33
  Total                 12.17

South               Step-down
  Direct cost            0.00
  From Rebate           -0.33
  Total                 -0.33

West                Step-down
  Direct cost            0.00
  From Rebate           -0.34
  Total                 -0.34

All business units      11.50
