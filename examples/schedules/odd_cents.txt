Facilities (floor_space)  Quantity        Rate     Amount
  Direct cost                                    2,200.00
  Charged by Computing           8  396.621622   3,172.97
  Full cost                    160   33.581081   5,372.97
  Charged to Computing          10   33.581081     335.81
  Charged to North              70   33.581081   2,350.67
  Charged to South              70   33.581081   2,350.68
  Charged to West               10   33.581081     335.81

Computing (tickets)       Quantity        Rate     Amount
  Direct cost                                    7,200.00
  Charged by Facilities         10   33.581081     335.81
  Full cost                     19  396.621622   7,535.81
  Charged to Facilities          8  396.621622   3,172.97
  Charged to North               5  396.621622   1,983.11
  Charged to South               4  396.621622   1,586.48
  Charged to West                2  396.621622     793.25

North                     Quantity        Rate     Amount
  Direct cost                                    1,000.00
  Charged by Facilities         70   33.581081   2,350.67
  Charged by Computing           5  396.621622   1,983.11
  Total                                          5,333.78

South                     Quantity        Rate     Amount
  Direct cost                                    2,000.00
  Charged by Facilities         70   33.581081   2,350.68
  Charged by Computing           4  396.621622   1,586.48
  Total                                          5,937.16

West                      Quantity        Rate     Amount
  Direct cost                                    3,000.00
  Charged by Facilities         10   33.581081     335.81
  Charged by Computing           2  396.621622     793.25
  Total                                          4,129.06

All business units                              15,400.00
