Report of the Select Board
The board met often this year and thanks all who served.
~
Account             FY2026    FY2027
Police
  Salaries          40,000    42,000
  Fuel               5,000     6,000
Total Police        45,000    48,000
Highway
  Paving            20,000    25,000
~
Account             FY2026    FY2027
  Salt               3,000     4,000
  Sand                         1,500
Total Highway       23,000    30,500
~
Fund    Opened   Principal   Income   Spent   Balance
Poor      1884       9,000      300     100     9,200
School    1902       4,000      150      50     4,100
