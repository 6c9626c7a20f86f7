PROPOSED CALENDAR
Each opening shows its expected catch of the run that it's for. All other days are closed.

Date            Mouth
Thu 2027-06-10  Elders (120)
Sat 2027-06-12  Elders (72)
Sun 2027-06-13  Elders (72)

PRIORITIES
Priority   Reach  Gear  Run      Days  Wanted  Cautious  Expected
1. Elders  Mouth  net   Sockeye     3     220       220       264

EXPECTED CATCHES
Priority  Sockeye  Chinook
Elders        264       12

RUNS
Run      Forecast  Arriving  Caught  Lost  Spawning   Goal
Sockeye  cautious     3,400     220     0     3,180  2,000
Sockeye  expected     4,080     264     0     3,816  2,000
Chinook  cautious       200      10     0       190    170
Chinook  expected       240      12     0       228    170

OPENINGS TO WITHDRAW FIRST
Each row shows the cautious forecast's spawners once it and those above it are withdrawn.
A dash means that it takes none of that run in that forecast, and needn't close for its sake.

Order  Date            Reach  Priority  Sockeye  Chinook
1      Sun 2027-06-13  Mouth  Elders      3,240        -
2      Sat 2027-06-12  Mouth  Elders      3,300        -
3      Thu 2027-06-10  Mouth  Elders      3,400      200

IF A RUN COMES IN BELOW THE CAUTIOUS FORECAST
Withdraw these openings to keep its goal. "all!" means that it misses the goal even then.

Run      5% low  10% low  20% low  30% low  50% low
Sockeye    none     none     none     none     all!
Chinook    none     none     all!     all!     all!

TO PROTECT THE PRIORITIES IN A LOW RUN
Withdraw these lower openings to leave each the catch shown. A goal may need more.

Priority      5% low     10% low     20% low     30% low     50% low
Elders    none (209)  none (198)  none (176)  none (154)  none (110)
