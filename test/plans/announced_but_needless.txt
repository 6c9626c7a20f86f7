PROPOSED CALENDAR
Each opening shows its expected catch of the run that it's for. All other days are closed.

Date            Mouth
Thu 2027-06-10  Elders (120)
Sun 2027-06-13  Elders (60)
Tue 2027-06-15  Elders (0)

PRIORITIES
Priority   Reach  Gear  Run      Days  Wanted  Cautious  Expected
1. Elders  Mouth  net   Sockeye     3     100       150       180

EXPECTED CATCHES
Priority  Sockeye
Elders        180

RUNS
Run      Forecast  Arriving  Caught  Lost  Spawning   Goal
Sockeye  cautious     3,700     150     0     3,550  2,800
Sockeye  expected     4,440     180     0     4,260  2,800

OPENINGS TO WITHDRAW FIRST
Each row shows the cautious forecast's spawners once it and those above it are withdrawn.
A dash means that it takes none of that run in that forecast, and needn't close for its sake.

Order  Date            Reach  Priority  Sockeye
1      Tue 2027-06-15  Mouth  Elders          -
2      Sun 2027-06-13  Mouth  Elders      3,600
3      Thu 2027-06-10  Mouth  Elders      3,700

IF A RUN COMES IN BELOW THE CAUTIOUS FORECAST
Withdraw these openings to keep its goal. "all!" means that it misses the goal even then.

Run      5% low  10% low  20% low  30% low  50% low
Sockeye    none     none     none     all!     all!

TO PROTECT THE PRIORITIES IN A LOW RUN
Withdraw these lower openings to leave each the catch shown. A goal may need more.

Priority      5% low     10% low     20% low     30% low    50% low
Elders    none (142)  none (135)  none (120)  none (105)  none (75)
