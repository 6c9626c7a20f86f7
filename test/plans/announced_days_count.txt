PROPOSED CALENDAR
Each opening shows its expected catch of the run that it's for. All other days are closed.

Date            Mouth
Thu 2027-06-10  Elders (120)
Sat 2027-06-12  Elders (120)
Sun 2027-06-13  Elders (60)

PRIORITIES
Priority   Reach  Gear  Run      Days  Wanted  Cautious  Expected
1. Elders  Mouth  net   Sockeye     3     250       250       300

EXPECTED CATCHES
Priority  Sockeye
Elders        300

RUNS
Run      Forecast  Arriving  Caught  Lost  Spawning   Goal
Sockeye  cautious     3,500     250     0     3,250  2,800
Sockeye  expected     4,200     300     0     3,900  2,800

OPENINGS TO WITHDRAW FIRST
Each row shows the cautious forecast's spawners once it and those above it are withdrawn.
A dash means that it takes none of that run in that forecast, and needn't close for its sake.

Order  Date            Reach  Priority  Sockeye
1      Thu 2027-06-10  Mouth  Elders      3,350
2      Sun 2027-06-13  Mouth  Elders      3,400
3      Sat 2027-06-12  Mouth  Elders      3,500

IF A RUN COMES IN BELOW THE CAUTIOUS FORECAST
Withdraw these openings to keep its goal. "all!" means that it misses the goal even then.

Run      5% low  10% low  20% low  30% low  50% low
Sockeye    none     none      1-3     all!     all!

TO PROTECT THE PRIORITIES IN A LOW RUN
Withdraw these lower openings to leave each the catch shown. A goal may need more.

Priority      5% low     10% low     20% low     30% low     50% low
Elders    none (237)  none (225)  none (200)  none (175)  none (125)
