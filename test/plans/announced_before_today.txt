FISHED BEFORE 2027-06-12
Catches that weren't reported are estimated under the cautious forecast.

Priority  Days  Sockeye
Elders       1       60

PROPOSED CALENDAR
Each opening shows its expected catch of the run that it's for. All other days are closed.

Date            Mouth
Sat 2027-06-12  Elders (120)
Sun 2027-06-13  Elders (60)

PRIORITIES
Priority   Reach  Gear  Run      Days  Wanted  Cautious  Expected
1. Elders  Mouth  net   Sockeye     3     100       210       240

EXPECTED CATCHES
Priority  Sockeye
Elders        240

RUNS
Run      Forecast  Arriving  Caught  Lost  Spawning   Goal
Sockeye  cautious     3,700     210     0     3,490  2,800
Sockeye  expected     4,440     240     0     4,200  2,800

OPENINGS TO WITHDRAW FIRST
Each row shows the cautious forecast's spawners once it and those above it are withdrawn.
A dash means that it takes none of that run in that forecast, and needn't close for its sake.

Order  Date            Reach  Priority  Sockeye
1      Sun 2027-06-13  Mouth  Elders      3,540
2      Sat 2027-06-12  Mouth  Elders      3,640

IF A RUN COMES IN BELOW THE CAUTIOUS FORECAST
Withdraw these openings to keep its goal. "all!" means that it misses the goal even then.

Run      5% low  10% low  20% low  30% low  50% low
Sockeye    none     none        1     all!     all!

TO PROTECT THE PRIORITIES IN A LOW RUN
Withdraw these lower openings to leave each the catch shown. A goal may need more.

Priority      5% low     10% low     20% low     30% low     50% low
Elders    none (202)  none (195)  none (180)  none (165)  none (135)
