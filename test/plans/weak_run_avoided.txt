PROPOSED CALENDAR
Each opening shows its expected catch of the run that it's for. All other days are closed.

Date            Mouth
Fri 2027-06-11  Elders (50)
Sat 2027-06-12  Elders (50)

PRIORITIES
Priority   Reach  Gear  Run      Days  Wanted  Cautious  Expected
1. Elders  Mouth  net   Sockeye     2     100       100       100

EXPECTED CATCHES
Priority  Sockeye  Chinook
Elders        100        0

RUNS
Run      Forecast  Arriving  Caught  Lost  Spawning  Goal
Sockeye  cautious     2,000     100     0     1,900   100
Sockeye  expected     2,000     100     0     1,900   100
Chinook  cautious     1,000       0     0     1,000   800
Chinook  expected     1,000       0     0     1,000   800

OPENINGS TO WITHDRAW FIRST
Each row shows the cautious forecast's spawners once it and those above it are withdrawn.
A dash means that it takes none of that run in that forecast, and needn't close for its sake.

Order  Date            Reach  Priority  Sockeye  Chinook
1      Sat 2027-06-12  Mouth  Elders      1,950        -
2      Fri 2027-06-11  Mouth  Elders      2,000        -

IF A RUN COMES IN BELOW THE CAUTIOUS FORECAST
Withdraw these openings to keep its goal. "all!" means that it misses the goal even then.

Run      5% low  10% low  20% low  30% low  50% low
Sockeye    none     none     none     none     none
Chinook    none     none     none     all!     all!

TO PROTECT THE PRIORITIES IN A LOW RUN
Withdraw these lower openings to leave each the catch shown. A goal may need more.

Priority     5% low    10% low    20% low    30% low    50% low
Elders    none (95)  none (90)  none (80)  none (70)  none (50)
