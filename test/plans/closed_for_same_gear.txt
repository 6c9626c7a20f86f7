WARNING: 2027-06-11 was announced for Market, but is closed while Elders fishes the same gear there.

PROPOSED CALENDAR
Each opening shows its expected catch of the run that it's for. All other days are closed.

Date            Mouth
Thu 2027-06-10  Market (100)
Fri 2027-06-11  Elders (100)

PRIORITIES
Priority   Reach  Gear  Run      Days  Wanted  Cautious  Expected
1. Elders  Mouth  net   Sockeye     1     100       100       100
2. Market  Mouth  net   Sockeye     1     100       100       100

EXPECTED CATCHES
Priority  Sockeye
Elders        100
Market        100

RUNS
Run      Forecast  Arriving  Caught  Lost  Spawning   Goal
Sockeye  cautious     2,000     200     0     1,800  1,000
Sockeye  expected     2,000     200     0     1,800  1,000

OPENINGS TO WITHDRAW FIRST
Each row shows the cautious forecast's spawners once it and those above it are withdrawn.
A dash means that it takes none of that run in that forecast, and needn't close for its sake.

Order  Date            Reach  Priority  Sockeye
1      Thu 2027-06-10  Mouth  Market      1,900
2      Fri 2027-06-11  Mouth  Elders      2,000

IF A RUN COMES IN BELOW THE CAUTIOUS FORECAST
Withdraw these openings to keep its goal. "all!" means that it misses the goal even then.

Run      5% low  10% low  20% low  30% low  50% low
Sockeye    none     none     none     none      1-2

TO PROTECT THE PRIORITIES IN A LOW RUN
Withdraw these lower openings to leave each the catch shown. A goal may need more.

Priority     5% low    10% low    20% low    30% low    50% low
Elders    none (95)  none (90)  none (80)  none (70)  none (50)
Market    none (95)  none (90)  none (80)  none (70)  none (50)
