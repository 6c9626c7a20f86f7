FISHED BEFORE 2027-06-11
Catches that weren't reported are estimated under the cautious forecast.

Priority  Days  Sockeye  Chinook  Coho
Ceremony     1       70        0    30
Elders       0        0        0     0

PROPOSED CALENDAR
Each opening shows its expected catch of the run that it's for. All other days are closed.

Date            Mouth
Sat 2027-06-12  Elders (100)

PRIORITIES
Priority     Reach  Gear  Run      Days  Wanted  Cautious  Expected
1. Ceremony  Mouth  net   Sockeye     1      50        70        70
2. Elders    Mouth  net   Sockeye     1     100       100       100

EXPECTED CATCHES
Priority  Sockeye  Chinook  Coho
Ceremony       70        0    30
Elders        100       10     0

RUNS
Run      Forecast  Arriving  Caught  Lost  Spawning   Goal
Sockeye  cautious     3,000     170     0     2,830  1,000
Sockeye  expected     3,000     170     0     2,830  1,000
Chinook  cautious       200      10     0       190    160
Chinook  expected       200      10     0       190    160
Coho     cautious       200      30     0       170    150
Coho     expected       200      30     0       170    150

OPENINGS TO WITHDRAW FIRST
Each row shows the cautious forecast's spawners once it and those above it are withdrawn.
A dash means that it takes none of that run in that forecast, and needn't close for its sake.

Order  Date            Reach  Priority  Sockeye  Chinook  Coho
1      Sat 2027-06-12  Mouth  Elders      2,930      200     -

IF A RUN COMES IN BELOW THE CAUTIOUS FORECAST
Withdraw these openings to keep its goal. "all!" means that it misses the goal even then.

Run      5% low  10% low  20% low  30% low  50% low
Sockeye    none     none     none     none     none
Chinook    none     none        1     all!     all!
Coho       none     none     all!     all!     all!

TO PROTECT THE PRIORITIES IN A LOW RUN
Withdraw these lower openings to leave each the catch shown. A goal may need more.

Priority     5% low    10% low    20% low    30% low    50% low
Ceremony  none (70)  none (70)  none (70)  none (70)  none (70)
Elders    none (95)  none (90)  none (80)  none (70)  none (50)
