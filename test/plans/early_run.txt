WARNING: if Chinook comes 2 days early, 90 would spawn against its goal of 95.

PROPOSED CALENDAR
Each opening shows its expected catch of the run that it's for. All other days are closed.

Date            Mouth
Thu 2027-06-10  Ceremony (100)

PRIORITIES
Priority     Reach  Gear  Run      Days  Wanted  Cautious  Expected
1. Ceremony  Mouth  net   Sockeye     1     100       100       100

EXPECTED CATCHES
Priority  Sockeye  Chinook
Ceremony      100        0

RUNS
Run      Forecast  Arriving  Caught  Lost  Spawning  Goal
Sockeye  cautious     1,000     100     0       900   500
Sockeye  expected     1,000     100     0       900   500
Chinook  cautious       100       0     0       100    95
Chinook  expected       100       0     0       100    95

OPENINGS TO WITHDRAW FIRST
Each row shows the cautious forecast's spawners once it and those above it are withdrawn.
A dash means that it takes none of that run in that forecast, and needn't close for its sake.

Order  Date            Reach  Priority  Sockeye  Chinook
1      Thu 2027-06-10  Mouth  Ceremony    1,000        -

IF A RUN COMES IN BELOW THE CAUTIOUS FORECAST
Withdraw these openings to keep its goal. "all!" means that it misses the goal even then.

Run      5% low  10% low  20% low  30% low  50% low
Sockeye    none     none     none     none        1
Chinook    none     all!     all!     all!     all!

TO PROTECT THE PRIORITIES IN A LOW RUN
Withdraw these lower openings to leave each the catch shown. A goal may need more.

Priority     5% low    10% low    20% low    30% low    50% low
Ceremony  none (95)  none (90)  none (80)  none (70)  none (50)
