FISHED BEFORE 2027-06-11
Catches that weren't reported are estimated under the cautious forecast.

Priority  Days  Sockeye
Ceremony     1       40
Elders       0        0
Market       0        0

PROPOSED CALENDAR
Each opening shows its expected catch of the run that it's for. All other days are closed.

Date            Mouth
Fri 2027-06-11  Market (120)
Sat 2027-06-12  Elders (120)

PRIORITIES
Priority     Reach  Gear  Run      Days  Wanted  Cautious  Expected
1. Ceremony  Mouth  net   Sockeye     1      50        40        40
2. Elders    Mouth  net   Sockeye     1     100       100       120
3. Market    Mouth  net   Sockeye     1     100       100       120

Ceremony is 10 short under the cautious forecast:
  no other day left within its dates has any to catch

EXPECTED CATCHES
Priority  Sockeye
Ceremony       40
Elders        120
Market        120

RUNS
Run      Forecast  Arriving  Caught  Lost  Spawning   Goal
Sockeye  cautious     3,000     240     0     2,760  2,000
Sockeye  expected     3,600     280     0     3,320  2,000

OPENINGS TO WITHDRAW FIRST
Each row shows the cautious forecast's spawners once it and those above it are withdrawn.
A dash means that it takes none of that run in that forecast, and needn't close for its sake.

Order  Date            Reach  Priority  Sockeye
1      Fri 2027-06-11  Mouth  Market      2,860
2      Sat 2027-06-12  Mouth  Elders      2,960

IF A RUN COMES IN BELOW THE CAUTIOUS FORECAST
Withdraw these openings to keep its goal. "all!" means that it misses the goal even then.

Run      5% low  10% low  20% low  30% low  50% low
Sockeye    none     none     none      1-2     all!

TO PROTECT THE PRIORITIES IN A LOW RUN
Withdraw these lower openings to leave each the catch shown. A goal may need more.

Priority     5% low    10% low    20% low    30% low    50% low
Ceremony  none (40)  none (40)  none (40)  none (40)  none (40)
Elders    none (95)  none (90)  none (80)  none (70)  none (50)
Market    none (95)  none (90)  none (80)  none (70)  none (50)
