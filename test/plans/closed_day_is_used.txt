WARNING: 2027-06-10 was announced for Market, but is closed while Elders fishes the same gear there.

PROPOSED CALENDAR
Each opening shows its expected catch of the run that it's for. All other days are closed.

Date            Mouth
Thu 2027-06-10  Elders (30)
Fri 2027-06-11  Ceremony (80)

PRIORITIES
Priority     Reach  Gear  Run      Days  Wanted  Cautious  Expected
1. Ceremony  Mouth  net   Sockeye     1      25        80        80
2. Elders    Mouth  net   Sockeye     1     100        30        30
3. Market    Mouth  net   Sockeye     0      25         0         0

Elders is 70 short under the cautious forecast:
  no other day within its dates has any to catch

Market is 25 short under the cautious forecast:
  1 day closed while Elders fishes the same gear there
  1 day closed while Ceremony fishes the same gear there

EXPECTED CATCHES
Priority  Sockeye
Ceremony       80
Elders         30
Market          0

RUNS
Run      Forecast  Arriving  Caught  Lost  Spawning  Goal
Sockeye  cautious     1,100     110     0       990   700
Sockeye  expected     1,100     110     0       990   700

OPENINGS TO WITHDRAW FIRST
Each row shows the cautious forecast's spawners once it and those above it are withdrawn.
A dash means that it takes none of that run in that forecast, and needn't close for its sake.

Order  Date            Reach  Priority  Sockeye
1      Thu 2027-06-10  Mouth  Elders      1,020
2      Fri 2027-06-11  Mouth  Ceremony    1,100

IF A RUN COMES IN BELOW THE CAUTIOUS FORECAST
Withdraw these openings to keep its goal. "all!" means that it misses the goal even then.

Run      5% low  10% low  20% low  30% low  50% low
Sockeye    none     none     none        1     all!

TO PROTECT THE PRIORITIES IN A LOW RUN
Withdraw these lower openings to leave each the catch shown. A goal may need more.

Priority     5% low    10% low    20% low    30% low    50% low
Ceremony  none (76)  none (72)  none (64)  none (56)  none (40)
Elders    none (28)  none (27)  none (24)  none (21)  none (15)
Market     none (0)   none (0)   none (0)   none (0)   none (0)
