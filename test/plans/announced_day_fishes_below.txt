PROPOSED CALENDAR
Each opening shows its expected catch of the run that it's for. All other days are closed.

Date            Mouth       Falls
Fri 2027-06-11  Market (2)  -
Sat 2027-06-12  -           Ceremony (100)

PRIORITIES
Priority     Reach  Gear   Run      Days  Wanted  Cautious  Expected
1. Ceremony  Falls  net    Sockeye     1     150       100       100
2. Market    Mouth  seine  Sockeye     1       2         2         2

Ceremony is 50 short under the cautious forecast:
  1 day closed while a lower priority meets the same fish first

EXPECTED CATCHES
Priority  Sockeye
Ceremony      100
Market          2

RUNS
Run      Forecast  Arriving  Caught  Lost  Spawning  Goal
Sockeye  cautious     1,005     102     0       903   500
Sockeye  expected     1,005     102     0       903   500

OPENINGS TO WITHDRAW FIRST
Each row shows the cautious forecast's spawners once it and those above it are withdrawn.
A dash means that it takes none of that run in that forecast, and needn't close for its sake.

Order  Date            Reach  Priority  Sockeye
1      Fri 2027-06-11  Mouth  Market        905
2      Sat 2027-06-12  Falls  Ceremony    1,005

IF A RUN COMES IN BELOW THE CAUTIOUS FORECAST
Withdraw these openings to keep its goal. "all!" means that it misses the goal even then.

Run      5% low  10% low  20% low  30% low  50% low
Sockeye    none     none     none     none      1-2

TO PROTECT THE PRIORITIES IN A LOW RUN
Withdraw these lower openings to leave each the catch shown. A goal may need more.

Priority     5% low    10% low    20% low    30% low    50% low
Ceremony  none (95)  none (90)  none (80)  none (70)  none (50)
Market     none (1)   none (1)   none (1)   none (1)   none (1)
