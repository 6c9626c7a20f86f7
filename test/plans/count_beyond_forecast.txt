WARNING: the count of Sockeye is 800 ahead of the cautious forecast. If it's only early, 900 would spawn against its goal of 950.

FISHED BEFORE 2027-06-11
Catches that weren't reported are estimated under the cautious forecast.

Priority  Days  Sockeye
Ceremony     0        0

PROPOSED CALENDAR
Each opening shows its expected catch of the run that it's for. All other days are closed.

Date            Mouth  Falls
Sat 2027-06-12  -      Ceremony (100)

PRIORITIES
Priority     Reach  Gear  Run      Days  Wanted  Cautious  Expected
1. Ceremony  Falls  net   Sockeye     1     100       100       100

EXPECTED CATCHES
Priority  Sockeye
Ceremony      100

RUNS
Run      Forecast  Arriving  Caught  Lost  Spawning  Goal
Sockeye  cautious     1,400     100     0     1,300   950
Sockeye  expected     1,400     100     0     1,300   950

OPENINGS TO WITHDRAW FIRST
Each row shows the cautious forecast's spawners once it and those above it are withdrawn.
A dash means that it takes none of that run in that forecast, and needn't close for its sake.

Order  Date            Reach  Priority  Sockeye
1      Sat 2027-06-12  Falls  Ceremony    1,400

IF A RUN COMES IN BELOW THE CAUTIOUS FORECAST
Withdraw these openings to keep its goal. "all!" means that it misses the goal even then.

Run      5% low  10% low  20% low  30% low  50% low
Sockeye    none     none     none     none     none

TO PROTECT THE PRIORITIES IN A LOW RUN
Withdraw these lower openings to leave each the catch shown. A goal may need more.

Priority      5% low     10% low     20% low     30% low     50% low
Ceremony  none (100)  none (100)  none (100)  none (100)  none (100)
