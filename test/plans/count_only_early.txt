WARNING: the count of Sockeye is 1,000 ahead of the cautious forecast. If it's only early, 2,800 would spawn against its goal of 2,900.

FISHED BEFORE 2027-06-11
Catches that weren't reported are estimated under the cautious forecast.

Priority  Days  Sockeye
Ceremony     0        0

PROPOSED CALENDAR
Each opening shows its expected catch of the run that it's for. All other days are closed.

Date            Mouth
Fri 2027-06-11  Ceremony (100)
Sat 2027-06-12  Ceremony (100)
Sun 2027-06-13  Ceremony (100)

PRIORITIES
Priority     Reach  Gear  Run      Days  Wanted  Cautious  Expected
1. Ceremony  Mouth  net   Sockeye     3   1,000       300       300

Ceremony is 700 short under the cautious forecast:
  no other day left within its dates has any to catch

EXPECTED CATCHES
Priority  Sockeye
Ceremony      300

RUNS
Run      Forecast  Arriving  Caught  Lost  Spawning   Goal
Sockeye  cautious     4,000     300     0     3,700  2,900
Sockeye  expected     4,000     300     0     3,700  2,900

OPENINGS TO WITHDRAW FIRST
Each row shows the cautious forecast's spawners once it and those above it are withdrawn.
A dash means that it takes none of that run in that forecast, and needn't close for its sake.

Order  Date            Reach  Priority  Sockeye
1      Sun 2027-06-13  Mouth  Ceremony    3,800
2      Sat 2027-06-12  Mouth  Ceremony    3,900
3      Fri 2027-06-11  Mouth  Ceremony    4,000

IF A RUN COMES IN BELOW THE CAUTIOUS FORECAST
Withdraw these openings to keep its goal. "all!" means that it misses the goal even then.

Run      5% low  10% low  20% low  30% low  50% low
Sockeye    none     none     none        1     all!

TO PROTECT THE PRIORITIES IN A LOW RUN
Withdraw these lower openings to leave each the catch shown. A goal may need more.

Priority      5% low     10% low     20% low     30% low     50% low
Ceremony  none (285)  none (270)  none (240)  none (210)  none (150)
