FISHED BEFORE 2027-06-11
Catches that weren't reported are estimated under the cautious forecast.

Priority  Days  Sockeye
Ceremony     0        0
Market       1      600

PROPOSED CALENDAR
Each opening shows its expected catch of the run that it's for. All other days are closed.

Date            Mouth         Falls
Sat 2027-06-12  Market (240)  Ceremony (60)
Sun 2027-06-13  -             Ceremony (120)
Mon 2027-06-14  -             Ceremony (96)

PRIORITIES
Priority     Reach  Gear       Run      Days  Wanted  Cautious  Expected
1. Ceremony  Falls  dip net    Sockeye     3     175       180       276
2. Market    Mouth  drift net  Sockeye     2     any       700       840

Market takes what can be spared under the cautious forecast:
  1 day closed to leave fish for Ceremony

EXPECTED CATCHES
Priority  Sockeye
Ceremony      276
Market        840

RUNS
Run      Forecast  Arriving  Caught  Lost  Spawning   Goal
Sockeye  cautious     2,500     880     0     1,620  1,000
Sockeye  expected     3,600   1,116     0     2,484  1,000

OPENINGS TO WITHDRAW FIRST
Each row shows the cautious forecast's spawners once it and those above it are withdrawn.
A dash means that it takes none of that run in that forecast, and needn't close for its sake.

Order  Date            Reach  Priority  Sockeye
1      Sat 2027-06-12  Mouth  Market      1,710
2      Mon 2027-06-14  Falls  Ceremony    1,760
3      Sun 2027-06-13  Falls  Ceremony    1,860
4      Sat 2027-06-12  Falls  Ceremony    1,900

IF A RUN COMES IN BELOW THE CAUTIOUS FORECAST
Withdraw these openings to keep its goal. "all!" means that it misses the goal even then.

Run      5% low  10% low  20% low  30% low  50% low
Sockeye    none     none     none        1     all!

TO PROTECT THE PRIORITIES IN A LOW RUN
Withdraw these lower openings to leave each the catch shown. A goal may need more.

Priority      5% low     10% low     20% low     30% low     50% low
Ceremony     1 (177)     1 (165)     1 (140)     1 (115)      1 (75)
Market    none (695)  none (690)  none (680)  none (670)  none (550)
