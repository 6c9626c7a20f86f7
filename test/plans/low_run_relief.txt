PROPOSED CALENDAR
Each opening shows its expected catch of the run that it's for. All other days are closed.

Date            Mouth         Falls
Thu 2027-06-10  Market (240)  -
Fri 2027-06-11  Market (240)  -
Sat 2027-06-12  -             Ceremony (96)
Sun 2027-06-13  -             Ceremony (96)

PRIORITIES
Priority     Reach  Gear       Run      Days  Wanted  Cautious  Expected
1. Ceremony  Falls  dip net    Sockeye     2     152       160       192
2. Market    Mouth  drift net  Sockeye     2     any       400       480

Market takes what can be spared under the cautious forecast:
  no other day within its dates has any to catch

EXPECTED CATCHES
Priority  Sockeye
Ceremony      192
Market        480

RUNS
Run      Forecast  Arriving  Caught  Lost  Spawning  Goal
Sockeye  cautious     2,000     560     0     1,440   100
Sockeye  expected     2,400     672     0     1,728   100

OPENINGS TO WITHDRAW FIRST
Each row shows the cautious forecast's spawners once it and those above it are withdrawn.
A dash means that it takes none of that run in that forecast, and needn't close for its sake.

Order  Date            Reach  Priority  Sockeye
1      Fri 2027-06-11  Mouth  Market      1,620
2      Thu 2027-06-10  Mouth  Market      1,800
3      Sun 2027-06-13  Falls  Ceremony    1,900
4      Sat 2027-06-12  Falls  Ceremony    2,000

IF A RUN COMES IN BELOW THE CAUTIOUS FORECAST
Withdraw these openings to keep its goal. "all!" means that it misses the goal even then.

Run      5% low  10% low  20% low  30% low  50% low
Sockeye    none     none     none     none     none

TO PROTECT THE PRIORITIES IN A LOW RUN
Withdraw these lower openings to leave each the catch shown. A goal may need more.

Priority      5% low     10% low     20% low     30% low     50% low
Ceremony  none (152)     1 (162)   1-2 (160)   1-2 (140)   1-2 (100)
Market    none (380)  none (360)  none (320)  none (280)  none (200)
