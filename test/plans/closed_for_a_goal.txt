WARNING: 2027-06-11 was announced for Market, but is closed for the Chinook spawning goal.

PROPOSED CALENDAR
Each opening shows its expected catch of the run that it's for. All other days are closed.

Date            Mouth
Thu 2027-06-10  Market (100)
Sat 2027-06-12  Market (100)

PRIORITIES
Priority   Reach  Gear  Run      Days  Wanted  Cautious  Expected
1. Market  Mouth  net   Sockeye     2     200       200       200

EXPECTED CATCHES
Priority  Sockeye  Chinook
Market        200       12

RUNS
Run      Forecast  Arriving  Caught  Lost  Spawning   Goal
Sockeye  cautious     3,000     200     0     2,800  1,000
Sockeye  expected     3,000     200     0     2,800  1,000
Chinook  cautious       170      12     0       158    158
Chinook  expected       170      12     0       158    158

OPENINGS TO WITHDRAW FIRST
Each row shows the cautious forecast's spawners once it and those above it are withdrawn.
A dash means that it takes none of that run in that forecast, and needn't close for its sake.

Order  Date            Reach  Priority  Sockeye  Chinook
1      Sat 2027-06-12  Mouth  Market      2,900      160
2      Thu 2027-06-10  Mouth  Market      3,000      170

IF A RUN COMES IN BELOW THE CAUTIOUS FORECAST
Withdraw these openings to keep its goal. "all!" means that it misses the goal even then.

Run      5% low  10% low  20% low  30% low  50% low
Sockeye    none     none     none     none     none
Chinook     1-2     all!     all!     all!     all!

TO PROTECT THE PRIORITIES IN A LOW RUN
Withdraw these lower openings to leave each the catch shown. A goal may need more.

Priority      5% low     10% low     20% low     30% low     50% low
Market    none (190)  none (180)  none (160)  none (140)  none (100)
