WARNING: Pink misses its goal of 500 even with no more fishing.
The cautious forecast leaves 250 to spawn. No opening takes any.
WARNING: the count of Sockeye is 300 ahead of the cautious forecast. If it's only early, 2,510 would spawn against its goal of 2,550.
WARNING: the count of Chinook so far is 80, against a cautious forecast of 100.
WARNING: the count of Chum is 50 ahead of the cautious forecast. If it's only early, 150 would spawn against its goal of 160.

FISHED BEFORE 2027-06-11
Catches that weren't reported are estimated under the cautious forecast.

Priority  Days  Sockeye  Chinook  Coho  Chum  Pink
Ceremony     0        0        0     0     0     0

PROPOSED CALENDAR
Each opening shows its expected catch of the run that it's for. All other days are closed.

Date            Mouth
Fri 2027-06-11  Ceremony (100)
Sat 2027-06-12  Ceremony (100)

PRIORITIES
Priority     Reach  Gear  Run      Days  Wanted  Cautious  Expected
1. Ceremony  Mouth  net   Sockeye     2     200       200       200

EXPECTED CATCHES
Priority  Sockeye  Chinook  Coho  Chum  Pink
Ceremony      200       10    10     2     0

RUNS
Run      Forecast  Arriving  Caught  Lost  Spawning   Goal
Sockeye  cautious     3,000     200     0     2,800  2,550
Sockeye  expected     3,000     200     0     2,800  2,550
Chinook  cautious       180      10     0       170    100
Chinook  expected       180      10     0       170    100
Coho     cautious       250      10     0       240    195
Coho     expected       250      10     0       240    195
Chum     cautious       170       2     0       168    160
Chum     expected       170       2     0       168    160
Pink     cautious       250       0     0       250    500
Pink     expected       250       0     0       250    500

OPENINGS TO WITHDRAW FIRST
Each row shows the cautious forecast's spawners once it and those above it are withdrawn.
A dash means that it takes none of that run in that forecast, and needn't close for its sake.

Order  Date            Reach  Priority  Sockeye  Chinook  Coho  Chum  Pink
1      Fri 2027-06-11  Mouth  Ceremony    2,900      180   250   170     -
2      Sat 2027-06-12  Mouth  Ceremony    3,000        -     -     -     -

IF A RUN COMES IN BELOW THE CAUTIOUS FORECAST
Withdraw these openings to keep its goal. "all!" means that it misses the goal even then.

Run      5% low  10% low  20% low  30% low  50% low
Sockeye    none     none      1-2     all!     all!
Chinook    none     none     none     none     none
Coho       none     none     none     none     none
Chum       none     none     none     none        1
Pink       all!     all!     all!     all!     all!

TO PROTECT THE PRIORITIES IN A LOW RUN
Withdraw these lower openings to leave each the catch shown. A goal may need more.

Priority      5% low     10% low     20% low     30% low     50% low
Ceremony  none (190)  none (180)  none (160)  none (140)  none (100)
