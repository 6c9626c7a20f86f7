WARNING: no priority's dates meet Coho. Check its first_day, 2027-06-19.

PROPOSED CALENDAR
Each opening shows its expected catch of the run that it's for. All other days are closed.

Date            Mouth  Falls
Sun 2027-06-20  -      Elders (200)

PRIORITIES
Priority   Reach  Gear  Run      Days  Wanted  Cautious  Expected
1. Elders  Falls  net   Sockeye     1     200       200       200

EXPECTED CATCHES
Priority  Sockeye  Chinook  Pink  Coho
Elders        200        0     0     0

RUNS
Run      Forecast  Arriving  Caught  Lost  Spawning  Goal
Sockeye  cautious     1,000     200     0       800   500
Sockeye  expected     1,000     200     0       800   500
Chinook  cautious       100       0     0       100    95
Chinook  expected       100       0     0       100    95
Pink     cautious        50       0     0        50    10
Pink     expected        50       0     0        50    10
Coho     cautious        50       0     0        50    10
Coho     expected        50       0     0        50    10

OPENINGS TO WITHDRAW FIRST
Each row shows the cautious forecast's spawners once it and those above it are withdrawn.
A dash means that it takes none of that run in that forecast, and needn't close for its sake.

Order  Date            Reach  Priority  Sockeye  Chinook  Pink  Coho
1      Sun 2027-06-20  Falls  Elders      1,000        -     -     -

IF A RUN COMES IN BELOW THE CAUTIOUS FORECAST
Withdraw these openings to keep its goal. "all!" means that it misses the goal even then.

Run      5% low  10% low  20% low  30% low  50% low
Sockeye    none     none     none     none        1
Chinook    none     all!     all!     all!     all!
Pink       none     none     none     none     none
Coho       none     none     none     none     none

TO PROTECT THE PRIORITIES IN A LOW RUN
Withdraw these lower openings to leave each the catch shown. A goal may need more.

Priority      5% low     10% low     20% low     30% low     50% low
Elders    none (190)  none (180)  none (160)  none (140)  none (100)
