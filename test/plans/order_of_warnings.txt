WARNING: Pink misses its goal of 60 even with no fishing.
The cautious forecast leaves 50 to spawn. No opening takes any.
WARNING: no priority's dates meet Coho. Check its first_day, 2027-06-06.
WARNING: if Chinook comes 1 day early, 1,850 would spawn against its goal of 1,900.
WARNING: if Chum comes 3 days late, 80 would spawn against its goal of 95.

PROPOSED CALENDAR
Each opening shows its expected catch of the run that it's for. All other days are closed.

Date            Mouth
Thu 2027-06-10  Market (200)

PRIORITIES
Priority   Reach  Gear  Run      Days  Wanted  Cautious  Expected
1. Market  Mouth  net   Sockeye     1     200       200       200

EXPECTED CATCHES
Priority  Sockeye  Chinook  Coho  Chum  Pink
Market        200        0     0     0     0

RUNS
Run      Forecast  Arriving  Caught  Lost  Spawning   Goal
Sockeye  cautious     1,000     200     0       800    800
Sockeye  expected     1,000     200     0       800    800
Chinook  cautious     2,000       0     0     2,000  1,900
Chinook  expected     2,000       0     0     2,000  1,900
Coho     cautious       100       0     0       100     95
Coho     expected       100       0     0       100     95
Chum     cautious       100       0     0       100     95
Chum     expected       100       0     0       100     95
Pink     cautious        50       0     0        50     60
Pink     expected        50       0     0        50     60

OPENINGS TO WITHDRAW FIRST
Each row shows the cautious forecast's spawners once it and those above it are withdrawn.
A dash means that it takes none of that run in that forecast, and needn't close for its sake.

Order  Date            Reach  Priority  Sockeye  Chinook  Coho  Chum  Pink
1      Thu 2027-06-10  Mouth  Market      1,000        -     -     -     -

IF A RUN COMES IN BELOW THE CAUTIOUS FORECAST
Withdraw these openings to keep its goal. "all!" means that it misses the goal even then.

Run      5% low  10% low  20% low  30% low  50% low
Sockeye       1        1        1     all!     all!
Chinook    none     all!     all!     all!     all!
Coho       none     all!     all!     all!     all!
Chum       none     all!     all!     all!     all!
Pink       all!     all!     all!     all!     all!

TO PROTECT THE PRIORITIES IN A LOW RUN
Withdraw these lower openings to leave each the catch shown. A goal may need more.

Priority      5% low     10% low     20% low     30% low     50% low
Market    none (190)  none (180)  none (160)  none (140)  none (100)
