WARNING: Chinook misses its goal of 95 even with no more fishing.
The cautious forecast leaves 92 to spawn. No opening takes any.

FISHED BEFORE 2027-06-11
Catches that weren't reported are estimated under the cautious forecast.

Priority  Days  Sockeye  Chinook  Pink
Ceremony     0        0        0     0
Elders       1      150        8     0

PROPOSED CALENDAR
Each opening shows its expected catch of the run that it's for. All other days are closed.

Date            Mouth
Sat 2027-06-12  Elders (200)

PRIORITIES
Priority     Reach  Gear  Run      Days  Wanted  Cautious  Expected
1. Ceremony  Mouth  net   Pink        0      10         0         0
2. Elders    Mouth  net   Sockeye     2     500       350       350

Ceremony is 10 short under the cautious forecast:
  no other day left within its dates has any to catch

Elders is 150 short under the cautious forecast:
  1 day closed for the Chinook spawning goal

EXPECTED CATCHES
Priority  Sockeye  Chinook  Pink
Ceremony        0        0     0
Elders        350        8     0

RUNS
Run      Forecast  Arriving  Caught  Lost  Spawning   Goal
Sockeye  cautious     3,000     350     0     2,650  1,000
Sockeye  expected     3,000     350     0     2,650  1,000
Chinook  cautious       100       8     0        92     95
Chinook  expected       100       8     0        92     95
Pink     cautious       100       0     0       100     10
Pink     expected       100       0     0       100     10

OPENINGS TO WITHDRAW FIRST
Each row shows the cautious forecast's spawners once it and those above it are withdrawn.
A dash means that it takes none of that run in that forecast, and needn't close for its sake.

Order  Date            Reach  Priority  Sockeye  Chinook  Pink
1      Sat 2027-06-12  Mouth  Elders      2,850        -     -

IF A RUN COMES IN BELOW THE CAUTIOUS FORECAST
Withdraw these openings to keep its goal. "all!" means that it misses the goal even then.

Run      5% low  10% low  20% low  30% low  50% low
Sockeye    none     none     none     none     none
Chinook    all!     all!     all!     all!     all!
Pink       none     none     none     none     none

TO PROTECT THE PRIORITIES IN A LOW RUN
Withdraw these lower openings to leave each the catch shown. A goal may need more.

Priority      5% low     10% low     20% low     30% low     50% low
Ceremony    none (0)    none (0)    none (0)    none (0)    none (0)
Elders    none (340)  none (330)  none (310)  none (290)  none (250)
