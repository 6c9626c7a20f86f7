WARNING: if Chinook comes 1 day late, 264 would spawn against its goal of 270.
WARNING: the count of Chinook so far is 150, against a cautious forecast of 200.

FISHED BEFORE 2027-06-12
Catches that weren't reported are estimated under the cautious forecast.

Priority  Days  Sockeye  Chinook
Market       1      310       16

PROPOSED CALENDAR
Each opening shows its expected catch of the run that it's for. All other days are closed.

Date            Mouth
Sun 2027-06-13  Market (200)

PRIORITIES
Priority   Reach  Gear  Run      Days  Wanted  Cautious  Expected
1. Market  Mouth  net   Sockeye     2     any       470       510

Market takes what can be spared under the cautious forecast:
  1 day closed for the Chinook spawning goal

EXPECTED CATCHES
Priority  Sockeye  Chinook
Market        510       28

RUNS
Run      Forecast  Arriving  Caught  Lost  Spawning   Goal
Sockeye  cautious     4,200     470     0     3,730  2,000
Sockeye  expected     4,600     510     0     4,090  2,000
Chinook  cautious       300      26     0       274    270
Chinook  expected       330      28     0       302    270

OPENINGS TO WITHDRAW FIRST
Each row shows the cautious forecast's spawners once it and those above it are withdrawn.
A dash means that it takes none of that run in that forecast, and needn't close for its sake.

Order  Date            Reach  Priority  Sockeye  Chinook
1      Sun 2027-06-13  Mouth  Market      3,890      284

IF A RUN COMES IN BELOW THE CAUTIOUS FORECAST
Withdraw these openings to keep its goal. "all!" means that it misses the goal even then.

Run      5% low  10% low  20% low  30% low  50% low
Sockeye    none     none     none     none     none
Chinook       1     all!     all!     all!     all!

TO PROTECT THE PRIORITIES IN A LOW RUN
Withdraw these lower openings to leave each the catch shown. A goal may need more.

Priority      5% low     10% low     20% low     30% low     50% low
Market    none (462)  none (454)  none (438)  none (422)  none (390)
