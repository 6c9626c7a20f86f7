WARNING: 2027-06-12 was announced for Elders, but is closed for the Sockeye spawning goal.

PROPOSED CALENDAR
Each opening shows its expected catch of the run that it's for. All other days are closed.

Date            Mouth
Thu 2027-06-10  Elders (150)
Sun 2027-06-13  Ceremony (150)
Mon 2027-06-14  Ceremony (500)

PRIORITIES
Priority     Reach  Gear  Run      Days  Wanted  Cautious  Expected
1. Ceremony  Mouth  net   Sockeye     2     410       650       650
2. Elders    Mouth  net   Sockeye     1     100       150       150

EXPECTED CATCHES
Priority  Sockeye
Ceremony      650
Elders        150

RUNS
Run      Forecast  Arriving  Caught  Lost  Spawning   Goal
Sockeye  cautious     2,100     800     0     1,300  1,280
Sockeye  expected     2,100     800     0     1,300  1,280

OPENINGS TO WITHDRAW FIRST
Each row shows the cautious forecast's spawners once it and those above it are withdrawn.
A dash means that it takes none of that run in that forecast, and needn't close for its sake.

Order  Date            Reach  Priority  Sockeye
1      Thu 2027-06-10  Mouth  Elders      1,450
2      Mon 2027-06-14  Mouth  Ceremony    1,950
3      Sun 2027-06-13  Mouth  Ceremony    2,100

IF A RUN COMES IN BELOW THE CAUTIOUS FORECAST
Withdraw these openings to keep its goal. "all!" means that it misses the goal even then.

Run      5% low  10% low  20% low  30% low  50% low
Sockeye       1        1      1-2      1-2     all!

TO PROTECT THE PRIORITIES IN A LOW RUN
Withdraw these lower openings to leave each the catch shown. A goal may need more.

Priority      5% low     10% low     20% low     30% low     50% low
Ceremony  none (617)  none (585)  none (520)  none (455)  none (325)
Elders    none (142)  none (135)  none (120)  none (105)   none (75)
