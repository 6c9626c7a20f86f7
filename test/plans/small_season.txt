WARNING: if Chinook comes 2 days late, 72 would spawn against its goal of 120.

PROPOSED CALENDAR
Each opening shows its expected catch of the run that it's for. All other days are closed.

Date            Mouth           Falls
Thu 2027-06-03  Market (1,000)  -
Fri 2027-06-04  Market (500)    Ceremony (360)

PRIORITIES
Priority     Reach  Gear     Run      Days  Wanted  Cautious  Expected
1. Ceremony  Falls  dip net  Sockeye     1     150       180       360
2. Market    Mouth  gillnet  Sockeye     2     any       750     1,500

Market takes what can be spared under the cautious forecast:
  2 days closed for the Chinook spawning goal
  1 day closed to leave fish for Ceremony

EXPECTED CATCHES
Priority  Sockeye  Chinook
Ceremony      360        0
Market      1,500       10

RUNS
Run      Forecast  Arriving  Caught  Lost  Spawning   Goal
Sockeye  cautious     3,000     930   225     1,845  1,000
Sockeye  expected     6,000   1,860   450     3,690  1,000
Chinook  cautious       150       5    15       130    120
Chinook  expected       320      10    31       279    120

OPENINGS TO WITHDRAW FIRST
Each row shows the cautious forecast's spawners once it and those above it are withdrawn.
A dash means that it takes none of that run in that forecast, and needn't close for its sake.

Order  Date            Reach  Priority  Sockeye  Chinook
1      Thu 2027-06-03  Mouth  Market      2,295      135
2      Fri 2027-06-04  Mouth  Market      2,520        -
3      Fri 2027-06-04  Falls  Ceremony    2,700        -

IF A RUN COMES IN BELOW THE CAUTIOUS FORECAST
Withdraw these openings to keep its goal. "all!" means that it misses the goal even then.

Run      5% low  10% low  20% low  30% low  50% low
Sockeye    none     none     none     none        1
Chinook    none        1     all!     all!     all!

TO PROTECT THE PRIORITIES IN A LOW RUN
Withdraw these lower openings to leave each the catch shown. A goal may need more.

Priority      5% low     10% low     20% low     30% low     50% low
Ceremony  none (171)  none (162)  none (144)  none (126)   none (90)
Market    none (712)  none (675)  none (600)  none (525)  none (375)
