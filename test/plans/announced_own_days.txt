PROPOSED CALENDAR
Each opening shows its expected catch of the run that it's for. All other days are closed.

Date            Mouth
Thu 2027-06-10  Elders (500), Market (50)
Fri 2027-06-11  Ceremony (250), Elders (125), Market (12)

PRIORITIES
Priority     Reach  Gear   Run      Days  Wanted  Cautious  Expected
1. Ceremony  Mouth  net    Sockeye     1      30       250       250
2. Elders    Mouth  seine  Sockeye     2     any       625       625
3. Market    Mouth  dip    Sockeye     2     225        62        62

Elders takes what can be spared under the cautious forecast:
  no other day within its dates has any to catch

Market is 163 short under the cautious forecast:
  no other day within its dates has any to catch

EXPECTED CATCHES
Priority  Sockeye
Ceremony      250
Elders        625
Market         62

RUNS
Run      Forecast  Arriving  Caught  Lost  Spawning  Goal
Sockeye  cautious     1,500     937     1       562   500
Sockeye  expected     1,500     937     1       562   500

OPENINGS TO WITHDRAW FIRST
Each row shows the cautious forecast's spawners once it and those above it are withdrawn.
A dash means that it takes none of that run in that forecast, and needn't close for its sake.

Order  Date            Reach  Priority  Sockeye
1      Fri 2027-06-11  Mouth  Market        575
2      Thu 2027-06-10  Mouth  Market        625
3      Fri 2027-06-11  Mouth  Elders        750
4      Thu 2027-06-10  Mouth  Elders      1,250
5      Fri 2027-06-11  Mouth  Ceremony    1,500

IF A RUN COMES IN BELOW THE CAUTIOUS FORECAST
Withdraw these openings to keep its goal. "all!" means that it misses the goal even then.

Run      5% low  10% low  20% low  30% low  50% low
Sockeye    none     none      1-2      1-3      1-4

TO PROTECT THE PRIORITIES IN A LOW RUN
Withdraw these lower openings to leave each the catch shown. A goal may need more.

Priority      5% low     10% low     20% low     30% low     50% low
Ceremony  none (237)  none (225)  none (200)  none (175)  none (125)
Elders    none (593)  none (562)  none (500)  none (437)  none (312)
Market     none (59)   none (56)   none (50)   none (43)   none (31)
