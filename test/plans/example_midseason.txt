WARNING: the count of Sockeye so far is 13,970, against a cautious forecast of 14,718.

FISHED BEFORE 2027-06-25
Catches that weren't reported are estimated under the cautious forecast.

Priority  Days  Sockeye  Summer Chinook  Spring Chinook
Ceremony     1       93               0               0
Elders       0        0               0               0
Market       2    1,890             155               7

PROPOSED CALENDAR
Each opening shows its expected catch of the run that it's for. All other days are closed.

Date            Estuary         Canyon       Falls
Fri 2027-06-25  Market (1,270)  -            -
Sat 2027-06-26  Market (1,179)  -            -
Sun 2027-06-27  Market (1,043)  -            Ceremony (158)
Mon 2027-06-28  Market (876)    -            -
Tue 2027-06-29  Market (703)    -            -
Wed 2027-06-30  -               Elders (69)  -
Thu 2027-07-01  Market (388)    Elders (66)  -
Fri 2027-07-02  -               Elders (85)  -
Sun 2027-07-04  Market (111)    Elders (62)  -
Wed 2027-07-07  -               Elders (28)  -
Thu 2027-07-08  -               Elders (20)  -

PRIORITIES
Priority     Reach    Gear       Run             Days  Wanted  Cautious  Expected
1. Ceremony  Falls    dip net    Sockeye            2     250       251       251
2. Elders    Canyon   set net    Summer Chinook     6     250       263       330
3. Market    Estuary  drift net  Sockeye            9   6,000     6,066     7,460

EXPECTED CATCHES
Priority  Sockeye  Summer Chinook  Spring Chinook
Ceremony      251               0               0
Elders        428             330               0
Market      7,460             930              12

RUNS
Run             Forecast  Arriving  Caught   Lost  Spawning    Goal
Sockeye         cautious    26,247   6,638  1,737    17,872  14,000
Sockeye         expected    30,343   8,139  1,965    20,239  14,000
Summer Chinook  cautious     3,987   1,005     67     2,915   2,200
Summer Chinook  expected     4,998   1,260     82     3,656   2,200
Spring Chinook  cautious       324      10     20       294     275
Spring Chinook  expected       331      12     21       298     275

OPENINGS TO WITHDRAW FIRST
Each row shows the cautious forecast's spawners once it and those above it are withdrawn.
A dash means that it takes none of that run in that forecast, and needn't close for its sake.

Order  Date            Reach    Priority  Sockeye  Summer Chinook  Spring Chinook
1      Fri 2027-06-25  Estuary  Market     18,741           3,005             295
2      Sat 2027-06-26  Estuary  Market     19,548           3,101             296
3      Sun 2027-06-27  Estuary  Market     20,262           3,198             297
4      Sun 2027-07-04  Estuary  Market     20,337           3,235               -
5      Thu 2027-07-01  Estuary  Market     20,603           3,305               -
6      Tue 2027-06-29  Estuary  Market     21,036           3,373               -
7      Mon 2027-06-28  Estuary  Market     21,576           3,445               -
8      Wed 2027-06-30  Canyon   Elders     21,726           3,524               -
9      Thu 2027-07-01  Canyon   Elders     21,846           3,599               -
10     Fri 2027-07-02  Canyon   Elders     21,937           3,667               -
11     Sun 2027-07-04  Canyon   Elders     21,983           3,716               -
12     Thu 2027-07-08  Canyon   Elders          -           3,732               -
13     Wed 2027-07-07  Canyon   Elders          -           3,755               -
14     Sun 2027-06-27  Falls    Ceremony   22,137               -             297

IF A RUN COMES IN BELOW THE CAUTIOUS FORECAST
Withdraw these openings to keep its goal. "all!" means that it misses the goal even then.

Run             5% low  10% low  20% low  30% low  50% low
Sockeye           none     none     none     none     none
Summer Chinook    none     none     none      1-3     all!
Spring Chinook    none     none     none     none     none

TO PROTECT THE PRIORITIES IN A LOW RUN
Withdraw these lower openings to leave each the catch shown. A goal may need more.

Priority        5% low       10% low       20% low       30% low       50% low
Ceremony    none (251)    none (251)    none (251)    none (251)    none (251)
Elders      none (250)     1-6 (257)     1-7 (248)     1-7 (217)     1-7 (155)
Market    none (5,857)  none (5,649)  none (5,231)  none (4,813)  none (3,978)
