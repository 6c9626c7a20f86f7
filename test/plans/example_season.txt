WARNING: if Spring Chinook comes 3 days late, 268 would spawn against its goal of 275.

PROPOSED CALENDAR
Each opening shows its expected catch of the run that it's for. All other days are closed.

Date            Estuary         Canyon       Falls
Wed 2027-06-23  Market (1,270)  -            -
Thu 2027-06-24  Market (1,302)  -            Ceremony (132)
Fri 2027-06-25  Market (1,270)  -            -
Sat 2027-06-26  Market (1,179)  -            -
Sun 2027-06-27  Market (1,043)  -            Ceremony (222)
Mon 2027-06-28  Market (876)    -            -
Tue 2027-06-29  Market (703)    -            -
Wed 2027-06-30  -               Elders (69)  -
Thu 2027-07-01  Market (388)    Elders (66)  -
Fri 2027-07-02  -               Elders (85)  -
Sun 2027-07-04  -               Elders (62)  -
Wed 2027-07-07  -               Elders (28)  -
Thu 2027-07-08  -               Elders (20)  -

PRIORITIES
Priority     Reach    Gear       Run             Days  Wanted  Cautious  Expected
1. Ceremony  Falls    dip net    Sockeye            2     250       265       354
2. Elders    Canyon   set net    Summer Chinook     6     250       263       330
3. Market    Estuary  drift net  Sockeye            8   6,000     6,022     8,031

EXPECTED CATCHES
Priority  Sockeye  Summer Chinook  Spring Chinook
Ceremony      354               0               1
Elders        428             330               0
Market      8,031             883              15

RUNS
Run             Forecast  Arriving  Caught   Lost  Spawning    Goal
Sockeye         cautious    26,995   6,608  1,806    18,581  14,000
Sockeye         expected    36,001   8,813  2,407    24,781  14,000
Summer Chinook  cautious     3,987     968     67     2,952   2,200
Summer Chinook  expected     4,998   1,213     84     3,701   2,200
Spring Chinook  cautious       316       9     20       287     275
Spring Chinook  expected       460      16     27       417     275

OPENINGS TO WITHDRAW FIRST
Each row shows the cautious forecast's spawners once it and those above it are withdrawn.
A dash means that it takes none of that run in that forecast, and needn't close for its sake.

Order  Date            Reach    Priority  Sockeye  Summer Chinook  Spring Chinook
1      Wed 2027-06-23  Estuary  Market     19,450           3,022             290
2      Thu 2027-06-24  Estuary  Market     20,341           3,104             293
3      Fri 2027-06-25  Estuary  Market     21,211           3,194             294
4      Sat 2027-06-26  Estuary  Market     22,018           3,289             295
5      Sun 2027-06-27  Estuary  Market     22,731           3,387             296
6      Thu 2027-07-01  Estuary  Market     22,997           3,457               -
7      Tue 2027-06-29  Estuary  Market     23,429           3,525               -
8      Mon 2027-06-28  Estuary  Market     23,969           3,597               -
9      Wed 2027-06-30  Canyon   Elders     24,119           3,676               -
10     Thu 2027-07-01  Canyon   Elders     24,240           3,751               -
11     Fri 2027-07-02  Canyon   Elders     24,331           3,819               -
12     Sun 2027-07-04  Canyon   Elders     24,377           3,868               -
13     Thu 2027-07-08  Canyon   Elders          -           3,884               -
14     Wed 2027-07-07  Canyon   Elders          -           3,907               -
15     Thu 2027-06-24  Falls    Ceremony   24,473               -             296
16     Sun 2027-06-27  Falls    Ceremony   24,634               -             297

IF A RUN COMES IN BELOW THE CAUTIOUS FORECAST
Withdraw these openings to keep its goal. "all!" means that it misses the goal even then.

Run             5% low  10% low  20% low  30% low  50% low
Sockeye           none     none     none      1-2     all!
Summer Chinook    none     none     none      1-3     all!
Spring Chinook       1     all!     all!     all!     all!

TO PROTECT THE PRIORITIES IN A LOW RUN
Withdraw these lower openings to leave each the catch shown. A goal may need more.

Priority        5% low       10% low       20% low       30% low       50% low
Ceremony    none (252)    none (238)    none (212)    none (185)    none (132)
Elders      none (250)     1-7 (257)     1-8 (248)     1-8 (217)     1-8 (155)
Market    none (5,721)  none (5,420)  none (4,818)  none (4,215)  none (3,011)
