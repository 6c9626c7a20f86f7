FISHED BEFORE 2027-06-20
Catches that weren't reported are estimated under the cautious forecast.

Priority  Days  Sockeye
Elders       2      189

PROPOSED CALENDAR
Every reach stays closed.

PRIORITIES
Priority   Reach  Gear  Run      Days  Wanted  Cautious  Expected
1. Elders  Falls  net   Sockeye     2     180       189       207

RUNS
Run      Forecast  Arriving  Caught  Lost  Spawning   Goal
Sockeye  cautious     2,100     189   210     1,701  1,500
Sockeye  expected     2,300     207   230     1,863  1,500
