// These tests run the real main on a simulated machine.
import server/scenarios { CommandResult, run_command, start_command }
import ./samples { small_season }

fn with_tool(scene: fn()) {
  scenarios.run(main, autostart: false, files: [("season.json", small_season)], scene)
}

// Worked out by hand.
const small_plan = """
  WARNING: if Chinook comes 2 days late, 72 would spawn against its goal of 120.

  PROPOSED CALENDAR
  Each opening shows its expected catch of the run that it's for. All other days are closed.

  Date            Mouth           Falls
  Thu 2027-06-03  Market (1,000)  -
  Fri 2027-06-04  Market (500)    Ceremony (360)

  PRIORITIES
  Priority     Reach  Gear     Run      Days  Wanted  Cautious  Expected
  1. Ceremony  Falls  dip net  Sockeye     1     150       180       360
  2. Market    Mouth  gillnet  Sockeye     2     any       750     1,500

  Market takes what can be spared under the cautious forecast:
    2 days closed for the Chinook spawning goal
    1 day closed to leave fish for Ceremony

  EXPECTED CATCHES
  Priority  Sockeye  Chinook
  Ceremony      360        0
  Market      1,500       10

  RUNS
  Run      Forecast  Arriving  Caught  Lost  Spawning   Goal
  Sockeye  cautious     3,000     930   225     1,845  1,000
  Sockeye  expected     6,000   1,860   450     3,690  1,000
  Chinook  cautious       150       5    15       130    120
  Chinook  expected       320      10    31       279    120

  OPENINGS TO WITHDRAW FIRST
  Each row shows the cautious forecast's spawners once it and those above it are withdrawn.
  A dash means that it takes none of that run in that forecast, and needn't close for its sake.

  Order  Date            Reach  Priority  Sockeye  Chinook
  1      Thu 2027-06-03  Mouth  Market      2,295      135
  2      Fri 2027-06-04  Mouth  Market      2,520        -
  3      Fri 2027-06-04  Falls  Ceremony    2,700        -

  IF A RUN COMES IN BELOW THE CAUTIOUS FORECAST
  Withdraw these openings to keep its goal. "all!" means that it misses the goal even then.

  Run      5% low  10% low  20% low  30% low  50% low
  Sockeye    none     none     none     none        1
  Chinook    none        1     all!     all!     all!

  TO PROTECT THE PRIORITIES IN A LOW RUN
  Withdraw these lower openings to leave each the catch shown. A goal may need more.

  Priority      5% low     10% low     20% low     30% low     50% low
  Ceremony  none (171)  none (162)  none (144)  none (126)   none (90)
  Market    none (712)  none (675)  none (600)  none (525)  none (375)

  """

test "a season comes from a file or from standard input" with scenarios {
  with_tool(() => {
    from_file = run_command("season.json")
    expect from_file == CommandResult { stdout: small_plan }
    expect run_command("-", input: small_season) == from_file
  })
}

test "a mistake in the season ends with 1, and one in the command with 2" with scenarios {
  with_tool(() => {
    expect run_command("-", input: small_season.replace("Market", "Ceremony"))
      == CommandResult { exit_code: 1, stderr: "openings: priority 'Ceremony' is listed twice\n" }
    expect run_command("x")
      == CommandResult { exit_code: 2, stderr: "openings: \"x\": no such file or folder\n" }
    expect run_command("").exit_code == 2
    expect run_command("--help").stdout.contains("usage")
  })
}

test "a reader that goes away ends the tool with 141" with scenarios {
  with_tool(() => {
    process = start_command("season.json")
    process.close_output()
    expect process.wait_for_exit(1m) == 141
  })
}

fn check_plan(source: Str, plan: Str) {
  scenarios.run(main, autostart: false, files: [("season.json", source)], () => {
    expect run_command("season.json") == CommandResult { stdout: plan }
  })
}

test "a market downstream gives way to a ceremony in a low run" with scenarios {
  source = """
    \{
      "reaches": [
        \{"name": "Mouth", "travel_days": 0},
        \{"name": "Falls", "travel_days": 2}
      ],
      "runs": [
        \{"name": "Sockeye", "goal": 100, "first_day": "2027-06-10", "expected": [1200, 1200],
          "cautious": [1000, 1000]}
      ],
      "gear": [
        \{"name": "dip net", "catch_rates": \{"Sockeye": 0.1}},
        \{"name": "drift net", "catch_rates": \{"Sockeye": 0.2}}
      ],
      "priorities": [
        \{"name": "Ceremony", "reach": "Falls", "gear": "dip net", "run": "Sockeye",
          "wanted": 152, "from": "2027-06-12", "to": "2027-06-13"},
        \{"name": "Market", "reach": "Mouth", "gear": "drift net", "run": "Sockeye",
          "from": "2027-06-10", "to": "2027-06-11"}
      ]
    }
    """
  plan = """
    PROPOSED CALENDAR
    Each opening shows its expected catch of the run that it's for. All other days are closed.

    Date            Mouth         Falls
    Thu 2027-06-10  Market (240)  -
    Fri 2027-06-11  Market (240)  -
    Sat 2027-06-12  -             Ceremony (96)
    Sun 2027-06-13  -             Ceremony (96)

    PRIORITIES
    Priority     Reach  Gear       Run      Days  Wanted  Cautious  Expected
    1. Ceremony  Falls  dip net    Sockeye     2     152       160       192
    2. Market    Mouth  drift net  Sockeye     2     any       400       480

    Market takes what can be spared under the cautious forecast:
      no other day within its dates has any to catch

    EXPECTED CATCHES
    Priority  Sockeye
    Ceremony      192
    Market        480

    RUNS
    Run      Forecast  Arriving  Caught  Lost  Spawning  Goal
    Sockeye  cautious     2,000     560     0     1,440   100
    Sockeye  expected     2,400     672     0     1,728   100

    OPENINGS TO WITHDRAW FIRST
    Each row shows the cautious forecast's spawners once it and those above it are withdrawn.
    A dash means that it takes none of that run in that forecast, and needn't close for its sake.

    Order  Date            Reach  Priority  Sockeye
    1      Fri 2027-06-11  Mouth  Market      1,620
    2      Thu 2027-06-10  Mouth  Market      1,800
    3      Sun 2027-06-13  Falls  Ceremony    1,900
    4      Sat 2027-06-12  Falls  Ceremony    2,000

    IF A RUN COMES IN BELOW THE CAUTIOUS FORECAST
    Withdraw these openings to keep its goal. "all!" means that it misses the goal even then.

    Run      5% low  10% low  20% low  30% low  50% low
    Sockeye    none     none     none     none     none

    TO PROTECT THE PRIORITIES IN A LOW RUN
    Withdraw these lower openings to leave each the catch shown. A goal may need more.

    Priority      5% low     10% low     20% low     30% low     50% low
    Ceremony  none (152)     1 (162)   1-2 (160)   1-2 (140)   1-2 (100)
    Market    none (380)  none (360)  none (320)  none (280)  none (200)

    """
  check_plan(source, plan)
}

test "a wrong year on a run is warned of" with scenarios {
  source = """
    \{
      "reaches": [
        \{"name": "Mouth", "travel_days": 0}
      ],
      "runs": [
        \{"name": "Sockeye", "goal": 500, "first_day": "2027-06-10", "expected": [1000],
          "cautious": [1000]},
        \{"name": "Chinook", "goal": 95, "first_day": "2026-06-10", "expected": [100],
          "cautious": [100]}
      ],
      "gear": [
        \{"name": "net", "catch_rates": \{"Sockeye": 0.2, "Chinook": 0.2}}
      ],
      "priorities": [
        \{"name": "Market", "reach": "Mouth", "gear": "net", "run": "Sockeye", "wanted": 200,
          "from": "2027-06-10", "to": "2027-06-20"}
      ]
    }
    """
  plan = """
    WARNING: no priority's dates meet Chinook. Check its first_day, 2026-06-10.

    PROPOSED CALENDAR
    Each opening shows its expected catch of the run that it's for. All other days are closed.

    Date            Mouth
    Thu 2027-06-10  Market (200)

    PRIORITIES
    Priority   Reach  Gear  Run      Days  Wanted  Cautious  Expected
    1. Market  Mouth  net   Sockeye     1     200       200       200

    EXPECTED CATCHES
    Priority  Sockeye  Chinook
    Market        200        0

    RUNS
    Run      Forecast  Arriving  Caught  Lost  Spawning  Goal
    Sockeye  cautious     1,000     200     0       800   500
    Sockeye  expected     1,000     200     0       800   500
    Chinook  cautious       100       0     0       100    95
    Chinook  expected       100       0     0       100    95

    OPENINGS TO WITHDRAW FIRST
    Each row shows the cautious forecast's spawners once it and those above it are withdrawn.
    A dash means that it takes none of that run in that forecast, and needn't close for its sake.

    Order  Date            Reach  Priority  Sockeye  Chinook
    1      Thu 2027-06-10  Mouth  Market      1,000        -

    IF A RUN COMES IN BELOW THE CAUTIOUS FORECAST
    Withdraw these openings to keep its goal. "all!" means that it misses the goal even then.

    Run      5% low  10% low  20% low  30% low  50% low
    Sockeye    none     none     none     none        1
    Chinook    none     all!     all!     all!     all!

    TO PROTECT THE PRIORITIES IN A LOW RUN
    Withdraw these lower openings to leave each the catch shown. A goal may need more.

    Priority      5% low     10% low     20% low     30% low     50% low
    Market    none (190)  none (180)  none (160)  none (140)  none (100)

    """
  check_plan(source, plan)
}

test "dates are met after travel, even by a count of 0, and only where a run swims" with scenarios {
  source = """
    \{
      "reaches": [
        \{"name": "Mouth", "travel_days": 0},
        \{"name": "Falls", "travel_days": 2}
      ],
      "runs": [
        \{"name": "Sockeye", "goal": 500, "first_day": "2027-06-18", "expected": [1000],
          "cautious": [1000]},
        \{"name": "Chinook", "goal": 95, "first_day": "2027-06-07", "expected": [100, 0],
          "cautious": [100, 0]},
        \{"name": "Pink", "goal": 10, "first_day": "2027-06-01", "expected": [50],
          "cautious": [50], "last_reach": "Mouth"},
        \{"name": "Coho", "goal": 10, "first_day": "2027-06-19", "expected": [50],
          "cautious": [50]}
      ],
      "gear": [
        \{"name": "net",
          "catch_rates": \{"Sockeye": 0.2, "Chinook": 0.2, "Pink": 0.2, "Coho": 0.2}}
      ],
      "priorities": [
        \{"name": "Elders", "reach": "Falls", "gear": "net", "run": "Sockeye", "wanted": 200,
          "from": "2027-06-10", "to": "2027-06-20"}
      ]
    }
    """
  plan = """
    WARNING: no priority's dates meet Coho. Check its first_day, 2027-06-19.

    PROPOSED CALENDAR
    Each opening shows its expected catch of the run that it's for. All other days are closed.

    Date            Mouth  Falls
    Sun 2027-06-20  -      Elders (200)

    PRIORITIES
    Priority   Reach  Gear  Run      Days  Wanted  Cautious  Expected
    1. Elders  Falls  net   Sockeye     1     200       200       200

    EXPECTED CATCHES
    Priority  Sockeye  Chinook  Pink  Coho
    Elders        200        0     0     0

    RUNS
    Run      Forecast  Arriving  Caught  Lost  Spawning  Goal
    Sockeye  cautious     1,000     200     0       800   500
    Sockeye  expected     1,000     200     0       800   500
    Chinook  cautious       100       0     0       100    95
    Chinook  expected       100       0     0       100    95
    Pink     cautious        50       0     0        50    10
    Pink     expected        50       0     0        50    10
    Coho     cautious        50       0     0        50    10
    Coho     expected        50       0     0        50    10

    OPENINGS TO WITHDRAW FIRST
    Each row shows the cautious forecast's spawners once it and those above it are withdrawn.
    A dash means that it takes none of that run in that forecast, and needn't close for its sake.

    Order  Date            Reach  Priority  Sockeye  Chinook  Pink  Coho
    1      Sun 2027-06-20  Falls  Elders      1,000        -     -     -

    IF A RUN COMES IN BELOW THE CAUTIOUS FORECAST
    Withdraw these openings to keep its goal. "all!" means that it misses the goal even then.

    Run      5% low  10% low  20% low  30% low  50% low
    Sockeye    none     none     none     none        1
    Chinook    none     all!     all!     all!     all!
    Pink       none     none     none     none     none
    Coho       none     none     none     none     none

    TO PROTECT THE PRIORITIES IN A LOW RUN
    Withdraw these lower openings to leave each the catch shown. A goal may need more.

    Priority      5% low     10% low     20% low     30% low     50% low
    Elders    none (190)  none (180)  none (160)  none (140)  none (100)

    """
  check_plan(source, plan)
}

test "warnings of goals come first, then those on dates, then those on timing" with scenarios {
  source = """
    \{
      "reaches": [
        \{"name": "Mouth", "travel_days": 0}
      ],
      "runs": [
        \{"name": "Sockeye", "goal": 800, "first_day": "2027-06-10", "expected": [1000],
          "cautious": [1000]},
        \{"name": "Chinook", "goal": 1900, "first_day": "2027-06-08",
          "expected": [500, 500, 0, 500, 500], "cautious": [500, 500, 0, 500, 500]},
        \{"name": "Coho", "goal": 95, "first_day": "2027-06-06", "expected": [100],
          "cautious": [100]},
        \{"name": "Chum", "goal": 95, "first_day": "2027-06-07", "expected": [100],
          "cautious": [100]},
        \{"name": "Pink", "goal": 60, "first_day": "2027-06-09", "expected": [50],
          "cautious": [50]}
      ],
      "gear": [
        \{"name": "net",
          "catch_rates": \{"Sockeye": 0.2, "Chinook": 0.3, "Coho": 0.2, "Chum": 0.2, "Pink": 0.2}}
      ],
      "priorities": [
        \{"name": "Market", "reach": "Mouth", "gear": "net", "run": "Sockeye", "wanted": 200,
          "from": "2027-06-07", "to": "2027-06-20"}
      ]
    }
    """
  plan = """
    WARNING: Pink misses its goal of 60 even with no fishing.
    The cautious forecast leaves 50 to spawn. No opening takes any.
    WARNING: no priority's dates meet Coho. Check its first_day, 2027-06-06.
    WARNING: if Chinook comes 1 day early, 1,850 would spawn against its goal of 1,900.
    WARNING: if Chum comes 3 days late, 80 would spawn against its goal of 95.

    PROPOSED CALENDAR
    Each opening shows its expected catch of the run that it's for. All other days are closed.

    Date            Mouth
    Thu 2027-06-10  Market (200)

    PRIORITIES
    Priority   Reach  Gear  Run      Days  Wanted  Cautious  Expected
    1. Market  Mouth  net   Sockeye     1     200       200       200

    EXPECTED CATCHES
    Priority  Sockeye  Chinook  Coho  Chum  Pink
    Market        200        0     0     0     0

    RUNS
    Run      Forecast  Arriving  Caught  Lost  Spawning   Goal
    Sockeye  cautious     1,000     200     0       800    800
    Sockeye  expected     1,000     200     0       800    800
    Chinook  cautious     2,000       0     0     2,000  1,900
    Chinook  expected     2,000       0     0     2,000  1,900
    Coho     cautious       100       0     0       100     95
    Coho     expected       100       0     0       100     95
    Chum     cautious       100       0     0       100     95
    Chum     expected       100       0     0       100     95
    Pink     cautious        50       0     0        50     60
    Pink     expected        50       0     0        50     60

    OPENINGS TO WITHDRAW FIRST
    Each row shows the cautious forecast's spawners once it and those above it are withdrawn.
    A dash means that it takes none of that run in that forecast, and needn't close for its sake.

    Order  Date            Reach  Priority  Sockeye  Chinook  Coho  Chum  Pink
    1      Thu 2027-06-10  Mouth  Market      1,000        -     -     -     -

    IF A RUN COMES IN BELOW THE CAUTIOUS FORECAST
    Withdraw these openings to keep its goal. "all!" means that it misses the goal even then.

    Run      5% low  10% low  20% low  30% low  50% low
    Sockeye       1        1        1     all!     all!
    Chinook    none     all!     all!     all!     all!
    Coho       none     all!     all!     all!     all!
    Chum       none     all!     all!     all!     all!
    Pink       all!     all!     all!     all!     all!

    TO PROTECT THE PRIORITIES IN A LOW RUN
    Withdraw these lower openings to leave each the catch shown. A goal may need more.

    Priority      5% low     10% low     20% low     30% low     50% low
    Market    none (190)  none (180)  none (160)  none (140)  none (100)

    """
  check_plan(source, plan)
}

test "the example's Spring Chinook are warned of, and its Elders are protected" with scenarios {
  source = """
    \{
      "reaches": [
        \{"name": "Estuary", "travel_days": 0},
        \{"name": "Canyon", "travel_days": 2, "loss": 0.02},
        \{"name": "Falls", "travel_days": 3, "loss": 0.04}
      ],
      "runs": [
        \{"name": "Sockeye", "goal": 14000, "final_loss": 0.03, "first_day": "2027-06-14",
          "expected": [276, 440, 670, 971, 1338, 1756, 2192, 2606, 2949, 3175, 3255, 3175, 2949,
            2606, 2192, 1756, 1338, 971, 670, 440, 276],
          "cautious": [207, 330, 502, 728, 1003, 1317, 1644, 1954, 2211, 2381, 2441, 2381, 2211,
            1954, 1644, 1317, 1003, 728, 502, 330, 207]},
        \{"name": "Summer Chinook", "goal": 2200, "last_reach": "Canyon",
          "first_day": "2027-06-16",
          "expected": [37, 56, 82, 115, 156, 202, 252, 301, 347, 383, 407, 415, 407, 383, 347,
            301, 252, 202, 156, 115, 82],
          "cautious": [29, 44, 65, 92, 124, 161, 201, 240, 277, 306, 325, 332, 325, 306, 277,
            240, 201, 161, 124, 92, 65]},
        \{"name": "Spring Chinook", "goal": 275, "first_day": "2027-06-10",
          "expected": [13, 18, 23, 29, 35, 39, 42, 43, 42, 39, 35, 29, 23, 18, 13, 9, 6, 4],
          "cautious": [9, 12, 16, 20, 24, 27, 29, 30, 29, 27, 24, 20, 16, 12, 9, 6, 4, 2]}
      ],
      "gear": [
        \{"name": "dip net",
          "catch_rates": \{"Sockeye": 0.08, "Summer Chinook": 0.03, "Spring Chinook": 0.02}},
        \{"name": "set net",
          "catch_rates": \{"Sockeye": 0.1, "Summer Chinook": 0.25, "Spring Chinook": 0.2}},
        \{"name": "drift net",
          "catch_rates": \{"Sockeye": 0.4, "Summer Chinook": 0.3, "Spring Chinook": 0.3}}
      ],
      "priorities": [
        \{"name": "Ceremony", "reach": "Falls", "gear": "dip net", "run": "Sockeye",
          "wanted": 250, "from": "2027-06-19", "to": "2027-06-27"},
        \{"name": "Elders", "reach": "Canyon", "gear": "set net", "run": "Summer Chinook",
          "wanted": 250, "from": "2027-06-15", "to": "2027-07-10"},
        \{"name": "Market", "reach": "Estuary", "gear": "drift net", "run": "Sockeye",
          "wanted": 6000, "from": "2027-06-14", "to": "2027-07-04"}
      ]
    }
    """
  plan = """
    WARNING: if Spring Chinook comes 3 days late, 268 would spawn against its goal of 275.

    PROPOSED CALENDAR
    Each opening shows its expected catch of the run that it's for. All other days are closed.

    Date            Estuary         Canyon       Falls
    Wed 2027-06-23  Market (1,270)  -            -
    Thu 2027-06-24  Market (1,302)  -            Ceremony (132)
    Fri 2027-06-25  Market (1,270)  -            -
    Sat 2027-06-26  Market (1,179)  -            -
    Sun 2027-06-27  Market (1,043)  -            Ceremony (222)
    Mon 2027-06-28  Market (876)    -            -
    Tue 2027-06-29  Market (703)    -            -
    Wed 2027-06-30  -               Elders (69)  -
    Thu 2027-07-01  Market (388)    Elders (66)  -
    Fri 2027-07-02  -               Elders (85)  -
    Sun 2027-07-04  -               Elders (62)  -
    Wed 2027-07-07  -               Elders (28)  -
    Thu 2027-07-08  -               Elders (20)  -

    PRIORITIES
    Priority     Reach    Gear       Run             Days  Wanted  Cautious  Expected
    1. Ceremony  Falls    dip net    Sockeye            2     250       265       354
    2. Elders    Canyon   set net    Summer Chinook     6     250       263       330
    3. Market    Estuary  drift net  Sockeye            8   6,000     6,022     8,031

    EXPECTED CATCHES
    Priority  Sockeye  Summer Chinook  Spring Chinook
    Ceremony      354               0               1
    Elders        428             330               0
    Market      8,031             883              15

    RUNS
    Run             Forecast  Arriving  Caught   Lost  Spawning    Goal
    Sockeye         cautious    26,995   6,608  1,806    18,581  14,000
    Sockeye         expected    36,001   8,813  2,407    24,781  14,000
    Summer Chinook  cautious     3,987     968     67     2,952   2,200
    Summer Chinook  expected     4,998   1,213     84     3,701   2,200
    Spring Chinook  cautious       316       9     20       287     275
    Spring Chinook  expected       460      16     27       417     275

    OPENINGS TO WITHDRAW FIRST
    Each row shows the cautious forecast's spawners once it and those above it are withdrawn.
    A dash means that it takes none of that run in that forecast, and needn't close for its sake.

    Order  Date            Reach    Priority  Sockeye  Summer Chinook  Spring Chinook
    1      Wed 2027-06-23  Estuary  Market     19,450           3,022             290
    2      Thu 2027-06-24  Estuary  Market     20,341           3,104             293
    3      Fri 2027-06-25  Estuary  Market     21,211           3,194             294
    4      Sat 2027-06-26  Estuary  Market     22,018           3,289             295
    5      Sun 2027-06-27  Estuary  Market     22,731           3,387             296
    6      Thu 2027-07-01  Estuary  Market     22,997           3,457               -
    7      Tue 2027-06-29  Estuary  Market     23,429           3,525               -
    8      Mon 2027-06-28  Estuary  Market     23,969           3,597               -
    9      Wed 2027-06-30  Canyon   Elders     24,119           3,676               -
    10     Thu 2027-07-01  Canyon   Elders     24,240           3,751               -
    11     Fri 2027-07-02  Canyon   Elders     24,331           3,819               -
    12     Sun 2027-07-04  Canyon   Elders     24,377           3,868               -
    13     Thu 2027-07-08  Canyon   Elders          -           3,884               -
    14     Wed 2027-07-07  Canyon   Elders          -           3,907               -
    15     Thu 2027-06-24  Falls    Ceremony   24,473               -             296
    16     Sun 2027-06-27  Falls    Ceremony   24,634               -             297

    IF A RUN COMES IN BELOW THE CAUTIOUS FORECAST
    Withdraw these openings to keep its goal. "all!" means that it misses the goal even then.

    Run             5% low  10% low  20% low  30% low  50% low
    Sockeye           none     none     none      1-2     all!
    Summer Chinook    none     none     none      1-3     all!
    Spring Chinook       1     all!     all!     all!     all!

    TO PROTECT THE PRIORITIES IN A LOW RUN
    Withdraw these lower openings to leave each the catch shown. A goal may need more.

    Priority        5% low       10% low       20% low       30% low       50% low
    Ceremony    none (252)    none (238)    none (212)    none (185)    none (132)
    Elders      none (250)     1-7 (257)     1-8 (248)     1-8 (217)     1-8 (155)
    Market    none (5,721)  none (5,420)  none (4,818)  none (4,215)  none (3,011)

    """
  check_plan(source, plan)
}

test "two days without the weak run are preferred to one with it" with scenarios {
  source = """
    \{
      "reaches": [
        \{"name": "Mouth", "travel_days": 0}
      ],
      "runs": [
        \{"name": "Sockeye", "goal": 100, "first_day": "2027-06-10", "expected": [1000, 500, 500],
          "cautious": [1000, 500, 500]},
        \{"name": "Chinook", "goal": 800, "first_day": "2027-06-01",
          "expected": [900, 0, 0, 0, 0, 0, 0, 0, 0, 100],
          "cautious": [900, 0, 0, 0, 0, 0, 0, 0, 0, 100]}
      ],
      "gear": [
        \{"name": "net", "catch_rates": \{"Sockeye": 0.1, "Chinook": 0.1}}
      ],
      "priorities": [
        \{"name": "Elders", "reach": "Mouth", "gear": "net", "run": "Sockeye", "wanted": 100,
          "from": "2027-06-10", "to": "2027-06-12"}
      ]
    }
    """
  plan = """
    PROPOSED CALENDAR
    Each opening shows its expected catch of the run that it's for. All other days are closed.

    Date            Mouth
    Fri 2027-06-11  Elders (50)
    Sat 2027-06-12  Elders (50)

    PRIORITIES
    Priority   Reach  Gear  Run      Days  Wanted  Cautious  Expected
    1. Elders  Mouth  net   Sockeye     2     100       100       100

    EXPECTED CATCHES
    Priority  Sockeye  Chinook
    Elders        100        0

    RUNS
    Run      Forecast  Arriving  Caught  Lost  Spawning  Goal
    Sockeye  cautious     2,000     100     0     1,900   100
    Sockeye  expected     2,000     100     0     1,900   100
    Chinook  cautious     1,000       0     0     1,000   800
    Chinook  expected     1,000       0     0     1,000   800

    OPENINGS TO WITHDRAW FIRST
    Each row shows the cautious forecast's spawners once it and those above it are withdrawn.
    A dash means that it takes none of that run in that forecast, and needn't close for its sake.

    Order  Date            Reach  Priority  Sockeye  Chinook
    1      Sat 2027-06-12  Mouth  Elders      1,950        -
    2      Fri 2027-06-11  Mouth  Elders      2,000        -

    IF A RUN COMES IN BELOW THE CAUTIOUS FORECAST
    Withdraw these openings to keep its goal. "all!" means that it misses the goal even then.

    Run      5% low  10% low  20% low  30% low  50% low
    Sockeye    none     none     none     none     none
    Chinook    none     none     none     all!     all!

    TO PROTECT THE PRIORITIES IN A LOW RUN
    Withdraw these lower openings to leave each the catch shown. A goal may need more.

    Priority     5% low    10% low    20% low    30% low    50% low
    Elders    none (95)  none (90)  none (80)  none (70)  none (50)

    """
  check_plan(source, plan)
}

test "a priority that can't avoid the weak run keeps its best day" with scenarios {
  source = """
    \{
      "reaches": [
        \{"name": "Mouth", "travel_days": 0}
      ],
      "runs": [
        \{"name": "Sockeye", "goal": 100, "first_day": "2027-06-10", "expected": [1000, 500, 490],
          "cautious": [1000, 500, 490]},
        \{"name": "Chinook", "goal": 800, "first_day": "2027-06-01",
          "expected": [900, 0, 0, 0, 0, 0, 0, 0, 0, 100],
          "cautious": [900, 0, 0, 0, 0, 0, 0, 0, 0, 100]}
      ],
      "gear": [
        \{"name": "net", "catch_rates": \{"Sockeye": 0.1, "Chinook": 0.1}}
      ],
      "priorities": [
        \{"name": "Elders", "reach": "Mouth", "gear": "net", "run": "Sockeye", "wanted": 100,
          "from": "2027-06-10", "to": "2027-06-12"}
      ]
    }
    """
  plan = """
    PROPOSED CALENDAR
    Each opening shows its expected catch of the run that it's for. All other days are closed.

    Date            Mouth
    Thu 2027-06-10  Elders (100)

    PRIORITIES
    Priority   Reach  Gear  Run      Days  Wanted  Cautious  Expected
    1. Elders  Mouth  net   Sockeye     1     100       100       100

    EXPECTED CATCHES
    Priority  Sockeye  Chinook
    Elders        100       10

    RUNS
    Run      Forecast  Arriving  Caught  Lost  Spawning  Goal
    Sockeye  cautious     1,990     100     0     1,890   100
    Sockeye  expected     1,990     100     0     1,890   100
    Chinook  cautious     1,000      10     0       990   800
    Chinook  expected     1,000      10     0       990   800

    OPENINGS TO WITHDRAW FIRST
    Each row shows the cautious forecast's spawners once it and those above it are withdrawn.
    A dash means that it takes none of that run in that forecast, and needn't close for its sake.

    Order  Date            Reach  Priority  Sockeye  Chinook
    1      Thu 2027-06-10  Mouth  Elders      1,990    1,000

    IF A RUN COMES IN BELOW THE CAUTIOUS FORECAST
    Withdraw these openings to keep its goal. "all!" means that it misses the goal even then.

    Run      5% low  10% low  20% low  30% low  50% low
    Sockeye    none     none     none     none     none
    Chinook    none     none        1     all!     all!

    TO PROTECT THE PRIORITIES IN A LOW RUN
    Withdraw these lower openings to leave each the catch shown. A goal may need more.

    Priority     5% low    10% low    20% low    30% low    50% low
    Elders    none (95)  none (90)  none (80)  none (70)  none (50)

    """
  check_plan(source, plan)
}

test "a priority's fished day counts toward what it wants" with scenarios {
  source = """
    \{
      "today": "2027-06-12",
      "reaches": [
        \{"name": "Mouth", "travel_days": 0}
      ],
      "runs": [
        \{"name": "Sockeye", "goal": 2800, "first_day": "2027-06-10",
          "expected": [1200, 1500, 1200, 600], "cautious": [1000, 1200, 1000, 500]}
      ],
      "gear": [
        \{"name": "net", "catch_rates": \{"Sockeye": 0.1}}
      ],
      "priorities": [
        \{"name": "Elders", "reach": "Mouth", "gear": "net", "run": "Sockeye", "wanted": 200,
          "from": "2027-06-10", "to": "2027-06-13"}
      ],
      "fished": [
        \{"priority": "Elders", "date": "2027-06-10", "caught": \{"Sockeye": 60}}
      ]
    }
    """
  plan = """
    FISHED BEFORE 2027-06-12
    Catches that weren't reported are estimated under the cautious forecast.

    Priority  Days  Sockeye
    Elders       1       60

    PROPOSED CALENDAR
    Each opening shows its expected catch of the run that it's for. All other days are closed.

    Date            Mouth
    Sat 2027-06-12  Elders (120)
    Sun 2027-06-13  Elders (60)

    PRIORITIES
    Priority   Reach  Gear  Run      Days  Wanted  Cautious  Expected
    1. Elders  Mouth  net   Sockeye     3     200       210       240

    EXPECTED CATCHES
    Priority  Sockeye
    Elders        240

    RUNS
    Run      Forecast  Arriving  Caught  Lost  Spawning   Goal
    Sockeye  cautious     3,700     210     0     3,490  2,800
    Sockeye  expected     4,500     240     0     4,260  2,800

    OPENINGS TO WITHDRAW FIRST
    Each row shows the cautious forecast's spawners once it and those above it are withdrawn.
    A dash means that it takes none of that run in that forecast, and needn't close for its sake.

    Order  Date            Reach  Priority  Sockeye
    1      Sun 2027-06-13  Mouth  Elders      3,540
    2      Sat 2027-06-12  Mouth  Elders      3,640

    IF A RUN COMES IN BELOW THE CAUTIOUS FORECAST
    Withdraw these openings to keep its goal. "all!" means that it misses the goal even then.

    Run      5% low  10% low  20% low  30% low  50% low
    Sockeye    none     none        1     all!     all!

    TO PROTECT THE PRIORITIES IN A LOW RUN
    Withdraw these lower openings to leave each the catch shown. A goal may need more.

    Priority      5% low     10% low     20% low     30% low     50% low
    Elders    none (202)  none (195)  none (180)  none (165)  none (135)

    """
  check_plan(source, plan)
}

test "a higher priority makes up for what a lower one has already caught" with scenarios {
  source = """
    \{
      "today": "2027-06-11",
      "reaches": [
        \{"name": "Mouth", "travel_days": 0},
        \{"name": "Falls", "travel_days": 2}
      ],
      "runs": [
        \{"name": "Sockeye", "goal": 1000, "first_day": "2027-06-10",
          "expected": [1200, 1200, 1200], "cautious": [1000, 1000, 500]}
      ],
      "gear": [
        \{"name": "dip net", "catch_rates": \{"Sockeye": 0.1}},
        \{"name": "drift net", "catch_rates": \{"Sockeye": 0.2}}
      ],
      "priorities": [
        \{"name": "Ceremony", "reach": "Falls", "gear": "dip net", "run": "Sockeye",
          "wanted": 175, "from": "2027-06-12", "to": "2027-06-14"},
        \{"name": "Market", "reach": "Mouth", "gear": "drift net", "run": "Sockeye",
          "from": "2027-06-10", "to": "2027-06-12"}
      ],
      "fished": [
        \{"priority": "Market", "date": "2027-06-10", "caught": \{"Sockeye": 600}}
      ]
    }
    """
  plan = """
    FISHED BEFORE 2027-06-11
    Catches that weren't reported are estimated under the cautious forecast.

    Priority  Days  Sockeye
    Ceremony     0        0
    Market       1      600

    PROPOSED CALENDAR
    Each opening shows its expected catch of the run that it's for. All other days are closed.

    Date            Mouth         Falls
    Sat 2027-06-12  Market (240)  Ceremony (60)
    Sun 2027-06-13  -             Ceremony (120)
    Mon 2027-06-14  -             Ceremony (96)

    PRIORITIES
    Priority     Reach  Gear       Run      Days  Wanted  Cautious  Expected
    1. Ceremony  Falls  dip net    Sockeye     3     175       180       276
    2. Market    Mouth  drift net  Sockeye     2     any       700       840

    Market takes what can be spared under the cautious forecast:
      1 day closed to leave fish for Ceremony

    EXPECTED CATCHES
    Priority  Sockeye
    Ceremony      276
    Market        840

    RUNS
    Run      Forecast  Arriving  Caught  Lost  Spawning   Goal
    Sockeye  cautious     2,500     880     0     1,620  1,000
    Sockeye  expected     3,600   1,116     0     2,484  1,000

    OPENINGS TO WITHDRAW FIRST
    Each row shows the cautious forecast's spawners once it and those above it are withdrawn.
    A dash means that it takes none of that run in that forecast, and needn't close for its sake.

    Order  Date            Reach  Priority  Sockeye
    1      Sat 2027-06-12  Mouth  Market      1,710
    2      Mon 2027-06-14  Falls  Ceremony    1,760
    3      Sun 2027-06-13  Falls  Ceremony    1,860
    4      Sat 2027-06-12  Falls  Ceremony    1,900

    IF A RUN COMES IN BELOW THE CAUTIOUS FORECAST
    Withdraw these openings to keep its goal. "all!" means that it misses the goal even then.

    Run      5% low  10% low  20% low  30% low  50% low
    Sockeye    none     none     none        1     all!

    TO PROTECT THE PRIORITIES IN A LOW RUN
    Withdraw these lower openings to leave each the catch shown. A goal may need more.

    Priority      5% low     10% low     20% low     30% low     50% low
    Ceremony     1 (177)     1 (165)     1 (140)     1 (115)      1 (75)
    Market    none (695)  none (690)  none (680)  none (670)  none (550)

    """
  check_plan(source, plan)
}

test "a run that's been fished below its goal is left alone" with scenarios {
  source = """
    \{
      "today": "2027-06-11",
      "reaches": [
        \{"name": "Mouth", "travel_days": 0}
      ],
      "runs": [
        \{"name": "Sockeye", "goal": 1000, "first_day": "2027-06-10",
          "expected": [1000, 1000, 1000], "cautious": [1000, 1000, 1000]},
        \{"name": "Chinook", "goal": 95, "first_day": "2027-06-10", "expected": [50, 50],
          "cautious": [50, 50]},
        \{"name": "Pink", "goal": 10, "first_day": "2027-06-09", "expected": [100],
          "cautious": [100]}
      ],
      "gear": [
        \{"name": "net", "catch_rates": \{"Sockeye": 0.2, "Chinook": 0.2, "Pink": 0.2}}
      ],
      "priorities": [
        \{"name": "Ceremony", "reach": "Mouth", "gear": "net", "run": "Pink", "wanted": 10,
          "from": "2027-06-08", "to": "2027-06-09"},
        \{"name": "Elders", "reach": "Mouth", "gear": "net", "run": "Sockeye", "wanted": 500,
          "from": "2027-06-11", "to": "2027-06-12"}
      ],
      "fished": [
        \{"priority": "Elders", "date": "2027-06-10", "caught": \{"Sockeye": 150, "Chinook": 8}}
      ]
    }
    """
  plan = """
    WARNING: Chinook misses its goal of 95 even with no more fishing.
    The cautious forecast leaves 92 to spawn. No opening takes any.

    FISHED BEFORE 2027-06-11
    Catches that weren't reported are estimated under the cautious forecast.

    Priority  Days  Sockeye  Chinook  Pink
    Ceremony     0        0        0     0
    Elders       1      150        8     0

    PROPOSED CALENDAR
    Each opening shows its expected catch of the run that it's for. All other days are closed.

    Date            Mouth
    Sat 2027-06-12  Elders (200)

    PRIORITIES
    Priority     Reach  Gear  Run      Days  Wanted  Cautious  Expected
    1. Ceremony  Mouth  net   Pink        0      10         0         0
    2. Elders    Mouth  net   Sockeye     2     500       350       350

    Ceremony is 10 short under the cautious forecast:
      no other day left within its dates has any to catch

    Elders is 150 short under the cautious forecast:
      1 day closed for the Chinook spawning goal

    EXPECTED CATCHES
    Priority  Sockeye  Chinook  Pink
    Ceremony        0        0     0
    Elders        350        8     0

    RUNS
    Run      Forecast  Arriving  Caught  Lost  Spawning   Goal
    Sockeye  cautious     3,000     350     0     2,650  1,000
    Sockeye  expected     3,000     350     0     2,650  1,000
    Chinook  cautious       100       8     0        92     95
    Chinook  expected       100       8     0        92     95
    Pink     cautious       100       0     0       100     10
    Pink     expected       100       0     0       100     10

    OPENINGS TO WITHDRAW FIRST
    Each row shows the cautious forecast's spawners once it and those above it are withdrawn.
    A dash means that it takes none of that run in that forecast, and needn't close for its sake.

    Order  Date            Reach  Priority  Sockeye  Chinook  Pink
    1      Sat 2027-06-12  Mouth  Elders      2,850        -     -

    IF A RUN COMES IN BELOW THE CAUTIOUS FORECAST
    Withdraw these openings to keep its goal. "all!" means that it misses the goal even then.

    Run      5% low  10% low  20% low  30% low  50% low
    Sockeye    none     none     none     none     none
    Chinook    all!     all!     all!     all!     all!
    Pink       none     none     none     none     none

    TO PROTECT THE PRIORITIES IN A LOW RUN
    Withdraw these lower openings to leave each the catch shown. A goal may need more.

    Priority      5% low     10% low     20% low     30% low     50% low
    Ceremony    none (0)    none (0)    none (0)    none (0)    none (0)
    Elders    none (340)  none (330)  none (310)  none (290)  none (250)

    """
  check_plan(source, plan)
}

test "the weak run is the one that's weakest after the fished days" with scenarios {
  source = """
    \{
      "today": "2027-06-11",
      "reaches": [
        \{"name": "Mouth", "travel_days": 0}
      ],
      "runs": [
        \{"name": "Sockeye", "goal": 1000, "first_day": "2027-06-10",
          "expected": [1000, 1000, 1000], "cautious": [1000, 1000, 1000]},
        \{"name": "Chinook", "goal": 160, "first_day": "2027-06-09", "expected": [100, 0, 0, 100],
          "cautious": [100, 0, 0, 100]},
        \{"name": "Coho", "goal": 150, "first_day": "2027-06-10", "expected": [190, 10],
          "cautious": [190, 10]}
      ],
      "gear": [
        \{"name": "net", "catch_rates": \{"Sockeye": 0.1, "Chinook": 0.1, "Coho": 0.1}}
      ],
      "priorities": [
        \{"name": "Ceremony", "reach": "Mouth", "gear": "net", "run": "Sockeye", "wanted": 50,
          "from": "2027-06-10", "to": "2027-06-12"},
        \{"name": "Elders", "reach": "Mouth", "gear": "net", "run": "Sockeye", "wanted": 100,
          "from": "2027-06-10", "to": "2027-06-12"}
      ],
      "fished": [
        \{"priority": "Ceremony", "date": "2027-06-10", "caught": \{"Sockeye": 70, "Coho": 30}}
      ]
    }
    """
  plan = """
    FISHED BEFORE 2027-06-11
    Catches that weren't reported are estimated under the cautious forecast.

    Priority  Days  Sockeye  Chinook  Coho
    Ceremony     1       70        0    30
    Elders       0        0        0     0

    PROPOSED CALENDAR
    Each opening shows its expected catch of the run that it's for. All other days are closed.

    Date            Mouth
    Sat 2027-06-12  Elders (100)

    PRIORITIES
    Priority     Reach  Gear  Run      Days  Wanted  Cautious  Expected
    1. Ceremony  Mouth  net   Sockeye     1      50        70        70
    2. Elders    Mouth  net   Sockeye     1     100       100       100

    EXPECTED CATCHES
    Priority  Sockeye  Chinook  Coho
    Ceremony       70        0    30
    Elders        100       10     0

    RUNS
    Run      Forecast  Arriving  Caught  Lost  Spawning   Goal
    Sockeye  cautious     3,000     170     0     2,830  1,000
    Sockeye  expected     3,000     170     0     2,830  1,000
    Chinook  cautious       200      10     0       190    160
    Chinook  expected       200      10     0       190    160
    Coho     cautious       200      30     0       170    150
    Coho     expected       200      30     0       170    150

    OPENINGS TO WITHDRAW FIRST
    Each row shows the cautious forecast's spawners once it and those above it are withdrawn.
    A dash means that it takes none of that run in that forecast, and needn't close for its sake.

    Order  Date            Reach  Priority  Sockeye  Chinook  Coho
    1      Sat 2027-06-12  Mouth  Elders      2,930      200     -

    IF A RUN COMES IN BELOW THE CAUTIOUS FORECAST
    Withdraw these openings to keep its goal. "all!" means that it misses the goal even then.

    Run      5% low  10% low  20% low  30% low  50% low
    Sockeye    none     none     none     none     none
    Chinook    none     none        1     all!     all!
    Coho       none     none     all!     all!     all!

    TO PROTECT THE PRIORITIES IN A LOW RUN
    Withdraw these lower openings to leave each the catch shown. A goal may need more.

    Priority     5% low    10% low    20% low    30% low    50% low
    Ceremony  none (70)  none (70)  none (70)  none (70)  none (70)
    Elders    none (95)  none (90)  none (80)  none (70)  none (50)

    """
  check_plan(source, plan)
}

fn check_refusal(source: Str, message: Str) {
  scenarios.run(main, autostart: false, files: [("season.json", source)], () => {
    expect run_command("season.json")
      == CommandResult { exit_code: 1, stderr: "openings: {message}\n" }
  })
}

test "a catch of more fish than passed names the day that they reached the mouth" with scenarios {
  source = """
    \{
      "today": "2027-06-13",
      "reaches": [
        \{"name": "Mouth", "travel_days": 0},
        \{"name": "Falls", "travel_days": 2}
      ],
      "runs": [
        \{"name": "Sockeye", "goal": 1000, "first_day": "2027-06-10",
          "expected": [1200, 1200, 1200], "cautious": [1000, 1000, 500]}
      ],
      "gear": [
        \{"name": "dip net", "catch_rates": \{"Sockeye": 0.1}},
        \{"name": "drift net", "catch_rates": \{"Sockeye": 0.2}}
      ],
      "priorities": [
        \{"name": "Ceremony", "reach": "Falls", "gear": "dip net", "run": "Sockeye",
          "wanted": 175, "from": "2027-06-12", "to": "2027-06-14"},
        \{"name": "Market", "reach": "Mouth", "gear": "drift net", "run": "Sockeye",
          "from": "2027-06-10", "to": "2027-06-12"}
      ],
      "fished": [
        \{"priority": "Market", "date": "2027-06-10", "caught": \{"Sockeye": 600}},
        \{"priority": "Ceremony", "date": "2027-06-12", "caught": \{"Sockeye": 401}}
      ]
    }
    """
  check_refusal(
    source,
    "the day fished by 'Ceremony' on 2027-06-12: it caught 401 of 'Sockeye', but only 400 passed "
      + "that gear under the cautious forecast. Check the catch, and the fish that reached the "
      + "mouth on 2027-06-10",
  )
}

test "today can't have been fished already" with scenarios {
  source = """
    \{
      "today": "2027-06-12",
      "reaches": [
        \{"name": "Mouth", "travel_days": 0}
      ],
      "runs": [
        \{"name": "Sockeye", "goal": 2800, "first_day": "2027-06-10",
          "expected": [1200, 1500, 1200, 600], "cautious": [1000, 1200, 1000, 500]}
      ],
      "gear": [
        \{"name": "net", "catch_rates": \{"Sockeye": 0.1}}
      ],
      "priorities": [
        \{"name": "Elders", "reach": "Mouth", "gear": "net", "run": "Sockeye", "wanted": 200,
          "from": "2027-06-10", "to": "2027-06-13"}
      ],
      "fished": [
        \{"priority": "Elders", "date": "2027-06-10", "caught": \{"Sockeye": 60}},
        \{"priority": "Elders", "date": "2027-06-12"}
      ]
    }
    """
  check_refusal(
    source,
    "the day fished by 'Elders' on 2027-06-12: it isn't before today, 2027-06-12",
  )
}

test "a season that's over has its accounts, and no advice" with scenarios {
  source = """
    \{
      "today": "2027-06-20",
      "reaches": [
        \{"name": "Mouth", "travel_days": 0},
        \{"name": "Falls", "travel_days": 2, "loss": 0.1}
      ],
      "runs": [
        \{"name": "Sockeye", "goal": 1500, "first_day": "2027-06-10", "expected": [1200, 1200],
          "cautious": [1000, 1000], "counted": [1100]}
      ],
      "gear": [
        \{"name": "net", "catch_rates": \{"Sockeye": 0.1}}
      ],
      "priorities": [
        \{"name": "Elders", "reach": "Falls", "gear": "net", "run": "Sockeye", "wanted": 180,
          "from": "2027-06-12", "to": "2027-06-13"}
      ],
      "fished": [
        \{"priority": "Elders", "date": "2027-06-13"},
        \{"priority": "Elders", "date": "2027-06-12"}
      ]
    }
    """
  plan = """
    FISHED BEFORE 2027-06-20
    Catches that weren't reported are estimated under the cautious forecast.

    Priority  Days  Sockeye
    Elders       2      189

    PROPOSED CALENDAR
    Every reach stays closed.

    PRIORITIES
    Priority   Reach  Gear  Run      Days  Wanted  Cautious  Expected
    1. Elders  Falls  net   Sockeye     2     180       189       207

    RUNS
    Run      Forecast  Arriving  Caught  Lost  Spawning   Goal
    Sockeye  cautious     2,100     189   210     1,701  1,500
    Sockeye  expected     2,300     207   230     1,863  1,500

    """
  check_plan(source, plan)
}

test "counted days are neither lowered nor moved" with scenarios {
  source = """
    \{
      "today": "2027-06-12",
      "reaches": [
        \{"name": "Mouth", "travel_days": 0}
      ],
      "runs": [
        \{"name": "Sockeye", "goal": 2000, "first_day": "2027-06-10",
          "expected": [1200, 1200, 1200, 1000], "cautious": [1000, 1000, 1000, 800],
          "counted": [1500, 900]},
        \{"name": "Chinook", "goal": 270, "first_day": "2027-06-10",
          "expected": [120, 120, 120, 60], "cautious": [100, 100, 100, 50], "counted": [80, 70]}
      ],
      "gear": [
        \{"name": "net", "catch_rates": \{"Sockeye": 0.2, "Chinook": 0.2}}
      ],
      "priorities": [
        \{"name": "Market", "reach": "Mouth", "gear": "net", "run": "Sockeye",
          "from": "2027-06-10", "to": "2027-06-13"}
      ],
      "fished": [
        \{"priority": "Market", "date": "2027-06-10", "caught": \{"Sockeye": 310}}
      ]
    }
    """
  plan = """
    WARNING: if Chinook comes 1 day late, 264 would spawn against its goal of 270.
    WARNING: the count of Chinook so far is 150, against a cautious forecast of 200.

    FISHED BEFORE 2027-06-12
    Catches that weren't reported are estimated under the cautious forecast.

    Priority  Days  Sockeye  Chinook
    Market       1      310       16

    PROPOSED CALENDAR
    Each opening shows its expected catch of the run that it's for. All other days are closed.

    Date            Mouth
    Sun 2027-06-13  Market (200)

    PRIORITIES
    Priority   Reach  Gear  Run      Days  Wanted  Cautious  Expected
    1. Market  Mouth  net   Sockeye     2     any       470       510

    Market takes what can be spared under the cautious forecast:
      1 day closed for the Chinook spawning goal

    EXPECTED CATCHES
    Priority  Sockeye  Chinook
    Market        510       28

    RUNS
    Run      Forecast  Arriving  Caught  Lost  Spawning   Goal
    Sockeye  cautious     4,200     470     0     3,730  2,000
    Sockeye  expected     4,600     510     0     4,090  2,000
    Chinook  cautious       300      26     0       274    270
    Chinook  expected       330      28     0       302    270

    OPENINGS TO WITHDRAW FIRST
    Each row shows the cautious forecast's spawners once it and those above it are withdrawn.
    A dash means that it takes none of that run in that forecast, and needn't close for its sake.

    Order  Date            Reach  Priority  Sockeye  Chinook
    1      Sun 2027-06-13  Mouth  Market      3,890      284

    IF A RUN COMES IN BELOW THE CAUTIOUS FORECAST
    Withdraw these openings to keep its goal. "all!" means that it misses the goal even then.

    Run      5% low  10% low  20% low  30% low  50% low
    Sockeye    none     none     none     none     none
    Chinook       1     all!     all!     all!     all!

    TO PROTECT THE PRIORITIES IN A LOW RUN
    Withdraw these lower openings to leave each the catch shown. A goal may need more.

    Priority      5% low     10% low     20% low     30% low     50% low
    Market    none (462)  none (454)  none (438)  none (422)  none (390)

    """
  check_plan(source, plan)
}

test "a priority that ended short doesn't stop days from being moved" with scenarios {
  source = """
    \{
      "today": "2027-06-11",
      "reaches": [
        \{"name": "Mouth", "travel_days": 0}
      ],
      "runs": [
        \{"name": "Sockeye", "goal": 2000, "first_day": "2027-06-10",
          "expected": [1200, 1200, 1200], "cautious": [1000, 1000, 1000]}
      ],
      "gear": [
        \{"name": "net", "catch_rates": \{"Sockeye": 0.1}}
      ],
      "priorities": [
        \{"name": "Ceremony", "reach": "Mouth", "gear": "net", "run": "Sockeye", "wanted": 50,
          "from": "2027-06-10", "to": "2027-06-10"},
        \{"name": "Elders", "reach": "Mouth", "gear": "net", "run": "Sockeye", "wanted": 100,
          "from": "2027-06-11", "to": "2027-06-12"},
        \{"name": "Market", "reach": "Mouth", "gear": "net", "run": "Sockeye", "wanted": 100,
          "from": "2027-06-11", "to": "2027-06-11"}
      ],
      "fished": [
        \{"priority": "Ceremony", "date": "2027-06-10", "caught": \{"Sockeye": 40}}
      ]
    }
    """
  plan = """
    FISHED BEFORE 2027-06-11
    Catches that weren't reported are estimated under the cautious forecast.

    Priority  Days  Sockeye
    Ceremony     1       40
    Elders       0        0
    Market       0        0

    PROPOSED CALENDAR
    Each opening shows its expected catch of the run that it's for. All other days are closed.

    Date            Mouth
    Fri 2027-06-11  Market (120)
    Sat 2027-06-12  Elders (120)

    PRIORITIES
    Priority     Reach  Gear  Run      Days  Wanted  Cautious  Expected
    1. Ceremony  Mouth  net   Sockeye     1      50        40        40
    2. Elders    Mouth  net   Sockeye     1     100       100       120
    3. Market    Mouth  net   Sockeye     1     100       100       120

    Ceremony is 10 short under the cautious forecast:
      no other day left within its dates has any to catch

    EXPECTED CATCHES
    Priority  Sockeye
    Ceremony       40
    Elders        120
    Market        120

    RUNS
    Run      Forecast  Arriving  Caught  Lost  Spawning   Goal
    Sockeye  cautious     3,000     240     0     2,760  2,000
    Sockeye  expected     3,600     280     0     3,320  2,000

    OPENINGS TO WITHDRAW FIRST
    Each row shows the cautious forecast's spawners once it and those above it are withdrawn.
    A dash means that it takes none of that run in that forecast, and needn't close for its sake.

    Order  Date            Reach  Priority  Sockeye
    1      Fri 2027-06-11  Mouth  Market      2,860
    2      Sat 2027-06-12  Mouth  Elders      2,960

    IF A RUN COMES IN BELOW THE CAUTIOUS FORECAST
    Withdraw these openings to keep its goal. "all!" means that it misses the goal even then.

    Run      5% low  10% low  20% low  30% low  50% low
    Sockeye    none     none     none      1-2     all!

    TO PROTECT THE PRIORITIES IN A LOW RUN
    Withdraw these lower openings to leave each the catch shown. A goal may need more.

    Priority     5% low    10% low    20% low    30% low    50% low
    Ceremony  none (40)  none (40)  none (40)  none (40)  none (40)
    Elders    none (95)  none (90)  none (80)  none (70)  none (50)
    Market    none (95)  none (90)  none (80)  none (70)  none (50)

    """
  check_plan(source, plan)
}

test "an announced day outside its priority's dates is refused" with scenarios {
  source = """
    \{
      "reaches": [
        \{"name": "Mouth", "travel_days": 0}
      ],
      "runs": [
        \{"name": "Sockeye", "goal": 2800, "first_day": "2027-06-10",
          "expected": [1200, 1440, 1200, 600], "cautious": [1000, 1200, 1000, 500]}
      ],
      "gear": [
        \{"name": "net", "catch_rates": \{"Sockeye": 0.1}}
      ],
      "priorities": [
        \{"name": "Elders", "reach": "Mouth", "gear": "net", "run": "Sockeye", "wanted": 100,
          "from": "2027-06-10", "to": "2027-06-12", "announced": ["2027-06-11", "2027-06-13"]}
      ]
    }
    """
  check_refusal(
    source,
    "priority 'Elders': the announced day 2027-06-13 is outside its dates, 2027-06-10 to 2027-06-12",
  )
}

test "a day that's announced twice is refused" with scenarios {
  source = """
    \{
      "reaches": [
        \{"name": "Mouth", "travel_days": 0}
      ],
      "runs": [
        \{"name": "Sockeye", "goal": 2800, "first_day": "2027-06-10",
          "expected": [1200, 1440, 1200, 600], "cautious": [1000, 1200, 1000, 500]}
      ],
      "gear": [
        \{"name": "net", "catch_rates": \{"Sockeye": 0.1}}
      ],
      "priorities": [
        \{"name": "Elders", "reach": "Mouth", "gear": "net", "run": "Sockeye", "wanted": 100,
          "from": "2027-06-10", "to": "2027-06-13",
          "announced": ["2027-06-11", "2027-06-12", "2027-06-11"]}
      ]
    }
    """
  check_refusal(source, "priority 'Elders': the announced day 2027-06-11 is listed twice")
}

test "announced days count toward what's wanted, and are withdrawn last" with scenarios {
  source = """
    \{
      "reaches": [
        \{"name": "Mouth", "travel_days": 0}
      ],
      "runs": [
        \{"name": "Sockeye", "goal": 2800, "first_day": "2027-06-10",
          "expected": [1200, 1200, 1200, 600], "cautious": [1000, 1000, 1000, 500]}
      ],
      "gear": [
        \{"name": "net", "catch_rates": \{"Sockeye": 0.1}}
      ],
      "priorities": [
        \{"name": "Elders", "reach": "Mouth", "gear": "net", "run": "Sockeye", "wanted": 250,
          "from": "2027-06-10", "to": "2027-06-13", "announced": ["2027-06-12", "2027-06-13"]}
      ]
    }
    """
  plan = """
    PROPOSED CALENDAR
    Each opening shows its expected catch of the run that it's for. All other days are closed.

    Date            Mouth
    Thu 2027-06-10  Elders (120)
    Sat 2027-06-12  Elders (120)
    Sun 2027-06-13  Elders (60)

    PRIORITIES
    Priority   Reach  Gear  Run      Days  Wanted  Cautious  Expected
    1. Elders  Mouth  net   Sockeye     3     250       250       300

    EXPECTED CATCHES
    Priority  Sockeye
    Elders        300

    RUNS
    Run      Forecast  Arriving  Caught  Lost  Spawning   Goal
    Sockeye  cautious     3,500     250     0     3,250  2,800
    Sockeye  expected     4,200     300     0     3,900  2,800

    OPENINGS TO WITHDRAW FIRST
    Each row shows the cautious forecast's spawners once it and those above it are withdrawn.
    A dash means that it takes none of that run in that forecast, and needn't close for its sake.

    Order  Date            Reach  Priority  Sockeye
    1      Thu 2027-06-10  Mouth  Elders      3,350
    2      Sun 2027-06-13  Mouth  Elders      3,400
    3      Sat 2027-06-12  Mouth  Elders      3,500

    IF A RUN COMES IN BELOW THE CAUTIOUS FORECAST
    Withdraw these openings to keep its goal. "all!" means that it misses the goal even then.

    Run      5% low  10% low  20% low  30% low  50% low
    Sockeye    none     none      1-3     all!     all!

    TO PROTECT THE PRIORITIES IN A LOW RUN
    Withdraw these lower openings to leave each the catch shown. A goal may need more.

    Priority      5% low     10% low     20% low     30% low     50% low
    Elders    none (237)  none (225)  none (200)  none (175)  none (125)

    """
  check_plan(source, plan)
}

test "announced days are opened even if they're needless, or catch nothing" with scenarios {
  source = """
    \{
      "reaches": [
        \{"name": "Mouth", "travel_days": 0}
      ],
      "runs": [
        \{"name": "Sockeye", "goal": 2800, "first_day": "2027-06-10",
          "expected": [1200, 1440, 1200, 600], "cautious": [1000, 1200, 1000, 500]}
      ],
      "gear": [
        \{"name": "net", "catch_rates": \{"Sockeye": 0.1}}
      ],
      "priorities": [
        \{"name": "Elders", "reach": "Mouth", "gear": "net", "run": "Sockeye", "wanted": 100,
          "from": "2027-06-10", "to": "2027-06-15",
          "announced": ["2027-06-13", "2027-06-15", "2027-06-10"]}
      ]
    }
    """
  plan = """
    PROPOSED CALENDAR
    Each opening shows its expected catch of the run that it's for. All other days are closed.

    Date            Mouth
    Thu 2027-06-10  Elders (120)
    Sun 2027-06-13  Elders (60)
    Tue 2027-06-15  Elders (0)

    PRIORITIES
    Priority   Reach  Gear  Run      Days  Wanted  Cautious  Expected
    1. Elders  Mouth  net   Sockeye     3     100       150       180

    EXPECTED CATCHES
    Priority  Sockeye
    Elders        180

    RUNS
    Run      Forecast  Arriving  Caught  Lost  Spawning   Goal
    Sockeye  cautious     3,700     150     0     3,550  2,800
    Sockeye  expected     4,440     180     0     4,260  2,800

    OPENINGS TO WITHDRAW FIRST
    Each row shows the cautious forecast's spawners once it and those above it are withdrawn.
    A dash means that it takes none of that run in that forecast, and needn't close for its sake.

    Order  Date            Reach  Priority  Sockeye
    1      Tue 2027-06-15  Mouth  Elders          -
    2      Sun 2027-06-13  Mouth  Elders      3,600
    3      Thu 2027-06-10  Mouth  Elders      3,700

    IF A RUN COMES IN BELOW THE CAUTIOUS FORECAST
    Withdraw these openings to keep its goal. "all!" means that it misses the goal even then.

    Run      5% low  10% low  20% low  30% low  50% low
    Sockeye    none     none     none     all!     all!

    TO PROTECT THE PRIORITIES IN A LOW RUN
    Withdraw these lower openings to leave each the catch shown. A goal may need more.

    Priority      5% low     10% low     20% low     30% low    50% low
    Elders    none (142)  none (135)  none (120)  none (105)  none (75)

    """
  check_plan(source, plan)
}

test "an announced day before today has no effect" with scenarios {
  source = """
    \{
      "today": "2027-06-12",
      "reaches": [
        \{"name": "Mouth", "travel_days": 0}
      ],
      "runs": [
        \{"name": "Sockeye", "goal": 2800, "first_day": "2027-06-10",
          "expected": [1200, 1440, 1200, 600], "cautious": [1000, 1200, 1000, 500]}
      ],
      "gear": [
        \{"name": "net", "catch_rates": \{"Sockeye": 0.1}}
      ],
      "priorities": [
        \{"name": "Elders", "reach": "Mouth", "gear": "net", "run": "Sockeye", "wanted": 100,
          "from": "2027-06-10", "to": "2027-06-13",
          "announced": ["2027-06-10", "2027-06-11", "2027-06-12", "2027-06-13"]}
      ],
      "fished": [
        \{"priority": "Elders", "date": "2027-06-10", "caught": \{"Sockeye": 60}}
      ]
    }
    """
  plan = """
    FISHED BEFORE 2027-06-12
    Catches that weren't reported are estimated under the cautious forecast.

    Priority  Days  Sockeye
    Elders       1       60

    PROPOSED CALENDAR
    Each opening shows its expected catch of the run that it's for. All other days are closed.

    Date            Mouth
    Sat 2027-06-12  Elders (120)
    Sun 2027-06-13  Elders (60)

    PRIORITIES
    Priority   Reach  Gear  Run      Days  Wanted  Cautious  Expected
    1. Elders  Mouth  net   Sockeye     3     100       210       240

    EXPECTED CATCHES
    Priority  Sockeye
    Elders        240

    RUNS
    Run      Forecast  Arriving  Caught  Lost  Spawning   Goal
    Sockeye  cautious     3,700     210     0     3,490  2,800
    Sockeye  expected     4,440     240     0     4,200  2,800

    OPENINGS TO WITHDRAW FIRST
    Each row shows the cautious forecast's spawners once it and those above it are withdrawn.
    A dash means that it takes none of that run in that forecast, and needn't close for its sake.

    Order  Date            Reach  Priority  Sockeye
    1      Sun 2027-06-13  Mouth  Elders      3,540
    2      Sat 2027-06-12  Mouth  Elders      3,640

    IF A RUN COMES IN BELOW THE CAUTIOUS FORECAST
    Withdraw these openings to keep its goal. "all!" means that it misses the goal even then.

    Run      5% low  10% low  20% low  30% low  50% low
    Sockeye    none     none        1     all!     all!

    TO PROTECT THE PRIORITIES IN A LOW RUN
    Withdraw these lower openings to leave each the catch shown. A goal may need more.

    Priority      5% low     10% low     20% low     30% low     50% low
    Elders    none (202)  none (195)  none (180)  none (165)  none (135)

    """
  check_plan(source, plan)
}

test "only the other days are judged for avoiding the weak run" with scenarios {
  source = """
    \{
      "reaches": [
        \{"name": "Mouth", "travel_days": 0}
      ],
      "runs": [
        \{"name": "Sockeye", "goal": 2000, "first_day": "2027-06-10",
          "expected": [1200, 1440, 720, 720], "cautious": [1000, 1200, 600, 600]},
        \{"name": "Chinook", "goal": 170, "first_day": "2027-06-10", "expected": [120, 120],
          "cautious": [100, 100]}
      ],
      "gear": [
        \{"name": "net", "catch_rates": \{"Sockeye": 0.1, "Chinook": 0.1}}
      ],
      "priorities": [
        \{"name": "Elders", "reach": "Mouth", "gear": "net", "run": "Sockeye", "wanted": 220,
          "from": "2027-06-10", "to": "2027-06-13", "announced": ["2027-06-10"]}
      ]
    }
    """
  plan = """
    PROPOSED CALENDAR
    Each opening shows its expected catch of the run that it's for. All other days are closed.

    Date            Mouth
    Thu 2027-06-10  Elders (120)
    Sat 2027-06-12  Elders (72)
    Sun 2027-06-13  Elders (72)

    PRIORITIES
    Priority   Reach  Gear  Run      Days  Wanted  Cautious  Expected
    1. Elders  Mouth  net   Sockeye     3     220       220       264

    EXPECTED CATCHES
    Priority  Sockeye  Chinook
    Elders        264       12

    RUNS
    Run      Forecast  Arriving  Caught  Lost  Spawning   Goal
    Sockeye  cautious     3,400     220     0     3,180  2,000
    Sockeye  expected     4,080     264     0     3,816  2,000
    Chinook  cautious       200      10     0       190    170
    Chinook  expected       240      12     0       228    170

    OPENINGS TO WITHDRAW FIRST
    Each row shows the cautious forecast's spawners once it and those above it are withdrawn.
    A dash means that it takes none of that run in that forecast, and needn't close for its sake.

    Order  Date            Reach  Priority  Sockeye  Chinook
    1      Sun 2027-06-13  Mouth  Elders      3,240        -
    2      Sat 2027-06-12  Mouth  Elders      3,300        -
    3      Thu 2027-06-10  Mouth  Elders      3,400      200

    IF A RUN COMES IN BELOW THE CAUTIOUS FORECAST
    Withdraw these openings to keep its goal. "all!" means that it misses the goal even then.

    Run      5% low  10% low  20% low  30% low  50% low
    Sockeye    none     none     none     none     all!
    Chinook    none     none     all!     all!     all!

    TO PROTECT THE PRIORITIES IN A LOW RUN
    Withdraw these lower openings to leave each the catch shown. A goal may need more.

    Priority      5% low     10% low     20% low     30% low     50% low
    Elders    none (209)  none (198)  none (176)  none (154)  none (110)

    """
  check_plan(source, plan)
}

test "a higher priority's days are chosen around a lower one's announced day" with scenarios {
  source = """
    \{
      "reaches": [
        \{"name": "Mouth", "travel_days": 0}
      ],
      "runs": [
        \{"name": "Sockeye", "goal": 2000, "first_day": "2027-06-10",
          "expected": [1200, 1200, 1200], "cautious": [1000, 1000, 1000]}
      ],
      "gear": [
        \{"name": "net", "catch_rates": \{"Sockeye": 0.1}}
      ],
      "priorities": [
        \{"name": "Elders", "reach": "Mouth", "gear": "net", "run": "Sockeye", "wanted": 100,
          "from": "2027-06-10", "to": "2027-06-11", "announced": []},
        \{"name": "Market", "reach": "Mouth", "gear": "net", "run": "Sockeye", "wanted": 100,
          "from": "2027-06-10", "to": "2027-06-12", "announced": ["2027-06-10"]}
      ]
    }
    """
  plan = """
    PROPOSED CALENDAR
    Each opening shows its expected catch of the run that it's for. All other days are closed.

    Date            Mouth
    Thu 2027-06-10  Market (120)
    Fri 2027-06-11  Elders (120)

    PRIORITIES
    Priority   Reach  Gear  Run      Days  Wanted  Cautious  Expected
    1. Elders  Mouth  net   Sockeye     1     100       100       120
    2. Market  Mouth  net   Sockeye     1     100       100       120

    EXPECTED CATCHES
    Priority  Sockeye
    Elders        120
    Market        120

    RUNS
    Run      Forecast  Arriving  Caught  Lost  Spawning   Goal
    Sockeye  cautious     3,000     200     0     2,800  2,000
    Sockeye  expected     3,600     240     0     3,360  2,000

    OPENINGS TO WITHDRAW FIRST
    Each row shows the cautious forecast's spawners once it and those above it are withdrawn.
    A dash means that it takes none of that run in that forecast, and needn't close for its sake.

    Order  Date            Reach  Priority  Sockeye
    1      Thu 2027-06-10  Mouth  Market      2,900
    2      Fri 2027-06-11  Mouth  Elders      3,000

    IF A RUN COMES IN BELOW THE CAUTIOUS FORECAST
    Withdraw these openings to keep its goal. "all!" means that it misses the goal even then.

    Run      5% low  10% low  20% low  30% low  50% low
    Sockeye    none     none     none        1     all!

    TO PROTECT THE PRIORITIES IN A LOW RUN
    Withdraw these lower openings to leave each the catch shown. A goal may need more.

    Priority     5% low    10% low    20% low    30% low    50% low
    Elders    none (95)  none (90)  none (80)  none (70)  none (50)
    Market    none (95)  none (90)  none (80)  none (70)  none (50)

    """
  check_plan(source, plan)
}

test "a run that misses its goal if it's only early is warned of" with scenarios {
  source = """
    \{
      "today": "2027-06-11",
      "reaches": [
        \{"name": "Mouth", "travel_days": 0}
      ],
      "runs": [
        \{"name": "Sockeye", "goal": 2900, "first_day": "2027-06-10",
          "expected": [0, 1000, 1000, 1000], "cautious": [0, 1000, 1000, 1000],
          "counted": [1000]}
      ],
      "gear": [
        \{"name": "net", "catch_rates": \{"Sockeye": 0.1}}
      ],
      "priorities": [
        \{"name": "Ceremony", "reach": "Mouth", "gear": "net", "run": "Sockeye",
          "from": "2027-06-10", "to": "2027-06-13", "wanted": 1000}
      ]
    }
    """
  plan = """
    WARNING: the count of Sockeye is 1,000 ahead of the cautious forecast. If it's only early, 2,800 would spawn against its goal of 2,900.

    FISHED BEFORE 2027-06-11
    Catches that weren't reported are estimated under the cautious forecast.

    Priority  Days  Sockeye
    Ceremony     0        0

    PROPOSED CALENDAR
    Each opening shows its expected catch of the run that it's for. All other days are closed.

    Date            Mouth
    Fri 2027-06-11  Ceremony (100)
    Sat 2027-06-12  Ceremony (100)
    Sun 2027-06-13  Ceremony (100)

    PRIORITIES
    Priority     Reach  Gear  Run      Days  Wanted  Cautious  Expected
    1. Ceremony  Mouth  net   Sockeye     3   1,000       300       300

    Ceremony is 700 short under the cautious forecast:
      no other day left within its dates has any to catch

    EXPECTED CATCHES
    Priority  Sockeye
    Ceremony      300

    RUNS
    Run      Forecast  Arriving  Caught  Lost  Spawning   Goal
    Sockeye  cautious     4,000     300     0     3,700  2,900
    Sockeye  expected     4,000     300     0     3,700  2,900

    OPENINGS TO WITHDRAW FIRST
    Each row shows the cautious forecast's spawners once it and those above it are withdrawn.
    A dash means that it takes none of that run in that forecast, and needn't close for its sake.

    Order  Date            Reach  Priority  Sockeye
    1      Sun 2027-06-13  Mouth  Ceremony    3,800
    2      Sat 2027-06-12  Mouth  Ceremony    3,900
    3      Fri 2027-06-11  Mouth  Ceremony    4,000

    IF A RUN COMES IN BELOW THE CAUTIOUS FORECAST
    Withdraw these openings to keep its goal. "all!" means that it misses the goal even then.

    Run      5% low  10% low  20% low  30% low  50% low
    Sockeye    none     none     none        1     all!

    TO PROTECT THE PRIORITIES IN A LOW RUN
    Withdraw these lower openings to leave each the catch shown. A goal may need more.

    Priority      5% low     10% low     20% low     30% low     50% low
    Ceremony  none (285)  none (270)  none (240)  none (210)  none (150)

    """
  check_plan(source, plan)
}

test "warnings of high and low counts come together, in the runs' order" with scenarios {
  source = """
    \{
      "today": "2027-06-11",
      "reaches": [
        \{"name": "Mouth", "travel_days": 0}
      ],
      "runs": [
        \{"name": "Sockeye", "goal": 2550, "first_day": "2027-06-10",
          "expected": [500, 1000, 1000, 200], "cautious": [500, 1000, 1000, 200],
          "counted": [800]},
        \{"name": "Chinook", "goal": 100, "first_day": "2027-06-10", "expected": [100, 100],
          "cautious": [100, 100], "counted": [80]},
        \{"name": "Coho", "goal": 195, "first_day": "2027-06-10", "expected": [100, 100],
          "cautious": [100, 100], "counted": [150]},
        \{"name": "Chum", "goal": 160, "first_day": "2027-06-10", "expected": [100, 20],
          "cautious": [100, 20], "counted": [150]},
        \{"name": "Pink", "goal": 500, "first_day": "2027-06-10", "expected": [100, 100],
          "cautious": [100, 100], "counted": [150]}
      ],
      "gear": [
        \{"name": "net",
          "catch_rates": \{"Sockeye": 0.1, "Chinook": 0.1, "Coho": 0.1, "Chum": 0.1, "Pink": 0}}
      ],
      "priorities": [
        \{"name": "Ceremony", "reach": "Mouth", "gear": "net", "run": "Sockeye",
          "from": "2027-06-11", "to": "2027-06-12", "wanted": 200}
      ]
    }
    """
  plan = """
    WARNING: Pink misses its goal of 500 even with no more fishing.
    The cautious forecast leaves 250 to spawn. No opening takes any.
    WARNING: the count of Sockeye is 300 ahead of the cautious forecast. If it's only early, 2,510 would spawn against its goal of 2,550.
    WARNING: the count of Chinook so far is 80, against a cautious forecast of 100.
    WARNING: the count of Chum is 50 ahead of the cautious forecast. If it's only early, 150 would spawn against its goal of 160.

    FISHED BEFORE 2027-06-11
    Catches that weren't reported are estimated under the cautious forecast.

    Priority  Days  Sockeye  Chinook  Coho  Chum  Pink
    Ceremony     0        0        0     0     0     0

    PROPOSED CALENDAR
    Each opening shows its expected catch of the run that it's for. All other days are closed.

    Date            Mouth
    Fri 2027-06-11  Ceremony (100)
    Sat 2027-06-12  Ceremony (100)

    PRIORITIES
    Priority     Reach  Gear  Run      Days  Wanted  Cautious  Expected
    1. Ceremony  Mouth  net   Sockeye     2     200       200       200

    EXPECTED CATCHES
    Priority  Sockeye  Chinook  Coho  Chum  Pink
    Ceremony      200       10    10     2     0

    RUNS
    Run      Forecast  Arriving  Caught  Lost  Spawning   Goal
    Sockeye  cautious     3,000     200     0     2,800  2,550
    Sockeye  expected     3,000     200     0     2,800  2,550
    Chinook  cautious       180      10     0       170    100
    Chinook  expected       180      10     0       170    100
    Coho     cautious       250      10     0       240    195
    Coho     expected       250      10     0       240    195
    Chum     cautious       170       2     0       168    160
    Chum     expected       170       2     0       168    160
    Pink     cautious       250       0     0       250    500
    Pink     expected       250       0     0       250    500

    OPENINGS TO WITHDRAW FIRST
    Each row shows the cautious forecast's spawners once it and those above it are withdrawn.
    A dash means that it takes none of that run in that forecast, and needn't close for its sake.

    Order  Date            Reach  Priority  Sockeye  Chinook  Coho  Chum  Pink
    1      Fri 2027-06-11  Mouth  Ceremony    2,900      180   250   170     -
    2      Sat 2027-06-12  Mouth  Ceremony    3,000        -     -     -     -

    IF A RUN COMES IN BELOW THE CAUTIOUS FORECAST
    Withdraw these openings to keep its goal. "all!" means that it misses the goal even then.

    Run      5% low  10% low  20% low  30% low  50% low
    Sockeye    none     none      1-2     all!     all!
    Chinook    none     none     none     none     none
    Coho       none     none     none     none     none
    Chum       none     none     none     none        1
    Pink       all!     all!     all!     all!     all!

    TO PROTECT THE PRIORITIES IN A LOW RUN
    Withdraw these lower openings to leave each the catch shown. A goal may need more.

    Priority      5% low     10% low     20% low     30% low     50% low
    Ceremony  none (190)  none (180)  none (160)  none (140)  none (100)

    """
  check_plan(source, plan)
}

test "a lower priority's announced day doesn't push one higher priority onto another's day"
    with scenarios {
  source = """
    \{
      "reaches": [
        \{"name": "Mouth", "travel_days": 0}
      ],
      "runs": [
        \{"name": "Sockeye", "goal": 1000, "first_day": "2027-06-10",
          "expected": [1000, 1000, 1000], "cautious": [1000, 1000, 1000]}
      ],
      "gear": [
        \{"name": "net", "catch_rates": \{"Sockeye": 0.1}}
      ],
      "priorities": [
        \{"name": "Ceremony", "reach": "Mouth", "gear": "net", "run": "Sockeye",
          "from": "2027-06-10", "to": "2027-06-11", "wanted": 100},
        \{"name": "Elders", "reach": "Mouth", "gear": "net", "run": "Sockeye",
          "from": "2027-06-11", "to": "2027-06-11", "wanted": 150},
        \{"name": "Market", "reach": "Mouth", "gear": "net", "run": "Sockeye",
          "from": "2027-06-10", "to": "2027-06-10", "wanted": 100, "announced": ["2027-06-10"]}
      ]
    }
    """
  plan = """
    WARNING: 2027-06-10 was announced for Market, but is closed while Ceremony fishes the same gear there.

    PROPOSED CALENDAR
    Each opening shows its expected catch of the run that it's for. All other days are closed.

    Date            Mouth
    Thu 2027-06-10  Ceremony (100)
    Fri 2027-06-11  Elders (100)

    PRIORITIES
    Priority     Reach  Gear  Run      Days  Wanted  Cautious  Expected
    1. Ceremony  Mouth  net   Sockeye     1     100       100       100
    2. Elders    Mouth  net   Sockeye     1     150       100       100
    3. Market    Mouth  net   Sockeye     0     100         0         0

    Elders is 50 short under the cautious forecast:
      no other day within its dates has any to catch

    Market is 100 short under the cautious forecast:
      1 day closed while Ceremony fishes the same gear there

    EXPECTED CATCHES
    Priority  Sockeye
    Ceremony      100
    Elders        100
    Market          0

    RUNS
    Run      Forecast  Arriving  Caught  Lost  Spawning   Goal
    Sockeye  cautious     3,000     200     0     2,800  1,000
    Sockeye  expected     3,000     200     0     2,800  1,000

    OPENINGS TO WITHDRAW FIRST
    Each row shows the cautious forecast's spawners once it and those above it are withdrawn.
    A dash means that it takes none of that run in that forecast, and needn't close for its sake.

    Order  Date            Reach  Priority  Sockeye
    1      Fri 2027-06-11  Mouth  Elders      2,900
    2      Thu 2027-06-10  Mouth  Ceremony    3,000

    IF A RUN COMES IN BELOW THE CAUTIOUS FORECAST
    Withdraw these openings to keep its goal. "all!" means that it misses the goal even then.

    Run      5% low  10% low  20% low  30% low  50% low
    Sockeye    none     none     none     none     none

    TO PROTECT THE PRIORITIES IN A LOW RUN
    Withdraw these lower openings to leave each the catch shown. A goal may need more.

    Priority     5% low    10% low    20% low    30% low    50% low
    Ceremony  none (95)  none (90)  none (80)  none (70)  none (50)
    Elders    none (95)  none (90)  none (80)  none (70)  none (50)
    Market     none (0)   none (0)   none (0)   none (0)   none (0)

    """
  check_plan(source, plan)
}

test "announcing some of a plan's own days leaves its calendar" with scenarios {
  source = """
    \{
      "reaches": [
        \{"name": "Mouth", "travel_days": 0}
      ],
      "runs": [
        \{"name": "Sockeye", "goal": 500, "first_day": "2027-06-10", "expected": [1000, 500],
          "cautious": [1000, 500]}
      ],
      "gear": [
        \{"name": "net", "catch_rates": \{"Sockeye": 0.5}},
        \{"name": "seine", "catch_rates": \{"Sockeye": 0.5}},
        \{"name": "dip", "catch_rates": \{"Sockeye": 0.1}}
      ],
      "priorities": [
        \{"name": "Ceremony", "reach": "Mouth", "gear": "net", "run": "Sockeye",
          "from": "2027-06-10", "to": "2027-06-11", "wanted": 30},
        \{"name": "Elders", "reach": "Mouth", "gear": "seine", "run": "Sockeye",
          "from": "2027-06-10", "to": "2027-06-11", "announced": ["2027-06-10"]},
        \{"name": "Market", "reach": "Mouth", "gear": "dip", "run": "Sockeye",
          "from": "2027-06-10", "to": "2027-06-11", "wanted": 225, "announced": ["2027-06-10"]}
      ]
    }
    """
  plan = """
    PROPOSED CALENDAR
    Each opening shows its expected catch of the run that it's for. All other days are closed.

    Date            Mouth
    Thu 2027-06-10  Elders (500), Market (50)
    Fri 2027-06-11  Ceremony (250), Elders (125), Market (12)

    PRIORITIES
    Priority     Reach  Gear   Run      Days  Wanted  Cautious  Expected
    1. Ceremony  Mouth  net    Sockeye     1      30       250       250
    2. Elders    Mouth  seine  Sockeye     2     any       625       625
    3. Market    Mouth  dip    Sockeye     2     225        62        62

    Elders takes what can be spared under the cautious forecast:
      no other day within its dates has any to catch

    Market is 163 short under the cautious forecast:
      no other day within its dates has any to catch

    EXPECTED CATCHES
    Priority  Sockeye
    Ceremony      250
    Elders        625
    Market         62

    RUNS
    Run      Forecast  Arriving  Caught  Lost  Spawning  Goal
    Sockeye  cautious     1,500     937     1       562   500
    Sockeye  expected     1,500     937     1       562   500

    OPENINGS TO WITHDRAW FIRST
    Each row shows the cautious forecast's spawners once it and those above it are withdrawn.
    A dash means that it takes none of that run in that forecast, and needn't close for its sake.

    Order  Date            Reach  Priority  Sockeye
    1      Fri 2027-06-11  Mouth  Market        575
    2      Thu 2027-06-10  Mouth  Market        625
    3      Fri 2027-06-11  Mouth  Elders        750
    4      Thu 2027-06-10  Mouth  Elders      1,250
    5      Fri 2027-06-11  Mouth  Ceremony    1,500

    IF A RUN COMES IN BELOW THE CAUTIOUS FORECAST
    Withdraw these openings to keep its goal. "all!" means that it misses the goal even then.

    Run      5% low  10% low  20% low  30% low  50% low
    Sockeye    none     none      1-2      1-3      1-4

    TO PROTECT THE PRIORITIES IN A LOW RUN
    Withdraw these lower openings to leave each the catch shown. A goal may need more.

    Priority      5% low     10% low     20% low     30% low     50% low
    Ceremony  none (237)  none (225)  none (200)  none (175)  none (125)
    Elders    none (593)  none (562)  none (500)  none (437)  none (312)
    Market     none (59)   none (56)   none (50)   none (43)   none (31)

    """
  check_plan(source, plan)
}

test "an announced day that's closed goes to the priority that needs it" with scenarios {
  source = """
    \{
      "reaches": [
        \{"name": "Mouth", "travel_days": 0}
      ],
      "runs": [
        \{"name": "Sockeye", "goal": 700, "first_day": "2027-06-10", "expected": [300, 800],
          "cautious": [300, 800]}
      ],
      "gear": [
        \{"name": "net", "catch_rates": \{"Sockeye": 0.1}}
      ],
      "priorities": [
        \{"name": "Ceremony", "reach": "Mouth", "gear": "net", "run": "Sockeye",
          "from": "2027-06-10", "to": "2027-06-11", "wanted": 25},
        \{"name": "Elders", "reach": "Mouth", "gear": "net", "run": "Sockeye",
          "from": "2027-06-10", "to": "2027-06-10", "wanted": 100},
        \{"name": "Market", "reach": "Mouth", "gear": "net", "run": "Sockeye",
          "from": "2027-06-10", "to": "2027-06-11", "wanted": 25, "announced": ["2027-06-10"]}
      ]
    }
    """
  plan = """
    WARNING: 2027-06-10 was announced for Market, but is closed while Elders fishes the same gear there.

    PROPOSED CALENDAR
    Each opening shows its expected catch of the run that it's for. All other days are closed.

    Date            Mouth
    Thu 2027-06-10  Elders (30)
    Fri 2027-06-11  Ceremony (80)

    PRIORITIES
    Priority     Reach  Gear  Run      Days  Wanted  Cautious  Expected
    1. Ceremony  Mouth  net   Sockeye     1      25        80        80
    2. Elders    Mouth  net   Sockeye     1     100        30        30
    3. Market    Mouth  net   Sockeye     0      25         0         0

    Elders is 70 short under the cautious forecast:
      no other day within its dates has any to catch

    Market is 25 short under the cautious forecast:
      1 day closed while Elders fishes the same gear there
      1 day closed while Ceremony fishes the same gear there

    EXPECTED CATCHES
    Priority  Sockeye
    Ceremony       80
    Elders         30
    Market          0

    RUNS
    Run      Forecast  Arriving  Caught  Lost  Spawning  Goal
    Sockeye  cautious     1,100     110     0       990   700
    Sockeye  expected     1,100     110     0       990   700

    OPENINGS TO WITHDRAW FIRST
    Each row shows the cautious forecast's spawners once it and those above it are withdrawn.
    A dash means that it takes none of that run in that forecast, and needn't close for its sake.

    Order  Date            Reach  Priority  Sockeye
    1      Thu 2027-06-10  Mouth  Elders      1,020
    2      Fri 2027-06-11  Mouth  Ceremony    1,100

    IF A RUN COMES IN BELOW THE CAUTIOUS FORECAST
    Withdraw these openings to keep its goal. "all!" means that it misses the goal even then.

    Run      5% low  10% low  20% low  30% low  50% low
    Sockeye    none     none     none        1     all!

    TO PROTECT THE PRIORITIES IN A LOW RUN
    Withdraw these lower openings to leave each the catch shown. A goal may need more.

    Priority     5% low    10% low    20% low    30% low    50% low
    Ceremony  none (76)  none (72)  none (64)  none (56)  none (40)
    Elders    none (28)  none (27)  none (24)  none (21)  none (15)
    Market     none (0)   none (0)   none (0)   none (0)   none (0)

    """
  check_plan(source, plan)
}

test "a higher priority doesn't move onto an announced day's fish" with scenarios {
  source = """
    \{
      "reaches": [
        \{"name": "Mouth", "travel_days": 0},
        \{"name": "Falls", "travel_days": 0}
      ],
      "runs": [
        \{"name": "Sockeye", "goal": 1000, "first_day": "2027-06-10",
          "expected": [1000, 1000, 1000], "cautious": [1000, 1000, 1000]}
      ],
      "gear": [
        \{"name": "net", "catch_rates": \{"Sockeye": 0.1}}
      ],
      "priorities": [
        \{"name": "Ceremony", "reach": "Mouth", "gear": "net", "run": "Sockeye",
          "from": "2027-06-10", "to": "2027-06-12", "wanted": 100},
        \{"name": "Elders", "reach": "Falls", "gear": "net", "run": "Sockeye",
          "from": "2027-06-10", "to": "2027-06-12", "wanted": 100, "announced": ["2027-06-11"]}
      ]
    }
    """
  plan = """
    PROPOSED CALENDAR
    Each opening shows its expected catch of the run that it's for. All other days are closed.

    Date            Mouth           Falls
    Thu 2027-06-10  Ceremony (100)  -
    Fri 2027-06-11  -               Elders (100)

    PRIORITIES
    Priority     Reach  Gear  Run      Days  Wanted  Cautious  Expected
    1. Ceremony  Mouth  net   Sockeye     1     100       100       100
    2. Elders    Falls  net   Sockeye     1     100       100       100

    EXPECTED CATCHES
    Priority  Sockeye
    Ceremony      100
    Elders        100

    RUNS
    Run      Forecast  Arriving  Caught  Lost  Spawning   Goal
    Sockeye  cautious     3,000     200     0     2,800  1,000
    Sockeye  expected     3,000     200     0     2,800  1,000

    OPENINGS TO WITHDRAW FIRST
    Each row shows the cautious forecast's spawners once it and those above it are withdrawn.
    A dash means that it takes none of that run in that forecast, and needn't close for its sake.

    Order  Date            Reach  Priority  Sockeye
    1      Fri 2027-06-11  Falls  Elders      2,900
    2      Thu 2027-06-10  Mouth  Ceremony    3,000

    IF A RUN COMES IN BELOW THE CAUTIOUS FORECAST
    Withdraw these openings to keep its goal. "all!" means that it misses the goal even then.

    Run      5% low  10% low  20% low  30% low  50% low
    Sockeye    none     none     none     none     none

    TO PROTECT THE PRIORITIES IN A LOW RUN
    Withdraw these lower openings to leave each the catch shown. A goal may need more.

    Priority     5% low    10% low    20% low    30% low    50% low
    Ceremony  none (95)  none (90)  none (80)  none (70)  none (50)
    Elders    none (95)  none (90)  none (80)  none (70)  none (50)

    """
  check_plan(source, plan)
}

test "a closed day isn't blamed on an opening that has since moved" with scenarios {
  source = """
    \{
      "reaches": [
        \{"name": "Mouth", "travel_days": 0}
      ],
      "runs": [
        \{"name": "Sockeye", "goal": 1280, "first_day": "2027-06-10",
          "expected": [300, 0, 500, 300, 1000], "cautious": [300, 0, 500, 300, 1000]}
      ],
      "gear": [
        \{"name": "net", "catch_rates": \{"Sockeye": 0.5}}
      ],
      "priorities": [
        \{"name": "Ceremony", "reach": "Mouth", "gear": "net", "run": "Sockeye",
          "from": "2027-06-10", "to": "2027-06-14", "wanted": 410, "announced": ["2027-06-13"]},
        \{"name": "Elders", "reach": "Mouth", "gear": "net", "run": "Sockeye",
          "from": "2027-06-10", "to": "2027-06-14", "wanted": 100, "announced": ["2027-06-12"]}
      ]
    }
    """
  plan = """
    WARNING: 2027-06-12 was announced for Elders, but is closed for the Sockeye spawning goal.

    PROPOSED CALENDAR
    Each opening shows its expected catch of the run that it's for. All other days are closed.

    Date            Mouth
    Thu 2027-06-10  Elders (150)
    Sun 2027-06-13  Ceremony (150)
    Mon 2027-06-14  Ceremony (500)

    PRIORITIES
    Priority     Reach  Gear  Run      Days  Wanted  Cautious  Expected
    1. Ceremony  Mouth  net   Sockeye     2     410       650       650
    2. Elders    Mouth  net   Sockeye     1     100       150       150

    EXPECTED CATCHES
    Priority  Sockeye
    Ceremony      650
    Elders        150

    RUNS
    Run      Forecast  Arriving  Caught  Lost  Spawning   Goal
    Sockeye  cautious     2,100     800     0     1,300  1,280
    Sockeye  expected     2,100     800     0     1,300  1,280

    OPENINGS TO WITHDRAW FIRST
    Each row shows the cautious forecast's spawners once it and those above it are withdrawn.
    A dash means that it takes none of that run in that forecast, and needn't close for its sake.

    Order  Date            Reach  Priority  Sockeye
    1      Thu 2027-06-10  Mouth  Elders      1,450
    2      Mon 2027-06-14  Mouth  Ceremony    1,950
    3      Sun 2027-06-13  Mouth  Ceremony    2,100

    IF A RUN COMES IN BELOW THE CAUTIOUS FORECAST
    Withdraw these openings to keep its goal. "all!" means that it misses the goal even then.

    Run      5% low  10% low  20% low  30% low  50% low
    Sockeye       1        1      1-2      1-2     all!

    TO PROTECT THE PRIORITIES IN A LOW RUN
    Withdraw these lower openings to leave each the catch shown. A goal may need more.

    Priority      5% low     10% low     20% low     30% low     50% low
    Ceremony  none (617)  none (585)  none (520)  none (455)  none (325)
    Elders    none (142)  none (135)  none (120)  none (105)   none (75)

    """
  check_plan(source, plan)
}
