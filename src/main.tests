// These tests run the real main on a simulated machine.
import server/scenarios { CommandResult, run_command, start_command }
import ./samples { small_season }

fn with_tool(scene: fn()) {
  scenarios.run(main, autostart: false, files: [("season.json", small_season)], scene)
}

// Worked out by hand.
const small_plan = """
  PROPOSED CALENDAR
  Each opening shows its expected catch of the run that it's for. All other days are closed.

  Date            Mouth           Falls
  Thu 2027-06-03  Market (1,000)  -
  Fri 2027-06-04  Market (500)    Ceremony (360)

  PRIORITIES
  Priority     Reach  Gear     Run      Days  Wanted  Cautious  Expected
  1. Ceremony  Falls  dip net  Sockeye     1     150       180       360
  2. Market    Mouth  gillnet  Sockeye     2     any       750     1,500

  Market takes what can be spared under the cautious forecast:
    2 days closed for the Chinook spawning goal
    1 day closed to leave fish for Ceremony

  EXPECTED CATCHES
  Priority  Sockeye  Chinook
  Ceremony      360        0
  Market      1,500       10

  RUNS
  Run      Forecast  Arriving  Caught  Lost  Spawning   Goal
  Sockeye  cautious     3,000     930   225     1,845  1,000
  Sockeye  expected     6,000   1,860   450     3,690  1,000
  Chinook  cautious       150       5    15       130    120
  Chinook  expected       320      10    31       279    120

  OPENINGS TO WITHDRAW FIRST
  Each row shows the cautious forecast's spawners once it and those above it are withdrawn.
  A dash means that it takes none of that run in that forecast, and needn't close for its sake.

  Order  Date            Reach  Priority  Sockeye  Chinook
  1      Thu 2027-06-03  Mouth  Market      2,295      135
  2      Fri 2027-06-04  Mouth  Market      2,520        -
  3      Fri 2027-06-04  Falls  Ceremony    2,700        -

  IF A RUN COMES IN BELOW THE CAUTIOUS FORECAST
  Withdraw these openings to keep its goal. "all!" means that it misses the goal even then.

  Run      5% low  10% low  20% low  30% low  50% low
  Sockeye    none     none     none     none        1
  Chinook    none        1     all!     all!     all!

  TO PROTECT THE PRIORITIES IN A LOW RUN
  Withdraw these lower openings to leave each the catch shown. A goal may need more.

  Priority      5% low     10% low     20% low     30% low     50% low
  Ceremony  none (171)  none (162)  none (144)  none (126)   none (90)
  Market    none (712)  none (675)  none (600)  none (525)  none (375)

  """

test "a season comes from a file or from standard input" with scenarios {
  with_tool(() => {
    from_file = run_command("season.json")
    expect from_file == CommandResult { stdout: small_plan }
    expect run_command("-", input: small_season) == from_file
  })
}

test "a mistake in the season ends with 1, and one in the command with 2" with scenarios {
  with_tool(() => {
    expect run_command("-", input: small_season.replace("Market", "Ceremony"))
      == CommandResult { exit_code: 1, stderr: "openings: priority 'Ceremony' is listed twice\n" }
    expect run_command("x")
      == CommandResult { exit_code: 2, stderr: "openings: \"x\": no such file or folder\n" }
    expect run_command("").exit_code == 2
    expect run_command("--help").stdout.contains("usage")
  })
}

test "a reader that goes away ends the tool with 141" with scenarios {
  with_tool(() => {
    process = start_command("season.json")
    process.close_output()
    expect process.wait_for_exit(1m) == 141
  })
}

fn check_plan(source: Str, plan: Str) {
  scenarios.run(main, autostart: false, files: [("season.json", source)], () => {
    expect run_command("season.json") == CommandResult { stdout: plan }
  })
}

test "a market downstream gives way to a ceremony in a low run" with scenarios {
  source = """
    \{
      "reaches": [
        \{"name": "Mouth", "travel_days": 0},
        \{"name": "Falls", "travel_days": 2}
      ],
      "runs": [
        \{"name": "Sockeye", "goal": 100, "first_day": "2027-06-10", "expected": [1200, 1200],
          "cautious": [1000, 1000]}
      ],
      "gear": [
        \{"name": "dip net", "catch_rates": \{"Sockeye": 0.1}},
        \{"name": "drift net", "catch_rates": \{"Sockeye": 0.2}}
      ],
      "priorities": [
        \{"name": "Ceremony", "reach": "Falls", "gear": "dip net", "run": "Sockeye",
          "wanted": 152, "from": "2027-06-12", "to": "2027-06-13"},
        \{"name": "Market", "reach": "Mouth", "gear": "drift net", "run": "Sockeye",
          "from": "2027-06-10", "to": "2027-06-11"}
      ]
    }
    """
  plan = """
    PROPOSED CALENDAR
    Each opening shows its expected catch of the run that it's for. All other days are closed.

    Date            Mouth         Falls
    Thu 2027-06-10  Market (240)  -
    Fri 2027-06-11  Market (240)  -
    Sat 2027-06-12  -             Ceremony (96)
    Sun 2027-06-13  -             Ceremony (96)

    PRIORITIES
    Priority     Reach  Gear       Run      Days  Wanted  Cautious  Expected
    1. Ceremony  Falls  dip net    Sockeye     2     152       160       192
    2. Market    Mouth  drift net  Sockeye     2     any       400       480

    Market takes what can be spared under the cautious forecast:
      no other day within its dates has any to catch

    EXPECTED CATCHES
    Priority  Sockeye
    Ceremony      192
    Market        480

    RUNS
    Run      Forecast  Arriving  Caught  Lost  Spawning  Goal
    Sockeye  cautious     2,000     560     0     1,440   100
    Sockeye  expected     2,400     672     0     1,728   100

    OPENINGS TO WITHDRAW FIRST
    Each row shows the cautious forecast's spawners once it and those above it are withdrawn.
    A dash means that it takes none of that run in that forecast, and needn't close for its sake.

    Order  Date            Reach  Priority  Sockeye
    1      Fri 2027-06-11  Mouth  Market      1,620
    2      Thu 2027-06-10  Mouth  Market      1,800
    3      Sun 2027-06-13  Falls  Ceremony    1,900
    4      Sat 2027-06-12  Falls  Ceremony    2,000

    IF A RUN COMES IN BELOW THE CAUTIOUS FORECAST
    Withdraw these openings to keep its goal. "all!" means that it misses the goal even then.

    Run      5% low  10% low  20% low  30% low  50% low
    Sockeye    none     none     none     none     none

    TO PROTECT THE PRIORITIES IN A LOW RUN
    Withdraw these lower openings to leave each the catch shown. A goal may need more.

    Priority      5% low     10% low     20% low     30% low     50% low
    Ceremony  none (152)     1 (162)   1-2 (160)   1-2 (140)   1-2 (100)
    Market    none (380)  none (360)  none (320)  none (280)  none (200)

    """
  check_plan(source, plan)
}

test "a wrong year on a run is warned of" with scenarios {
  source = """
    \{
      "reaches": [
        \{"name": "Mouth", "travel_days": 0}
      ],
      "runs": [
        \{"name": "Sockeye", "goal": 500, "first_day": "2027-06-10", "expected": [1000],
          "cautious": [1000]},
        \{"name": "Chinook", "goal": 95, "first_day": "2026-06-10", "expected": [100],
          "cautious": [100]}
      ],
      "gear": [
        \{"name": "net", "catch_rates": \{"Sockeye": 0.2, "Chinook": 0.2}}
      ],
      "priorities": [
        \{"name": "Market", "reach": "Mouth", "gear": "net", "run": "Sockeye", "wanted": 200,
          "from": "2027-06-10", "to": "2027-06-20"}
      ]
    }
    """
  plan = """
    WARNING: no priority's dates meet Chinook. Check its first_day, 2026-06-10.

    PROPOSED CALENDAR
    Each opening shows its expected catch of the run that it's for. All other days are closed.

    Date            Mouth
    Thu 2027-06-10  Market (200)

    PRIORITIES
    Priority   Reach  Gear  Run      Days  Wanted  Cautious  Expected
    1. Market  Mouth  net   Sockeye     1     200       200       200

    EXPECTED CATCHES
    Priority  Sockeye  Chinook
    Market        200        0

    RUNS
    Run      Forecast  Arriving  Caught  Lost  Spawning  Goal
    Sockeye  cautious     1,000     200     0       800   500
    Sockeye  expected     1,000     200     0       800   500
    Chinook  cautious       100       0     0       100    95
    Chinook  expected       100       0     0       100    95

    OPENINGS TO WITHDRAW FIRST
    Each row shows the cautious forecast's spawners once it and those above it are withdrawn.
    A dash means that it takes none of that run in that forecast, and needn't close for its sake.

    Order  Date            Reach  Priority  Sockeye  Chinook
    1      Thu 2027-06-10  Mouth  Market      1,000        -

    IF A RUN COMES IN BELOW THE CAUTIOUS FORECAST
    Withdraw these openings to keep its goal. "all!" means that it misses the goal even then.

    Run      5% low  10% low  20% low  30% low  50% low
    Sockeye    none     none     none     none        1
    Chinook    none     all!     all!     all!     all!

    TO PROTECT THE PRIORITIES IN A LOW RUN
    Withdraw these lower openings to leave each the catch shown. A goal may need more.

    Priority      5% low     10% low     20% low     30% low     50% low
    Market    none (190)  none (180)  none (160)  none (140)  none (100)

    """
  check_plan(source, plan)
}

test "dates are met after travel, even by a count of 0, and only where a run swims" with scenarios {
  source = """
    \{
      "reaches": [
        \{"name": "Mouth", "travel_days": 0},
        \{"name": "Falls", "travel_days": 2}
      ],
      "runs": [
        \{"name": "Sockeye", "goal": 500, "first_day": "2027-06-18", "expected": [1000],
          "cautious": [1000]},
        \{"name": "Chinook", "goal": 95, "first_day": "2027-06-07", "expected": [100, 0],
          "cautious": [100, 0]},
        \{"name": "Pink", "goal": 10, "first_day": "2027-06-01", "expected": [50],
          "cautious": [50], "last_reach": "Mouth"},
        \{"name": "Coho", "goal": 10, "first_day": "2027-06-19", "expected": [50],
          "cautious": [50]}
      ],
      "gear": [
        \{"name": "net",
          "catch_rates": \{"Sockeye": 0.2, "Chinook": 0.2, "Pink": 0.2, "Coho": 0.2}}
      ],
      "priorities": [
        \{"name": "Elders", "reach": "Falls", "gear": "net", "run": "Sockeye", "wanted": 200,
          "from": "2027-06-10", "to": "2027-06-20"}
      ]
    }
    """
  plan = """
    WARNING: no priority's dates meet Coho. Check its first_day, 2027-06-19.

    PROPOSED CALENDAR
    Each opening shows its expected catch of the run that it's for. All other days are closed.

    Date            Mouth  Falls
    Sun 2027-06-20  -      Elders (200)

    PRIORITIES
    Priority   Reach  Gear  Run      Days  Wanted  Cautious  Expected
    1. Elders  Falls  net   Sockeye     1     200       200       200

    EXPECTED CATCHES
    Priority  Sockeye  Chinook  Pink  Coho
    Elders        200        0     0     0

    RUNS
    Run      Forecast  Arriving  Caught  Lost  Spawning  Goal
    Sockeye  cautious     1,000     200     0       800   500
    Sockeye  expected     1,000     200     0       800   500
    Chinook  cautious       100       0     0       100    95
    Chinook  expected       100       0     0       100    95
    Pink     cautious        50       0     0        50    10
    Pink     expected        50       0     0        50    10
    Coho     cautious        50       0     0        50    10
    Coho     expected        50       0     0        50    10

    OPENINGS TO WITHDRAW FIRST
    Each row shows the cautious forecast's spawners once it and those above it are withdrawn.
    A dash means that it takes none of that run in that forecast, and needn't close for its sake.

    Order  Date            Reach  Priority  Sockeye  Chinook  Pink  Coho
    1      Sun 2027-06-20  Falls  Elders      1,000        -     -     -

    IF A RUN COMES IN BELOW THE CAUTIOUS FORECAST
    Withdraw these openings to keep its goal. "all!" means that it misses the goal even then.

    Run      5% low  10% low  20% low  30% low  50% low
    Sockeye    none     none     none     none        1
    Chinook    none     all!     all!     all!     all!
    Pink       none     none     none     none     none
    Coho       none     none     none     none     none

    TO PROTECT THE PRIORITIES IN A LOW RUN
    Withdraw these lower openings to leave each the catch shown. A goal may need more.

    Priority      5% low     10% low     20% low     30% low     50% low
    Elders    none (190)  none (180)  none (160)  none (140)  none (100)

    """
  check_plan(source, plan)
}
