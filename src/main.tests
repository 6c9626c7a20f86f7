// These tests run the real main on a simulated machine.
import server/scenarios { CommandResult, run_command, start_command }
import ./samples { small_season }

fn with_tool(scene: fn()) {
  scenarios.run(main, autostart: false, files: [("season.json", small_season)], scene)
}

const plans = embed "../test/plans/"

fn expected_plan(name: Str) -> Text {
  (_, bytes) =
    plans.first_where(file => file.0 == "{name}.txt") else panic("there's no plan {name}")
  bytes.utf8_lossy()
}

// The small season's plan was worked out by hand.
test "a season comes from a file or from standard input" with scenarios {
  with_tool(() => {
    from_file = run_command("season.json")
    expect from_file == CommandResult { stdout: expected_plan("small_season") }
    expect run_command("-", input: small_season) == from_file
  })
}

test "a mistake in the season ends with 1, and one in the command with 2" with scenarios {
  with_tool(() => {
    expect run_command("-", input: small_season.replace("Market", "Ceremony"))
      == CommandResult { exit_code: 1, stderr: "openings: priority 'Ceremony' is listed twice\n" }
    expect run_command("x")
      == CommandResult { exit_code: 2, stderr: "openings: \"x\": no such file or folder\n" }
    expect run_command("").exit_code == 2
    expect run_command("--help").stdout.contains("usage")
  })
}

test "a reader that goes away ends the tool with 141" with scenarios {
  with_tool(() => {
    process = start_command("season.json")
    process.close_output()
    expect process.wait_for_exit(1m) == 141
  })
}

// Checks all that's printed for a season, and returns it.
fn check_plan(name: Str, source: [u8]) -> Text {
  plan = expected_plan(name)
  check_result(source.utf8_lossy(), CommandResult { stdout: plan })
  plan
}

fn check_result(source: Str, expected: CommandResult) {
  scenarios.run(main, autostart: false, files: [("season.json", source)], () => {
    expect run_command("season.json") == expected
  })
}

test "a market downstream gives way to a ceremony in a low run" with scenarios {
  source = """
    \{
      "reaches": [
        \{"name": "Mouth", "travel_days": 0},
        \{"name": "Falls", "travel_days": 2}
      ],
      "runs": [
        \{"name": "Sockeye", "goal": 100, "first_day": "2027-06-10", "expected": [1200, 1200],
          "cautious": [1000, 1000]}
      ],
      "gear": [
        \{"name": "dip net", "catch_rates": \{"Sockeye": 0.1}},
        \{"name": "drift net", "catch_rates": \{"Sockeye": 0.2}}
      ],
      "priorities": [
        \{"name": "Ceremony", "reach": "Falls", "gear": "dip net", "run": "Sockeye",
          "wanted": 152, "from": "2027-06-12", "to": "2027-06-13"},
        \{"name": "Market", "reach": "Mouth", "gear": "drift net", "run": "Sockeye",
          "from": "2027-06-10", "to": "2027-06-11"}
      ]
    }
    """
  _ = check_plan("low_run_relief", source)
}

test "a wrong year on a run is warned of" with scenarios {
  source = """
    \{
      "reaches": [
        \{"name": "Mouth", "travel_days": 0}
      ],
      "runs": [
        \{"name": "Sockeye", "goal": 500, "first_day": "2027-06-10", "expected": [1000],
          "cautious": [1000]},
        \{"name": "Chinook", "goal": 95, "first_day": "2026-06-10", "expected": [100],
          "cautious": [100]}
      ],
      "gear": [
        \{"name": "net", "catch_rates": \{"Sockeye": 0.2, "Chinook": 0.2}}
      ],
      "priorities": [
        \{"name": "Market", "reach": "Mouth", "gear": "net", "run": "Sockeye", "wanted": 200,
          "from": "2027-06-10", "to": "2027-06-20"}
      ]
    }
    """
  _ = check_plan("wrong_year", source)
}

test "dates are met after travel, even by a count of 0, and only where a run swims" with scenarios {
  source = """
    \{
      "reaches": [
        \{"name": "Mouth", "travel_days": 0},
        \{"name": "Falls", "travel_days": 2}
      ],
      "runs": [
        \{"name": "Sockeye", "goal": 500, "first_day": "2027-06-18", "expected": [1000],
          "cautious": [1000]},
        \{"name": "Chinook", "goal": 95, "first_day": "2027-06-07", "expected": [100, 0],
          "cautious": [100, 0]},
        \{"name": "Pink", "goal": 10, "first_day": "2027-06-01", "expected": [50],
          "cautious": [50], "last_reach": "Mouth"},
        \{"name": "Coho", "goal": 10, "first_day": "2027-06-19", "expected": [50],
          "cautious": [50]}
      ],
      "gear": [
        \{"name": "net",
          "catch_rates": \{"Sockeye": 0.2, "Chinook": 0.2, "Pink": 0.2, "Coho": 0.2}}
      ],
      "priorities": [
        \{"name": "Elders", "reach": "Falls", "gear": "net", "run": "Sockeye", "wanted": 200,
          "from": "2027-06-10", "to": "2027-06-20"}
      ]
    }
    """
  _ = check_plan("dates_after_travel", source)
}

test "warnings of goals come first, then those on dates, then those on timing" with scenarios {
  source = """
    \{
      "reaches": [
        \{"name": "Mouth", "travel_days": 0}
      ],
      "runs": [
        \{"name": "Sockeye", "goal": 800, "first_day": "2027-06-10", "expected": [1000],
          "cautious": [1000]},
        \{"name": "Chinook", "goal": 1900, "first_day": "2027-06-08",
          "expected": [500, 500, 0, 500, 500], "cautious": [500, 500, 0, 500, 500]},
        \{"name": "Coho", "goal": 95, "first_day": "2027-06-06", "expected": [100],
          "cautious": [100]},
        \{"name": "Chum", "goal": 95, "first_day": "2027-06-07", "expected": [100],
          "cautious": [100]},
        \{"name": "Pink", "goal": 60, "first_day": "2027-06-09", "expected": [50],
          "cautious": [50]}
      ],
      "gear": [
        \{"name": "net",
          "catch_rates": \{"Sockeye": 0.2, "Chinook": 0.3, "Coho": 0.2, "Chum": 0.2, "Pink": 0.2}}
      ],
      "priorities": [
        \{"name": "Market", "reach": "Mouth", "gear": "net", "run": "Sockeye", "wanted": 200,
          "from": "2027-06-07", "to": "2027-06-20"}
      ]
    }
    """
  _ = check_plan("order_of_warnings", source)
}

const example_season: [u8] = embed "../examples/season.json"
const example_midseason: [u8] = embed "../examples/midseason.json"

test "the example's Spring Chinook are warned of, and its Elders are protected" with scenarios {
  plan = check_plan("example_season", example_season)
  expect plan.contains("if Spring Chinook comes 3 days late") and plan.contains("1-7 (257)")
}

test "the midseason example is behind on Sockeye, and is planned from its today" with scenarios {
  plan = check_plan("example_midseason", example_midseason)
  expect plan.contains("Sockeye so far is 13,970") and plan.contains("FISHED BEFORE 2027-06-25")
}

test "two days without the weak run are preferred to one with it" with scenarios {
  source = """
    \{
      "reaches": [
        \{"name": "Mouth", "travel_days": 0}
      ],
      "runs": [
        \{"name": "Sockeye", "goal": 100, "first_day": "2027-06-10", "expected": [1000, 500, 500],
          "cautious": [1000, 500, 500]},
        \{"name": "Chinook", "goal": 800, "first_day": "2027-06-01",
          "expected": [900, 0, 0, 0, 0, 0, 0, 0, 0, 100],
          "cautious": [900, 0, 0, 0, 0, 0, 0, 0, 0, 100]}
      ],
      "gear": [
        \{"name": "net", "catch_rates": \{"Sockeye": 0.1, "Chinook": 0.1}}
      ],
      "priorities": [
        \{"name": "Elders", "reach": "Mouth", "gear": "net", "run": "Sockeye", "wanted": 100,
          "from": "2027-06-10", "to": "2027-06-12"}
      ]
    }
    """
  _ = check_plan("weak_run_avoided", source)
}

test "a priority that can't avoid the weak run keeps its best day" with scenarios {
  source = """
    \{
      "reaches": [
        \{"name": "Mouth", "travel_days": 0}
      ],
      "runs": [
        \{"name": "Sockeye", "goal": 100, "first_day": "2027-06-10", "expected": [1000, 500, 490],
          "cautious": [1000, 500, 490]},
        \{"name": "Chinook", "goal": 800, "first_day": "2027-06-01",
          "expected": [900, 0, 0, 0, 0, 0, 0, 0, 0, 100],
          "cautious": [900, 0, 0, 0, 0, 0, 0, 0, 0, 100]}
      ],
      "gear": [
        \{"name": "net", "catch_rates": \{"Sockeye": 0.1, "Chinook": 0.1}}
      ],
      "priorities": [
        \{"name": "Elders", "reach": "Mouth", "gear": "net", "run": "Sockeye", "wanted": 100,
          "from": "2027-06-10", "to": "2027-06-12"}
      ]
    }
    """
  _ = check_plan("weak_run_unavoidable", source)
}

test "a priority's fished day counts toward what it wants" with scenarios {
  source = """
    \{
      "today": "2027-06-12",
      "reaches": [
        \{"name": "Mouth", "travel_days": 0}
      ],
      "runs": [
        \{"name": "Sockeye", "goal": 2800, "first_day": "2027-06-10",
          "expected": [1200, 1500, 1200, 600], "cautious": [1000, 1200, 1000, 500]}
      ],
      "gear": [
        \{"name": "net", "catch_rates": \{"Sockeye": 0.1}}
      ],
      "priorities": [
        \{"name": "Elders", "reach": "Mouth", "gear": "net", "run": "Sockeye", "wanted": 200,
          "from": "2027-06-10", "to": "2027-06-13"}
      ],
      "fished": [
        \{"priority": "Elders", "date": "2027-06-10", "caught": \{"Sockeye": 60}}
      ]
    }
    """
  _ = check_plan("fished_day_counts", source)
}

test "a higher priority makes up for what a lower one has already caught" with scenarios {
  source = """
    \{
      "today": "2027-06-11",
      "reaches": [
        \{"name": "Mouth", "travel_days": 0},
        \{"name": "Falls", "travel_days": 2}
      ],
      "runs": [
        \{"name": "Sockeye", "goal": 1000, "first_day": "2027-06-10",
          "expected": [1200, 1200, 1200], "cautious": [1000, 1000, 500]}
      ],
      "gear": [
        \{"name": "dip net", "catch_rates": \{"Sockeye": 0.1}},
        \{"name": "drift net", "catch_rates": \{"Sockeye": 0.2}}
      ],
      "priorities": [
        \{"name": "Ceremony", "reach": "Falls", "gear": "dip net", "run": "Sockeye",
          "wanted": 175, "from": "2027-06-12", "to": "2027-06-14"},
        \{"name": "Market", "reach": "Mouth", "gear": "drift net", "run": "Sockeye",
          "from": "2027-06-10", "to": "2027-06-12"}
      ],
      "fished": [
        \{"priority": "Market", "date": "2027-06-10", "caught": \{"Sockeye": 600}}
      ]
    }
    """
  _ = check_plan("making_up_for_a_catch", source)
}

test "a run that's been fished below its goal is left alone" with scenarios {
  source = """
    \{
      "today": "2027-06-11",
      "reaches": [
        \{"name": "Mouth", "travel_days": 0}
      ],
      "runs": [
        \{"name": "Sockeye", "goal": 1000, "first_day": "2027-06-10",
          "expected": [1000, 1000, 1000], "cautious": [1000, 1000, 1000]},
        \{"name": "Chinook", "goal": 95, "first_day": "2027-06-10", "expected": [50, 50],
          "cautious": [50, 50]},
        \{"name": "Pink", "goal": 10, "first_day": "2027-06-09", "expected": [100],
          "cautious": [100]}
      ],
      "gear": [
        \{"name": "net", "catch_rates": \{"Sockeye": 0.2, "Chinook": 0.2, "Pink": 0.2}}
      ],
      "priorities": [
        \{"name": "Ceremony", "reach": "Mouth", "gear": "net", "run": "Pink", "wanted": 10,
          "from": "2027-06-08", "to": "2027-06-09"},
        \{"name": "Elders", "reach": "Mouth", "gear": "net", "run": "Sockeye", "wanted": 500,
          "from": "2027-06-11", "to": "2027-06-12"}
      ],
      "fished": [
        \{"priority": "Elders", "date": "2027-06-10", "caught": \{"Sockeye": 150, "Chinook": 8}}
      ]
    }
    """
  _ = check_plan("fished_below_goal", source)
}

test "the weak run is the one that's weakest after the fished days" with scenarios {
  source = """
    \{
      "today": "2027-06-11",
      "reaches": [
        \{"name": "Mouth", "travel_days": 0}
      ],
      "runs": [
        \{"name": "Sockeye", "goal": 1000, "first_day": "2027-06-10",
          "expected": [1000, 1000, 1000], "cautious": [1000, 1000, 1000]},
        \{"name": "Chinook", "goal": 160, "first_day": "2027-06-09", "expected": [100, 0, 0, 100],
          "cautious": [100, 0, 0, 100]},
        \{"name": "Coho", "goal": 150, "first_day": "2027-06-10", "expected": [190, 10],
          "cautious": [190, 10]}
      ],
      "gear": [
        \{"name": "net", "catch_rates": \{"Sockeye": 0.1, "Chinook": 0.1, "Coho": 0.1}}
      ],
      "priorities": [
        \{"name": "Ceremony", "reach": "Mouth", "gear": "net", "run": "Sockeye", "wanted": 50,
          "from": "2027-06-10", "to": "2027-06-12"},
        \{"name": "Elders", "reach": "Mouth", "gear": "net", "run": "Sockeye", "wanted": 100,
          "from": "2027-06-10", "to": "2027-06-12"}
      ],
      "fished": [
        \{"priority": "Ceremony", "date": "2027-06-10", "caught": \{"Sockeye": 70, "Coho": 30}}
      ]
    }
    """
  _ = check_plan("weak_run_after_fishing", source)
}

fn check_refusal(source: Str, message: Str) {
  check_result(source, CommandResult { exit_code: 1, stderr: "openings: {message}\n" })
}

test "a catch of more fish than passed names the day that they reached the mouth" with scenarios {
  source = """
    \{
      "today": "2027-06-13",
      "reaches": [
        \{"name": "Mouth", "travel_days": 0},
        \{"name": "Falls", "travel_days": 2}
      ],
      "runs": [
        \{"name": "Sockeye", "goal": 1000, "first_day": "2027-06-10",
          "expected": [1200, 1200, 1200], "cautious": [1000, 1000, 500]}
      ],
      "gear": [
        \{"name": "dip net", "catch_rates": \{"Sockeye": 0.1}},
        \{"name": "drift net", "catch_rates": \{"Sockeye": 0.2}}
      ],
      "priorities": [
        \{"name": "Ceremony", "reach": "Falls", "gear": "dip net", "run": "Sockeye",
          "wanted": 175, "from": "2027-06-12", "to": "2027-06-14"},
        \{"name": "Market", "reach": "Mouth", "gear": "drift net", "run": "Sockeye",
          "from": "2027-06-10", "to": "2027-06-12"}
      ],
      "fished": [
        \{"priority": "Market", "date": "2027-06-10", "caught": \{"Sockeye": 600}},
        \{"priority": "Ceremony", "date": "2027-06-12", "caught": \{"Sockeye": 401}}
      ]
    }
    """
  check_refusal(
    source,
    "the day fished by 'Ceremony' on 2027-06-12: it caught 401 of 'Sockeye', but only 400 passed "
      + "that gear under the cautious forecast. Check the catch, and the fish that reached the "
      + "mouth on 2027-06-10",
  )
}

test "today can't have been fished already" with scenarios {
  source = """
    \{
      "today": "2027-06-12",
      "reaches": [
        \{"name": "Mouth", "travel_days": 0}
      ],
      "runs": [
        \{"name": "Sockeye", "goal": 2800, "first_day": "2027-06-10",
          "expected": [1200, 1500, 1200, 600], "cautious": [1000, 1200, 1000, 500]}
      ],
      "gear": [
        \{"name": "net", "catch_rates": \{"Sockeye": 0.1}}
      ],
      "priorities": [
        \{"name": "Elders", "reach": "Mouth", "gear": "net", "run": "Sockeye", "wanted": 200,
          "from": "2027-06-10", "to": "2027-06-13"}
      ],
      "fished": [
        \{"priority": "Elders", "date": "2027-06-10", "caught": \{"Sockeye": 60}},
        \{"priority": "Elders", "date": "2027-06-12"}
      ]
    }
    """
  check_refusal(
    source,
    "the day fished by 'Elders' on 2027-06-12: it isn't before today, 2027-06-12",
  )
}

test "a season that's over has its accounts, and no advice" with scenarios {
  source = """
    \{
      "today": "2027-06-20",
      "reaches": [
        \{"name": "Mouth", "travel_days": 0},
        \{"name": "Falls", "travel_days": 2, "loss": 0.1}
      ],
      "runs": [
        \{"name": "Sockeye", "goal": 1500, "first_day": "2027-06-10", "expected": [1200, 1200],
          "cautious": [1000, 1000], "counted": [1100]}
      ],
      "gear": [
        \{"name": "net", "catch_rates": \{"Sockeye": 0.1}}
      ],
      "priorities": [
        \{"name": "Elders", "reach": "Falls", "gear": "net", "run": "Sockeye", "wanted": 180,
          "from": "2027-06-12", "to": "2027-06-13"}
      ],
      "fished": [
        \{"priority": "Elders", "date": "2027-06-13"},
        \{"priority": "Elders", "date": "2027-06-12"}
      ]
    }
    """
  _ = check_plan("season_over", source)
}

test "counted days are neither lowered nor moved" with scenarios {
  source = """
    \{
      "today": "2027-06-12",
      "reaches": [
        \{"name": "Mouth", "travel_days": 0}
      ],
      "runs": [
        \{"name": "Sockeye", "goal": 2000, "first_day": "2027-06-10",
          "expected": [1200, 1200, 1200, 1000], "cautious": [1000, 1000, 1000, 800],
          "counted": [1500, 900]},
        \{"name": "Chinook", "goal": 270, "first_day": "2027-06-10",
          "expected": [120, 120, 120, 60], "cautious": [100, 100, 100, 50], "counted": [80, 70]}
      ],
      "gear": [
        \{"name": "net", "catch_rates": \{"Sockeye": 0.2, "Chinook": 0.2}}
      ],
      "priorities": [
        \{"name": "Market", "reach": "Mouth", "gear": "net", "run": "Sockeye",
          "from": "2027-06-10", "to": "2027-06-13"}
      ],
      "fished": [
        \{"priority": "Market", "date": "2027-06-10", "caught": \{"Sockeye": 310}}
      ]
    }
    """
  _ = check_plan("counted_days_stay", source)
}

test "a priority that ended short doesn't stop days from being moved" with scenarios {
  source = """
    \{
      "today": "2027-06-11",
      "reaches": [
        \{"name": "Mouth", "travel_days": 0}
      ],
      "runs": [
        \{"name": "Sockeye", "goal": 2000, "first_day": "2027-06-10",
          "expected": [1200, 1200, 1200], "cautious": [1000, 1000, 1000]}
      ],
      "gear": [
        \{"name": "net", "catch_rates": \{"Sockeye": 0.1}}
      ],
      "priorities": [
        \{"name": "Ceremony", "reach": "Mouth", "gear": "net", "run": "Sockeye", "wanted": 50,
          "from": "2027-06-10", "to": "2027-06-10"},
        \{"name": "Elders", "reach": "Mouth", "gear": "net", "run": "Sockeye", "wanted": 100,
          "from": "2027-06-11", "to": "2027-06-12"},
        \{"name": "Market", "reach": "Mouth", "gear": "net", "run": "Sockeye", "wanted": 100,
          "from": "2027-06-11", "to": "2027-06-11"}
      ],
      "fished": [
        \{"priority": "Ceremony", "date": "2027-06-10", "caught": \{"Sockeye": 40}}
      ]
    }
    """
  _ = check_plan("move_after_dates_end", source)
}

test "an announced day outside its priority's dates is refused" with scenarios {
  source = """
    \{
      "reaches": [
        \{"name": "Mouth", "travel_days": 0}
      ],
      "runs": [
        \{"name": "Sockeye", "goal": 2800, "first_day": "2027-06-10",
          "expected": [1200, 1440, 1200, 600], "cautious": [1000, 1200, 1000, 500]}
      ],
      "gear": [
        \{"name": "net", "catch_rates": \{"Sockeye": 0.1}}
      ],
      "priorities": [
        \{"name": "Elders", "reach": "Mouth", "gear": "net", "run": "Sockeye", "wanted": 100,
          "from": "2027-06-10", "to": "2027-06-12", "announced": ["2027-06-11", "2027-06-13"]}
      ]
    }
    """
  check_refusal(
    source,
    "priority 'Elders': the announced day 2027-06-13 is outside its dates, 2027-06-10 to 2027-06-12",
  )
}

test "a day that's announced twice is refused" with scenarios {
  source = """
    \{
      "reaches": [
        \{"name": "Mouth", "travel_days": 0}
      ],
      "runs": [
        \{"name": "Sockeye", "goal": 2800, "first_day": "2027-06-10",
          "expected": [1200, 1440, 1200, 600], "cautious": [1000, 1200, 1000, 500]}
      ],
      "gear": [
        \{"name": "net", "catch_rates": \{"Sockeye": 0.1}}
      ],
      "priorities": [
        \{"name": "Elders", "reach": "Mouth", "gear": "net", "run": "Sockeye", "wanted": 100,
          "from": "2027-06-10", "to": "2027-06-13",
          "announced": ["2027-06-11", "2027-06-12", "2027-06-11"]}
      ]
    }
    """
  check_refusal(source, "priority 'Elders': the announced day 2027-06-11 is listed twice")
}

test "announced days count toward what's wanted, and are withdrawn last" with scenarios {
  source = """
    \{
      "reaches": [
        \{"name": "Mouth", "travel_days": 0}
      ],
      "runs": [
        \{"name": "Sockeye", "goal": 2800, "first_day": "2027-06-10",
          "expected": [1200, 1200, 1200, 600], "cautious": [1000, 1000, 1000, 500]}
      ],
      "gear": [
        \{"name": "net", "catch_rates": \{"Sockeye": 0.1}}
      ],
      "priorities": [
        \{"name": "Elders", "reach": "Mouth", "gear": "net", "run": "Sockeye", "wanted": 250,
          "from": "2027-06-10", "to": "2027-06-13", "announced": ["2027-06-12", "2027-06-13"]}
      ]
    }
    """
  _ = check_plan("announced_days_count", source)
}

test "announced days are opened even if they're needless, or catch nothing" with scenarios {
  source = """
    \{
      "reaches": [
        \{"name": "Mouth", "travel_days": 0}
      ],
      "runs": [
        \{"name": "Sockeye", "goal": 2800, "first_day": "2027-06-10",
          "expected": [1200, 1440, 1200, 600], "cautious": [1000, 1200, 1000, 500]}
      ],
      "gear": [
        \{"name": "net", "catch_rates": \{"Sockeye": 0.1}}
      ],
      "priorities": [
        \{"name": "Elders", "reach": "Mouth", "gear": "net", "run": "Sockeye", "wanted": 100,
          "from": "2027-06-10", "to": "2027-06-15",
          "announced": ["2027-06-13", "2027-06-15", "2027-06-10"]}
      ]
    }
    """
  _ = check_plan("announced_but_needless", source)
}

test "an announced day before today has no effect" with scenarios {
  source = """
    \{
      "today": "2027-06-12",
      "reaches": [
        \{"name": "Mouth", "travel_days": 0}
      ],
      "runs": [
        \{"name": "Sockeye", "goal": 2800, "first_day": "2027-06-10",
          "expected": [1200, 1440, 1200, 600], "cautious": [1000, 1200, 1000, 500]}
      ],
      "gear": [
        \{"name": "net", "catch_rates": \{"Sockeye": 0.1}}
      ],
      "priorities": [
        \{"name": "Elders", "reach": "Mouth", "gear": "net", "run": "Sockeye", "wanted": 100,
          "from": "2027-06-10", "to": "2027-06-13",
          "announced": ["2027-06-10", "2027-06-11", "2027-06-12", "2027-06-13"]}
      ],
      "fished": [
        \{"priority": "Elders", "date": "2027-06-10", "caught": \{"Sockeye": 60}}
      ]
    }
    """
  _ = check_plan("announced_before_today", source)
}

test "only the other days are judged for avoiding the weak run" with scenarios {
  source = """
    \{
      "reaches": [
        \{"name": "Mouth", "travel_days": 0}
      ],
      "runs": [
        \{"name": "Sockeye", "goal": 2000, "first_day": "2027-06-10",
          "expected": [1200, 1440, 720, 720], "cautious": [1000, 1200, 600, 600]},
        \{"name": "Chinook", "goal": 170, "first_day": "2027-06-10", "expected": [120, 120],
          "cautious": [100, 100]}
      ],
      "gear": [
        \{"name": "net", "catch_rates": \{"Sockeye": 0.1, "Chinook": 0.1}}
      ],
      "priorities": [
        \{"name": "Elders", "reach": "Mouth", "gear": "net", "run": "Sockeye", "wanted": 220,
          "from": "2027-06-10", "to": "2027-06-13", "announced": ["2027-06-10"]}
      ]
    }
    """
  _ = check_plan("weak_run_and_announced_day", source)
}

test "a higher priority's days are chosen around a lower one's announced day" with scenarios {
  source = """
    \{
      "reaches": [
        \{"name": "Mouth", "travel_days": 0}
      ],
      "runs": [
        \{"name": "Sockeye", "goal": 2000, "first_day": "2027-06-10",
          "expected": [1200, 1200, 1200], "cautious": [1000, 1000, 1000]}
      ],
      "gear": [
        \{"name": "net", "catch_rates": \{"Sockeye": 0.1}}
      ],
      "priorities": [
        \{"name": "Elders", "reach": "Mouth", "gear": "net", "run": "Sockeye", "wanted": 100,
          "from": "2027-06-10", "to": "2027-06-11", "announced": []},
        \{"name": "Market", "reach": "Mouth", "gear": "net", "run": "Sockeye", "wanted": 100,
          "from": "2027-06-10", "to": "2027-06-12", "announced": ["2027-06-10"]}
      ]
    }
    """
  _ = check_plan("announced_day_chosen_around", source)
}

test "a run that misses its goal if it's only early is warned of" with scenarios {
  source = """
    \{
      "today": "2027-06-11",
      "reaches": [
        \{"name": "Mouth", "travel_days": 0}
      ],
      "runs": [
        \{"name": "Sockeye", "goal": 2900, "first_day": "2027-06-10",
          "expected": [0, 1000, 1000, 1000], "cautious": [0, 1000, 1000, 1000],
          "counted": [1000]}
      ],
      "gear": [
        \{"name": "net", "catch_rates": \{"Sockeye": 0.1}}
      ],
      "priorities": [
        \{"name": "Ceremony", "reach": "Mouth", "gear": "net", "run": "Sockeye",
          "from": "2027-06-10", "to": "2027-06-13", "wanted": 1000}
      ]
    }
    """
  _ = check_plan("count_only_early", source)
}

test "warnings of high and low counts come together, in the runs' order" with scenarios {
  source = """
    \{
      "today": "2027-06-11",
      "reaches": [
        \{"name": "Mouth", "travel_days": 0}
      ],
      "runs": [
        \{"name": "Sockeye", "goal": 2550, "first_day": "2027-06-10",
          "expected": [500, 1000, 1000, 200], "cautious": [500, 1000, 1000, 200],
          "counted": [800]},
        \{"name": "Chinook", "goal": 100, "first_day": "2027-06-10", "expected": [100, 100],
          "cautious": [100, 100], "counted": [80]},
        \{"name": "Coho", "goal": 195, "first_day": "2027-06-10", "expected": [100, 100],
          "cautious": [100, 100], "counted": [150]},
        \{"name": "Chum", "goal": 160, "first_day": "2027-06-10", "expected": [100, 20],
          "cautious": [100, 20], "counted": [150]},
        \{"name": "Pink", "goal": 500, "first_day": "2027-06-10", "expected": [100, 100],
          "cautious": [100, 100], "counted": [150]}
      ],
      "gear": [
        \{"name": "net",
          "catch_rates": \{"Sockeye": 0.1, "Chinook": 0.1, "Coho": 0.1, "Chum": 0.1, "Pink": 0}}
      ],
      "priorities": [
        \{"name": "Ceremony", "reach": "Mouth", "gear": "net", "run": "Sockeye",
          "from": "2027-06-11", "to": "2027-06-12", "wanted": 200}
      ]
    }
    """
  _ = check_plan("counts_high_and_low", source)
}

test "a lower priority's announced day doesn't push one higher priority onto another's day"
    with scenarios {
  source = """
    \{
      "reaches": [
        \{"name": "Mouth", "travel_days": 0}
      ],
      "runs": [
        \{"name": "Sockeye", "goal": 1000, "first_day": "2027-06-10",
          "expected": [1000, 1000, 1000], "cautious": [1000, 1000, 1000]}
      ],
      "gear": [
        \{"name": "net", "catch_rates": \{"Sockeye": 0.1}}
      ],
      "priorities": [
        \{"name": "Ceremony", "reach": "Mouth", "gear": "net", "run": "Sockeye",
          "from": "2027-06-10", "to": "2027-06-11", "wanted": 100},
        \{"name": "Elders", "reach": "Mouth", "gear": "net", "run": "Sockeye",
          "from": "2027-06-11", "to": "2027-06-11", "wanted": 150},
        \{"name": "Market", "reach": "Mouth", "gear": "net", "run": "Sockeye",
          "from": "2027-06-10", "to": "2027-06-10", "wanted": 100, "announced": ["2027-06-10"]}
      ]
    }
    """
  _ = check_plan("closed_for_council_order", source)
}

test "announcing some of a plan's own days leaves its calendar" with scenarios {
  source = """
    \{
      "reaches": [
        \{"name": "Mouth", "travel_days": 0}
      ],
      "runs": [
        \{"name": "Sockeye", "goal": 500, "first_day": "2027-06-10", "expected": [1000, 500],
          "cautious": [1000, 500]}
      ],
      "gear": [
        \{"name": "net", "catch_rates": \{"Sockeye": 0.5}},
        \{"name": "seine", "catch_rates": \{"Sockeye": 0.5}},
        \{"name": "dip", "catch_rates": \{"Sockeye": 0.1}}
      ],
      "priorities": [
        \{"name": "Ceremony", "reach": "Mouth", "gear": "net", "run": "Sockeye",
          "from": "2027-06-10", "to": "2027-06-11", "wanted": 30},
        \{"name": "Elders", "reach": "Mouth", "gear": "seine", "run": "Sockeye",
          "from": "2027-06-10", "to": "2027-06-11", "announced": ["2027-06-10"]},
        \{"name": "Market", "reach": "Mouth", "gear": "dip", "run": "Sockeye",
          "from": "2027-06-10", "to": "2027-06-11", "wanted": 225, "announced": ["2027-06-10"]}
      ]
    }
    """
  _ = check_plan("announced_own_days", source)
}

test "an announced day that's closed goes to the priority that needs it" with scenarios {
  source = """
    \{
      "reaches": [
        \{"name": "Mouth", "travel_days": 0}
      ],
      "runs": [
        \{"name": "Sockeye", "goal": 700, "first_day": "2027-06-10", "expected": [300, 800],
          "cautious": [300, 800]}
      ],
      "gear": [
        \{"name": "net", "catch_rates": \{"Sockeye": 0.1}}
      ],
      "priorities": [
        \{"name": "Ceremony", "reach": "Mouth", "gear": "net", "run": "Sockeye",
          "from": "2027-06-10", "to": "2027-06-11", "wanted": 25},
        \{"name": "Elders", "reach": "Mouth", "gear": "net", "run": "Sockeye",
          "from": "2027-06-10", "to": "2027-06-10", "wanted": 100},
        \{"name": "Market", "reach": "Mouth", "gear": "net", "run": "Sockeye",
          "from": "2027-06-10", "to": "2027-06-11", "wanted": 25, "announced": ["2027-06-10"]}
      ]
    }
    """
  _ = check_plan("closed_day_is_used", source)
}

test "a higher priority doesn't move onto an announced day's fish" with scenarios {
  source = """
    \{
      "reaches": [
        \{"name": "Mouth", "travel_days": 0},
        \{"name": "Falls", "travel_days": 0}
      ],
      "runs": [
        \{"name": "Sockeye", "goal": 1000, "first_day": "2027-06-10",
          "expected": [1000, 1000, 1000], "cautious": [1000, 1000, 1000]}
      ],
      "gear": [
        \{"name": "net", "catch_rates": \{"Sockeye": 0.1}}
      ],
      "priorities": [
        \{"name": "Ceremony", "reach": "Mouth", "gear": "net", "run": "Sockeye",
          "from": "2027-06-10", "to": "2027-06-12", "wanted": 100},
        \{"name": "Elders", "reach": "Falls", "gear": "net", "run": "Sockeye",
          "from": "2027-06-10", "to": "2027-06-12", "wanted": 100, "announced": ["2027-06-11"]}
      ]
    }
    """
  _ = check_plan("announced_fish_spared", source)
}

test "a closed day isn't blamed on an opening that has since moved" with scenarios {
  source = """
    \{
      "reaches": [
        \{"name": "Mouth", "travel_days": 0}
      ],
      "runs": [
        \{"name": "Sockeye", "goal": 1280, "first_day": "2027-06-10",
          "expected": [300, 0, 500, 300, 1000], "cautious": [300, 0, 500, 300, 1000]}
      ],
      "gear": [
        \{"name": "net", "catch_rates": \{"Sockeye": 0.5}}
      ],
      "priorities": [
        \{"name": "Ceremony", "reach": "Mouth", "gear": "net", "run": "Sockeye",
          "from": "2027-06-10", "to": "2027-06-14", "wanted": 410, "announced": ["2027-06-13"]},
        \{"name": "Elders", "reach": "Mouth", "gear": "net", "run": "Sockeye",
          "from": "2027-06-10", "to": "2027-06-14", "wanted": 100, "announced": ["2027-06-12"]}
      ]
    }
    """
  _ = check_plan("closed_after_a_move", source)
}
