// These tests run the real main on a simulated machine. Each whole plan is compared with a file in
// test/plans, and the test's own `expect` points to the part that it's about.
import server/scenarios { CommandResult, run_command, start_command }
import ./samples { june, small_season }
import ./sketches {
  Fished, Gear, Priority, Reach, Run, Sketch, dip_and_drift_nets, falls, mouth, steady_sockeye,
  tapering_sockeye,
}

fn with_tool(scene: fn()) {
  scenarios.run(main, autostart: false, files: [("season.json", small_season)], scene)
}

const plans = embed "../test/plans/"

fn expected_plan(name: Str) -> Text {
  (_, bytes) =
    plans.first_where(file => file.0 == "{name}.txt") else panic("there's no plan {name}")
  bytes.utf8_lossy()
}

// Checks all that's printed for a season, and returns it.
fn check_plan(name: Str, source: [u8]) -> Text {
  plan = expected_plan(name)
  check_result(source.utf8_lossy(), CommandResult { stdout: plan })
  plan
}

fn check_refusal(source: Str, message: Str) {
  check_result(source, CommandResult { exit_code: 1, stderr: "openings: {message}\n" })
}

fn check_result(source: Str, expected: CommandResult) {
  scenarios.run(main, autostart: false, files: [("season.json", source)], () => {
    expect run_command("season.json") == expected
  })
}

// Returns the days in June that a printed calendar opens for a priority.
fn days_of(priority: Str, plan: Str) -> List<Int> {
  rows = plan.lines().filter(line => line.contains("{priority} ("))
  List.filled_by(30, at => at + 1).filter(day => rows.any(row => row.contains("{june(day)}")))
}

// ---- The command ----

// The small season's plan was worked out by hand.
test "a season comes from a file or from standard input" with scenarios {
  with_tool(() => {
    from_file = run_command("season.json")
    expect from_file == CommandResult { stdout: expected_plan("small_season") }
    expect run_command("-", input: small_season) == from_file
  })
}

test "a mistake in the season ends with 1, and one in the command with 2" with scenarios {
  with_tool(() => {
    expect run_command("-", input: small_season.replace("Market", "Ceremony"))
      == CommandResult { exit_code: 1, stderr: "openings: priority 'Ceremony' is listed twice\n" }
    expect run_command("missing.json") == CommandResult {
      exit_code: 2,
      stderr: "openings: \"missing.json\": no such file or folder\n",
    }

    expect run_command("").exit_code == 2
    expect run_command("--help").stdout.contains("usage")
  })
}

test "a reader that goes away ends the tool with 141" with scenarios {
  with_tool(() => {
    process = start_command("season.json")
    process.close_output()
    expect process.wait_for_exit(1m) == 141
  })
}

// ---- The examples ----

const example_season: [u8] = embed "../examples/season.json"
const example_midseason: [u8] = embed "../examples/midseason.json"

test "the example's Spring Chinook are warned of, and its Elders are protected" with scenarios {
  plan = check_plan("example_season", example_season)
  expect plan.contains("if Spring Chinook comes 3 days late") and plan.contains("1-7 (257)")
}

test "the midseason example is behind on Sockeye, and is planned from its today" with scenarios {
  plan = check_plan("example_midseason", example_midseason)
  expect plan.contains("Sockeye so far is 13,970") and plan.contains("FISHED BEFORE 2027-06-25")
}

// ---- Advice for a low run ----

test "a market downstream gives way to a ceremony in a low run" with scenarios {
  season = Sketch {
    reaches: [mouth, falls],
    runs: [Run { goal: 100, cautious: [1000, 1000], expected: [1200, 1200] }],
    gear: dip_and_drift_nets,
    priorities: [
      Priority { name: "Ceremony", reach: "Falls", gear: "dip net", wanted: 152, from: 12, to: 13 },
      Priority { name: "Market", gear: "drift net", from: 10, to: 11 },
    ],
  }

  plan = check_plan("low_run_relief", season.json())
  expect plan.contains("Ceremony  none (152)     1 (162)   1-2 (160)")
}

// ---- Warnings on dates and timing ----

test "a wrong year on a run is warned of" with scenarios {
  season = Sketch {
    runs: [
      Run { goal: 500, cautious: [1000] },
      Run { name: "Chinook", goal: 95, first_day: 1, cautious: [100] },
    ],
    gear: [Gear { rate: 0.2 }],
    priorities: [Priority { name: "Market", wanted: 200, from: 10, to: 20 }],
  }

  plan = check_plan("wrong_year", season.json().replace("2027-06-01", "2026-06-10"))
  expect plan.contains("no priority's dates meet Chinook")
}

test "dates are met after travel, even by a count of 0, and only where a run swims" with scenarios {
  season = Sketch {
    reaches: [mouth, falls],
    runs: [
      Run { goal: 500, first_day: 18, cautious: [1000] },
      Run { name: "Chinook", goal: 95, first_day: 7, cautious: [100, 0] },
      Run { name: "Pink", goal: 10, first_day: 1, cautious: [50], last_reach: "Mouth" },
      Run { name: "Coho", goal: 10, first_day: 19, cautious: [50] },
    ],
    gear: [Gear { rate: 0.2 }],
    priorities: [Priority { name: "Elders", reach: "Falls", wanted: 200, from: 10, to: 20 }],
  }

  plan = check_plan("dates_after_travel", season.json())
  expect plan.count("WARNING") == 1 and plan.contains("no priority's dates meet Coho")
}

test "warnings of goals come first, then those on dates, then those on timing" with scenarios {
  season = Sketch {
    runs: [
      Run { goal: 800, cautious: [1000] },
      Run { name: "Chinook", goal: 1900, first_day: 8, cautious: [500, 500, 0, 500, 500] },
      Run { name: "Coho", goal: 95, first_day: 6, cautious: [100] },
      Run { name: "Chum", goal: 95, first_day: 7, cautious: [100] },
      Run { name: "Pink", goal: 60, first_day: 9, cautious: [50] },
    ],
    gear: [Gear { rate: 0.2, other_rates: [("Chinook", 0.3)] }],
    priorities: [Priority { name: "Market", wanted: 200, from: 7, to: 20 }],
  }

  plan = check_plan("order_of_warnings", season.json())
  expect plan.starts_with("WARNING: Pink misses its goal") and plan.count("WARNING") == 4
}

test "a run that would miss its goal by coming early is warned of" with scenarios {
  season = Sketch {
    runs: [
      Run { goal: 500, cautious: [1000] },
      Run { name: "Chinook", goal: 95, cautious: [0, 0, 100] },
    ],
    priorities: [Priority { name: "Ceremony", wanted: 100, from: 10, to: 10 }],
  }

  plan = check_plan("early_run", season.json())
  expect plan.contains("if Chinook comes 2 days early")
  with_tool(() => {
    expect run_command("-", input: season.json()) == CommandResult { stdout: plan }
  })
}

// ---- The weak run ----

// The weak Chinook pass the Elders only on June 10.
fn elders_beside_chinook(sockeye: [Int]) -> Sketch {
  Sketch {
    runs: [
      Run { goal: 100, cautious: sockeye },
      Run {
        name: "Chinook",
        goal: 800,
        first_day: 1,
        cautious: [900, 0, 0, 0, 0, 0, 0, 0, 0, 100],
      },
    ],
    priorities: [Priority { name: "Elders", wanted: 100, from: 10, to: 12 }],
  }
}

test "two days without the weak run are preferred to one with it" with scenarios {
  season = elders_beside_chinook([1000, 500, 500])
  plan = check_plan("weak_run_avoided", season.json())
  expect days_of("Elders", plan) == [11, 12]
}

test "a priority that can't avoid the weak run keeps its best day" with scenarios {
  season = elders_beside_chinook([1000, 500, 490])
  plan = check_plan("weak_run_unavoidable", season.json())
  expect days_of("Elders", plan) == [10]
}

test "the weak run is the one that's weakest after the fished days" with scenarios {
  season = Sketch {
    today: 11,
    runs: [
      steady_sockeye,
      Run { name: "Chinook", goal: 160, first_day: 9, cautious: [100, 0, 0, 100] },
      Run { name: "Coho", goal: 150, cautious: [190, 10] },
    ],
    priorities: [
      Priority { name: "Ceremony", wanted: 50, from: 10, to: 12 },
      Priority { name: "Elders", wanted: 100, from: 10, to: 12 },
    ],
    fished: [Fished { priority: "Ceremony", day: 10, caught: [("Sockeye", 70), ("Coho", 30)] }],
  }

  plan = check_plan("weak_run_after_fishing", season.json())
  expect days_of("Elders", plan) == [12]
}

test "only the other days are judged for avoiding the weak run" with scenarios {
  season = Sketch {
    runs: [
      Run { goal: 2000, cautious: [1000, 1200, 600, 600], expected: [1200, 1440, 720, 720] },
      Run { name: "Chinook", goal: 170, cautious: [100, 100], expected: [120, 120] },
    ],
    priorities: [Priority { name: "Elders", wanted: 220, from: 10, to: 13, announced: [10] }],
  }

  plan = check_plan("weak_run_and_announced_day", season.json())
  expect days_of("Elders", plan) == [10, 12, 13]
}

// ---- A season under way ----

fn elders_under_way(also_fished: [Fished]) -> Sketch {
  Sketch {
    today: 12,
    runs: [Run { ..tapering_sockeye, expected: [1200, 1500, 1200, 600] }],
    priorities: [Priority { name: "Elders", wanted: 200, from: 10, to: 13 }],
    fished: [Fished { priority: "Elders", day: 10, caught: [("Sockeye", 60)] }] + also_fished,
  }
}

test "a priority's fished day counts toward what it wants" with scenarios {
  season = elders_under_way([])
  plan = check_plan("fished_day_counts", season.json())
  expect days_of("Elders", plan) == [12, 13]
}

fn market_caught_600(also_fished: [Fished]) -> Sketch {
  Sketch {
    today: 11,
    reaches: [mouth, falls],
    runs: [Run { goal: 1000, cautious: [1000, 1000, 500], expected: [1200, 1200, 1200] }],
    gear: dip_and_drift_nets,
    priorities: [
      Priority { name: "Ceremony", reach: "Falls", gear: "dip net", wanted: 175, from: 12, to: 14 },
      Priority { name: "Market", gear: "drift net", from: 10, to: 12 },
    ],
    fished: [Fished { priority: "Market", day: 10, caught: [("Sockeye", 600)] }] + also_fished,
  }
}

test "a higher priority makes up for what a lower one has already caught" with scenarios {
  season = market_caught_600([])
  plan = check_plan("making_up_for_a_catch", season.json())
  expect days_of("Ceremony", plan) == [12, 13, 14] and days_of("Market", plan) == [12]
}

test "a run that's been fished below its goal is left alone" with scenarios {
  season = Sketch {
    today: 11,
    runs: [
      steady_sockeye,
      Run { name: "Chinook", goal: 95, cautious: [50, 50] },
      Run { name: "Pink", goal: 10, first_day: 9, cautious: [100] },
    ],
    gear: [Gear { rate: 0.2 }],
    priorities: [
      Priority { name: "Ceremony", run: "Pink", wanted: 10, from: 8, to: 9 },
      Priority { name: "Elders", wanted: 500, from: 11, to: 12 },
    ],
    fished: [Fished { priority: "Elders", day: 10, caught: [("Sockeye", 150), ("Chinook", 8)] }],
  }

  plan = check_plan("fished_below_goal", season.json())
  expect plan.contains("Chinook misses its goal") and days_of("Elders", plan) == [12]
}

test "a season that's over has its accounts, and no advice" with scenarios {
  season = Sketch {
    today: 20,
    reaches: [mouth, Reach { ..falls, loss: 0.1 }],
    runs: [Run { goal: 1500, cautious: [1000, 1000], expected: [1200, 1200], counted: [1100] }],
    priorities: [Priority { name: "Elders", reach: "Falls", wanted: 180, from: 12, to: 13 }],
    fished: [Fished { priority: "Elders", day: 13 }, Fished { priority: "Elders", day: 12 }],
  }

  plan = check_plan("season_over", season.json())
  expect plan.contains("Every reach stays closed") and not plan.contains("WITHDRAW")
}

test "a priority that ended short doesn't stop days from being moved" with scenarios {
  season = Sketch {
    today: 11,
    runs: [Run { goal: 2000, cautious: [1000, 1000, 1000], expected: [1200, 1200, 1200] }],
    priorities: [
      Priority { name: "Ceremony", wanted: 50, from: 10, to: 10 },
      Priority { name: "Elders", wanted: 100, from: 11, to: 12 },
      Priority { name: "Market", wanted: 100, from: 11, to: 11 },
    ],
    fished: [Fished { priority: "Ceremony", day: 10, caught: [("Sockeye", 40)] }],
  }

  plan = check_plan("move_after_dates_end", season.json())
  expect days_of("Elders", plan) == [12] and days_of("Market", plan) == [11]
}

// ---- Counts at the mouth ----

test "counted days are neither lowered nor moved" with scenarios {
  season = Sketch {
    today: 12,
    runs: [
      Run {
        goal: 2000,
        cautious: [1000, 1000, 1000, 800],
        expected: [1200, 1200, 1200, 1000],
        counted: [1500, 900],
      },
      Run {
        name: "Chinook",
        goal: 270,
        cautious: [100, 100, 100, 50],
        expected: [120, 120, 120, 60],
        counted: [80, 70],
      },
    ],
    gear: [Gear { rate: 0.2 }],
    priorities: [Priority { name: "Market", from: 10, to: 13 }],
    fished: [Fished { priority: "Market", day: 10, caught: [("Sockeye", 310)] }],
  }

  plan = check_plan("counted_days_stay", season.json())
  expect plan.contains("if Chinook comes 1 day late, 264 would spawn")
}

test "a run that misses its goal if it's only early is warned of" with scenarios {
  season = Sketch {
    today: 11,
    runs: [Run { goal: 2900, cautious: [0, 1000, 1000, 1000], counted: [1000] }],
    priorities: [Priority { name: "Ceremony", wanted: 1000, from: 10, to: 13 }],
  }

  plan = check_plan("count_only_early", season.json())
  expect plan.contains("If it's only early, 2,800 would spawn")
}

test "warnings of high and low counts come together, in the runs' order" with scenarios {
  season = Sketch {
    today: 11,
    runs: [
      Run { goal: 2550, cautious: [500, 1000, 1000, 200], counted: [800] },
      Run { name: "Chinook", goal: 100, cautious: [100, 100], counted: [80] },
      Run { name: "Coho", goal: 195, cautious: [100, 100], counted: [150] },
      Run { name: "Chum", goal: 160, cautious: [100, 20], counted: [150] },
      Run { name: "Pink", goal: 500, cautious: [100, 100], counted: [150] },
    ],
    gear: [Gear { other_rates: [("Pink", 0)] }],
    priorities: [Priority { name: "Ceremony", wanted: 200, from: 11, to: 12 }],
  }

  plan = check_plan("counts_high_and_low", season.json())
  expect plan.count("ahead of") == 2 and plan.count("so far is") == 1
}

test "a warning names the whole excess, even if the uncounted days have fewer" with scenarios {
  season = Sketch {
    today: 11,
    reaches: [mouth, falls],
    runs: [Run { goal: 950, cautious: [200, 100, 300], counted: [1000] }],
    priorities: [Priority { name: "Ceremony", reach: "Falls", wanted: 100, from: 12, to: 12 }],
  }

  plan = check_plan("count_beyond_forecast", season.json())
  expect plan.contains("the count of Sockeye is 800 ahead")
}

// ---- Announced days that are kept ----

test "announced days count toward what's wanted, and are withdrawn last" with scenarios {
  season = Sketch {
    runs: [
      Run { goal: 2800, cautious: [1000, 1000, 1000, 500], expected: [1200, 1200, 1200, 600] },
    ],
    priorities: [Priority { name: "Elders", wanted: 250, from: 10, to: 13, announced: [12, 13] }],
  }

  plan = check_plan("announced_days_count", season.json())
  expect days_of("Elders", plan) == [10, 12, 13]
}

test "announced days are opened even if they're needless, or catch nothing" with scenarios {
  season = Sketch {
    runs: [tapering_sockeye],
    priorities: [
      Priority { name: "Elders", wanted: 100, from: 10, to: 15, announced: [13, 15, 10] },
    ],
  }

  plan = check_plan("announced_but_needless", season.json())
  expect days_of("Elders", plan) == [10, 13, 15]
}

test "an announced day before today has no effect" with scenarios {
  season = Sketch {
    today: 12,
    runs: [tapering_sockeye],
    priorities: [
      Priority { name: "Elders", wanted: 100, from: 10, to: 13, announced: [10, 11, 12, 13] },
    ],
    fished: [Fished { priority: "Elders", day: 10, caught: [("Sockeye", 60)] }],
  }

  plan = check_plan("announced_before_today", season.json())
  expect days_of("Elders", plan) == [12, 13]
}

test "a higher priority's days are chosen around a lower one's announced day" with scenarios {
  season = Sketch {
    runs: [Run { goal: 2000, cautious: [1000, 1000, 1000], expected: [1200, 1200, 1200] }],
    priorities: [
      Priority { name: "Elders", wanted: 100, from: 10, to: 11, announced: [] },
      Priority { name: "Market", wanted: 100, from: 10, to: 12, announced: [10] },
    ],
  }

  plan = check_plan("announced_day_chosen_around", season.json())
  expect days_of("Elders", plan) == [11] and days_of("Market", plan) == [10]
}

test "announcing some of a plan's own days leaves its calendar" with scenarios {
  season = Sketch {
    runs: [Run { goal: 500, cautious: [1000, 500] }],
    gear: [Gear { rate: 0.5 }, Gear { name: "seine", rate: 0.5 }, Gear { name: "dip" }],
    priorities: [
      Priority { name: "Ceremony", wanted: 30, from: 10, to: 11 },
      Priority { name: "Elders", gear: "seine", from: 10, to: 11, announced: [10] },
      Priority { name: "Market", gear: "dip", wanted: 225, from: 10, to: 11, announced: [10] },
    ],
  }

  plan = check_plan("announced_own_days", season.json())
  expect days_of("Ceremony", plan) == [11] and days_of("Market", plan) == [10, 11]
}

test "a higher priority doesn't move onto an announced day's fish" with scenarios {
  season = Sketch {
    reaches: [mouth, Reach { ..falls, travel_days: 0 }],
    priorities: [
      Priority { name: "Ceremony", wanted: 100, from: 10, to: 12 },
      Priority { name: "Elders", reach: "Falls", wanted: 100, from: 10, to: 12, announced: [11] },
    ],
  }

  plan = check_plan("announced_fish_spared", season.json())
  expect days_of("Ceremony", plan) == [10] and days_of("Elders", plan) == [11]
}

test "an announced day stays if it costs a higher priority only part of a fish" with scenarios {
  season = Sketch {
    reaches: [mouth, falls],
    runs: [Run { goal: 500, cautious: [1000, 5] }],
    gear: [Gear {}, Gear { name: "seine", rate: 0.4 }],
    priorities: [
      Priority { name: "Ceremony", reach: "Falls", wanted: 150, from: 12, to: 13 },
      Priority { name: "Market", gear: "seine", wanted: 2, from: 11, to: 11, announced: [11] },
    ],
  }

  plan = check_plan("announced_day_fishes_below", season.json())
  expect plan.contains("1 day closed while a lower priority meets the same fish first")
}

// ---- Announced days that are closed ----

test "a lower priority's announced day doesn't push one higher priority onto another's day"
    with scenarios {
  season = Sketch {
    priorities: [
      Priority { name: "Ceremony", wanted: 100, from: 10, to: 11 },
      Priority { name: "Elders", wanted: 150, from: 11, to: 11 },
      Priority { name: "Market", wanted: 100, from: 10, to: 10, announced: [10] },
    ],
  }

  plan = check_plan("closed_for_council_order", season.json())
  expect days_of("Ceremony", plan) == [10] and days_of("Elders", plan) == [11]
}

test "an announced day that's closed goes to the priority that needs it" with scenarios {
  season = Sketch {
    runs: [Run { goal: 700, cautious: [300, 800] }],
    priorities: [
      Priority { name: "Ceremony", wanted: 25, from: 10, to: 11 },
      Priority { name: "Elders", wanted: 100, from: 10, to: 10 },
      Priority { name: "Market", wanted: 25, from: 10, to: 11, announced: [10] },
    ],
  }

  plan = check_plan("closed_day_is_used", season.json())
  expect days_of("Elders", plan) == [10] and days_of("Market", plan).is_empty()
}

test "a closed day isn't blamed on an opening that has since moved" with scenarios {
  season = Sketch {
    runs: [Run { goal: 1280, cautious: [300, 0, 500, 300, 1000] }],
    gear: [Gear { rate: 0.5 }],
    priorities: [
      Priority { name: "Ceremony", wanted: 410, from: 10, to: 14, announced: [13] },
      Priority { name: "Elders", wanted: 100, from: 10, to: 14, announced: [12] },
    ],
  }

  plan = check_plan("closed_after_a_move", season.json())
  expect plan.contains("but is closed for the Sockeye spawning goal")
}

test "an announced day downstream closes to leave fish for a higher priority" with scenarios {
  season = Sketch {
    reaches: [mouth, falls],
    runs: [Run { goal: 1000, cautious: [1000, 1000] }],
    priorities: [
      Priority { name: "Ceremony", reach: "Falls", wanted: 190, from: 12, to: 13 },
      Priority { name: "Market", wanted: 100, from: 10, to: 11, announced: [10, 11] },
    ],
  }

  plan = check_plan("closed_to_leave_fish", season.json())
  expect plan.contains("2027-06-11 was announced for Market, but is closed to leave fish")
}

test "of two that announce the same gear, the lower gets another day" with scenarios {
  season = Sketch {
    runs: [Run { goal: 1000, cautious: [1000, 1000] }],
    priorities: [
      Priority { name: "Elders", wanted: 100, from: 10, to: 11, announced: [11] },
      Priority { name: "Market", wanted: 100, from: 10, to: 11, announced: [11] },
    ],
  }

  plan = check_plan("closed_for_same_gear", season.json())
  expect days_of("Elders", plan) == [11] and days_of("Market", plan) == [10]
}

test "a later announced day that fits is kept after one closes for a goal" with scenarios {
  season = Sketch {
    runs: [steady_sockeye, Run { name: "Chinook", goal: 158, cautious: [100, 50, 20] }],
    priorities: [
      Priority { name: "Market", wanted: 200, from: 10, to: 12, announced: [12, 11, 10] },
    ],
  }

  plan = check_plan("closed_for_a_goal", season.json())
  expect days_of("Market", plan) == [10, 12]
}

// ---- Seasons that are refused ----

test "a catch of more fish than passed names the day that they reached the mouth" with scenarios {
  too_many = Fished { priority: "Ceremony", day: 12, caught: [("Sockeye", 401)] }
  season = Sketch { ..market_caught_600([too_many]), today: 13 }
  check_refusal(
    season.json(),
    "the day fished by 'Ceremony' on 2027-06-12: it caught 401 of 'Sockeye', but only 400 passed "
      + "that gear under the cautious forecast. Check the catch, and the fish that reached the "
      + "mouth on 2027-06-10",
  )
}

test "today can't have been fished already" with scenarios {
  season = elders_under_way([Fished { priority: "Elders", day: 12 }])
  check_refusal(
    season.json(),
    "the day fished by 'Elders' on 2027-06-12: it isn't before today, 2027-06-12",
  )
}

test "an announced day outside its priority's dates is refused" with scenarios {
  season = Sketch {
    runs: [tapering_sockeye],
    priorities: [Priority { name: "Elders", wanted: 100, from: 10, to: 12, announced: [11, 13] }],
  }

  check_refusal(
    season.json(),
    "priority 'Elders': the announced day 2027-06-13 is outside its dates, 2027-06-10 to 2027-06-12",
  )
}

test "a day that's announced twice is refused" with scenarios {
  season = Sketch {
    runs: [tapering_sockeye],
    priorities: [
      Priority { name: "Elders", wanted: 100, from: 10, to: 13, announced: [11, 12, 11] },
    ],
  }

  check_refusal(season.json(), "priority 'Elders': the announced day 2027-06-11 is listed twice")
}

test "names that differ only in case are refused" with scenarios {
  season = Sketch {
    runs: [Run { goal: 500, cautious: [1000] }],
    priorities: [
      Priority { name: "Elders", wanted: 100, from: 10, to: 10 },
      Priority { name: "elders", wanted: 100, from: 10, to: 10 },
    ],
  }

  check_refusal(season.json(), "priority 'elders' is listed twice")
}
