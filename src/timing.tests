import ./model { Draw }
import ./samples { small_season }
import ./season_file

fn chinook_miss_all_dates(source: Str) -> Bool {
  season = season_file.parse(source)
  misses_all_dates(season, season.runs[1])
}

fn chinook_from(first_day: Str) -> Text {
  small_season.replace(`120, "first_day": "2027-06-01`, `120, "first_day": "` + first_day)
}

test "one day of a run within one priority's dates is enough" {
  // The Chinook's three days reach the falls two days on, where the dates are June 1 to 10. The
  // mouth's dates end on June 9.
  expect not chinook_miss_all_dates(chinook_from(each("2027-05-28", "2027-06-09")))
  expect chinook_miss_all_dates(chinook_from(each("2027-05-27", "2027-06-10", "9999-12-29")))
}

test "a forecast with no days meets nobody's dates" {
  expect chinook_miss_all_dates(
    small_season.replace("[200, 100, 20]", "[]").replace("[100, 40, 10]", "[]")
  )
}

test "a run misses all dates just if it passes some gear, and never on its dates" (draw: Draw) {
  world = draw.world()
  season = world.to_season()
  for index, run in world.runs {
    var passed = 0, days_met = 0
    for rank, priority in world.priorities {
      if world.reach_of(rank) > world.last_reach(run) { continue }
      passed += 1
      travel = world.reaches[..world.reach_of(rank) + 1].sum(reach => reach.travel_days)
      for day in priority.from..=priority.to() {
        if run.days.get(day - travel - run.start) is not none { days_met += 1 }
      }
    }

    expect misses_all_dates(season, season.runs[index]) == (passed > 0 and days_met == 0)
  }
}
