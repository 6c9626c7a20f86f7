import ./model { Draw, World, million }
import ./planner
import ./samples { june, opening, small_season, under_way }
import ./season_file

fn chinook_miss_all_dates(source: Str) -> Bool {
  season = season_file.parse(source)
  misses_all_dates(season, season.runs[1])
}

fn chinook_from(first_day: Str) -> Text {
  small_season.replace(`120, "first_day": "2027-06-01`, `120, "first_day": "` + first_day)
}

test "one day of a run within one priority's dates is enough" {
  // The Chinook's three days reach the falls two days on, where the dates are June 1 to 10. The
  // mouth's dates end on June 9.
  expect not chinook_miss_all_dates(chinook_from(each("2027-05-28", "2027-06-09")))
  expect chinook_miss_all_dates(chinook_from(each("2027-05-27", "2027-06-10", "9999-12-29")))
}

test "a forecast with no days meets nobody's dates" {
  expect chinook_miss_all_dates(
    small_season.replace("[200, 100, 20]", "[]").replace("[100, 40, 10]", "[]")
  )
}

test "a run misses all dates just if it passes some gear, and never on its dates" (draw: Draw) {
  world = draw.world()
  season = world.to_season()
  for index, run in world.runs {
    var passed = 0, days_met = 0
    for rank, priority in world.priorities {
      if world.reach_of(rank) > world.last_reach(run) { continue }
      passed += 1
      travel = world.reaches[..world.reach_of(rank) + 1].sum(reach => reach.travel_days)
      for day in priority.from..=priority.to() {
        if run.days.get(day - travel - run.start) is not none { days_met += 1 }
      }
    }

    expect misses_all_dates(season, season.runs[index]) == (passed > 0 and days_met == 0)
  }
}

// The market fishes June 4, and so takes half of the Chinook of that day.
fn worst_chinook_shift(counts: Str, goal: Int) -> Shift? {
  source = small_season
    .replace("[200, 100, 20]", counts)
    .replace("[100, 40, 10]", counts)
    .replace(`"goal": 120`, "\"goal\": {goal}")
  season = season_file.parse(source)
  worst_shift(season, season.runs[1], Set.of([opening(1, 4)]))
}

test "a shift that leaves just the goal isn't warned of" {
  expect worst_chinook_shift("[100, 0, 0, 0]", 45) is none
  expect worst_chinook_shift("[100, 0, 0, 0]", 46) == Shift { days: 3, spawning: 45 }
}

test "among equal shifts the smallest is named, and then the early one" {
  expect worst_chinook_shift("[0, 0, 100, 0, 0, 100]", 180) == Shift { days: 1, spawning: 135 }
  expect worst_chinook_shift("[0, 100, 0, 0, 0, 100]", 180) == Shift { days: -2, spawning: 135 }
}

test "shifts are compared by their whole spawners" {
  // One day late leaves 14.4, and two leave 13.95. With one fish more on each, it's 15.75 and 15.3.
  expect worst_chinook_shift("[0, 11, 10]", 18) == Shift { days: 2, spawning: 13 }
  expect worst_chinook_shift("[0, 12, 11]", 18) == Shift { days: 1, spawning: 15 }
}

// Of the Chinook, 100 were counted on June 1, and the market's reported catch is of June 1 or 2.
fn chinook_if_late(days: Int, fished_on: Int, caught: Int) -> Int {
  fished = "\{\"priority\": \"Market\", \"date\": \"{june(fished_on)}\", "
    + "\"caught\": \{\"Chinook\": {caught}}}"
  source = under_way(3, fished).replace(`"goal": 120`, `"goal": 120, "counted": [100]`)
  season = season_file.parse(source)
  follow_late(season, season.runs[1], days, Set.of([opening(1, 3)]))
}

test "only uncounted days move, and a reported catch takes at most the fish that pass its date" {
  // The uncounted days have 40 and 10, and June 3 is open. The river takes a tenth.
  expect chinook_if_late(0, 2, 30) == 103   // of 100, 10 and 5
  expect chinook_if_late(1, 2, 30) == 117   // of 100, 0, 20 and 10
  expect chinook_if_late(-1, 2, 30) == 126  // of 140 and 0
  expect chinook_if_late(-3, 1, 100) == 45  // of 40, 10 and 0
}

fn spawners_if_late(world: World, run: Size, calendar: Calendar, days: Int) -> Int {
  world.swim(run, true, calendar, days_late: days).spawning / million
}

// Checks each run's worst shift by the model, and returns how many goals depend on timing.
fn count_worst_shifts(world: World) -> Int {
  season = world.to_season()
  calendar = planner.propose(season).calendar
  var count = 0
  for index, run in season.runs {
    worst = [-3, -2, -1, 1, 2, 3]
      .map(days => Shift { days, spawning: spawners_if_late(world, index, calendar, days) })
      .filter(shift => shift.spawning < run.goal)
      .min_by(shift => (shift.spawning, shift.days.abs(), shift.days))
    expect worst_shift(season, run, calendar) == worst
    if worst is not none and spawners_if_late(world, index, calendar, 0) >= run.goal { count += 1 }
  }

  count
}

test "the worst shift is the model's" (draw: Draw) { _ = count_worst_shifts(draw.world()) }

test "goals do depend on timing in crowded seasons" {
  var count = 0
  for seed in 0..2000 { count += count_worst_shifts(Draw.crowded(u64(seed)).world()) }
  expect count >= 20
}
