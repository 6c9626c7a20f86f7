import ./model { Draw, World, million }
import ./samples {
  announcing, chinook_that_may_recover, doomed_chinook, opening, small_season, under_way,
  with_counts, with_opening,
}
import ./season_file

fn report_for(source: Str) -> Text {
  season = season_file.parse(source)
  write(season, planner.propose(season))
}

test "a run that misses its goal unfished is the first thing said" {
  expect report_for(small_season.replace(`"goal": 120`, `"goal": 136`)).starts_with(
    "WARNING: Chinook misses its goal of 136 even with no fishing.\n"
      + "The cautious forecast leaves 135 to spawn. No opening takes any.\n\n"
  )
  expect report_for(small_season.replace(`"goal": 120`, `"goal": 135`)).starts_with(
    "WARNING: if Chinook comes 3 days late, 90 would spawn against its goal of 135.\n\n"
  )
}

test "a run that's warned of isn't caught, under either forecast" {
  report = report_for(each(doomed_chinook(), chinook_that_may_recover()))
  expect report.contains("No opening takes any.\n")
  expect report.contains("Ceremony      360        0\nMarket        500        0\n")
  expect report.contains("  3 days closed for the Chinook spawning goal\n")
}

test "a dash speaks only of the cautious forecast" {
  // The market fishes June 3, which has Chinook only under the expected forecast.
  source = small_season.replace("[100, 40, 10]", "[150, 0, 0]")
  report = report_for(source)
  expect report.contains("Market      1,500       10\n")
  expect report.contains("Thu 2027-06-03  Mouth  Market      2,520        -\n")
  expect report.contains("takes none of that run in that forecast")
}

test "a priority that falls short is told by how much, and why" {
  greedy = report_for(small_season.replace(`"wanted": 150`, `"wanted": 600`))
  expect greedy.contains(
    "Ceremony is 60 short under the cautious forecast:\n"
      + "  no other day within its dates has any to catch\n"
  )

  rivals = small_season.replace(`"Mouth", "gear": "gillnet"`, `"Falls", "gear": "dip net"`)
  expect report_for(rivals).contains("  1 day closed while Ceremony fishes the same gear there\n")
}

test "'no other day has any to catch' is said of the cautious forecast" {
  // The ceremony's June 6 has 1,000 Sockeye, but only under the expected forecast.
  source = small_season
    .replace(`"wanted": 150,`, "")
    .replace("[500, 1000, 1000, 500]", "[500, 1000, 1000, 0]")
  expect report_for(source).contains(
    "Ceremony takes what can be spared under the cautious forecast:\n"
      + "  no other day within its dates has any to catch\n"
  )
}

test "a note that no other day has fish is true of each forecast that it covers" (draw: Draw) {
  world = draw.world()
  season = world.to_season()
  plan = planner.propose(season)
  for rank, priority in world.priorities {
    note = standing_note(season, rank, 0, plan.standings[rank])
    if not note.contains("no other day") { continue }

    announced = world.announced()
    calendar = plan.calendar.filter(opening => opening.rank <= rank or announced.has(opening))
    for is_cautious in [true, false] {
      if not is_cautious and note.contains("under the cautious forecast") { continue }
      caught = world.catch_of(rank, is_cautious, calendar)
      for day in world.first_day_left(rank)..=priority.to() {
        opened = with_opening(calendar, opening(rank, day))
        expect world.catch_of(rank, is_cautious, opened) == caught
      }
    }
  }
}

test "a season under way speaks only of what's still ahead" {
  report = report_for(under_way(6).replace(`"goal": 120`, `"goal": 136`))
  expect report.starts_with("WARNING: Chinook misses its goal of 136 even with no more fishing.\n")
  expect report.contains(
    "Ceremony is 60 short under the cautious forecast:\n"
      + "  no other day left within its dates has any to catch\n"
  )
}

test "parts of a fish are carried from the fished days into the calendar" {
  // The ceremony's June 3 took 1.8 Sockeye of June 1's 10. June 4 would take 360.36.
  source = under_way(4, `{"priority": "Ceremony", "date": "2027-06-03"}`)
    .replace("[1000, 2000, 2000, 1000]", "[10, 2002, 0, 0]")
    .replace("[500, 1000, 1000, 500]", "[10, 2002, 0, 0]")
  report = report_for(source)
  expect report.contains("Ceremony     1        1        0\n") and report.contains("Ceremony (361)")
  expect report.contains("Sockeye     2     150       362       362\n")
}

test "counts are warned of if their total is below the cautious forecast's" {
  expect not report_for(with_counts(under_way(5), [0, 1500])).contains("the count of")
  expect report_for(with_counts(under_way(5), [600, 899])).starts_with(
    "WARNING: the count of Sockeye so far is 1,499, against a cautious forecast of 1,500.\n\nFISHED"
  )
}

test "warnings on counts come last, in the runs' order" {
  source = with_counts(under_way(5), [499]).replace(`"goal": 120`, `"goal": 120, "counted": [0]`)
  expect report_for(source).starts_with(
    "WARNING: Chinook misses its goal of 120 even with no more fishing.\n"
      + "The cautious forecast leaves 45 to spawn. No opening takes any.\n"
      + "WARNING: the count of Sockeye so far is 499, against a cautious forecast of 500.\n"
      + "WARNING: the count of Chinook so far is 0, against a cautious forecast of 100.\n\n"
  )
}

// Checks the warnings by the model, and returns how many are of a count that's ahead.
fn count_early_warnings(world: World) -> Int {
  season = world.to_season()
  plan = planner.propose(season)
  report = write(season, plan)
  var count = 0
  for index, run in world.runs {
    warnings =
      report.lines().filter(line => line.starts_with("WARNING") and line.contains("run {index}"))
    spawning = world.only_early().swim(index, true, plan.calendar).spawning / million
    expect spawning >= run.goal or warnings.any(line => line.contains("its goal of"))

    ahead = warnings.filter(line => line.contains("ahead"))
    if spawning < run.goal <= world.swim(index, true, Calendar()).spawning / million {
      expect ahead.join("\n")
        == "WARNING: the count of run {index} is {run.excess()} ahead of the cautious forecast. "
          + "If it's only early, {spawning} would spawn against its goal of {run.goal}."
      count += 1
    } else {
      expect ahead.is_empty()
    }
  }

  count
}

test "a run with no warning meets its goal, even if its count is only early" (draw: Draw) {
  _ = count_early_warnings(draw.world())
}

test "goals do depend on early counts in crowded seasons under way" {
  var count = 0
  for seed in 0..2000 {
    count += count_early_warnings(Draw.under_way(u64(seed)).world())
  }

  expect count >= 20
}

test "an announced day that's closed is warned of last, with a reason" {
  expect report_for(announcing(with_counts(under_way(2), [499]), "Market", [1, 2, 4])).contains(
    "against a cautious forecast of 500.\n"
      + "WARNING: 2027-06-02 was announced for Market, but is closed for the Chinook spawning goal."
      + "\n\nFISHED"
  )
}

test "announced days before today change nothing, and nor does an empty list" {
  source = announcing(announcing(under_way(4), "Market", [1, 2, 3]), "Ceremony", [])
  expect report_for(source) == report_for(under_way(4))
}

test "dates that are over don't bring the warning on dates" {
  expect not report_for(under_way(30)).contains("WARNING")
}

test "a search that was cut short is owned up to" {
  expect standing_note(season_file.parse(small_season), 0, 100, :limited(Map(), false))
    .ends_with("  the search was cut short, so other days might catch more\n")
}

test "two gears in one reach share a cell of the calendar" {
  source =
    small_season.replace(`"reach": "Mouth"`, `"reach": "Falls"`).replace(`"goal": 120`, `"goal": 0`)
  expect report_for(source).contains("Fri 2027-06-04  -      Ceremony (360), Market (720)\n")
}

test "a closed season says so" {
  expect report_for(small_season.replace(`"goal": 1000`, `"goal": 2700`))
    .starts_with("PROPOSED CALENDAR\nEvery reach stays closed.\n")
}

test "a closed season has no advice for its priorities" {
  expect not report_for(small_season.replace(`"goal": 1000`, `"goal": 2700`)).contains("TO PROTECT")
}

test "a priority with no days has its row of low-run advice too" {
  expect report_for(small_season.replace(`"wanted": 150`, `"wanted": 9999`))
    .ends_with("Market      none (0)    none (0)    none (0)    none (0)    none (0)\n")
}

test "a priority's days add up to its expected catch" (draw: Draw) {
  world = draw.world()
  season = world.to_season()
  calendar = planner.propose(season).calendar
  var totals = List.filled_by(world.priorities.size, rank => {
    world.catch_of(rank, false, Calendar()) / model.million
  })

  for opening, fish in daily_catches(season, calendar) { totals[opening.rank] += fish }
  for rank, total in totals {
    expect total == world.catch_of(rank, false, calendar) / model.million
  }
}

test "the largest counts and the last dates don't overflow" {
  source = small_season
    .replace("[1000, 2000, 2000, 1000]", "[999999999999, 1, 0, 0]")
    .replace("[500, 1000, 1000, 500]", "[999999999999, 1, 0, 0]")
    .replace(`"goal": 120`, `"goal": 0`)
    .replace("2027-06-01", "9999-12-28")
    .replace("2027-06-09", "9999-12-31")
    .replace("2027-06-10", "9999-12-31")
  expect report_for(source).contains("Thu 9999-12-30  -")
  expect report_for(source.replace(`"travel_days": 2`, `"travel_days": 4294967295`))
    .contains("Ceremony is 150 short")
}

test "a damaged season is refused or planned, and never crashes" (position: u16, byte: u8?) {
  var source = copy small_season.bytes
  at = Int(position) % source.size
  if byte is some(changed) { source[at] = changed } else { _ = source.remove(at) }
  season = season_file.parse(source) catch _ { return }
  expect write(season, planner.propose(season)).contains("RUNS")
}
