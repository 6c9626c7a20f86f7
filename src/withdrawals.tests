import ./model { Draw, Rate, million }
import ./planner
import ./samples { opening, small_season }
import ./season_file

test "the lowest priority goes first, starting with the day that's hardest on the weak run" {
  calendar = Set.of([opening(1, 3), opening(0, 6), opening(1, 1), opening(1, 4)])
  expect order(season_file.parse(small_season), calendar)
    == [opening(1, 1), opening(1, 3), opening(1, 4), opening(0, 6)]
}

// The market's June 1 is its hardest day on Chinook. Its June 3 is the hardest on Sockeye, since
// the ceremony would catch some of those that closing June 1 spared.
fn first_to_go(sockeye_goal: Int, chinook_goal: Int) -> Opening {
  source = small_season
    .replace(`"Sockeye", "goal": 1000`, "\"Sockeye\", \"goal\": {sockeye_goal}")
    .replace(`"Chinook", "goal": 120`, "\"Chinook\", \"goal\": {chinook_goal}")
  order(season_file.parse(source), Set.of([opening(1, 1), opening(1, 3), opening(0, 3)]))[0]
}

test "the run that's nearest its goal decides which day goes first, and not the smallest run" {
  // 1,980 Sockeye and 85 Chinook spawn.
  expect first_to_go(1000, 80) == opening(1, 1)
  expect first_to_go(1900, 50) == opening(1, 3)
}

test "a run with a goal of 0 has no say in the order" {
  expect first_to_go(1, 0) == opening(1, 3)
  expect first_to_go(0, 1) == opening(1, 1)
  expect first_to_go(0, 0) == opening(1, 3)
}

test "of days that save as much, the latest goes first" {
  calendar = Set.of([opening(0, 4), opening(0, 5), opening(0, 3)])
  expect order(season_file.parse(small_season), calendar)
    == [opening(0, 5), opening(0, 4), opening(0, 3)]
}

// The market's days in June, in their order of withdrawal, if it fishes all four.
fn market_order(source: Str) -> List<Int> {
  calendar = Set.of([1, 2, 3, 4].map(day => opening(1, day)))
  june_1 = opening(1, 1).day
  order(season_file.parse(source), calendar).map(withdrawn => withdrawn.day - june_1 + 1)
}

test "the days that catch a weak run go first, however large the strong run is" {
  fish = each(3_000, 300_000, 30_000_000)
  source = small_season
    .replace("[1000, 2000, 2000, 1000]", "{[fish; 4]}")
    .replace("[500, 1000, 1000, 500]", "{[fish; 4]}")
    .replace("[100, 40, 10]", "[12, 10, 0]")
    .replace(`"goal": 120`, `"goal": 18`)
    .replace(`"Chinook": 0.5`, `"Chinook": 0.05`)
  expect market_order(source) == [1, 2, 4, 3]
}

test "millionths of a fish don't outweigh the next run" {
  // Sockeye are nearest their goal, and each one that's given up is 0.81225 of a spawner.
  source = small_season
    .replace(`"travel_days": 0`, `"travel_days": 0, "loss": 0.013`)
    .replace(`"goal": 1000`, `"goal": 2100, "final_loss": 0.0975`)
    .replace("[1000, 2000, 2000, 1000]", "[2000, 2000, 2000, 2000]")
    .replace("[500, 1000, 1000, 500]", "[1001, 1002, 1003, 1004]")
    .replace(`"Sockeye": 0.5`, `"Sockeye": 0.35`)
    .replace(`"goal": 120`, `"goal": 50`)
  expect market_order(source) == [1, 2, 3, 4]
}

test "each withdrawal leaves a sound calendar, and the spawners that the model does" (draw: Draw) {
  world = draw.world()
  season = world.to_season()
  openings = order(season, planner.propose(season).calendar)
  for index, run in season.runs {
    totals = spawners_after(season, run, openings, 0)
    for count in 0..=openings.size {
      left = Set.of(openings[count..])
      expect world.is_sound(left) and totals[count] == world.swim(index, true, left).spawning
    }
  }
}

test "the advice for a low run is just enough, and openings that miss it can stay" (
  draw: Draw,
  shortfall: Rate,
) {
  world = draw.world()
  season = world.to_season()
  openings = order(season, planner.propose(season).calendar)
  for index, run in season.runs {
    var fewest: Size? = none
    for count in reverse 0..openings.size + 1 {
      left = openings[count..] + openings[..count].filter(kept => not affects(season, kept, run))
      if world.swim(index, true, Set.of(left), shortfall).spawning >= run.goal * million {
        fewest = count
      }
    }

    expect count_needed(season, run, openings, shortfall.share()) == fewest
  }
}
