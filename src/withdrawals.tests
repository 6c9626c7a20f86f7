import ./model { Draw, Rate, World, million }
import ./planner
import ./samples { announcing, day_in_june, opening, small_season, with_goals }
import ./season_file

test "the lowest priority goes first, starting with the day that's hardest on the weak run" {
  calendar = Set.of([opening(1, 3), opening(0, 6), opening(1, 1), opening(1, 4)])
  expect order(season_file.parse(small_season), calendar)
    == [opening(1, 1), opening(1, 3), opening(1, 4), opening(0, 6)]
}

// The market's June 1 is its hardest day on Chinook. Its June 3 is the hardest on Sockeye, since
// the ceremony would catch some of those that closing June 1 spared.
fn first_to_go(sockeye_goal: Int, chinook_goal: Int) -> Opening {
  source = with_goals(small_season, sockeye_goal, chinook_goal)
  order(season_file.parse(source), Set.of([opening(1, 1), opening(1, 3), opening(0, 3)]))[0]
}

test "the run that's nearest its goal decides which day goes first, and not the smallest run" {
  // 1,980 Sockeye and 85 Chinook spawn.
  expect first_to_go(1000, 80) == opening(1, 1)
  expect first_to_go(1900, 50) == opening(1, 3)
}

test "a run with a goal of 0 has no say in the order" {
  expect first_to_go(1, 0) == opening(1, 3)
  expect first_to_go(0, 1) == opening(1, 1)
  expect first_to_go(0, 0) == opening(1, 3)
}

test "of days that save as much, the latest goes first" {
  calendar = Set.of([opening(0, 4), opening(0, 5), opening(0, 3)])
  expect order(season_file.parse(small_season), calendar)
    == [opening(0, 5), opening(0, 4), opening(0, 3)]
}

// The market's days in June, in their order of withdrawal, if it fishes all four.
fn market_order(source: Str) -> List<Int> {
  calendar = Set.of([1, 2, 3, 4].map(day => opening(1, day)))
  order(season_file.parse(source), calendar).map(withdrawn => day_in_june(withdrawn))
}

test "announced days go after the others, the latest first, however hard they are" {
  expect market_order(small_season) == [1, 2, 3, 4]
  expect market_order(announcing(small_season, "Market", [1, 2])) == [3, 4, 2, 1]
}

test "a lower priority's announced days go before a higher one's other days" {
  season = season_file.parse(announcing(small_season, "Market", [1, 9]))
  expect order(season, Set.of([opening(1, 9), opening(0, 6), opening(1, 1)]))
    == [opening(1, 9), opening(1, 1), opening(0, 6)]
}

test "the days that catch a weak run go first, however large the strong run is" {
  fish = each(3_000, 300_000, 30_000_000)
  source = small_season
    .replace("[1000, 2000, 2000, 1000]", "{[fish; 4]}")
    .replace("[500, 1000, 1000, 500]", "{[fish; 4]}")
    .replace("[100, 40, 10]", "[12, 10, 0]")
    .replace(`"goal": 120`, `"goal": 18`)
    .replace(`"Chinook": 0.5`, `"Chinook": 0.05`)
  expect market_order(source) == [1, 2, 4, 3]
}

test "millionths of a fish don't outweigh the next run" {
  // Sockeye are nearest their goal, and each one that's given up is 0.81225 of a spawner.
  source = small_season
    .replace(`"travel_days": 0`, `"travel_days": 0, "loss": 0.013`)
    .replace(`"goal": 1000`, `"goal": 2100, "final_loss": 0.0975`)
    .replace("[1000, 2000, 2000, 1000]", "[2000, 2000, 2000, 2000]")
    .replace("[500, 1000, 1000, 500]", "[1001, 1002, 1003, 1004]")
    .replace(`"Sockeye": 0.5`, `"Sockeye": 0.35`)
    .replace(`"goal": 120`, `"goal": 50`)
  expect market_order(source) == [1, 2, 3, 4]
}

test "a lower priority's days, which are gone by then, don't hide a higher one's hardest day" {
  // June 3 at the falls has the most Chinook, once the market stops catching them on June 1.
  source = small_season
    .replace(`"Chinook": 0.5`, `"Chinook": 0.95`)
    .replace(`"Chinook": 0}`, `"Chinook": 0.2}`)
    .replace(`"goal": 120`, `"goal": 40`)
  calendar = Set.of([opening(0, 3), opening(0, 4), opening(1, 1)])
  expect order(season_file.parse(source), calendar) == [opening(1, 1), opening(0, 3), opening(0, 4)]
}

test "a run that has recovered by a priority's turn doesn't decide its order" {
  // Coho are nearest their goal only until the market's June 4 is withdrawn. Then Chinook are.
  coho = `{"name": "Coho", "goal": 120, "first_day": "2027-06-01", `
    + `"expected": [0, 40, 0, 200], "cautious": [0, 40, 0, 200]}, `
  source = small_season
    .replace(`"runs": [`, `"runs": [` + coho)
    .replace(`"Chinook": 0.5`, `"Chinook": 0.5, "Coho": 0.5`)
    .replace(`"Chinook": 0}`, `"Chinook": 0.2, "Coho": 0.2}`)
    .replace(`"Chinook", "goal": 120`, `"Chinook", "goal": 100`)
  calendar = Set.of([opening(0, 3), opening(0, 4), opening(1, 4)])
  expect order(season_file.parse(source), calendar) == [opening(1, 4), opening(0, 3), opening(0, 4)]
}

type Zeros = Int where 0 <= it <= 7

// Adds zeros to each run's counts, its goal and what's wanted of it, so that one can dwarf another.
fn enlarged(world: World, zeros: [Zeros]) -> Season {
  var file = world.to_file()
  factors = zeros.map(count => Int(10).pow(count))
  for at, edit run in file.runs {
    run.goal *= factors[at]
    run.counted = run.counted.map(fish => fish * factors[at])
    run.cautious = run.cautious.map(fish => fish * factors[at])
    run.expected = run.expected.map(fish => fish * factors[at])
  }

  for rank, edit priority in file.priorities {
    priority.wanted = priority.wanted.map(fish => fish * factors[world.run_of(rank)])
  }

  for edit entry in file.fished {
    for at in 0..file.runs.size {
      if edit entry.caught.get("run {at}") is some(fish) { fish *= factors[at] }
    }
  }

  file.to_season()
}

// Returns the spawners that closing gains for each fish that it costs its priority, starting with
// the run that's nearest its goal. It follows the whole season, with and without the opening.
fn gains_by_closing(season: Season, calendar: Calendar, closed: Opening) -> List<F64> {
  before = river.follow_season(season, :cautious, calendar)
  after = river.follow_season(season, :cautious, calendar.filter(other => other != closed))
  own = season.priorities[closed.rank].run
  cost = before[own].caught[closed.rank] - after[own].caught[closed.rank]
  var gains = List<(F64, F64)>()
  for at, run in season.runs {
    if run.goal == 0 { continue }
    margin = F64(before[at].spawning) / F64(run.goal)
    gains.push((margin, F64(after[at].spawning - before[at].spawning) / F64(cost)))
  }

  gains.sorted_by(gain => gain.0).map(gain => gain.1)
}

// The first run that tells two days apart decides, and otherwise the later goes first. Gains within
// 0.001% are the same, and those more than 0.1% apart aren't. In between, either order will do.
fn may_go_before(season: Season, calendar: Calendar, first: Opening, second: Opening) -> Bool {
  if season.is_announced(first) {
    return season.is_announced(second) and first.day > second.day
  }

  if season.is_announced(second) { return true }

  others = gains_by_closing(season, calendar, second)
  for at, gain in gains_by_closing(season, calendar, first) {
    if (gain - others[at]).abs() > gain * 0.00001 { return others[at] <= gain * 1.001 }
  }

  first.day > second.day
}

fn check_hardest_go_first(season: Season) {
  openings = order(season, planner.propose(season).calendar)
  for at, first in openings {
    left_at_its_turn = Set.of(openings.filter(other => other.rank <= first.rank))
    for second in openings[at + 1..].filter(later => later.rank == first.rank) {
      expect may_go_before(season, left_at_its_turn, first, second)
    }
  }
}

test "the hardest days go first, whatever the sizes of the runs" (draw: Draw, zeros: [Zeros; 3]) {
  check_hardest_go_first(enlarged(draw.world(), zeros))
}

// Few generated seasons give one priority several days, so these make sure that some do.
test "the hardest days go first in crowded seasons" {
  zeros: [Zeros; 3] = each([0, 0, 0], [5, 0, 2], [0, 6, 0])
  for seed in 0..500 {
    check_hardest_go_first(enlarged(Draw.crowded(u64(seed)).world(), zeros))
  }
}

test "each withdrawal leaves a sound calendar, and the spawners that the model does" (draw: Draw) {
  world = draw.world()
  season = world.to_season()
  openings = order(season, planner.propose(season).calendar)
  for index, run in season.runs {
    totals = spawners_after(season, run, openings, 0)
    for count in 0..=openings.size {
      left = Set.of(openings[count..])
      expect world.is_sound(left) and totals[count] == world.swim(index, true, left).spawning
    }
  }
}

test "the advice for a low run is just enough, and openings that miss it can stay" (
  draw: Draw,
  shortfall: Rate,
) {
  world = draw.world()
  season = world.to_season()
  openings = order(season, planner.propose(season).calendar)
  for index, run in season.runs {
    var fewest: Size? = none
    for count in reverse 0..openings.size + 1 {
      left = openings[count..] + openings[..count].filter(kept => not affects(season, kept, run))
      if world.swim(index, true, Set.of(left), shortfall).spawning >= run.goal * million {
        fewest = count
      }
    }

    expect count_needed(season, run, openings, shortfall.share()) == fewest
  }
}

// Checks each priority's advice by the model, and returns how many need an opening withdrawn.
fn count_reliefs(world: World, shortfall: Rate) -> Int {
  season = world.to_season()
  openings = order(season, planner.propose(season).calendar)
  var reliefs = 0
  for rank, priority in world.priorities {
    catches = List.filled_by(openings.count(open => open.rank > rank) + 1, count => {
      left = Set.of(openings[count..])
      world.swim(world.run_of(rank), true, left, shortfall).caught[rank] / million
    })

    most = catches[catches.size - 1]
    target = min(most, priority.wanted else most)
    advice = relief(season, rank, openings, shortfall.share())
    expect catches.find_where(fish => fish >= target) == advice.count
    expect advice.caught == catches[advice.count]
    expect openings[..advice.count].all(withdrawn => withdrawn.rank > rank)
    if advice.count > 0 { reliefs += 1 }
  }

  reliefs
}

test "a priority's advice is just enough, and closes only lower ones" (
  draw: Draw,
  shortfall: Rate,
) {
  _ = count_reliefs(draw.world(), shortfall)
}

// Few generated seasons need any withdrawn, so these make sure that some do.
test "lower priorities do give way in crowded seasons" {
  var reliefs = 0
  for seed in 0..2000 {
    reliefs += count_reliefs(Draw.crowded(u64(seed)).world(), :tenths(3))
  }

  expect reliefs >= 20
}
