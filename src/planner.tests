import ./model { Draw, World, million, opening_on }
import ./samples { opening, small_season }
import ./season_file

fn calendar_for(source: Str) -> Calendar { propose(season_file.parse(source)).calendar }

test "the market gets the days that the ceremony and the Chinook can spare" {
  expect calendar_for(small_season) == Set.of([opening(0, 4), opening(1, 3), opening(1, 4)])
}

test "the mouth stays closed while the fish for a higher priority upstream go by" {
  // With goals of 0, only the ceremony stands in the market's way.
  source = small_season.replace(`"goal": 120`, `"goal": 0`).replace(`"goal": 1000`, `"goal": 0`)
  expect calendar_for(source)
    == Set.of([opening(0, 4), opening(1, 1), opening(1, 3), opening(1, 4)])
}

test "a higher priority that can't be met gives up none of its fish" {
  expect calendar_for(small_season.replace(`"wanted": 150`, `"wanted": 9999`))
    == Set.of([opening(0, 3), opening(0, 4), opening(0, 5), opening(0, 6)])
}

test "fishing that avoids a run below its goal goes on" {
  expect calendar_for(small_season.replace(`"goal": 120`, `"goal": 999`))
    == Set.of([opening(0, 4), opening(1, 4)])
}

test "nothing is opened when the wanted run has nothing to spare" {
  expect calendar_for(small_season.replace(`"goal": 1000`, `"goal": 2700`)).is_empty()
}

test "dates that run far into the future change nothing" {
  expect calendar_for(small_season.replace("2027-06-09", "9999-12-31"))
    == calendar_for(small_season)
}

test "every proposal is sound by the model" (draw: Draw) {
  world = draw.world()
  expect world.is_sound(propose(world.to_season()).calendar)
}

// Adds the priorities one at a time, and returns how many of them changed a higher one's days.
fn count_fair_moves(world: World) -> Int {
  var moves = 0
  for rank in 0..world.priorities.size {
    before = propose(world.first(rank).to_season()).calendar
    after = propose(world.first(rank + 1).to_season()).calendar
    has_moved = after.filter(opening => opening.rank < rank) != before
    if has_moved { moves += 1 }
    for each_rank, priority in world.priorities[..rank + 1] {
      expect not has_moved
        or (priority.wanted is some(wanted)
          and world.catch_of(each_rank, true, after) >= wanted * million)
    }
  }

  moves
}

test "a lower priority changes a higher one's days only if all of them are then met" (draw: Draw) {
  _ = count_fair_moves(draw.world())
}

// Days move in few generated seasons, so these make sure that every run of the tests sees some.
test "days do move in crowded seasons" {
  var moves = 0
  for seed in 0..1000 { moves += count_fair_moves(Draw.crowded(u64(seed)).world()) }
  expect moves >= 5
}

test "a higher priority moves to another day if that meets both, and otherwise stays" {
  // The market can only fish June 2, whose school is the ceremony's first choice.
  source = small_season
    .replace(`"goal": 120`, `"goal": 0`)
    .replace(
      `"from": "2027-06-01", "to": "2027-06-09"`,
      `"wanted": 500, "from": "2027-06-02", "to": "2027-06-02"`,
    )
  expect calendar_for(source) == Set.of([opening(0, 5), opening(1, 2)])
  expect calendar_for(
    source.replace(`"2027-06-01", "to": "2027-06-10"`, `"2027-06-04", "to": "2027-06-04"`)
  ) == Set.of([opening(0, 4)])
}

test "a limited priority is told what closed its other days" {
  expect propose(season_file.parse(small_season)).standings
    == [:met, :limited(Map.of_pairs([(:protects(:goal(1)), 2), (:protects(:need(0)), 1)]), true)]
}

test "a day whose gear is in use is counted under its other reasons too" {
  // The Sockeye can spare the ceremony's 180 fish and no more, so no day would suit the market.
  source = small_season
    .replace(`"Mouth", "gear": "gillnet"`, `"Falls", "gear": "dip net"`)
    .replace(`"2027-06-01", "to": "2027-06-10"`, `"2027-06-04", "to": "2027-06-04"`)
    .replace(`"goal": 1000`, `"goal": 2500`)
  expect propose(season_file.parse(source)).standings[1]
    == :limited(Map.of_pairs([(:protects(:goal(0)), 4), (:gear_in_use(0), 1)]), true)
}

// Returns everything that stands in the way of one more opening, by the model.
fn obstacles_to(world: World, added: Opening, calendar: Calendar) -> Set<Obstacle> {
  opened = Set.of(calendar.keys() + [added])
  var found = Set<Obstacle>()
  for is_cautious in [true, false] {
    for index, run in world.runs {
      outcome = world.swim(index, is_cautious, opened)
      if world.swim(index, true, Calendar()).spawning < run.goal * million {
        if outcome.caught.sum() > 0 { _ = found.add(:protects(:whole_run(index))) }
      } else if outcome.spawning < run.goal * million {
        _ = found.add(:protects(:goal(index)))
      }
    }

    for rank, higher in world.priorities[..added.rank] {
      caught = world.catch_of(rank, is_cautious, opened)
      is_met = higher.wanted is some(wanted) and caught >= wanted * million
      if not is_met and caught < world.catch_of(rank, is_cautious, calendar) {
        _ = found.add(:protects(:need(rank)))
      }

      has_the_gear = higher.gear == world.priorities[added.rank].gear
        and world.reach_of(rank) == world.reach_of(added.rank)
        and calendar.has(Opening { rank, day: added.day })
      if has_the_gear { _ = found.add(:gear_in_use(rank)) }
    }
  }

  found
}

test "each closed day with fish to catch is counted under just the reasons for it" (draw: Draw) {
  world = draw.world()
  plan = propose(world.to_season())
  for rank, priority in world.priorities {
    :limited(closed_days, _) = plan.standings[rank] else continue
    calendar = plan.calendar.filter(opening => opening.rank <= rank)
    var counts = Map<Obstacle, Int>()
    for day in priority.from..=priority.to() {
      added = opening_on(rank, day)
      opened = Set.of(calendar.keys() + [added])
      if world.catch_of(rank, true, opened) == world.catch_of(rank, true, calendar) { continue }
      obstacles = obstacles_to(world, added, calendar)
      expect not obstacles.is_empty()
      for obstacle in obstacles { counts.increment(obstacle) }
    }

    expect closed_days == counts
  }
}

test "a priority is only left short if no choice of its days catches more" (draw: Draw) {
  world = draw.world()
  plan = propose(world.to_season())
  for rank, priority in world.priorities {
    caught = world.catch_of(rank, true, plan.calendar) / million
    is_met = priority.wanted is some(wanted) and caught >= wanted
    expect is_met == (plan.standings[rank] is :met)
    if is_met { continue }

    // Its run passes on at most five days, so there are 32 choices.
    first_day = world.runs[world.run_of(rank)].start
      + world.reaches[..world.reach_of(rank) + 1].sum(reach => reach.travel_days)
    for days in 0..32 {
      var other = plan.calendar.filter(opening => opening.rank < rank)
      for i in 0..5 {
        if ((days >> i) & 1) == 1 { _ = other.add(opening_on(rank, first_day + i)) }
      }

      if world.catch_of(rank, true, other) / million > caught { expect not world.is_sound(other) }
    }
  }
}
