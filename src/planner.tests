import ./model { Draw, World, million }
import ./planner_helpers { calendar_for, days_down_to, every_choice, fixed_for, obstacles_to }
import ./samples {
  day_in_june, one_net, opening, small_season, under_way, with_goals, with_opening,
}
import ./season_file

test "the market gets the days that the ceremony and the Chinook can spare" {
  expect calendar_for(small_season) == Set.of([opening(0, 4), opening(1, 3), opening(1, 4)])
}

test "the mouth stays closed while the fish for a higher priority upstream go by" {
  // With goals of 0, only the ceremony stands in the market's way.
  source = small_season.replace(`"goal": 120`, `"goal": 0`).replace(`"goal": 1000`, `"goal": 0`)
  expect calendar_for(source)
    == Set.of([opening(0, 4), opening(1, 1), opening(1, 3), opening(1, 4)])
}

test "a higher priority that can't be met gives up none of its fish" {
  expect calendar_for(small_season.replace(`"wanted": 150`, `"wanted": 9999`))
    == Set.of([opening(0, 3), opening(0, 4), opening(0, 5), opening(0, 6)])
}

test "fishing that avoids a run below its goal goes on" {
  expect calendar_for(small_season.replace(`"goal": 120`, `"goal": 999`))
    == Set.of([opening(0, 4), opening(1, 4)])
}

test "nothing is opened when the wanted run has nothing to spare" {
  expect calendar_for(small_season.replace(`"goal": 1000`, `"goal": 2700`)).is_empty()
}

test "dates that run far into the future change nothing" {
  expect calendar_for(small_season.replace("2027-06-09", "9999-12-31"))
    == calendar_for(small_season)
}

test "days are opened from today on" {
  expect calendar_for(under_way(4)) == Set.of([opening(0, 4), opening(1, 4)])
  expect calendar_for(under_way(5)) == Set.of([opening(0, 5)])
  expect calendar_for(under_way(30)).is_empty()
}

// The ceremony has fished June 3, whose school has 450 Sockeye left at the falls.
fn after_ceremony_caught(caught: Str) -> Calendar {
  calendar_for(
    under_way(4, `{"priority": "Ceremony", "date": "2027-06-03", "caught": ` + caught + "}")
  )
}

test "fished days count toward what's wanted, and a priority that they meet gets no more" {
  expect after_ceremony_caught(`{"Sockeye": 150}`) == Set.of([opening(1, 4)])

  // One more fish needs only a small day.
  expect after_ceremony_caught(`{"Sockeye": 149}`) == Set.of([opening(0, 6), opening(1, 4)])
}

test "a run that the fished days leave below its goal isn't touched again" {
  // Unfished, 135 Chinook spawn against a goal of 120. The market's June 3 would cost 4.5.
  fished = `{"priority": "Market", "date": "2027-06-01", "caught": {"Chinook": 11}}`
  expect calendar_for(under_way(3, fished)).has(opening(1, 3))
  expect calendar_for(under_way(3, fished.replace("11", "17")))
    == Set.of([opening(0, 4), opening(1, 4)])
}

test "every proposal is sound by the model" (draw: Draw) {
  world = draw.world()
  expect world.is_sound(propose(world.to_season()).calendar)
}

test "a proposal changes nothing in the past" (seed: u64) {
  world = Draw.under_way(seed).world()
  calendar = propose(world.to_season()).calendar
  expect calendar.all(opening => day_in_june(opening) >= world.first_day_ahead())
  for run in 0..world.runs.size {
    for is_cautious in [true, false] {
      hauls = world.swim(run, is_cautious, calendar).hauls
      expect hauls == world.swim(run, is_cautious, Calendar()).hauls
      for at, entry in world.fished {
        if entry.caught[run] is some(reported) { expect hauls[at] == reported * million }
      }
    }
  }
}

test "a higher priority moves to another day if that meets both, and otherwise stays" {
  // The market can only fish June 2, whose school is the ceremony's first choice.
  source = small_season
    .replace(`"goal": 120`, `"goal": 0`)
    .replace(
      `"from": "2027-06-01", "to": "2027-06-09"`,
      `"wanted": 500, "from": "2027-06-02", "to": "2027-06-02"`,
    )
  expect calendar_for(source) == Set.of([opening(0, 5), opening(1, 2)])
  expect calendar_for(
    source.replace(`"2027-06-01", "to": "2027-06-10"`, `"2027-06-04", "to": "2027-06-04"`)
  ) == Set.of([opening(0, 4)])
}

test "a limited priority is told what closed its other days" {
  expect propose(season_file.parse(small_season)).standings
    == [:met, :limited(Map.of_pairs([(:protects(:goal(1)), 2), (:protects(:need(0)), 1)]), true)]
}

test "a day whose gear is in use is counted under its other reasons too" {
  // The Sockeye can spare the ceremony's 180 fish and no more, so no day would suit the market.
  source = small_season
    .replace(`"Mouth", "gear": "gillnet"`, `"Falls", "gear": "dip net"`)
    .replace(`"2027-06-01", "to": "2027-06-10"`, `"2027-06-04", "to": "2027-06-04"`)
    .replace(`"goal": 1000`, `"goal": 2500`)
  expect propose(season_file.parse(source)).standings[1]
    == :limited(Map.of_pairs([(:protects(:goal(0)), 4), (:gear_in_use(0), 1)]), true)
}

// A lower priority's announced days may add reasons. With none, the least is also the most.
test "each closed day with fish to catch is counted under just the reasons for it" (draw: Draw) {
  world = draw.world()
  plan = propose(world.to_season())
  for rank, priority in world.priorities {
    :limited(closed_days, _) = plan.standings[rank] else continue
    calendar = days_down_to(rank, plan.calendar)
    around = calendar.union(plan.calendar.intersection(world.announced()))
    var least = Map<Obstacle, Int>(), most = Map<Obstacle, Int>()
    for day in world.first_day_left(rank)..=priority.to() {
      added = opening(rank, day)
      gains = gains_by(world, added, calendar)
      if gains[0] == 0 { continue }
      obstacles = obstacles_to(world, added, calendar)
      gains_around = gains_by(world, added, around)
      var all = obstacles.union(obstacles_to(world, added, around))
      if gains_around != gains { _ = all.add(:fished_below) }
      expect not all.is_empty()
      for obstacle in all { most.increment(obstacle) }
      if gains_around[0] == 0 { continue }
      for obstacle in obstacles.intersection(obstacles_to(world, added, around)) {
        least.increment(obstacle)
      }
    }

    for obstacle in closed_days.keys() + most.keys() {
      expect (least.get(obstacle) else 0)
        <= (closed_days.get(obstacle) else 0)
        <= (most.get(obstacle) else 0)
    }
  }
}

// Returns what an opening would add to its priority's cautious and expected catch.
fn gains_by(world: World, added: Opening, calendar: Calendar) -> List<Int> {
  opened = with_opening(calendar, added)
  [true, false].map(is_cautious => {
    world.catch_of(added.rank, is_cautious, opened)
      - world.catch_of(added.rank, is_cautious, calendar)
  })
}

test "a priority is only left short if no choice of its days catches more" (draw: Draw) {
  world = draw.world()
  plan = propose(world.to_season())
  for rank, priority in world.priorities {
    caught = world.catch_of(rank, true, plan.calendar) / million
    is_met = priority.wanted is some(wanted) and caught >= wanted
    expect is_met == (plan.standings[rank] is :met)
    if is_met { continue }

    for other in every_choice(world, rank, fixed_for(world, rank, plan.calendar)) {
      if world.catch_of(rank, true, other) / million > caught { expect not world.is_sound(other) }
    }
  }
}

// Unfished, 2,700 Sockeye and 135 Chinook spawn.
fn weak_run_with(sockeye_goal: Int, chinook_goal: Int, source: Str = small_season) -> Size? {
  choosing.weak_run(season_file.parse(with_goals(source, sockeye_goal, chinook_goal)))
}

test "the weak run has the smallest share of its goal, and is the first among equals" {
  expect weak_run_with(1999, 100) == 1 and weak_run_with(2000, 100) == 0
  expect weak_run_with(0, 1) == 1 and weak_run_with(1, 0) == 0 and weak_run_with(0, 0) is none
}

test "the weak run is judged by whole spawners, and exactly" {
  // 2,700.9 Sockeye count as 2,700.
  expect weak_run_with(2000, 100, small_season.replace("[500, 1000,", "[501, 1000,")) == 0

  // Each run is one short of its goal, and the shares differ by less than a float can show.
  huge = small_season
    .replace(`"loss": 0.1`, `"loss": 0`)
    .replace("[1000, 2000, 2000, 1000]", "[999999999999]")
    .replace("[500, 1000, 1000, 500]", "[999999999999]")
    .replace("[200, 100, 20]", "[999999999998]")
    .replace("[100, 40, 10]", "[999999999998]")
  expect weak_run_with(1_000_000_000_000, 999_999_999_999, huge) == 1
}

test "a day is avoided even if it catches the weak run only in an expected year" {
  source = one_net
    .replace(`"wanted": 150`, `"wanted": 0`)
    .replace(`"cautious": [2, 0, 1,`, `"cautious": [2, 0, 0,`)
  expect calendar_for(source) == Set.of([opening(1, 2), opening(1, 4)])
}

test "gear that takes none of the weak run needn't avoid its days" {
  source = one_net.replace(`"wanted": 150`, `"wanted": 0`).replace(`"Chinook": 0.1`, `"Chinook": 0`)
  expect calendar_for(source) == Set.of([opening(1, 3)])
}

test "days that are moved avoid the weak run, unless that leaves someone short" {
  // The Elders first take June 2 and 3, which leaves the market short.
  expect calendar_for(one_net)
    == Set.of([opening(0, 1), opening(0, 3), opening(1, 2), opening(1, 4)])

  // With 50 fewer Sockeye to spare, both are met only if the market takes a day with Chinook.
  expect calendar_for(one_net.replace(`"goal": 2700`, `"goal": 2750`))
    == Set.of([opening(0, 1), opening(0, 2), opening(1, 3)])
}

test "a priority that isn't met stops days from moving only until its dates are over" {
  ceremony = `{"name": "Ceremony", "reach": "Mouth", "gear": "net", "run": "Sockeye", `
    + each(`"wanted": 50, `, "")
    + `"from": "2027-05-01", "to": "2027-05-31"}, `
  source = one_net.replace(`"priorities": [`, `"today": "TODAY", "priorities": [` + ceremony)
  expect calendar_for(source.replace("TODAY", "2027-05-31"))
    == Set.of([opening(1, 2), opening(1, 3), opening(2, 4)])
  expect calendar_for(source.replace("TODAY", "2027-06-01"))
    == Set.of([opening(1, 1), opening(1, 3), opening(2, 2), opening(2, 4)])
}
