import random
import ./model { Draw, World, million }
import ./planner_helpers { calendar_for, days_down_to, every_choice, fixed_for, obstacles_to }
import ./samples {
  announcing, chinook_that_may_recover, doomed_chinook, one_net, opening, small_season,
  with_opening,
}
import ./season_file

fn canceled_in(source: Str) -> List<(Opening, Obstacle)> {
  propose(season_file.parse(source)).canceled.map((day, obstacle) => (day, obstacle))
}

test "announced days are kept from the earliest on, as far as a goal allows" {
  // The market's first three days cost 45, 18 and 4.5 of the 135 Chinook that would spawn.
  source = announcing(small_season, "Market", [3, 2, 1]).replace(`"goal": 120`, `"goal": 80`)
  expect canceled_in(source) == [(opening(1, 2), :protects(:goal(1)))]
}

test "an announced day takes nothing from a run that's below its goal" {
  source = announcing(each(doomed_chinook(), chinook_that_may_recover()), "Market", [3, 4])
  expect canceled_in(source) == [(opening(1, 3), :protects(:whole_run(1)))]
}

test "gear that two priorities announce goes to the higher" {
  source = announcing(announcing(one_net, "Elders", [3]), "Market", [3])
  expect canceled_in(source) == [(opening(1, 3), :gear_in_use(0))]
}

test "an announced day isn't moved, even if all would then be met" {
  // The Elders' other day moves from June 1 to June 3, but an announced June 1 stays.
  source = one_net
    .replace(`"2027-06-02", "to": "2027-06-04"`, `"2027-06-01", "to": "2027-06-01"`)
    .replace(`"Chinook": 0.1`, `"Chinook": 0`)
  expect calendar_for(announcing(source, "Elders", [2]))
    == Set.of([opening(0, 2), opening(0, 3), opening(1, 1)])
  expect calendar_for(announcing(source, "Elders", [1])) == Set.of([opening(0, 1), opening(0, 2)])
}

// The market has announced June 2 and 3, which halve the ceremony's 180 fish on June 4 and 5. Its
// June 3 and 6 have 90 each.
fn market_below(ceremony_wants: Str) -> Text {
  announcing(small_season, "Market", [2, 3])
    .replace(`"goal": 120`, `"goal": 0`)
    .replace(`"gear": "gillnet"`, `"gear": "gillnet", "wanted": 0`)
    .replace(`"wanted": 150,`, ceremony_wants)
}

test "announced days downstream give way just as far as a higher priority needs" {
  expect canceled_in(market_below(`"wanted": 360,`)).is_empty()
  expect canceled_in(market_below(`"wanted": 361,`)) == [(opening(1, 3), :protects(:need(0)))]
  expect canceled_in(market_below(each(`"wanted": 451,`, `"wanted": 9999,`, "")))
    == [(opening(1, 2), :protects(:need(0))), (opening(1, 3), :protects(:need(0)))]
}

test "a priority makes up for what another's announced day takes from its own" {
  source = announcing(market_below(`"wanted": 180,`), "Ceremony", [4])
  expect calendar_for(source)
    == Set.of([opening(0, 3), opening(0, 4), opening(1, 2), opening(1, 3)])
}

test "an announced day gives up gear or spare spawners that a higher priority can't do without" {
  expect canceled_in(announcing(one_net, "Market", [2, 3])) == [(opening(1, 3), :gear_in_use(0))]

  source = announcing(one_net, "Market", [4])
  expect canceled_in(source.replace(`"goal": 2700`, `"goal": 2800`)).is_empty()
  expect canceled_in(source.replace(`"goal": 2700`, `"goal": 2801`))
    == [(opening(1, 4), :protects(:goal(0)))]
}

test "a short priority doesn't cancel an announced day for part of a fish" {
  // The ceremony's June 4 and 5 would add 0.36 of a fish to its 180.
  source = market_below("")
    .replace("[500, 1000, 1000, 500]", "[500, 1, 1, 500]")
    .replace(`"goal": 1000`, `"goal": 0`)
  plan = propose(season_file.parse(source))
  expect plan.calendar == Set.of([opening(0, 3), opening(0, 6), opening(1, 2), opening(1, 3)])
  expect plan.standings[0] == :limited(Map.of_pairs([(:fished_below, 2)]), true)
}

// Checks rules 9 and 11 of NOTES.md by the model, and returns how many days were canceled.
fn count_canceled(world: World) -> Int {
  season = world.to_season()
  plan = propose(season)
  announced = world.announced()
  expect world.is_sound(plan.calendar)
  expect Set.of(plan.canceled.keys()) == announced.difference(plan.calendar)
  for closed, reason in plan.canceled {
    expect obstacles_to(world, closed, plan.calendar).has(reason)

    // It isn't closed for the sake of that priority's other days, or of a lower one's days.
    fixed = fixed_for(world, closed.rank, plan.calendar)
    expect not world.is_sound(with_opening(fixed, closed))
    expect obstacles_to(world, closed, fixed).has(reason)
  }

  for rank, priority in world.priorities {
    wanted = priority.wanted else continue
    without_others = plan.calendar.filter(opening => opening.rank != rank or announced.has(opening))
    if world.catch_of(rank, true, without_others) >= wanted * million {
      expect plan.calendar == without_others
    }
  }

  plan.canceled.size
}

test "an announced day is closed only for a rule, and a priority that they meet gets no more" (
  draw: Draw,
) {
  _ = count_canceled(draw.world())
}

test "announced days do clash with the rules in crowded seasons" {
  var canceled = 0
  for seed in 0..5000 {
    canceled += count_canceled(Draw.announced(u64(seed)).world())
  }

  expect canceled >= 100
}

// The seeds are listed because the planner doesn't try every calendar. In about one season in
// 8,000, as with seed 56718, a closed day would have opened if the other closed ones weren't
// announced.
test "an announced day isn't crowded out by others that are closed too" {
  for seed in List.filled_by(500, seed => seed) + [4016, 6482, 9037, 12324, 13378, 14243] {
    world = Draw.announced(u64(seed)).world()
    plan = propose(world.to_season())
    for closed, _ in plan.canceled {
      days = with_opening(plan.calendar.intersection(world.announced()), closed)
      expect not propose(world.announcing(days).to_season()).canceled.is_empty()
    }
  }
}

test "announcing a whole proposal and planning again loses none of its days" (draw: Draw) {
  world = draw.world()
  proposed = propose(world.to_season()).calendar
  expect propose(world.announcing(proposed).to_season()).calendar.has_all(proposed)
}

fn check_council_order(world: World) {
  calendar = propose(world.to_season()).calendar
  for rank in 0..world.priorities.size {
    without_lower = world.announcing(days_down_to(rank, world.announced()))
    expect world.wanted_fish(rank, calendar)
      >= world.wanted_fish(rank, propose(without_lower.to_season()).calendar)
  }
}

test "a priority gets as much as if those below it had announced nothing" (draw: Draw) {
  check_council_order(draw.world())
}

test "no priority loses by what those below it announce in crowded seasons" {
  for seed in 0..3000 { check_council_order(Draw.announced(u64(seed)).world()) }
}

fn check_announcing_own_days(world: World, seed: u64) {
  var rng = random.new(seed)
  calendar = propose(world.announcing(Calendar()).to_season()).calendar
  announced = calendar.filter(_ => rng.chance(0.5))
  expect propose(world.announcing(announced).to_season()).calendar == calendar
}

test "announcing any of the days that would be opened anyway changes no day" (
  draw: Draw,
  seed: u64,
) {
  check_announcing_own_days(draw.world(), seed)
}

test "days that would be opened anyway change no day in crowded seasons" {
  for seed in 0..3000 {
    check_announcing_own_days(Draw.crowded(u64(seed)).world(), u64(seed))
  }
}

test "a day that only made up for a lower priority's is closed when that one's days change" {
  // With nothing announced, the market's June 2 halves the ceremony's June 4.
  source = small_season
    .replace(`"goal": 120`, `"goal": 0`)
    .replace("2027-06-10", "2027-06-04")
    .replace(`"to": "2027-06-09"`, `"to": "2027-06-02", "wanted": 500`)
  expect calendar_for(source) == Set.of([opening(0, 3), opening(0, 4), opening(1, 2)])
  expect calendar_for(announcing(announcing(source, "Ceremony", [4]), "Market", [1]))
    == Set.of([opening(0, 4), opening(1, 1)])
  _ = count_canceled(Draw.announced(27541).world())
}

// Returns the ways to add days for the priorities above a rank that give each as much as the plan
// does, and all that it could get beside the higher ones. None of them has a day to spare.
fn other_ways(world: World, rank: Size, announced: Calendar, plan: Calendar) -> List<Calendar> {
  var ways: List<Calendar> = [announced]
  for next in 0..rank {
    so_far = world.first(next + 1)
    ways = ways.flat_map(way => {
      var owed = world.wanted_millionths(next, plan)
      for alone in every_choice(world, next, days_down_to(next, way)) {
        caught = world.wanted_fish(next, alone) * million
        if caught > owed and so_far.is_sound(alone) { owed = caught }
      }

      choices = every_choice(world, next, Calendar()).filter(days => not days.has_any(way))
      choices.map(days => days.union(way)).filter(other => {
        world.wanted_millionths(next, other) >= owed
          and other.difference(way)
            .all(day => world.wanted_millionths(next, other.filter(kept => kept != day)) < owed)
          and so_far.is_sound(other)
      })
    })
  }

  ways.filter(way => world.is_sound(way))
}

// These two take listed seeds and not generated ones. About one season in 10,000 would fail,
// because the planner doesn't try every calendar, or keeps to the plan with nothing announced.
test "no other days for the higher priorities would have kept a closed day open" {
  for seed in 0..2000 {
    world = Draw.announced(u64(seed)).world()
    plan = propose(world.to_season())
    for closed, _ in plan.canceled {
      kept = days_down_to(closed.rank, plan.calendar).intersection(world.announced())
      expect other_ways(world, closed.rank, with_opening(kept, closed), plan.calendar).is_empty()
    }
  }
}

test "no other days for the higher priorities would have let announced days meet a priority" {
  for seed in 0..2000 {
    var world = Draw.announced(u64(seed)).world()

    // With no weak run, nobody has that reason to take an announced day's fish.
    for edit run in world.runs { run.goal = 0 }
    calendar = propose(world.to_season()).calendar
    kept = calendar.intersection(world.announced())
    for rank, priority in world.priorities {
      wanted = priority.wanted else continue
      if world.wanted_fish(rank, fixed_for(world, rank, calendar)) == wanted { continue }
      for way in other_ways(world, rank, kept, calendar) {
        expect world.wanted_fish(rank, way) < wanted
      }
    }
  }
}

// The Elders fish the mouth on June 1 to 3, and the market has announced June 1 further up.
fn market_above() -> Text {
  announcing(one_net, "Market", [1])
    .replace(`"travel_days": 0}`, `"travel_days": 0}, {"name": "Falls", "travel_days": 0}`)
    .replace(`"2027-06-01"], "reach": "Mouth"`, `"2027-06-01"], "reach": "Falls"`)
    .replace(`"from": "2027-06-02"`, `"from": "2027-06-01"`)
    .replace(`"wanted": 150`, `"wanted": 100`)
}

test "a higher priority moves off an announced day's fish, but not onto the weak run" {
  expect calendar_for(market_above().replace(`"Chinook": 0.1`, `"Chinook": 0`))
    == Set.of([opening(0, 3), opening(1, 1)])
  expect calendar_for(market_above().replace("[2, 0, 1,", "[0, 0, 3,"))
    == Set.of([opening(0, 1), opening(1, 1), opening(1, 2)])
}

// Only large seasons run out of sweeps, so this gives small ones too few.
test "making room with few sweeps left keeps the rules, and takes nothing from a higher priority" {
  sweeps = each(0, 3, 8)
  for seed in 0..1000 {
    world = Draw.announced(u64(seed)).world()
    season = world.to_season()
    var draft = Draft { weak_run: choosing.weak_run(season) }
    for rank in 0..world.priorities.size {
      before = draft.calendar
      days = season.announced_ahead().filter(opening => opening.rank == rank)
      var sweeps_left = sweeps
      draft.open_earliest(season, rank, days, edit sweeps_left)
      draft.give_other_days(season, rank)
      for higher in 0..rank {
        expect world.wanted_fish(higher, draft.calendar) >= world.wanted_fish(higher, before)
      }
    }

    expect world.is_sound(draft.calendar)
    expect draft.canceled(season).size == world.announced().difference(draft.calendar).size
  }
}
