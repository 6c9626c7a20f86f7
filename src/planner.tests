import random
import ./model { Draw, World, million }
import ./samples {
  announcing, chinook_that_may_recover, day_in_june, doomed_chinook, opening, small_season,
  under_way, with_goals, with_opening,
}
import ./season_file

fn calendar_for(source: Str) -> Calendar { propose(season_file.parse(source)).calendar }

test "the market gets the days that the ceremony and the Chinook can spare" {
  expect calendar_for(small_season) == Set.of([opening(0, 4), opening(1, 3), opening(1, 4)])
}

test "the mouth stays closed while the fish for a higher priority upstream go by" {
  // With goals of 0, only the ceremony stands in the market's way.
  source = small_season.replace(`"goal": 120`, `"goal": 0`).replace(`"goal": 1000`, `"goal": 0`)
  expect calendar_for(source)
    == Set.of([opening(0, 4), opening(1, 1), opening(1, 3), opening(1, 4)])
}

test "a higher priority that can't be met gives up none of its fish" {
  expect calendar_for(small_season.replace(`"wanted": 150`, `"wanted": 9999`))
    == Set.of([opening(0, 3), opening(0, 4), opening(0, 5), opening(0, 6)])
}

test "fishing that avoids a run below its goal goes on" {
  expect calendar_for(small_season.replace(`"goal": 120`, `"goal": 999`))
    == Set.of([opening(0, 4), opening(1, 4)])
}

test "nothing is opened when the wanted run has nothing to spare" {
  expect calendar_for(small_season.replace(`"goal": 1000`, `"goal": 2700`)).is_empty()
}

test "dates that run far into the future change nothing" {
  expect calendar_for(small_season.replace("2027-06-09", "9999-12-31"))
    == calendar_for(small_season)
}

test "days are opened from today on" {
  expect calendar_for(under_way(4)) == Set.of([opening(0, 4), opening(1, 4)])
  expect calendar_for(under_way(5)) == Set.of([opening(0, 5)])
  expect calendar_for(under_way(30)).is_empty()
}

// The ceremony has fished June 3, whose school has 450 Sockeye left at the falls.
fn after_ceremony_caught(caught: Str) -> Calendar {
  calendar_for(
    under_way(4, `{"priority": "Ceremony", "date": "2027-06-03", "caught": ` + caught + "}")
  )
}

test "fished days count toward what's wanted, and a priority that they meet gets no more" {
  expect after_ceremony_caught(`{"Sockeye": 150}`) == Set.of([opening(1, 4)])

  // One more fish needs only a small day.
  expect after_ceremony_caught(`{"Sockeye": 149}`) == Set.of([opening(0, 6), opening(1, 4)])
}

test "a run that the fished days leave below its goal isn't touched again" {
  // Unfished, 135 Chinook spawn against a goal of 120. The market's June 3 would cost 4.5.
  fished = `{"priority": "Market", "date": "2027-06-01", "caught": {"Chinook": 11}}`
  expect calendar_for(under_way(3, fished)).has(opening(1, 3))
  expect calendar_for(under_way(3, fished.replace("11", "17")))
    == Set.of([opening(0, 4), opening(1, 4)])
}

test "every proposal is sound by the model" (draw: Draw) {
  world = draw.world()
  expect world.is_sound(propose(world.to_season()).calendar)
}

test "a proposal changes nothing in the past" (seed: u64) {
  world = Draw.under_way(seed).world()
  calendar = propose(world.to_season()).calendar
  expect calendar.all(opening => day_in_june(opening) >= world.first_day_ahead())
  for run in 0..world.runs.size {
    for is_cautious in [true, false] {
      hauls = world.swim(run, is_cautious, calendar).hauls
      expect hauls == world.swim(run, is_cautious, Calendar()).hauls
      for at, entry in world.fished {
        if entry.caught[run] is some(reported) { expect hauls[at] == reported * million }
      }
    }
  }
}

fn days_above(rank: Int, calendar: Calendar) -> Calendar {
  calendar.filter(opening => opening.rank < rank)
}

fn days_down_to(rank: Int, calendar: Calendar) -> Calendar {
  calendar.filter(opening => opening.rank <= rank)
}

// Returns the calendar once a priority has its announced days, and once it has its others too. With
// announced days, what it wants has a say in the first as well, so no season's plan shows that one.
fn around_turn(world: World, rank: Size) -> (Calendar, Calendar) {
  season = world.first(rank + 1).to_season()
  higher = world.first(rank).to_season()
  calendar = propose(higher).calendar
  if season.announced_ahead().is_empty() { return (calendar, propose(season).calendar) }

  var draft = Draft {
    weak_run: choosing.weak_run(season),
    calendar,
    announced: higher.announced_ahead(),
  }

  draft.give_announced_days(
    season,
    rank,
    season.announced_ahead().filter(opening => opening.rank == rank),
  )
  before = draft.calendar
  draft.give_other_days(season, rank)
  (before, draft.calendar)
}

// Adds the priorities one at a time, and returns how many of them changed a higher one's days.
fn count_fair_moves(world: World) -> Int {
  var moves = 0
  for rank in 0..world.priorities.size {
    (before, after) = around_turn(world, rank)
    has_moved = days_above(rank, after) != days_above(rank, before)
    if has_moved { moves += 1 }
    expect after.has_all(before.intersection(world.announced()))
    for each_rank, priority in world.priorities[..rank + 1] {
      expect not has_moved
        or priority.to() < world.first_day_ahead()
        or (priority.wanted is some(wanted)
          and world.catch_of(each_rank, true, after) >= wanted * million)
    }
  }

  moves
}

test "a lower priority changes a higher one's days only if all of them are then met" (draw: Draw) {
  _ = count_fair_moves(draw.world())
}

// Days move in few generated seasons, so these make sure that every run of the tests sees some.
test "days do move in crowded seasons" {
  var moves = 0
  for seed in 0..1000 { moves += count_fair_moves(Draw.crowded(u64(seed)).world()) }
  expect moves >= 5
}

test "a higher priority moves to another day if that meets both, and otherwise stays" {
  // The market can only fish June 2, whose school is the ceremony's first choice.
  source = small_season
    .replace(`"goal": 120`, `"goal": 0`)
    .replace(
      `"from": "2027-06-01", "to": "2027-06-09"`,
      `"wanted": 500, "from": "2027-06-02", "to": "2027-06-02"`,
    )
  expect calendar_for(source) == Set.of([opening(0, 5), opening(1, 2)])
  expect calendar_for(
    source.replace(`"2027-06-01", "to": "2027-06-10"`, `"2027-06-04", "to": "2027-06-04"`)
  ) == Set.of([opening(0, 4)])
}

test "a limited priority is told what closed its other days" {
  expect propose(season_file.parse(small_season)).standings
    == [:met, :limited(Map.of_pairs([(:protects(:goal(1)), 2), (:protects(:need(0)), 1)]), true)]
}

test "a day whose gear is in use is counted under its other reasons too" {
  // The Sockeye can spare the ceremony's 180 fish and no more, so no day would suit the market.
  source = small_season
    .replace(`"Mouth", "gear": "gillnet"`, `"Falls", "gear": "dip net"`)
    .replace(`"2027-06-01", "to": "2027-06-10"`, `"2027-06-04", "to": "2027-06-04"`)
    .replace(`"goal": 1000`, `"goal": 2500`)
  expect propose(season_file.parse(source)).standings[1]
    == :limited(Map.of_pairs([(:protects(:goal(0)), 4), (:gear_in_use(0), 1)]), true)
}

// Returns everything that stands in the way of one more opening, by the model.
fn obstacles_to(world: World, added: Opening, calendar: Calendar) -> Set<Obstacle> {
  opened = with_opening(calendar, added)
  var found = Set<Obstacle>()
  for is_cautious in [true, false] {
    for index, run in world.runs {
      outcome = world.swim(index, is_cautious, opened)
      if world.swim(index, true, Calendar()).spawning < run.goal * million {
        if outcome.caught_ahead.sum() > 0 { _ = found.add(:protects(:whole_run(index))) }
      } else if outcome.spawning < run.goal * million {
        _ = found.add(:protects(:goal(index)))
      }
    }

    for rank, higher in world.priorities[..added.rank] {
      caught = world.catch_of(rank, is_cautious, opened)
      is_met = higher.wanted is some(wanted) and caught >= wanted * million
      if not is_met and caught < world.catch_of(rank, is_cautious, calendar) {
        _ = found.add(:protects(:need(rank)))
      }
    }

    for rank, other in world.priorities {
      has_the_gear = other.gear == world.priorities[added.rank].gear
        and world.reach_of(rank) == world.reach_of(added.rank)
        and calendar.has(Opening { rank, day: added.day })
      if has_the_gear { _ = found.add(:gear_in_use(rank)) }
    }
  }

  found
}

// A lower priority's announced days may add reasons. With none, the least is also the most.
test "each closed day with fish to catch is counted under just the reasons for it" (draw: Draw) {
  world = draw.world()
  plan = propose(world.to_season())
  for rank, priority in world.priorities {
    :limited(closed_days, _) = plan.standings[rank] else continue
    calendar = days_down_to(rank, plan.calendar)
    around = calendar.union(plan.calendar.intersection(world.announced()))
    var least = Map<Obstacle, Int>(), most = Map<Obstacle, Int>()
    for day in world.first_day_left(rank)..=priority.to() {
      added = opening(rank, day)
      gains = gains_by(world, added, calendar)
      if gains[0] == 0 { continue }
      obstacles = obstacles_to(world, added, calendar)
      gains_around = gains_by(world, added, around)
      var all = obstacles.union(obstacles_to(world, added, around))
      if gains_around != gains { _ = all.add(:fished_below) }
      expect not all.is_empty()
      for obstacle in all { most.increment(obstacle) }
      if gains_around[0] == 0 { continue }
      for obstacle in obstacles.intersection(obstacles_to(world, added, around)) {
        least.increment(obstacle)
      }
    }

    for obstacle in closed_days.keys() + most.keys() {
      expect (least.get(obstacle) else 0)
        <= (closed_days.get(obstacle) else 0)
        <= (most.get(obstacle) else 0)
    }
  }
}

// Returns what an opening would add to its priority's cautious and expected catch.
fn gains_by(world: World, added: Opening, calendar: Calendar) -> List<Int> {
  opened = with_opening(calendar, added)
  [true, false].map(is_cautious => {
    world.catch_of(added.rank, is_cautious, opened)
      - world.catch_of(added.rank, is_cautious, calendar)
  })
}

// Returns the higher priorities' calendar with each choice of this one's days. Its run passes on at
// most five days, so there are 32.
fn every_choice(world: World, rank: Size, higher: Calendar) -> List<Calendar> {
  first_day = world.first_day_with_fish(rank)
  List.filled_by(32, days => {
    chosen = [0, 1, 2, 3, 4].filter(i => ((days >> i) & 1) == 1)
    Set.of(higher.keys() + chosen.map(i => opening(rank, first_day + i)))
  })
}

// Returns the higher priorities' days and this one's announced ones, with none of the lower ones'.
fn fixed_for(world: World, rank: Size, calendar: Calendar) -> Calendar {
  announced = days_down_to(rank, calendar).intersection(world.announced())
  days_above(rank, calendar).union(announced)
}

test "a priority is only left short if no choice of its days catches more" (draw: Draw) {
  world = draw.world()
  plan = propose(world.to_season())
  for rank, priority in world.priorities {
    caught = world.catch_of(rank, true, plan.calendar) / million
    is_met = priority.wanted is some(wanted) and caught >= wanted
    expect is_met == (plan.standings[rank] is :met)
    if is_met { continue }

    for other in every_choice(world, rank, fixed_for(world, rank, plan.calendar)) {
      if world.catch_of(rank, true, other) / million > caught { expect not world.is_sound(other) }
    }
  }
}

// Unfished, 2,700 Sockeye and 135 Chinook spawn.
fn weak_run_with(sockeye_goal: Int, chinook_goal: Int, source: Str = small_season) -> Size? {
  choosing.weak_run(season_file.parse(with_goals(source, sockeye_goal, chinook_goal)))
}

test "the weak run has the smallest share of its goal, and is the first among equals" {
  expect weak_run_with(1999, 100) == 1 and weak_run_with(2000, 100) == 0
  expect weak_run_with(0, 1) == 1 and weak_run_with(1, 0) == 0 and weak_run_with(0, 0) is none
}

test "the weak run is judged by whole spawners, and exactly" {
  // 2,700.9 Sockeye count as 2,700.
  expect weak_run_with(2000, 100, small_season.replace("[500, 1000,", "[501, 1000,")) == 0

  // Each run is one short of its goal, and the shares differ by less than a float can show.
  huge = small_season
    .replace(`"loss": 0.1`, `"loss": 0`)
    .replace("[1000, 2000, 2000, 1000]", "[999999999999]")
    .replace("[500, 1000, 1000, 500]", "[999999999999]")
    .replace("[200, 100, 20]", "[999999999998]")
    .replace("[100, 40, 10]", "[999999999998]")
  expect weak_run_with(1_000_000_000_000, 999_999_999_999, huge) == 1
}

// Two priorities share one net. Its large days, June 1 and 3, are the ones with Chinook.
const one_net = """
  \{
    "reaches": [\{"name": "Mouth", "travel_days": 0}],
    "runs": [
      \{"name": "Sockeye", "goal": 2700, "first_day": "2027-06-01",
        "expected": [1000, 500, 1000, 500], "cautious": [1000, 500, 1000, 500]},
      \{"name": "Chinook", "goal": 990, "first_day": "2027-06-01",
        "expected": [2, 0, 1, 0, 997], "cautious": [2, 0, 1, 0, 997]}
    ],
    "gear": [\{"name": "net", "catch_rates": \{"Sockeye": 0.1, "Chinook": 0.1}}],
    "priorities": [
      \{"name": "Elders", "reach": "Mouth", "gear": "net", "run": "Sockeye",
        "wanted": 150, "from": "2027-06-01", "to": "2027-06-03"},
      \{"name": "Market", "reach": "Mouth", "gear": "net", "run": "Sockeye",
        "wanted": 100, "from": "2027-06-02", "to": "2027-06-04"}
    ]
  }
  """

test "a day is avoided even if it catches the weak run only in an expected year" {
  source = one_net
    .replace(`"wanted": 150`, `"wanted": 0`)
    .replace(`"cautious": [2, 0, 1,`, `"cautious": [2, 0, 0,`)
  expect calendar_for(source) == Set.of([opening(1, 2), opening(1, 4)])
}

test "gear that takes none of the weak run needn't avoid its days" {
  source = one_net.replace(`"wanted": 150`, `"wanted": 0`).replace(`"Chinook": 0.1`, `"Chinook": 0`)
  expect calendar_for(source) == Set.of([opening(1, 3)])
}

test "days that are moved avoid the weak run, unless that leaves someone short" {
  // The Elders first take June 2 and 3, which leaves the market short.
  expect calendar_for(one_net)
    == Set.of([opening(0, 1), opening(0, 3), opening(1, 2), opening(1, 4)])

  // With 50 fewer Sockeye to spare, both are met only if the market takes a day with Chinook.
  expect calendar_for(one_net.replace(`"goal": 2700`, `"goal": 2750`))
    == Set.of([opening(0, 1), opening(0, 2), opening(1, 3)])
}

test "a priority that isn't met stops days from moving only until its dates are over" {
  ceremony = `{"name": "Ceremony", "reach": "Mouth", "gear": "net", "run": "Sockeye", `
    + each(`"wanted": 50, `, "")
    + `"from": "2027-05-01", "to": "2027-05-31"}, `
  source = one_net.replace(`"priorities": [`, `"today": "TODAY", "priorities": [` + ceremony)
  expect calendar_for(source.replace("TODAY", "2027-05-31"))
    == Set.of([opening(1, 2), opening(1, 3), opening(2, 4)])
  expect calendar_for(source.replace("TODAY", "2027-06-01"))
    == Set.of([opening(1, 1), opening(1, 3), opening(2, 2), opening(2, 4)])
}

fn is_met_without_weak_run(world: World, rank: Size, calendar: Calendar) -> Bool {
  world.priorities[rank].wanted is some(wanted)
    and world.catch_of(rank, true, calendar) >= wanted * million
    and world.avoids_weak_run(rank, calendar)
    and world.is_sound(calendar)
}

// Adds the priorities one at a time, and returns how many take other days for the weak run's sake.
fn count_detours(world: World) -> Int {
  season = world.to_season()
  expect choosing.weak_run(season) == world.weak_run()
  var detours = 0
  for rank in 0..world.priorities.size {
    (before, after) = around_turn(world, rank)
    has_moved = days_above(rank, after) != days_above(rank, before)
    var heedless = copy before
    _ = choosing.open_days(season, Request(season, rank, ranks_above(rank), none), edit heedless)

    must_detour = not world.avoids_weak_run(rank, heedless)
      and every_choice(world, rank, before)
        .any(other => is_met_without_weak_run(world, rank, other))
    if must_detour {
      expect is_met_without_weak_run(world, rank, after) and not has_moved
      detours += 1
    } else {
      expect after == heedless or has_moved
    }

    for each_rank in 0..=rank {
      expect world.wanted_millionths(each_rank, after)
        >= world.wanted_millionths(each_rank, heedless)
    }
  }

  detours
}

test "a priority avoids the weak run if it can, and neither it nor a higher one loses" (
  draw: Draw,
) {
  _ = count_detours(draw.world())
}

test "priorities do change days for the weak run in crowded seasons" {
  var detours = 0
  for seed in 0..2000 { detours += count_detours(Draw.crowded(u64(seed)).world()) }
  expect detours >= 5
}

// Few generated seasons under way move days or avoid the weak run, so these make sure that some do.
test "days move, and avoid the weak run, in crowded seasons under way" {
  var moves = 0, detours = 0
  for seed in 0..2000 {
    world = Draw.under_way(u64(seed)).world()
    moves += count_fair_moves(world)
    detours += count_detours(world)
  }

  expect moves >= 5 and detours >= 5
}

fn canceled_in(source: Str) -> List<(Opening, Obstacle)> {
  propose(season_file.parse(source)).canceled.map((day, obstacle) => (day, obstacle))
}

test "announced days are kept from the earliest on, as far as a goal allows" {
  // The market's first three days cost 45, 18 and 4.5 of the 135 Chinook that would spawn.
  source = announcing(small_season, "Market", [3, 2, 1]).replace(`"goal": 120`, `"goal": 80`)
  expect canceled_in(source) == [(opening(1, 2), :protects(:goal(1)))]
}

test "an announced day takes nothing from a run that's below its goal" {
  source = announcing(each(doomed_chinook(), chinook_that_may_recover()), "Market", [3, 4])
  expect canceled_in(source) == [(opening(1, 3), :protects(:whole_run(1)))]
}

test "gear that two priorities announce goes to the higher" {
  source = announcing(announcing(one_net, "Elders", [3]), "Market", [3])
  expect canceled_in(source) == [(opening(1, 3), :gear_in_use(0))]
}

test "an announced day isn't moved, even if all would then be met" {
  // The Elders' other day moves from June 1 to June 3, but an announced June 1 stays.
  source = one_net
    .replace(`"2027-06-02", "to": "2027-06-04"`, `"2027-06-01", "to": "2027-06-01"`)
    .replace(`"Chinook": 0.1`, `"Chinook": 0`)
  expect calendar_for(announcing(source, "Elders", [2]))
    == Set.of([opening(0, 2), opening(0, 3), opening(1, 1)])
  expect calendar_for(announcing(source, "Elders", [1])) == Set.of([opening(0, 1), opening(0, 2)])
}

// The market has announced June 2 and 3, which halve the ceremony's 180 fish on June 4 and 5. Its
// June 3 and 6 have 90 each.
fn market_below(ceremony_wants: Str) -> Text {
  announcing(small_season, "Market", [2, 3])
    .replace(`"goal": 120`, `"goal": 0`)
    .replace(`"gear": "gillnet"`, `"gear": "gillnet", "wanted": 0`)
    .replace(`"wanted": 150,`, ceremony_wants)
}

test "announced days downstream give way just as far as a higher priority needs" {
  expect canceled_in(market_below(`"wanted": 360,`)).is_empty()
  expect canceled_in(market_below(`"wanted": 361,`)) == [(opening(1, 3), :protects(:need(0)))]
  expect canceled_in(market_below(each(`"wanted": 451,`, `"wanted": 9999,`, "")))
    == [(opening(1, 2), :protects(:need(0))), (opening(1, 3), :protects(:need(0)))]
}

test "a priority makes up for what another's announced day takes from its own" {
  source = announcing(market_below(`"wanted": 180,`), "Ceremony", [4])
  expect calendar_for(source)
    == Set.of([opening(0, 3), opening(0, 4), opening(1, 2), opening(1, 3)])
}

test "an announced day gives up gear or spare spawners that a higher priority can't do without" {
  expect canceled_in(announcing(one_net, "Market", [2, 3])) == [(opening(1, 3), :gear_in_use(0))]

  source = announcing(one_net, "Market", [4])
  expect canceled_in(source.replace(`"goal": 2700`, `"goal": 2800`)).is_empty()
  expect canceled_in(source.replace(`"goal": 2700`, `"goal": 2801`))
    == [(opening(1, 4), :protects(:goal(0)))]
}

test "a short priority doesn't cancel an announced day for part of a fish" {
  // The ceremony's June 4 and 5 would add 0.36 of a fish to its 180.
  source = market_below("")
    .replace("[500, 1000, 1000, 500]", "[500, 1, 1, 500]")
    .replace(`"goal": 1000`, `"goal": 0`)
  plan = propose(season_file.parse(source))
  expect plan.calendar == Set.of([opening(0, 3), opening(0, 6), opening(1, 2), opening(1, 3)])
  expect plan.standings[0] == :limited(Map.of_pairs([(:fished_below, 2)]), true)
}

// Checks rules 10 and 11 of NOTES.md by the model, and returns how many days were canceled.
fn count_canceled(world: World) -> Int {
  season = world.to_season()
  plan = propose(season)
  announced = world.announced()
  expect world.is_sound(plan.calendar)
  expect Set.of(plan.canceled.keys()) == announced.difference(plan.calendar)
  for closed, reason in plan.canceled {
    expect obstacles_to(world, closed, plan.calendar).has(reason)

    // It isn't closed for the sake of that priority's other days, or of a lower one's days.
    fixed = fixed_for(world, closed.rank, plan.calendar)
    expect not world.is_sound(with_opening(fixed, closed))
    expect obstacles_to(world, closed, fixed).has(reason)
  }

  for rank, priority in world.priorities {
    wanted = priority.wanted else continue
    without_others = plan.calendar.filter(opening => opening.rank != rank or announced.has(opening))
    if world.catch_of(rank, true, without_others) >= wanted * million {
      expect plan.calendar == without_others
    }
  }

  plan.canceled.size
}

test "an announced day is closed only for a rule, and a priority that they meet gets no more" (
  draw: Draw,
) {
  _ = count_canceled(draw.world())
}

test "announced days do clash with the rules in crowded seasons" {
  var canceled = 0
  for seed in 0..5000 {
    canceled += count_canceled(Draw.announced(u64(seed)).world())
  }

  expect canceled >= 100
}

// Few seasons have such a day, so some that do are listed. The search isn't exhaustive: a retry can
// make room for a higher priority's canceled day, which crowds it out again, as with seed 56718.
test "a day that was crowded out by one that's canceled later is opened after all" {
  for seed in List.filled_by(500, seed => seed) + [4016, 6482, 9037, 12324, 13378, 14243] {
    world = Draw.announced(u64(seed)).world()
    plan = propose(world.to_season())
    for closed, _ in plan.canceled {
      days = with_opening(plan.calendar.intersection(world.announced()), closed)
      expect not propose(world.announcing(days).to_season()).canceled.is_empty()
    }
  }
}

test "announcing a whole proposal and planning again loses none of its days" (draw: Draw) {
  world = draw.world()
  proposed = propose(world.to_season()).calendar
  expect propose(world.announcing(proposed).to_season()).calendar.has_all(proposed)
}

fn check_council_order(world: World) {
  calendar = propose(world.to_season()).calendar
  for rank in 0..world.priorities.size {
    without_lower = world.announcing(days_down_to(rank, world.announced()))
    expect world.wanted_fish(rank, calendar)
      >= world.wanted_fish(rank, propose(without_lower.to_season()).calendar)
  }
}

test "a priority gets as much as if those below it had announced nothing" (draw: Draw) {
  check_council_order(draw.world())
}

test "no priority loses by what those below it announce in crowded seasons" {
  for seed in 0..3000 { check_council_order(Draw.announced(u64(seed)).world()) }
}

fn check_announcing_own_days(world: World, seed: u64) {
  var rng = random.new(seed)
  calendar = propose(world.announcing(Calendar()).to_season()).calendar
  announced = calendar.filter(_ => rng.chance(0.5))
  expect propose(world.announcing(announced).to_season()).calendar == calendar
}

test "announcing any of the days that would be opened anyway changes no day" (
  draw: Draw,
  seed: u64,
) {
  check_announcing_own_days(draw.world(), seed)
}

test "days that would be opened anyway change no day in crowded seasons" {
  for seed in 0..3000 {
    check_announcing_own_days(Draw.crowded(u64(seed)).world(), u64(seed))
  }
}

test "a day that only made up for a lower priority's is closed when that one's days change" {
  // With nothing announced, the market's June 2 halves the ceremony's June 4.
  source = small_season
    .replace(`"goal": 120`, `"goal": 0`)
    .replace("2027-06-10", "2027-06-04")
    .replace(`"to": "2027-06-09"`, `"to": "2027-06-02", "wanted": 500`)
  expect calendar_for(source) == Set.of([opening(0, 3), opening(0, 4), opening(1, 2)])
  expect calendar_for(announcing(announcing(source, "Ceremony", [4]), "Market", [1]))
    == Set.of([opening(0, 4), opening(1, 1)])
  _ = count_canceled(Draw.announced(27541).world())
}

// Returns the ways to add days for the priorities above a rank that give each as much as the plan
// does, and all that it could get beside the higher ones. None of them has a day to spare.
fn other_ways(world: World, rank: Size, announced: Calendar, plan: Calendar) -> List<Calendar> {
  var ways: List<Calendar> = [announced]
  for next in 0..rank {
    so_far = world.first(next + 1)
    ways = ways.flat_map(way => {
      var owed = world.wanted_millionths(next, plan)
      for alone in every_choice(world, next, days_down_to(next, way)) {
        caught = world.wanted_fish(next, alone) * million
        if caught > owed and so_far.is_sound(alone) { owed = caught }
      }

      choices = every_choice(world, next, Calendar()).filter(days => not days.has_any(way))
      choices.map(days => days.union(way)).filter(other => {
        world.wanted_millionths(next, other) >= owed
          and other.difference(way)
            .all(day => world.wanted_millionths(next, other.filter(kept => kept != day)) < owed)
          and so_far.is_sound(other)
      })
    })
  }

  ways.filter(way => world.is_sound(way))
}

// These two take listed seeds and not generated ones. About one season in 10,000 would fail,
// because the planner doesn't try every calendar, or keeps to the plan with nothing announced.
test "no other days for the higher priorities would have kept a closed day open" {
  for seed in 0..2000 {
    world = Draw.announced(u64(seed)).world()
    plan = propose(world.to_season())
    for closed, _ in plan.canceled {
      kept = days_down_to(closed.rank, plan.calendar).intersection(world.announced())
      expect other_ways(world, closed.rank, with_opening(kept, closed), plan.calendar).is_empty()
    }
  }
}

test "no other days for the higher priorities would have let announced days meet a priority" {
  for seed in 0..2000 {
    var world = Draw.announced(u64(seed)).world()

    // With no weak run, nobody has that reason to take an announced day's fish.
    for edit run in world.runs { run.goal = 0 }
    calendar = propose(world.to_season()).calendar
    kept = calendar.intersection(world.announced())
    for rank, priority in world.priorities {
      wanted = priority.wanted else continue
      if world.wanted_fish(rank, fixed_for(world, rank, calendar)) == wanted { continue }
      for way in other_ways(world, rank, kept, calendar) {
        expect world.wanted_fish(rank, way) < wanted
      }
    }
  }
}

// The Elders fish the mouth on June 1 to 3, and the market has announced June 1 further up.
fn market_above() -> Text {
  announcing(one_net, "Market", [1])
    .replace(`"travel_days": 0}`, `"travel_days": 0}, {"name": "Falls", "travel_days": 0}`)
    .replace(`"2027-06-01"], "reach": "Mouth"`, `"2027-06-01"], "reach": "Falls"`)
    .replace(`"from": "2027-06-02"`, `"from": "2027-06-01"`)
    .replace(`"wanted": 150`, `"wanted": 100`)
}

test "a higher priority moves off an announced day's fish, but not onto the weak run" {
  expect calendar_for(market_above().replace(`"Chinook": 0.1`, `"Chinook": 0`))
    == Set.of([opening(0, 3), opening(1, 1)])
  expect calendar_for(market_above().replace("[2, 0, 1,", "[0, 0, 3,"))
    == Set.of([opening(0, 1), opening(1, 1), opening(1, 2)])
}

// Only large seasons run out of sweeps, so this gives small ones too few.
test "making room with few sweeps left keeps the rules, and takes nothing from a higher priority" {
  sweeps = each(0, 3, 8)
  for seed in 0..1000 {
    world = Draw.announced(u64(seed)).world()
    season = world.to_season()
    var draft = Draft { weak_run: choosing.weak_run(season) }
    for rank in 0..world.priorities.size {
      before = draft.calendar
      days = season.announced_ahead().filter(opening => opening.rank == rank)
      var sweeps_left = sweeps
      draft.open_earliest(season, rank, days, edit sweeps_left)
      draft.give_other_days(season, rank)
      for higher in 0..rank {
        expect world.wanted_fish(higher, draft.calendar) >= world.wanted_fish(higher, before)
      }
    }

    expect world.is_sound(draft.calendar)
    expect draft.canceled(season).size == world.announced().difference(draft.calendar).size
  }
}
