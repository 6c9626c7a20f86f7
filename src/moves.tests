// Checks the rules on moving days and on avoiding the weak run in drawn seasons. The priorities are
// added one at a time, and each finished plan is compared with the one in which the newest wants
// nothing.
import ./model { Draw, World }
import ./planner_helpers { days_above, every_choice, fixed_for }
import ./samples { opening }

fn proposed(world: World) -> Calendar { propose(world.to_season()).calendar }

fn plain_plan(world: World) -> Calendar { proposed(world.announcing(Calendar())) }

// The calendar before and after a priority asks for fish. Nobody below it asks for anything.
type Change { world: World, rank: Size, before: Calendar, after: Calendar }

fn between_plans(whole: World, rank: Size) -> Change {
  world = whole.first(rank + 1)
  Change { world, rank, before: proposed(world.before_wanting(rank)), after: proposed(world) }
}

fn Change.has_moved(self) -> Bool { days_above(@rank, @after) != days_above(@rank, @before) }

fn Change.meets_all(self) -> Bool {
  ranks_down_to(@rank).all(rank => {
    @world.priorities[rank].to() < @world.first_day_ahead() or @world.is_met(rank, @after)
  })
}

fn Change.keeps_announced_days(self) -> Bool {
  @after.has_all(@before.intersection(@world.announced()))
}

fn Change.moves_fairly(self) -> Bool {
  @keeps_announced_days() and (@meets_all() or not @has_moved())
}

// Says whether the higher priorities' days are in the way of its announced ones, or take fish that
// would have met it. They then choose again, and what it wants has a say in that.
fn Change.needs_room(self) -> Bool {
  announced = @world.announced()
  own = announced.filter(day => day.rank == @rank)
  both = proposed(@world.first(@rank)).union(own)
  not @world.is_sound(both)
    or (@world.is_met(@rank, both.intersection(announced)) and not @world.is_met(@rank, both))
}

// Says whether the plain plan moves days for it, and then doesn't stand in full. The higher
// priorities may keep their moved days all the same.
fn Change.follows_a_plain_move(self) -> Bool {
  plain = between_plans(@world.announcing(Calendar()), @rank)
  plain.has_moved() and not plain.after.has_all(@world.announced())
}

// Returns how many priorities changed a higher one's days so that all were met.
fn count_fair_moves(world: World) -> Int {
  var moves = 0
  for rank in 0..world.priorities.size {
    change = between_plans(world, rank)
    expect change.moves_fairly() or change.needs_room() or change.follows_a_plain_move()
    if change.has_moved() and change.meets_all() { moves += 1 }
  }

  moves
}

test "a lower priority changes a higher one's days only if all of them are then met" (draw: Draw) {
  _ = count_fair_moves(draw.world())
}

// Days move in few generated seasons, so these make sure that every run of the tests sees some.
test "days do move in crowded seasons" {
  var moves = 0
  for seed in 0..1000 { moves += count_fair_moves(Draw.crowded(u64(seed)).world()) }
  expect moves >= 5
}

// Returns the fish that a priority gets on its announced days, before the newest has any others.
fn Change.announced_fish(self, rank: Size, calendar: Calendar) -> Int {
  announced = @world.announced()
  days = fixed_for(@world, @rank, calendar).filter(day => day.rank != rank or announced.has(day))
  @world.wanted_fish(rank, days)
}

fn Change.spares_announced_fish(self) -> Bool {
  ranks_down_to(@rank).any(rank => @announced_fish(rank, @after) > @announced_fish(rank, @before))
}

fn Change.helps_a_higher_priority(self) -> Bool {
  ranks_above(@rank)
    .any(rank => @world.wanted_fish(rank, @after) > @world.wanted_fish(rank, @before))
}

// The seeds are listed, since making room doesn't try every calendar. A rare season, such
// as seed 5422, ends with other days that are no better. The last three seeds do gain.
test "days that move without meeting everyone help an announced day or a higher priority" {
  set_time_limit(120s)
  var spared = 0
  for seed in List.filled_by(2000, seed => seed) + [8358, 17848, 39861] {
    world = Draw.announced(u64(seed)).world()
    for rank in 0..world.priorities.size {
      change = between_plans(world, rank)
      if change.moves_fairly() { continue }
      expect change.needs_room() and change.keeps_announced_days()
      expect change.spares_announced_fish() or change.helps_a_higher_priority()
      spared += 1
    }
  }

  expect spared >= 3
}

// Returns the calendar if the priority chose its other days with no thought for the weak run.
fn Change.heedless(self) -> Calendar {
  season = @world.to_season()
  var calendar = @before
  _ = choosing.open_days(season, Request(season, @rank, ranks_above(@rank), none), edit calendar)
  calendar
}

fn Change.is_met_without_weak_run(self, calendar: Calendar) -> Bool {
  @world.is_met(@rank, calendar)
    and @world.avoids_weak_run(@rank, calendar)
    and @world.is_sound(calendar)
}

fn Change.must_detour(self) -> Bool {
  not @world.avoids_weak_run(@rank, @heedless())
    and every_choice(@world, @rank, @before).any(other => @is_met_without_weak_run(other))
}

fn Change.detours_fairly(self) -> Bool {
  heedless = @heedless()
  has_right_days = if @must_detour() {
    @is_met_without_weak_run(@after) and not @has_moved()
  } else {
    @after == heedless or (@has_moved() and @meets_all())
  }

  has_right_days and ranks_down_to(@rank).all(rank => {
    @world.wanted_millionths(rank, @after) >= @world.wanted_millionths(rank, heedless)
  })
}

// Returns how many priorities take other days for the weak run's sake.
fn count_detours(world: World) -> Int {
  expect choosing.weak_run(world.to_season()) == world.weak_run()
  var detours = 0
  for rank in 0..world.priorities.size {
    var change = between_plans(world, rank)

    // A plain plan that opens every announced day stands, so that's the one to judge.
    announced = change.world.announced()
    if not announced.is_empty() and plain_plan(change.world).has_all(announced) {
      expect change.after == plain_plan(change.world)
      change = between_plans(world.announcing(Calendar()), rank)
    }

    // If the higher ones had other days by the time it chose, it's judged beside those.
    if not change.detours_fairly() {
      expect change.needs_room() or change.follows_a_plain_move()
      change.before = fixed_for(world, rank, change.after)
    }

    expect change.detours_fairly()
    if change.must_detour() { detours += 1 }
  }

  detours
}

test "a priority avoids the weak run if it can, and neither it nor a higher one loses" (
  draw: Draw,
) {
  _ = count_detours(draw.world())
}

test "priorities do change days for the weak run in crowded seasons" {
  var detours = 0
  for seed in 0..2000 { detours += count_detours(Draw.crowded(u64(seed)).world()) }
  expect detours >= 5
}

// Few generated seasons under way move days or avoid the weak run, so these make sure that some do.
test "days move, and avoid the weak run, in crowded seasons under way" {
  var moves = 0, detours = 0
  for seed in 0..2000 {
    world = Draw.under_way(u64(seed)).world()
    moves += count_fair_moves(world)
    detours += count_detours(world)
  }

  expect moves >= 5 and detours >= 5
}

test "days move, and avoid the weak run, in crowded seasons with announced days" {
  set_time_limit(120s)
  with_detours: List<Int> = [18729, 19183, 20358, 20569, 20828, 23386, 40225]
  with_exceptions: List<Int> = [833, 5422, 36986]
  var moves = 0, detours = 0
  for seed in List.filled_by(1000, seed => seed) + with_detours + with_exceptions {
    world = Draw.announced(u64(seed)).world()
    moves += count_fair_moves(world)
    detours += count_detours(world)
  }

  expect moves >= 5 and detours >= 5
}

test "the plain plan stands, though choosing around its announced day would give other days" {
  change = between_plans(Draw.announced(833).world(), 0)
  expect change.world.announced() == Set.of([opening(0, 5)]) and change.after != change.heedless()
  expect proposed(Draw.announced(833).world()) == Set.of([opening(0, 4), opening(0, 5)])
}

// No finished plan shows the middle of a turn, from where the rules hold with no exceptions.
test "once its announced days are open, a turn moves days and avoids the weak run fairly" (
  draw: Draw,
) {
  whole = draw.world()
  for rank in 0..whole.priorities.size {
    world = whole.first(rank + 1)
    season = world.to_season()
    var draft = take_turns(world.first(rank).to_season())
    draft.give_announced_days(
      season,
      rank,
      season.announced_ahead().filter(day => day.rank == rank),
    )
    before = draft.calendar
    draft.give_other_days(season, rank)
    change = Change { world, rank, before, after: draft.calendar }
    expect change.moves_fairly() and change.detours_fairly()
  }
}
