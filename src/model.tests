// Small generated seasons, and a slow model of the river that moves fish along a day at a time.
// It works from the season as staff would describe it, and calls none of the program's code.
import random { Rng }
import ./amounts { Fish, Share }
import ./samples { day_in_june, june, opening }
import ./season { Calendar, Opening, Season }
import ./season_file { FishedEntry, GearEntry, PriorityEntry, ReachEntry, RunEntry, SeasonFile }

pub const million = 1_000_000

pub type Tenths = Int where 0 <= it <= 10
pub type Millionths = Int where 0 <= it <= 1_000_000
pub type Count = Int where 0 <= it <= 60
pub type ZeroOrOne = Int where 0 <= it <= 1
pub type ZeroToTwo = Int where 0 <= it <= 2
pub type ZeroToFour = Int where 0 <= it <= 4
pub type ZeroToFifteen = Int where 0 <= it <= 15

// A day in June. All the fish have passed by June 15.
pub type Day = Int where 1 <= it <= 16
pub type StartDay = Int where 1 <= it <= 3

// Tenths land exactly on goals and needs. Sevenths and millionths have to be rounded.
pub type Rate = tenths(Tenths) | sevenths(ZeroToFour) | millionths(Millionths)

pub fn Rate.units(self) -> Int {
  match self {
    :tenths(count) => count * 100_000
    :sevenths(count) => count * 142_857
    :millionths(count) => count
  }
}

pub fn Rate.share(self) -> Share { Share.units(@units()) }

// Returns the part of an amount that the rate takes. A part of a millionth counts as taken.
fn Rate.of(self, amount: Int) -> Int { (amount * @units()).ceil_div(million) }

pub data SmallReach { travel_days: ZeroToTwo, loss: Rate }
pub data SmallDay { cautious: Count, extra: Count }  // `extra` is how many more are expected

pub data SmallRun {
  goal: Count,
  start: StartDay,
  days: SmallDays,
  rates: [Rate; 2],  // by gear
  final_loss: Rate,
  turns_off_after: ZeroToFour?,
  counted: SmallCounts = [],
}

// A reach or a run that's past the end of its list wraps around.
pub data SmallPriority {
  reach: ZeroToFour,
  gear: ZeroOrOne,
  run: ZeroToTwo,
  wanted: Count?,
  from: Day,
  days_cut: ZeroToFifteen,  // how long before June 16 its dates end
  announced: SmallAnnounced = [],
}

pub data SmallFished { rank: ZeroToFour, day: Day, caught: [Count?; 3] }  // `caught` is by run

pub type SmallDays = List<SmallDay> where it.size <= 5
pub type SmallCounts = List<Count> where it.size <= 5
pub type SmallAnnounced = List<Day> where it.size <= 16
pub type SmallReaches = List<SmallReach> where 1 <= it.size <= 4
pub type SmallRuns = List<SmallRun> where 1 <= it.size <= 3
pub type SmallPriorities = List<SmallPriority> where it.size <= 5

pub type SmallFishedDays = List<SmallFished> where it.size <= 8

pub data World {
  reaches: SmallReaches,
  runs: SmallRuns,
  priorities: SmallPriorities,
  today: Day? = none,
  fished: SmallFishedDays = [],
}

// Priorities seldom meet in a world whose every field is generated, so some worlds are made
// crowded.
pub type Draw = arbitrary(World) | crowded(seed: u64) | under_way(seed: u64) | announced(seed: u64)

pub fn Draw.world(self) -> World { @as_reported().with_possible_catches() }

// The world may report catches of more fish than passed.
pub fn Draw.as_reported(self) -> World {
  match self {
    :arbitrary(world) => world.with_possible_days()
    :crowded(seed) => crowded_world(seed)
    :under_way(seed) => world_under_way(seed)
    :announced(seed) => world_with_announced_days(seed)
  }
}

// A crowded world, some days into its season.
fn world_under_way(seed: u64) -> World {
  var rng = random.new(~seed)
  var world = World { ..crowded_world(seed), today: 2 + rng.below(6) }
  world.fished = List.filled_by(rng.below(9), _ => SmallFished {
    rank: rng.below(5),
    day: 1 + rng.below(6),
    caught: [some_catch(edit rng), some_catch(edit rng), some_catch(edit rng)],
  })

  for edit run in world.runs {
    run.counted =
      run.days.first_items(rng.below(6)).map(day => max(day.cautious + rng.below(21) - 10, 0))
  }

  world.with_possible_days()
}

// A crowded world, perhaps under way, whose announced days take no notice of any plan.
fn world_with_announced_days(seed: u64) -> World {
  var rng = random.new(seed ^ 0x5555_5555)
  var world = if rng.chance(0.3) { world_under_way(seed) } else { crowded_world(seed) }
  for rank in 0..world.priorities.size {
    first = world.first_day_with_fish(rank)
    world.priorities[rank].announced = List.filled_by(rng.below(5), _ => first + rng.below(6))
  }

  world.with_possible_days()
}

fn some_catch(edit rng: Rng) -> Count? {
  if rng.chance(0.5) { rng.below(10) } else { none }
}

// Drops the counts and the fished or announced days that a file can't have, and puts the other
// fished days in the order in which fish meet them.
fn World.with_possible_days(self) -> World {
  var days = @fished
    .filter(entry => entry.rank < @priorities.size and entry.day < @first_day_ahead())
    .sorted_by(entry => (entry.day, @reach_of(entry.rank), entry.rank))
  days.dedup_by(entry => (entry.day, entry.rank))
  var world = World { ..self, fished: days }
  for edit run in world.runs {
    run.counted.truncate((@first_day_ahead() - run.start).clamp(0, run.days.size))
  }

  for rank, priority in @priorities {
    world.priorities[rank].announced =
      Set.of(priority.announced).keys().filter(day => priority.from <= day <= priority.to())
  }

  world
}

// Cuts each reported catch to the whole fish that pass.
fn World.with_possible_catches(self) -> World {
  var world = copy self
  for at, entry in @fished {
    for run in 0..@runs.size {
      if entry.caught[run] is none { continue }
      world.fished[at].caught[run] = world.swim(run, true, Calendar()).hauls[at] / million
    }
  }

  world
}

// Several priorities want a few fish each, often on a day or two, from runs with little to spare.
fn crowded_world(seed: u64) -> World {
  var rng = random.new(seed)
  var world = World {
    reaches: List.filled_by(1 + rng.below(4), _ => SmallReach {
      travel_days: rng.below(3),
      loss: some_rate(edit rng, 2),
    }),
    runs: List.filled_by(1 + rng.below(3), _ => some_run(edit rng)),
    priorities: List.filled_by(2 + rng.below(4), _ => SmallPriority {
      reach: rng.below(5),
      gear: rng.below(2),
      run: rng.below(3),
      wanted: if rng.chance(0.2) { none } else { 1 + rng.below(12) },
      from: 1 + rng.below(6),
      days_cut: rng.below(14),
    }),
  }

  for index in 0..world.runs.size {
    unfished = world.swim(index, true, Calendar()).spawning / million
    world.runs[index].goal = min(unfished * rng.below(12) / 10, 60)
  }

  world
}

fn some_run(edit rng: Rng) -> SmallRun {
  SmallRun {
    goal: 0,
    start: 1 + rng.below(3),
    days: List.filled_by(3 + rng.below(3), _ => SmallDay {
      cautious: if rng.chance(0.2) { 0 } else { rng.below(40) },
      extra: if rng.chance(0.3) { 0 } else { rng.below(20) },
    }),
    rates: [some_rate(edit rng, 6), some_rate(edit rng, 6)],
    final_loss: some_rate(edit rng, 2),
    turns_off_after: if rng.chance(0.3) { rng.below(4) } else { none },
  }
}

fn some_rate(edit rng: Rng, most: Tenths) -> Rate {
  if rng.chance(0.5) { return :tenths(rng.below(most + 1)) }
  :millionths(rng.below(most * 100_000 + 1))
}

pub fn SmallPriority.to(self) -> Int { max(@from, 16 - @days_cut) }

pub fn World.first_day_ahead(self) -> Day { @today else 1 }

// Returns the first day that may be opened for a priority. It's after its dates if none is left.
pub fn World.first_day_left(self, rank: Size) -> Int {
  max(@priorities[rank].from, @first_day_ahead())
}

pub fn World.last_reach(self, run: SmallRun) -> Int {
  run.turns_off_after.map(reach => reach % @reaches.size) else (@reaches.size - 1)
}

pub fn World.run_of(self, rank: Size) -> Size { @priorities[rank].run % @runs.size }

pub fn World.reach_of(self, rank: Size) -> Int {
  @priorities[rank].reach % (@last_reach(@runs[@run_of(rank)]) + 1)
}

// Returns the day on which the first day of a priority's run passes its reach.
pub fn World.first_day_with_fish(self, rank: Size) -> Int {
  @runs[@run_of(rank)].start + @reaches[..@reach_of(rank) + 1].sum(reach => reach.travel_days)
}

// Returns the announced days from today on.
pub fn World.announced(self) -> Calendar {
  var calendar = Calendar()
  for rank, priority in @priorities {
    for day in priority.announced {
      if day >= @first_day_ahead() { _ = calendar.add(opening(rank, day)) }
    }
  }

  calendar
}

// Returns the season with just these announced days.
pub fn World.announcing(self, days: Calendar) -> World {
  var world = copy self
  for rank, edit priority in world.priorities {
    priority.announced =
      days.keys().filter(opening => opening.rank == rank).map(opening => day_in_june(opening))
  }

  world
}

// Returns the season in which just the first priorities want any more, or have announced any. The
// others' fished days stay.
pub fn World.first(self, priority_count: Size) -> World {
  var world = copy self
  for edit priority in world.priorities[priority_count..] {
    priority.wanted = 0
    priority.announced = []
  }

  world
}

// The same, with one more priority that has its announced days but wants no others.
pub fn World.before_wanting(self, rank: Size) -> World {
  var world = @first(rank + 1)
  world.priorities[rank].wanted = 0
  world
}

// Returns how many more fish were counted than the cautious forecast had for those days.
pub fn SmallRun.excess(self) -> Int {
  @counted.sum() - @days[..@counted.size].sum(day => day.cautious)
}

// Returns the season in which each fish of a run's excess is the last of its forecast, come early.
pub fn World.only_early(self) -> World {
  var world = copy self
  for edit run in world.runs {
    for _ in 0..run.excess() {
      last = run.days.find_last_where(day => day.cautious > 0) else break
      if last >= run.counted.size { run.days[last].cautious -= 1 }
    }
  }

  world
}

pub fn World.to_season(self) -> Season {
  @to_file().to_season() catch e { panic("a small season was refused: {e.message}") }
}

pub fn World.to_file(self) -> SeasonFile {
  var file = SeasonFile { reaches: [], runs: [], gear: [], priorities: [] }
  file.today = @today.map(day => june(day))
  for i, reach in @reaches {
    file.reaches.push(ReachEntry {
      name: "reach {i}",
      travel_days: u32(reach.travel_days),
      loss: reach.loss.share(),
    })
  }

  for gear in 0..2 {
    var catch_rates = Map<Text, Share>()
    for i, run in reverse @runs { catch_rates["run {i}"] = run.rates[gear].share() }
    file.gear.push(GearEntry { name: "gear {gear}", catch_rates })
  }

  for i, run in @runs {
    file.runs.push(RunEntry {
      name: "run {i}",
      goal: run.goal,
      last_reach: run.turns_off_after.map(_ => "reach {@last_reach(run)}"),
      final_loss: run.final_loss.share(),
      first_day: june(run.start),
      expected: run.days.map(day => day.cautious + day.extra),
      cautious: run.days.map(day => day.cautious),
      counted: run.counted.map(fish => fish),
    })
  }

  for rank, priority in @priorities {
    file.priorities.push(PriorityEntry {
      name: "priority {rank}",
      reach: "reach {@reach_of(rank)}",
      gear: "gear {priority.gear}",
      run: "run {@run_of(rank)}",
      wanted: priority.wanted.map(fish => fish),
      from: june(priority.from),
      to: june(priority.to()),
      announced: priority.announced.map(day => june(day)),
    })
  }

  for entry in reverse @fished {
    var caught = Map<Text, Fish>()
    for run in 0..@runs.size {
      if entry.caught[run] is some(fish) { caught["run {run}"] = fish }
    }

    file.fished.push(FishedEntry {
      priority: "priority {entry.rank}",
      date: june(entry.day),
      caught,
    })
  }

  file
}

// In millionths of a fish.
pub data Outcome {
  arriving: Int = 0,
  caught: List<Int>,        // by rank
  caught_ahead: List<Int>,  // the part of that which proposed openings take
  hauls: List<Int>,         // what each fished day takes
  lost: Int = 0,
  spawning: Int = 0,
}

// Follows a run that comes in below its forecast by the shortfall on every uncounted day, and
// whose uncounted days are up to three days late or early.
pub fn World.swim(
  self,
  run_index: Size,
  is_cautious: Bool,
  calendar: Calendar,
  shortfall: Rate = :tenths(0),
  days_late: Int = 0,
) -> Outcome {
  run = @runs[run_index]
  var outcome = Outcome {
    caught: List.filled(@priorities.size, 0),
    caught_ahead: List.filled(@priorities.size, 0),
    hauls: List.filled(@fished.size, 0),
  }

  var due = [[0; 21]; 4]  // the fish that are due at each reach on each day, from May 29 on
  for i, day in run.days {
    var fish = (day.cautious + if is_cautious { 0 } else { day.extra }) * million
    fish -= shortfall.of(fish)
    var arrival = run.start + i + days_late
    if run.counted.get(i) is some(count) {
      fish = count * million
      arrival = run.start + i
    }

    outcome.arriving += fish
    due[0][2 + arrival + @reaches[0].travel_days] += fish
  }

  for day in -2..19 {
    for at, reach in @reaches {
      var fish = due[at][2 + day]
      if fish == 0 { continue }
      outcome.lost += reach.loss.of(fish)
      fish -= reach.loss.of(fish)
      for rank, priority in @priorities {
        if @reach_of(rank) != at { continue }
        var taken = run.rates[priority.gear].of(fish)
        if @fished.find_where(entry => entry.rank == rank and entry.day == day) is some(entry) {
          if @fished[entry].caught[run_index] is some(whole) { taken = min(whole * million, fish) }
          outcome.hauls[entry] = taken
        } else if calendar.has(opening(rank, day)) {
          outcome.caught_ahead[rank] += taken
        } else {
          continue
        }

        outcome.caught[rank] += taken
        fish -= taken
      }

      if at < @last_reach(run) {
        due[at + 1][2 + day + @reaches[at + 1].travel_days] = fish
      } else {
        outcome.lost += run.final_loss.of(fish)
        outcome.spawning += fish - run.final_loss.of(fish)
      }
    }
  }

  outcome
}

// Returns what a priority catches of the run that it wants.
pub fn World.catch_of(self, rank: Size, is_cautious: Bool, calendar: Calendar) -> Int {
  @swim(@run_of(rank), is_cautious, calendar).caught[rank]
}

// Says whether the calendar keeps rules 2 to 5 of NOTES.md.
pub fn World.is_sound(self, calendar: Calendar) -> Bool {
  for is_cautious in [true, false] {
    for index, run in @runs {
      is_below_goal = @swim(index, true, calendar).spawning < run.goal * million
      if is_below_goal and @swim(index, is_cautious, calendar).caught_ahead.sum() > 0 {
        return false
      }
    }

    for rank, priority in @priorities {
      caught = @catch_of(rank, is_cautious, calendar)
      is_met = priority.wanted is some(wanted) and caught >= wanted * million
      alone = @catch_of(rank, is_cautious, calendar.filter(opening => opening.rank <= rank))
      if not is_met and caught < alone { return false }
    }
  }

  calendar.all(opening => @can_fish(opening, calendar))
}

fn World.can_fish(self, opening: Opening, calendar: Calendar) -> Bool {
  priority = @priorities[opening.rank]
  rivals = calendar.count(
    other => other.day == opening.day
      and @reach_of(other.rank) == @reach_of(opening.rank)
      and @priorities[other.rank].gear == priority.gear
  )
  rivals == 1
    and june(@first_day_left(opening.rank)).day_number()
      <= opening.day
      <= june(priority.to()).day_number()
}

pub fn World.any_calendar(self, openings: [(ZeroToFour, Day)]) -> Calendar {
  if @priorities.is_empty() { return Calendar() }
  Set.of(openings.map(((rank, day)) => opening(rank % @priorities.size, day)))
}

// The counts are small enough for floats to order their shares exactly.
pub fn World.weak_run(self) -> Size? {
  List
    .filled_by(@runs.size, run => Size(run))
    .filter(run => @runs[run].goal > 0)
    .min_by(run => F64(@swim(run, true, Calendar()).spawning / million) / F64(@runs[run].goal))
}

// The priority's announced days aren't judged.
pub fn World.avoids_weak_run(self, rank: Size, calendar: Calendar) -> Bool {
  weak = @weak_run() else return true
  announced = @announced()
  judged = calendar.filter(opening => opening.rank != rank or not announced.has(opening))
  [true, false].all(is_cautious => @swim(weak, is_cautious, judged).caught_ahead[rank] == 0)
}

pub fn World.is_met(self, rank: Size, calendar: Calendar) -> Bool {
  @priorities[rank].wanted is some(wanted) and @catch_of(rank, true, calendar) >= wanted * million
}

// Returns a priority's cautious catch, as far as it's wanted.
pub fn World.wanted_millionths(self, rank: Size, calendar: Calendar) -> Int {
  caught = @catch_of(rank, true, calendar)
  if @priorities[rank].wanted is some(wanted) { min(caught, wanted * million) } else { caught }
}

// The same, in whole fish.
pub fn World.wanted_fish(self, rank: Size, calendar: Calendar) -> Int {
  @wanted_millionths(rank, calendar) / million
}
