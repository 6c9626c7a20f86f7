// Small generated seasons, and a slow model of the river that moves fish along a day at a time.
// It works from the season as staff would describe it, and calls none of the program's code.
import time { Date }
import ./amounts { Share }
import ./season { Calendar, Opening, Season }
import ./season_file { GearEntry, PriorityEntry, ReachEntry, RunEntry, SeasonFile }

// A school meets at most six shares, each a number of tenths, so millionths of a fish are exact.
pub const million = 1_000_000

pub type Tenths = Int where 0 <= it <= 10
pub type Count = Int where 0 <= it <= 60
pub type ZeroOrOne = Int where 0 <= it <= 1
pub type ZeroToTwo = Int where 0 <= it <= 2

pub data SmallRun {
  goal: Count,
  start: ZeroToTwo,
  cautious: [Count; 4],
  extra: [Count; 4],   // how many more are expected
  rates: [Tenths; 2],  // by gear
  final_loss: Tenths,
  turns_off: Bool,  // whether it leaves the river after the first reach
}

pub data SmallPriority {
  reach: ZeroOrOne,
  gear: ZeroOrOne,
  run: ZeroOrOne,
  wanted: Count?,
  from: ZeroToTwo,
  days_cut: ZeroToTwo,
}

pub data World {
  travel_days: [ZeroToTwo; 2],
  losses: [ZeroToTwo; 2],  // in tenths
  runs: [SmallRun; 2],
  priorities: [SmallPriority; 3],
}

pub fn date(day: Int) -> Date { Date.of(2027, 6, 1 + day) else panic("June has that day") }

pub fn opening_on(rank: Size, day: Int) -> Opening { Opening { rank, day: date(day).day_number() } }

pub fn SmallPriority.to(self) -> Int { 9 - 3 * @days_cut }

// A priority fishes the first reach if its run never gets to the second.
pub fn World.reach_of(self, rank: Size) -> Int {
  if @runs[@priorities[rank].run].turns_off { 0 } else { @priorities[rank].reach }
}

fn share(tenths: Int) -> Share { Share.units(tenths * 100_000) }

pub fn World.to_season(self, priority_count: Size = 3) -> Season {
  var file = SeasonFile { reaches: [], runs: [], gear: [], priorities: [] }
  for i in 0..2 {
    run = @runs[i]
    file.reaches.push(ReachEntry {
      name: "reach {i}",
      travel_days: u32(@travel_days[i]),
      loss: share(@losses[i]),
    })

    file.gear.push(GearEntry {
      name: "gear {i}",
      catch_rates: Map.of([0, 1], each_run => ("run {each_run}", share(@runs[each_run].rates[i]))),
    })

    file.runs.push(RunEntry {
      name: "run {i}",
      goal: run.goal,
      last_reach: if run.turns_off { "reach 0" } else { none },
      final_loss: share(run.final_loss),
      first_day: date(run.start),
      expected: [0, 1, 2, 3].map(day => run.cautious[day] + run.extra[day]),
      cautious: [0, 1, 2, 3].map(day => run.cautious[day]),
    })
  }

  for rank, priority in @priorities[..priority_count] {
    file.priorities.push(PriorityEntry {
      name: "priority {rank}",
      reach: "reach {@reach_of(rank)}",
      gear: "gear {priority.gear}",
      run: "run {priority.run}",
      wanted: priority.wanted.map(fish => fish),
      from: date(priority.from),
      to: date(priority.to()),
    })
  }

  file.to_season() catch e { panic("a small season was refused: {e.message}") }
}

// In millionths of a fish.
pub data Outcome { arriving: Int = 0, caught: [Int; 3] = [0; 3], lost: Int = 0, spawning: Int = 0 }

pub fn World.swim(self, run_index: Size, is_cautious: Bool, calendar: Calendar) -> Outcome {
  run = @runs[run_index]
  var outcome = Outcome {}, due = [[0; 10]; 2]  // the fish that are due at each reach on each day
  for i in 0..4 {
    fish = (run.cautious[i] + if is_cautious { 0 } else { run.extra[i] }) * million
    outcome.arriving += fish
    due[0][run.start + i + @travel_days[0]] = fish
  }

  for day in 0..10 {
    for reach in 0..2 {
      var fish = due[reach][day]
      if fish == 0 { continue }
      outcome.lost += fish * @losses[reach] / 10
      fish -= fish * @losses[reach] / 10
      for rank, priority in @priorities {
        if @reach_of(rank) != reach or not calendar.has(opening_on(rank, day)) { continue }
        outcome.caught[rank] += fish * run.rates[priority.gear] / 10
        fish -= fish * run.rates[priority.gear] / 10
      }

      if reach == 0 and not run.turns_off {
        due[1][day + @travel_days[1]] = fish
      } else {
        outcome.lost += fish * run.final_loss / 10
        outcome.spawning += fish - fish * run.final_loss / 10
      }
    }
  }

  outcome
}

// Returns what a priority catches of the run that it wants.
pub fn World.catch_of(self, rank: Size, is_cautious: Bool, calendar: Calendar) -> Int {
  @swim(@priorities[rank].run, is_cautious, calendar).caught[rank]
}

// Says whether the calendar keeps rules 2 to 4 of NOTES.md.
pub fn World.is_sound(self, calendar: Calendar) -> Bool {
  for is_cautious in [true, false] {
    for index, run in @runs {
      spawning = @swim(index, is_cautious, calendar).spawning
      unfished = @swim(index, is_cautious, Calendar()).spawning
      if spawning < run.goal * million and spawning < unfished { return false }
    }

    for rank, priority in @priorities {
      caught = @catch_of(rank, is_cautious, calendar)
      is_met = priority.wanted is some(wanted) and caught >= wanted * million
      alone = @catch_of(rank, is_cautious, calendar.filter(opening => opening.rank <= rank))
      if not is_met and caught < alone { return false }
    }
  }

  calendar.all(opening => @can_fish(opening, calendar))
}

fn World.can_fish(self, opening: Opening, calendar: Calendar) -> Bool {
  priority = @priorities[opening.rank]
  rivals = calendar.count(
    other => other.day == opening.day
      and @reach_of(other.rank) == @reach_of(opening.rank)
      and @priorities[other.rank].gear == priority.gear
  )
  rivals == 1
    and date(priority.from).day_number() <= opening.day <= date(priority.to()).day_number()
}

pub type Day = Int where 0 <= it <= 9

pub fn any_calendar(openings: [(ZeroToTwo, Day)]) -> Calendar {
  Set.of(openings.map(((rank, day)) => opening_on(rank, day)))
}
