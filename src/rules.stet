// The rules that a calendar has to keep. They're judged by following the whole season again, and
// use none of the planner's sums, so that a slip in the planner can't reach the staff.
//
// Each rule is written twice. A spec function such as `is_sound` states it for claims, and never
// runs. Its check has the same name after `check_`, and is proved to give the same answer.
import ./amounts { Amount, amount_of, one_fish }
import ./river { day_catch, run_catch, spawners }
import ./season { Calendar, Forecast, Opening, Priority, Run, Season }

// Rules 2 to 5 of NOTES.md.
pub spec fn is_sound(season: Season, calendar: Calendar) -> Bool {
  can_be_fished(season, calendar)
    and (every run in season.runs { is_protected(season, run, calendar) })
    and (every run in season.runs { has_reported_catches(season, run, calendar) })
    and (every rank in 0..season.priorities.size {
      has_its_share(season, rank, :cautious, calendar)
        and has_its_share(season, rank, :expected, calendar)
    })
}

pub spec fn can_be_fished(season: Season, calendar: Calendar) -> Bool {
  keeps_to_dates(season, calendar) and counts_no_gear_twice(season, calendar)
}

pub spec fn keeps_to_dates(season: Season, calendar: Calendar) -> Bool {
  every opening in calendar {
    season.priorities.get(opening.rank) is some(priority)
      and priority.first_day <= opening.day <= priority.last_day
      and not (season.today is some(today) and opening.day < today)
  }
}

pub spec fn counts_no_gear_twice(season: Season, calendar: Calendar) -> Bool {
  every one in calendar {
    every other in calendar { one == other or not share_gear(season, one, other) }
  }
}

// Two openings are for the same gear in the same reach on the same day.
pub spec fn share_gear(season: Season, one: Opening, other: Opening) -> Bool {
  season.priorities.get(one.rank) is some(first)
    and season.priorities.get(other.rank) is some(second)
    and first.gear == second.gear
    and first.reach == second.reach
    and one.day == other.day
}

// Each reported catch of the run is exactly what that gear takes that day, under both forecasts.
pub spec fn has_reported_catches(season: Season, run: Run, calendar: Calendar) -> Bool {
  every opening, haul in run.fished {
    if haul is :reported(fish) {
      day_catch(season, run, :cautious, opening, calendar) == fish * one_fish
        and day_catch(season, run, :expected, opening, calendar) == fish * one_fish
    }
  }
}

// The run keeps its goal under both forecasts. If it's below it under the cautious one, then nobody
// catches any more of it under either.
pub spec fn is_protected(season: Season, run: Run, calendar: Calendar) -> Bool {
  is_safe(run, run.arrivals(:cautious), calendar)
    and is_safe(run, run.arrivals(:expected), calendar)
    and (spawners(run, run.arrivals(:cautious), calendar) >= run.goal * one_fish
      or is_untouched(season, run, calendar))
}

// The run meets its goal, or else has all the spawners that it would with no more fishing.
pub spec fn is_safe(run: Run, arrivals: [Amount], calendar: Calendar) -> Bool {
  spawners(run, arrivals, calendar) >= run.goal * one_fish
    or spawners(run, arrivals, calendar) >= spawners(run, arrivals, Calendar())
}

pub spec fn is_untouched(season: Season, run: Run, calendar: Calendar) -> Bool {
  every rank in 0..season.priorities.size {
    adds_no_catch(run, run.arrivals(:cautious), calendar, rank)
      and adds_no_catch(run, run.arrivals(:expected), calendar, rank)
  }
}

// The priority catches just what the days already fished give it.
pub spec fn adds_no_catch(run: Run, arrivals: [Amount], calendar: Calendar, rank: Int) -> Bool {
  run_catch(run, arrivals, calendar, rank) == run_catch(run, arrivals, Calendar(), rank)
}

// The priority catches what it wants, or else it would catch no more whatever days the lower ones
// fished, and even if they all stayed ashore. It doesn't matter where on the river they are.
pub spec fn has_its_share(
  season: Season,
  rank: Int,
  forecast: Forecast,
  calendar: Calendar,
) -> Bool {
  is_met(season, rank, forecast, calendar) or every other: Calendar {
    if differ_only_below(rank, calendar, other) {
      own_catch(season, rank, forecast, other) <= own_catch(season, rank, forecast, calendar)
    }
  }
}

pub spec fn differ_only_below(rank: Int, calendar: Calendar, other: Calendar) -> Bool {
  (every opening in calendar { opening.rank > rank or other.has(opening) })
    and (every opening in other { opening.rank > rank or calendar.has(opening) })
}

pub spec fn is_met(season: Season, rank: Int, forecast: Forecast, calendar: Calendar) -> Bool {
  season.priorities.get(rank)?.wanted is some(wanted)
    and own_catch(season, rank, forecast, calendar) >= wanted * one_fish
}

// What a priority catches of the run that it's for.
pub spec fn own_catch(season: Season, rank: Int, forecast: Forecast, calendar: Calendar) -> Int {
  priority = season.priorities.get(rank) else return 0
  run = season.runs.get(priority.run) else return 0
  run_catch(run, run.arrivals(forecast), calendar, rank)
}

pub fn check_is_sound(season: Season, calendar: Calendar) -> Bool {
  claim result == is_sound(season, calendar)

  if not check_can_be_fished(season, calendar) { return false }
  for run in season.runs {
    if not check_is_protected(season, run, calendar) { return false }
    if not check_has_reported_catches(season, run, calendar) { return false }
  }

  for rank in 0..season.priorities.size {
    if not check_has_its_share(season, rank, :cautious, calendar) { return false }
    if not check_has_its_share(season, rank, :expected, calendar) { return false }
  }

  true
}

fn check_can_be_fished(season: Season, calendar: Calendar) -> Bool {
  claim result == can_be_fished(season, calendar)

  var in_use = Set<(Size, Text, Int)>()
  for opening in calendar {
    priority = season.priorities[opening.rank]
    if not priority.first_day <= opening.day <= priority.last_day { return false }
    if season.today is some(today) and opening.day < today { return false }
    if not in_use.add((priority.reach, priority.gear, opening.day)) { return false }
  }

  true
}

fn check_has_reported_catches(season: Season, run: Run, calendar: Calendar) -> Bool {
  proved require run.fits(season.priorities)
  claim result == has_reported_catches(season, run, calendar)

  for opening, haul in run.fished {
    :reported(fish) = haul else continue
    cautious = river.follow_day_catch(season, run, :cautious, opening, calendar)
    expected = river.follow_day_catch(season, run, :expected, opening, calendar)
    if cautious != amount_of(fish) or expected != amount_of(fish) { return false }
  }

  true
}

pub fn check_is_protected(season: Season, run: Run, calendar: Calendar) -> Bool {
  claim result == is_protected(season, run, calendar)

  check_is_safe(season, run, run.arrivals(:cautious), calendar)
    and check_is_safe(season, run, run.arrivals(:expected), calendar)
    and check_is_untouched_if_below_goal(season, run, calendar)
}

fn check_is_safe(season: Season, run: Run, arrivals: [Amount], calendar: Calendar) -> Bool {
  claim result == is_safe(run, arrivals, calendar)

  with_openings = river.follow_run(season, run, arrivals, calendar).spawning
  without_openings = river.follow_run(season, run, arrivals, Calendar()).spawning
  with_openings >= min(amount_of(run.goal), without_openings)
}

// A catch can cost no spawners, or come only in a better year, so spawners alone don't show this.
fn check_is_untouched_if_below_goal(season: Season, run: Run, calendar: Calendar) -> Bool {
  cautious = river.follow_run(season, run, run.arrivals(:cautious), calendar)
  if cautious.spawning >= amount_of(run.goal) { return true }

  check_adds_no_catch(season, run, run.arrivals(:cautious), calendar)
    and check_adds_no_catch(season, run, run.arrivals(:expected), calendar)
}

// Checks it for every priority at once.
fn check_adds_no_catch(season: Season, run: Run, arrivals: [Amount], calendar: Calendar) -> Bool {
  claim result
    == every rank in 0..season.priorities.size { adds_no_catch(run, arrivals, calendar, rank) }

  river.follow_run(season, run, arrivals, calendar).caught
    == river.follow_run(season, run, arrivals, Calendar()).caught
}

pub fn check_is_met(season: Season, rank: Size, forecast: Forecast, calendar: Calendar) -> Bool {
  claim result == is_met(season, rank, forecast, calendar)

  season.priorities[rank].wanted is some(wanted)
    and follow_own_catch(season, rank, forecast, calendar) >= amount_of(wanted)
}

fn follow_own_catch(season: Season, rank: Size, forecast: Forecast, calendar: Calendar) -> Amount {
  claim result == own_catch(season, rank, forecast, calendar)

  run = season.runs[season.priorities[rank].run]
  river.follow_run(season, run, run.arrivals(forecast), calendar).caught[rank]
}

pub fn check_has_its_share(
  season: Season,
  rank: Size,
  forecast: Forecast,
  calendar: Calendar,
) -> Bool {
  claim result == has_its_share(season, rank, forecast, calendar)

  if check_is_met(season, rank, forecast, calendar) { return true }

  // The lower ones can do no better for it than to stay ashore.
  without_lower = calendar.filter(opening => opening.rank <= rank)
  most = follow_own_catch(season, rank, forecast, without_lower)
  spec run = season.runs[season.priorities[rank].run]
  spec arrivals = run.arrivals(forecast)

  // Any other days of theirs only add to that calendar, so they leave it no more.
  prove every other: Calendar {
    if differ_only_below(rank, calendar, other) { own_catch(season, rank, forecast, other) <= most }
  } by {
    river.more_fish_or_fewer_rivals_never_harm(run, arrivals, other, arrivals, without_lower, rank)
  }

  follow_own_catch(season, rank, forecast, calendar) >= most
}

// Rule 11 of NOTES.md.
pub spec fn needs_its_other_days(season: Season, rank: Int, calendar: Calendar) -> Bool {
  (every opening in calendar { opening.rank != rank or season.is_announced(opening) })
    or not is_met(season, rank, :cautious, without_other_days(season, rank, calendar))
}

pub fn without_other_days(season: Season, rank: Int, calendar: Calendar) -> Calendar {
  claim every opening: Opening {
    result.has(opening)
      == (calendar.has(opening) and (opening.rank != rank or season.is_announced(opening)))
  }

  calendar.filter(opening => opening.rank != rank or season.is_announced(opening))
}

pub fn check_needs_its_other_days(season: Season, rank: Size, calendar: Calendar) -> Bool {
  claim result == needs_its_other_days(season, rank, calendar)

  calendar.all(opening => opening.rank != rank or season.is_announced(opening))
    or not check_is_met(season, rank, :cautious, without_other_days(season, rank, calendar))
}
