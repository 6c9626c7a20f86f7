// The rules that a calendar has to keep. They're judged by following the whole season again, and
// use none of the planner's sums, so that a slip in the planner can't reach the staff.
import ./amounts { Amount, amount_of, one_fish }
import ./river { spawners }
import ./season { Calendar, Forecast, Run, Season }

// The run meets its goal, or else has all the spawners that it would with no fishing.
pub spec fn is_safe(run: Run, arrivals: [Amount], calendar: Calendar) -> Bool {
  spawners(run, arrivals, calendar) >= run.goal * one_fish
    or spawners(run, arrivals, calendar) >= spawners(run, arrivals, Calendar())
}

pub fn allow(season: Season, calendar: Calendar) -> Bool {
  claim if result {
    every run in season.runs { is_safe(run, run.arrivals(:cautious), calendar) }
  }

  can_be_fished(season, calendar)
    and keeps_goals(season, :cautious, calendar)
    and keeps_goals(season, :expected, calendar)
    and season.runs.all(run => is_spared_if_below_goal(season, run, calendar))
    and keeps_priorities(season, :cautious, calendar)
    and keeps_priorities(season, :expected, calendar)
}

// Each opening is within its priority's dates, and has that gear in that reach to itself.
fn can_be_fished(season: Season, calendar: Calendar) -> Bool {
  var in_use = Set<(Size, Text, Int)>()
  for opening in calendar {
    priority = season.priorities[opening.rank]
    if not priority.first_day <= opening.day <= priority.last_day { return false }
    if not in_use.add((priority.reach, priority.gear, opening.day)) { return false }
  }

  true
}

fn keeps_goals(season: Season, forecast: Forecast, calendar: Calendar) -> Bool {
  claim result == every run in season.runs { is_safe(run, run.arrivals(forecast), calendar) }

  season.runs.all(run => {
    arrivals = run.arrivals(forecast)
    fished = river.follow_run(season, run, arrivals, calendar).spawning
    unfished = river.follow_run(season, run, arrivals, Calendar()).spawning
    fished >= min(amount_of(run.goal), unfished)
  })
}

// A catch can cost no spawners, or come only in a better year, so spawners alone don't show this.
fn is_spared_if_below_goal(season: Season, run: Run, calendar: Calendar) -> Bool {
  cautious = river.follow_run(season, run, run.arrivals(:cautious), calendar)
  if cautious.spawning >= amount_of(run.goal) { return true }

  expected = river.follow_run(season, run, run.arrivals(:expected), calendar)
  cautious.caught.all(amount => amount == 0) and expected.caught.all(amount => amount == 0)
}

// Each priority catches what it wants, or else all that it would if the lower ones stayed ashore.
fn keeps_priorities(season: Season, forecast: Forecast, calendar: Calendar) -> Bool {
  for rank, priority in season.priorities {
    run = season.runs[priority.run]
    arrivals = run.arrivals(forecast)
    caught = river.follow_run(season, run, arrivals, calendar).caught[rank]
    if priority.wanted is some(wanted) and caught >= amount_of(wanted) { continue }

    without_lower = calendar.filter(opening => opening.rank <= rank)
    if caught < river.follow_run(season, run, arrivals, without_lower).caught[rank] { return false }
  }

  true
}
