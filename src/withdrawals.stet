// Says which openings to give up first if the runs come in low, and how many it would take.
import ./amounts { Amount, Share, amount_of, remainder }
import ./river
import ./season { Calendar, Opening, Run, Season }

// Returns every opening, with the lowest priority's first. Among a priority's days, the first is
// the one that saves the most spawners of the tightest run for each fish given up, or else the
// latest, since that's the likeliest to be still ahead when the bad news comes.
pub fn order(season: Season, calendar: Calendar) -> List<Opening> {
  claim is_permutation(result, calendar.keys())
  claim every i in 1..result.size { result[i - 1].rank >= result[i].rank }

  runs = tightest_first(season, calendar)
  var savings = Map<Opening, List<i128>>()
  for opening in calendar {
    savings[opening] = spawners_saved(season, calendar, opening, runs)
  }

  calendar.keys()
    .sorted_by(opening => (savings[opening], opening.day))
    .sorted_by(opening => opening.rank)
    .reversed()
}

// Returns the places of the runs that have a goal, by their cautious spawners as a share of it.
fn tightest_first(season: Season, calendar: Calendar) -> List<Size> {
  fates = river.follow_season(season, :cautious, calendar)
  List
    .filled_by(season.runs.size, run => Size(run))
    .filter(run => season.runs[run].goal > 0)
    .sorted_by(run => F64(fates[run].spawning) / F64(season.runs[run].goal))
}

// Returns each given run's spawners that closing would save, per 10,000 fish given up. They're
// rounded, so that days which differ only by millionths of a fish count as equal.
fn spawners_saved(
  season: Season,
  calendar: Calendar,
  opening: Opening,
  runs: [Size],
) -> List<i128> {
  priority = season.priorities[opening.rank]
  day = season.arrival_day(opening)
  open = river.follow_day(season, :cautious, day, calendar)
  closed = river.follow_day(season, :cautious, day, calendar.filter(other => other != opening))
  given_up = i128(open[priority.run].caught[opening.rank])
  runs.map(
    run => (i128(closed[run].spawning - open[run].spawning) * 10_000 + given_up / 2) / given_up
  )
}

// Returns the run's spawners with no opening withdrawn, then with the first, the first two and so
// on, if it arrives below its cautious forecast by the given share on every day.
pub fn spawners_after(season: Season, run: Run, order: [Opening], shortfall: Share) -> List<Int> {
  arrivals = run.arrivals(:cautious).map(school => remainder(school, shortfall))
  var calendar = Set.of(order)
  var spawning: Int = river.follow_run(season, run, arrivals, calendar).spawning
  var totals: List<Int> = [spawning]
  for opening in order {
    // Only one school passes during an opening, so only that one is followed again.
    day = season.arrival_day(opening)
    school = remainder(amount_of(run.arriving_on(day, :cautious)), shortfall)
    spawning -= river.follow_school(season, run, school, day, calendar).spawning
    _ = calendar.swap_remove(opening)
    spawning += river.follow_school(season, run, school, day, calendar).spawning
    totals.push(spawning)
  }

  totals
}

// Returns how many openings have to go for the run to meet its goal, or none if all aren't enough.
pub fn count_needed(season: Season, run: Run, order: [Opening], shortfall: Share) -> Size? {
  spawners_after(season, run, order, shortfall).find_where(amount => amount >= amount_of(run.goal))
}

// Says whether the opening's gear meets any of the run under the cautious forecast, and catches it.
pub fn affects(season: Season, opening: Opening, run: Run) -> Bool {
  run.arriving_on(season.arrival_day(opening), :cautious) > 0
    and run.route.any(
      hazard => hazard.cause is :fishery(rank, _) and rank == opening.rank and hazard.share > 0
    )
}
