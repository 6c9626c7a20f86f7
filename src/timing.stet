// Finds the runs whose dates the staff should look at again.
import ./season { Priority, Run, Season }

// Says whether there are priorities in the reaches that the run swims, and it passes each of them
// outside its dates.
pub fn misses_all_dates(season: Season, run: Run) -> Bool {
  var passes_gear = false
  for hazard in run.route {
    :fishery(rank, _) = hazard.cause else continue
    if meets_dates(run, season.priorities[rank]) { return false }
    passes_gear = true
  }

  passes_gear
}

// Days with a count of 0 count too.
fn meets_dates(run: Run, priority: Priority) -> Bool {
  first = run.first_day + priority.days_from_mouth
  last = first + run.cautious.size - 1
  max(first, priority.first_day) <= min(last, priority.last_day)
}
