// Finds the runs whose dates the staff should look at again.
import ./ledger
import ./season { Calendar, Priority, Run, Season }

// Says whether there are priorities in the reaches that the run swims, and it passes each of them
// outside its dates.
pub fn misses_all_dates(season: Season, run: Run) -> Bool {
  var passes_gear = false
  for hazard in run.route {
    :fishery(rank, _) = hazard.cause else continue
    if meets_dates(run, season.priorities[rank]) { return false }
    passes_gear = true
  }

  passes_gear
}

// Days with a count of 0 count too.
fn meets_dates(run: Run, priority: Priority) -> Bool {
  first = run.first_day + priority.days_from_mouth
  last = first + run.cautious.size - 1
  max(first, priority.first_day) <= min(last, priority.last_day)
}

// A run's whole cautious spawners if it comes some days late, or early if they're negative.
pub data Shift { days: Int, spawning: Int }

// In the order in which they're named among equals.
const shifts_in_days = [-1, 1, -2, 2, -3, 3]

// Returns the shift that leaves the fewest spawners, if that misses the run's goal.
pub fn worst_shift(season: Season, run: Run, calendar: Calendar) -> Shift? {
  var shifted = copy run, worst: Shift? = none
  for days in shifts_in_days {
    shifted.first_day = run.first_day + days
    spawning = ledger.ledger(season, shifted, :cautious, calendar).spawning
    if spawning < (worst?.spawning else run.goal) { worst = Shift { days, spawning } }
  }

  worst
}
