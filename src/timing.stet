// Finds the runs whose dates the staff should look at again.
import ./amounts { one_fish }
import ./ledger
import ./river
import ./season { Calendar, Priority, Run, Season }

// Says whether there are priorities in the reaches that the run swims, and it passes each of them
// outside its dates.
pub fn misses_all_dates(season: Season, run: Run) -> Bool {
  claim result
    == ((any hazard in run.route { hazard.cause is not :river }) and every hazard in run.route {
      if hazard.cause is :fishery(rank, _) and season.priorities.get(rank) is some(priority) {
        not passes_in_dates(run, priority)
      }
    })

  var passes_gear = false
  for hazard in run.route {
    :fishery(rank, _) = hazard.cause else continue
    if meets_dates(run, season.priorities[rank]) { return false }
    passes_gear = true
  }

  passes_gear
}

// Days with a count of 0 count too.
pub spec fn passes_in_dates(run: Run, priority: Priority) -> Bool {
  any day in 0..run.cautious.size {
    priority.first_day <= run.first_day + day + priority.days_from_mouth <= priority.last_day
  }
}

fn meets_dates(run: Run, priority: Priority) -> Bool {
  claim result == passes_in_dates(run, priority)

  first = run.first_day + priority.days_from_mouth
  last = first + run.cautious.size - 1
  max(first, priority.first_day) <= min(last, priority.last_day)
}

// A run's whole cautious spawners if it comes some days late, or early if they're negative.
pub data Shift { days: Int, spawning: Int }

pub spec fn spawners_if_late(run: Run, days: Int, calendar: Calendar) -> Int {
  river.spawners(Run { ..run, first_day: run.first_day + days }, run.arrivals(:cautious), calendar)
    / one_fish
}

// In the order in which they're named among equals.
const shifts_in_days = [-1, 1, -2, 2, -3, 3]

// Returns the shift that leaves the fewest spawners, if that misses the run's goal.
pub fn worst_shift(season: Season, run: Run, calendar: Calendar) -> Shift? {
  claim if result is some(shift) {
    1 <= shift.days.abs() <= 3
      and shift.spawning == spawners_if_late(run, shift.days, calendar) < run.goal
  }

  claim every days in -3..=3 {
    days == 0 or spawners_if_late(run, days, calendar) >= (result?.spawning else run.goal)
  }

  // Callers' claims can speak of the shifted run, since its first day fits in an Int.
  claim Int.min_value() + 3 <= run.first_day <= Int.max_value() - 3

  var shifted = copy run, worst: Shift? = none
  for days in shifts_in_days {
    shifted.first_day = run.first_day + days
    spawning = ledger.ledger(season, shifted, :cautious, calendar).spawning
    if spawning < (worst?.spawning else run.goal) { worst = Shift { days, spawning } }
  }

  worst
}
