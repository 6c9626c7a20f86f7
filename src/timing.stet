// Finds the runs whose dates the staff should look at again: those that meet no priority's dates,
// and those that would miss their goals by coming early or late.
import ./amounts { Fish, amount_of, one_fish, whole_fish }
import ./river
import ./season { Calendar, Priority, Run, Season }

// Says whether there are priorities in the reaches that the run swims, and it passes each of them
// outside its dates.
pub fn misses_all_dates(season: Season, run: Run) -> Bool {
  claim result
    == ((any hazard in run.route { hazard.cause is not :river }) and every hazard in run.route {
      if hazard.cause is :fishery(rank, _) and season.priorities.get(rank) is some(priority) {
        not passes_in_dates(run, priority)
      }
    })

  var passes_gear = false
  for hazard in run.route {
    :fishery(rank, _) = hazard.cause else continue
    if meets_dates(run, season.priorities[rank]) { return false }
    passes_gear = true
  }

  passes_gear
}

// Days with a count of 0 count too.
pub spec fn passes_in_dates(run: Run, priority: Priority) -> Bool {
  any day in 0..run.cautious.size {
    priority.first_day <= run.first_day + day + priority.days_from_mouth <= priority.last_day
  }
}

fn meets_dates(run: Run, priority: Priority) -> Bool {
  claim result == passes_in_dates(run, priority)

  first = run.first_day + priority.days_from_mouth
  last = first + run.cautious.size - 1
  max(first, priority.first_day) <= min(last, priority.last_day)
}

// A run's whole cautious spawners if its uncounted days come late, or early if `days` is negative.
pub data Shift { days: Int, spawning: Int }

// The fish that would then arrive on a day, which is numbered from the run's first: those that were
// counted on it, and the uncounted ones that land on it.
pub spec fn fish_if_late(run: Run, days: Int, day: Int) -> Int {
  counted = if day < run.counted_days { run.cautious.get(day) else 0 } else { 0 }
  moved = if day - days >= run.counted_days { run.cautious.get(day - days) else 0 } else { 0 }
  counted + moved
}

pub spec fn survivors_if_late(run: Run, days: Int, day: Int, calendar: Calendar) -> Int {
  school = fish_if_late(run, days, day) * one_fish
  river.survivors(school, run.route, run.fished, run.first_day + day, calendar)
}

pub spec fn spawners_if_late(run: Run, days: Int, calendar: Calendar) -> Int {
  range_list(min(days, 0), run.cautious.size + max(days, 0))
      .sum(day => survivors_if_late(run, days, day, calendar))
    / one_fish
}

fn follow_late(season: Season, run: Run, days: Int, calendar: Calendar) -> Int {
  proved require run.fits(season.priorities)
  claim result == spawners_if_late(run, days, calendar)

  first_uncounted = run.first_day + run.counted_days
  var spawning = 0
  for index in min(days, 0)..run.cautious.size + max(days, 0) {
    day = run.first_day + index
    var fish: Fish = 0
    if day < first_uncounted { fish += run.arriving_on(day, :cautious) }
    if day - days >= first_uncounted { fish += run.arriving_on(day - days, :cautious) }
    spawning += river.follow_school(season, run, amount_of(fish), day, calendar).spawning
  }

  whole_fish(spawning)
}

// In the order in which they're named among equals.
const shifts_in_days = [-1, 1, -2, 2, -3, 3]

// Returns the shift that leaves the fewest spawners, if that misses the run's goal.
pub fn worst_shift(season: Season, run: Run, calendar: Calendar) -> Shift? {
  proved require run.fits(season.priorities)
  claim if result is some(shift) {
    1 <= shift.days.abs() <= 3
      and shift.spawning == spawners_if_late(run, shift.days, calendar) < run.goal
  }

  claim every days in -3..=3 {
    days == 0 or spawners_if_late(run, days, calendar) >= (result?.spawning else run.goal)
  }

  var worst: Shift? = none
  for days in shifts_in_days {
    spawning = follow_late(season, run, days, calendar)
    if spawning < (worst?.spawning else run.goal) { worst = Shift { days, spawning } }
  }

  worst
}
