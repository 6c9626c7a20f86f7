// Compares the fish counted at the mouth with a run's cautious forecast for those days.
import ./amounts { Amount, amount_of, one_fish }
import ./season { Run }

pub fn so_far(run: Run) -> Int { run.cautious.first_items(run.counted_days).sum() }

pub fn is_behind(run: Run) -> Bool { so_far(run) < run.forecast_so_far }

// Returns how far a run's counts are ahead of its cautious forecast for those days, if at all.
pub fn excess_count(run: Run) -> Int { max(so_far(run) - run.forecast_so_far, 0) }

// An uncounted day gives up as much as it can of the excess that the later days don't cover.
pub spec fn fish_if_only_early(run: Run, day: Int) -> Int {
  fish = run.cautious.get(day) else return 0
  if day < run.counted_days { return fish }
  max(fish - max(excess_count(run) - run.cautious[day + 1..].sum(), 0), 0)
}

// Returns the fish that arrive on each day if the excess is only the run's last fish, come early.
pub fn arrivals_if_only_early(run: Run) -> List<Amount> {
  claim result.size == run.cautious.size
    and every day, amount in result { amount == fish_if_only_early(run, day) * one_fish }

  var arrivals = run.arrivals(:cautious), excess = excess_count(run)
  for day, fish in reverse run.cautious {
    invariant excess == max(excess_count(run) - run.cautious[day..].sum(), 0)

    early = min(fish, excess)
    excess -= early
    arrivals[day] = amount_of(if day < run.counted_days { fish } else { fish - early })
  }

  arrivals
}
