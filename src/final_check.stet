// The check that every plan has to pass. Like the rules, it follows the whole season again, and
// uses none of the planner's sums.
import ./planner { Obstacle, Plan }
import ./rules
import ./season { Calendar, Opening, Season }

// Stops the program if the planner has slipped.
pub fn verify(season: Season, plan: Plan) {
  claim rules.is_sound(season, plan.calendar)
  claim every rank in 0..season.priorities.size {
    rules.needs_its_other_days(season, rank, plan.calendar)
  }

  claim every opening in season.announced_ahead() {
    plan.calendar.has(opening) != plan.canceled.has(opening)
  }

  claim every opening, reason in plan.canceled {
    is_true_reason(season, reason, opening, plan.calendar)
  }

  if season.announced_ahead()
      .any(opening => plan.calendar.has(opening) == plan.canceled.has(opening)) {
    panic("the planner closed an announced day for no reason, or lost track of one")
  }

  for opening, reason in plan.canceled {
    if not check_is_true_reason(season, reason, opening, plan.calendar) {
      panic("the planner gave a false reason for closing a day")
    }
  }

  if not rules.check_is_sound(season, plan.calendar) {
    panic("the planner broke a goal or a priority")
  }

  for rank in 0..season.priorities.size {
    if not rules.check_needs_its_other_days(season, rank, plan.calendar) {
      panic("the planner gave more days to a priority that was met")
    }
  }
}

// The true reason that rule 9 of NOTES.md asks for: adding the opening to the calendar would break
// the rule that's named.
pub spec fn is_true_reason(
  season: Season,
  reason: Obstacle,
  opening: Opening,
  calendar: Calendar,
) -> Bool {
  opened = with_opening(calendar, opening)
  match reason {
    :gear_in_use(rank) => calendar.has(Opening { ..opening, rank })
      and rules.share_gear(season, opening, Opening { ..opening, rank })
    :protects(:goal(at) | :whole_run(at)) =>
      season.runs.get(at) is some(run) and not rules.is_protected(season, run, opened)
    :protects(:need(rank)) => not rules.has_its_share(season, rank, :cautious, opened)
      or not rules.has_its_share(season, rank, :expected, opened)
    :fished_below => false
  }
}

fn check_is_true_reason(
  season: Season,
  reason: Obstacle,
  opening: Opening,
  calendar: Calendar,
) -> Bool {
  claim result == is_true_reason(season, reason, opening, calendar)

  opened = with_opening(calendar, opening)
  match reason {
    :gear_in_use(rank) => {
      own = season.priorities[opening.rank]
      other = season.priorities[rank]
      calendar.has(Opening { ..opening, rank })
        and own.gear == other.gear
        and own.reach == other.reach
    }
    :protects(:goal(at) | :whole_run(at)) =>
      not rules.check_is_protected(season, season.runs[at], opened)
    :protects(:need(rank)) => not rules.check_has_its_share(season, rank, :cautious, opened)
      or not rules.check_has_its_share(season, rank, :expected, opened)
    :fished_below => false
  }
}

fn with_opening(take calendar: Calendar, opening: Opening) -> Calendar {
  _ = calendar.add(opening)
  calendar
}
