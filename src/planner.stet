// Chooses the open days. Each priority has a turn, from the highest down, in which it gets its
// announced days and then its other days. The "plain" plan is the one with nothing announced.
//
// The days already fished aren't in a calendar, so an empty one leaves the runs "unfished". Fish
// meet those days before any that's proposed, so no opening changes what they caught.
//
// No turn looks at what lower priorities have announced, or leaves a higher one with less. So each
// gets as much as if those below it had announced nothing.
part announced, draft, moves, reasons, rounds

import ./amounts { whole_fish }
import ./budgets { Budgets, Safeguard }
import ./choosing { Request }
import ./final_check
import ./rules
import ./season { Calendar, Forecast, Opening, Season }

pub data Plan {
  calendar: Calendar,
  standings: List<Standing>,         // by rank
  canceled: Map<Opening, Obstacle>,  // the announced days that can't be opened
}

// A priority is limited if it would have taken more fish. `is_best` says that no other choice of
// its days would catch more, given the days of the higher priorities.
pub type Standing = met | limited(closed_days: Map<Obstacle, Int>, is_best: Bool)

// A reason why a day stays closed, though it has fish to catch or was announced.
pub type Obstacle =
  | protects(Safeguard)
  | gear_in_use(rank: Size)
  | fished_below  // a lower priority's announced day would lessen its catch

pub fn propose(season: Season) -> Plan {
  claim rules.is_sound(season, result.calendar)
  claim every rank in 0..season.priorities.size {
    rules.needs_its_other_days(season, rank, result.calendar)
  }

  claim every run in season.runs { rules.is_safe(run, run.arrivals(:cautious), result.calendar) }

  // A priority that's short is never passed off as met, nor one that's met as short.
  claim result.standings.size == season.priorities.size
    and every rank, standing in result.standings {
      (standing is :met) == rules.is_met(season, rank, :cautious, result.calendar)
    }

  // An announced day that's still ahead is either open or listed as canceled.
  claim every opening in season.announced_ahead() {
    result.calendar.has(opening) != result.canceled.has(opening)
  }

  claim every opening, reason in result.canceled {
    final_check.is_true_reason(season, reason, opening, result.calendar)
  }

  draft = take_turns(season)
  plan = Plan {
    standings: List.filled_by(season.priorities.size, rank => draft.standing(season, rank)),
    canceled: draft.canceled(season),
    calendar: draft.calendar,
  }

  final_check.verify(season, plan)
  plan
}

// The plain plan stands, down to the first priority that announces a day that it doesn't open. So
// announcing its own days changes nothing. From that priority on, the turns are taken again.
fn take_turns(season: Season) -> Draft {
  announced = season.announced_ahead()
  plain = plain_drafts(season)
  plain_plan = plain[season.priorities.size]
  first = announced.first_where(opening => not plain_plan.calendar.has(opening))?.rank
    else return Draft { ..plain_plan, announced }

  // The earliest draft that will do has the fewest days moved for the priorities from there on.
  agreed = announced.filter(opening => opening.rank < first)
  start = plain[first..].first_where(each_draft => each_draft.opens_all(agreed))
    else panic("the last draft opens them all")
  var draft = Draft { ..start.above(first), announced: agreed }
  draft.close_needless_days(season)
  for rank in first..season.priorities.size {
    draft.take_turn(season, rank, announced.filter(opening => opening.rank == rank))
  }

  draft
}

// Returns the drafts that there would be with nothing announced, from before the first turn to
// after the last.
fn plain_drafts(season: Season) -> List<Draft> {
  var draft = Draft { weak_run: choosing.weak_run(season) }
  var drafts: List<Draft> = [draft]
  for rank in 0..season.priorities.size {
    draft.take_turn(season, rank, [])
    drafts.push(draft)
  }

  drafts
}

// A day may only have made up for what a lower priority took, on a day that's now gone.
fn Draft.close_needless_days(edit self, season: Season) {
  loop {
    others = @calendar.difference(@kept()).keys()
    needless = others.last_where(opening => {
      without = @calendar.filter(other => other != opening)
      rules.check_is_met(season, opening.rank, :cautious, without)
    }) else return

    @calendar.retain(opening => opening != needless)
  }
}

fn Draft.take_turn(edit self, season: Season, rank: Size, announced: [Opening]) {
  @give_announced_days(season, rank, announced)
  @give_other_days(season, rank)
}

fn Draft.give_other_days(edit self, season: Season, rank: Size) {
  is_met = @add_days(season, @request(season, rank))
  if not is_met { @move_days_for(season, rank) }
}
