// Chooses the open days, one priority at a time from the highest down.
//
// Each of a priority's days meets a different school, so their effects simply add up. That makes
// choosing among them a knapsack problem.
//
// The days already fished aren't in a calendar, so an empty one leaves the runs "unfished". Fish
// meet those days before any that's proposed, so no opening changes what they caught.
//
// No turn looks at what lower priorities have announced, or leaves a higher one with less. So each
// gets as much as if those below it had announced nothing.
part announced, reasons

import ./amounts { whole_fish }
import ./budgets { Budgets, Safeguard }
import ./choosing { Request }
import ./rules
import ./season { Calendar, Forecast, Opening, Season }

pub data Plan {
  calendar: Calendar,
  standings: List<Standing>,         // by rank
  canceled: Map<Opening, Obstacle>,  // the announced days that can't be opened
}

// A priority is limited if it would have taken more fish. `is_best` says that no other choice of
// its days would catch more, given the days of the higher priorities.
pub type Standing = met | limited(closed_days: Map<Obstacle, Int>, is_best: Bool)

// A reason why a day stays closed, though it has fish to catch or was announced.
pub type Obstacle =
  | protects(Safeguard)
  | gear_in_use(rank: Size)
  | fished_below  // a lower priority's announced day would lessen its catch

fn ranks_above(rank: Size) -> List<Size> { List.filled_by(rank, higher => Size(higher)) }

// Adds the opening and pays for it, or else returns something that stands in its way.
fn admit(
  season: Season,
  opening: Opening,
  edit budgets: Budgets,
  edit calendar: Calendar,
) -> Obstacle? {
  if choosing.gear_holder(season, opening, calendar) is some(holder) { return :gear_in_use(holder) }
  item = budgets.item_for(season, opening, edit calendar)
  if budgets.overspent_by(item) is [safeguard, ..] { return :protects(safeguard) }

  budgets.spend(item)
  _ = calendar.add(opening)
  none
}

// Adds announced days in order, apart from any that a goal, the gear or a protected catch rules
// out.
fn open_announced(season: Season, protected: [Size], days: [Opening], edit calendar: Calendar) {
  closed = days.filter(opening => not calendar.has(opening))
  if closed.is_empty() { return }

  var budgets = Budgets(season, protected, calendar)
  for opening in closed { _ = admit(season, opening, edit budgets, edit calendar) }
}

// A higher priority may have taken the only days that suit this one, when others would do. So this
// lets it choose first, and returns the calendar if it and all the higher ones are then met in
// full, apart from any whose dates are over.
fn meet_all_around(season: Season, rank: Size, avoided: Size?, announced: Calendar) -> Calendar? {
  // Announced days stay, and so does the catch of any priority that they meet.
  var calendar = copy announced
  var protected =
    ranks_above(rank).filter(higher => rules.gets_all_wanted(season, higher, :cautious, calendar))
  for next in [rank] + ranks_above(rank).filter(higher => not season.is_over_for(higher)) {
    request = Request(season, next, protected, avoided)
    if choosing.open_days(season, request, edit calendar) is not :met { return none }
    protected.push(next)
  }

  calendar
}

// The days of the priorities that have had their turn.
type Draft {
  weak_run: Size?,
  calendar: Calendar = Calendar(),
  announced: List<Opening> = [],  // whether they're open or not
  cut_short: Set<Size> = Set(),   // those whose search for days ran out of steps
}

// Returns the announced days that are open.
fn Draft.kept(self) -> Calendar { Set.of(@announced).intersection(@calendar) }

// Returns it with just the days of the priorities above a rank.
fn Draft.above(self, rank: Size) -> Draft {
  Draft {
    ..self,
    calendar: @calendar.filter(opening => opening.rank < rank),
    cut_short: @cut_short.filter(higher => higher < rank),
  }
}

// Asks for all that a priority wants, short of what the higher ones need.
fn Draft.request(self, season: Season, rank: Size) -> Request {
  Request(season, rank, ranks_above(rank), @weak_run)
}

// Adds a priority's other days, and returns whether it's met.
fn Draft.add_days(edit self, season: Season, request: Request) -> Bool {
  outcome = choosing.open_days(season, request, edit @calendar)
  if outcome is :cut_short { _ = @cut_short.add(request.rank) }
  outcome is :met
}

// Adds its other days, and moves the higher priorities' if that meets them all.
fn Draft.serve(edit self, season: Season, rank: Size) {
  if @add_days(season, @request(season, rank)) { return }

  // Days are only moved while all who can still fish are met, so nobody who is short loses by it.
  may_move = ranks_above(rank).all(higher => {
    season.is_over_for(higher) or rules.gets_all_wanted(season, higher, :cautious, @calendar)
  })

  if not may_move { return }

  // Meeting them all comes before avoiding the weak run.
  for avoided in [@weak_run, none] {
    calendar = meet_all_around(season, rank, avoided, @kept()) else continue
    moved = Draft { ..self, calendar }
    if moved.canceled(season) is none { continue }
    self = moved
    return
  }
}

// Returns the drafts that there would be with nothing announced, from before the first turn to
// after the last.
fn plain_drafts(season: Season) -> List<Draft> {
  var draft = Draft { weak_run: choosing.weak_run(season) }
  var drafts: List<Draft> = [draft]
  for rank in 0..season.priorities.size {
    draft.serve(season, rank)
    drafts.push(draft)
  }

  drafts
}

// A day may only have made up for what a lower priority took, on a day that's now gone.
fn Draft.close_needless_days(edit self, season: Season) {
  loop {
    others = @calendar.difference(@kept()).keys()
    needless = others.last_where(opening => {
      without = @calendar.filter(other => other != opening)
      rules.gets_all_wanted(season, opening.rank, :cautious, without)
    }) else return

    @calendar.retain(opening => opening != needless)
  }
}

// The plan with nothing announced stands, down to the first priority that announces a day that it
// doesn't open. So announcing its own days changes nothing.
fn take_turns(season: Season) -> Draft {
  announced = season.announced_ahead()
  plain = plain_drafts(season)
  turns = season.priorities.size
  first = announced.first_where(opening => not plain[turns].calendar.has(opening))?.rank
    else return Draft { ..plain[turns], announced }

  // The earliest draft that will do has the fewest days moved for the priorities from there on.
  agreed = announced.filter(opening => opening.rank < first)
  start = plain[first..].first_where(each_draft => each_draft.count_open(agreed) == agreed.size)
    else panic("the last draft opens them all")
  var draft = Draft { ..start.above(first), announced: agreed }
  draft.close_needless_days(season)
  for rank in first..turns {
    draft.announce(season, rank, announced.filter(opening => opening.rank == rank))
    draft.serve(season, rank)
  }

  draft
}

pub fn propose(season: Season) -> Plan {
  claim rules.is_sound(season, result.calendar)
  claim every rank in 0..season.priorities.size {
    rules.needs_its_other_days(season, rank, result.calendar)
  }

  claim every run in season.runs { rules.is_safe(run, run.arrivals(:cautious), result.calendar) }

  // A priority that's short is never passed off as met, nor one that's met as short.
  claim result.standings.size == season.priorities.size
    and every rank, standing in result.standings {
      (standing is :met) == rules.is_met(season, rank, :cautious, result.calendar)
    }

  // An announced day that's still ahead is either open or listed as canceled.
  claim every opening in season.announced_ahead() {
    result.calendar.has(opening) != result.canceled.has(opening)
  }

  claim every opening, reason in result.canceled {
    reason.is_true_of(season, opening, result.calendar)
  }

  draft = take_turns(season)
  plan = Plan {
    standings: List.filled_by(season.priorities.size, rank => draft.standing(season, rank)),
    canceled: draft.canceled(season) else panic("the planner closed a day for no reason"),
    calendar: draft.calendar,
  }

  if season.announced_ahead()
      .any(opening => plan.calendar.has(opening) == plan.canceled.has(opening)) {
    panic("the planner lost track of an announced day")
  }

  if not plan.canceled.all((opening, reason) => reason.holds(season, opening, plan.calendar)) {
    panic("the planner gave a false reason for closing a day")
  }

  if not rules.allow(season, plan.calendar) { panic("the planner broke a goal or a priority") }
  for rank in 0..season.priorities.size {
    if not rules.is_owed_its_other_days(season, rank, plan.calendar) {
      panic("the planner gave more days to a priority that was met")
    }
  }

  plan
}
