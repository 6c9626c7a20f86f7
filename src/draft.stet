// The plan so far, as it passes from one turn to the next.
part of planner

// The days of the priorities that have had their turn.
type Draft {
  weak_run: Size?,
  calendar: Calendar = Calendar(),
  announced: List<Opening> = [],  // whether they're open or not
  cut_short: Set<Size> = Set(),   // those whose search for days ran out of steps
}

// Returns the announced days that are open.
fn Draft.kept(self) -> Calendar { Set.of(@announced).intersection(@calendar) }

fn Draft.opens_all(self, days: [Opening]) -> Bool { days.all(opening => @calendar.has(opening)) }

// Returns it with just the days of the priorities above a rank.
fn Draft.above(self, rank: Size) -> Draft {
  Draft {
    ..self,
    calendar: @calendar.filter(opening => opening.rank < rank),
    cut_short: @cut_short.filter(higher => higher < rank),
  }
}

// Returns it with just the days of a priority and of those above it.
fn Draft.down_to(self, rank: Size) -> Draft { @above(rank + 1) }

// Asks for all that a priority wants, short of what the higher ones need.
fn Draft.request(self, season: Season, rank: Size) -> Request {
  Request(season, rank, ranks_above(rank), @weak_run)
}

// Adds a priority's other days, and returns whether it's met.
fn Draft.add_days(edit self, season: Season, request: Request) -> Bool {
  outcome = choosing.open_days(season, request, edit @calendar)
  if outcome is :cut_short { _ = @cut_short.add(request.rank) }
  outcome is :met
}

fn Draft.with_days(take self, season: Season, request: Request) -> Draft {
  _ = @add_days(season, request)
  self
}

fn ranks_above(rank: Size) -> List<Size> { List.filled_by(rank, higher => Size(higher)) }

fn ranks_down_to(rank: Size) -> List<Size> { ranks_above(rank) + [rank] }
