// Makes room for a priority's announced days, by choosing the higher ones' other days again.
part of planner

// For each priority. It's enough to try every day singly in a season of a few months.
const steps_for_single_days = 5_000_000

// Opens as many of a priority's announced days as it can, the earliest first.
fn Draft.announce(edit self, season: Season, rank: Size, days: [Opening]) {
  var together = copy self
  together.open_together(season, rank, days)
  steps = max(rank * season.runs.sum(run => run.cautious.size * run.route.size), 1)
  singly = days.first_items(steps_for_single_days / steps)
  if singly.is_empty() or together.count_open(days) == days.size {
    self = together
    return
  }

  for opening in singly { @open_together(season, rank, [opening]) }
  @open_together(season, rank, days[singly.size..])
}

fn Draft.count_open(self, days: [Opening]) -> Int { days.count(opening => @calendar.has(opening)) }

// Returns a priority's whole cautious fish, as far as they're wanted.
fn Draft.catch_of(self, season: Season, rank: Size) -> Int {
  fish = whole_fish(cautious_catch(season, rank, @calendar))
  min(fish, season.priorities[rank].wanted else fish)
}

// Adds announced days. The higher priorities' days change only if that opens more of them.
fn Draft.open_together(edit self, season: Season, rank: Size, days: [Opening]) {
  @announced.extend(days)
  before = self
  open_announced(season, ranks_above(rank), days, edit @calendar)
  if @count_open(days) == days.size { return }

  moved = before.rearranged(season, rank, days) else return
  if moved.count_open(days) > @count_open(days) { self = moved }
}

// Chooses the higher priorities' other days again, around those of these days that they can spare.
// Returns none if one of them would get less than it has, or lose an announced day.
fn Draft.rearranged(self, season: Season, rank: Size, days: [Opening]) -> Draft? {
  kept = @kept()
  var draft = Draft { weak_run: @weak_run, calendar: kept, announced: @announced }
  open_announced(season, [], days, edit draft.calendar)
  if draft.count_open(days) == 0 { return none }

  for next in ranks_above(rank) {
    draft.serve_around(season, next)
    if not draft.calendar.has_all(kept) { return none }
    if draft.catch_of(season, next) < @catch_of(season, next) { return none }
  }

  if draft.is_settled(season, rank) { draft } else { none }
}

// Adds a priority's days around the lower ones' announced days. Those give way as far as it needs
// to get what it would without them.
fn Draft.serve_around(edit self, season: Season, rank: Size) {
  own = @announced.filter(opening => opening.rank == rank)
  open_announced(season, ranks_above(rank), own, edit @calendar)
  var around = copy self
  if around.add_days(season, rank) {
    self = around
    return
  }

  var alone = @above(rank + 1)
  _ = alone.add_days(season, rank)
  owed = alone.catch_of(season, rank)
  if around.gets(season, rank, owed) {
    self = around
    return
  }

  lower = @kept().keys()
  _ = @add_days(season, rank, falls_short: true)
  if @gets(season, rank, owed) { return }

  self = alone
  open_announced(season, ranks_above(rank + 1), lower, edit @calendar)
}

// Says whether it catches that many whole fish, and loses none that it needs to a lower priority.
fn Draft.gets(self, season: Season, rank: Size, fish: Int) -> Bool {
  @catch_of(season, rank) >= fish
    and Forecast.all.all(forecast => rules.gets_share(season, rank, forecast, @calendar))
}

// Days may have been chosen around one that then gave way. This says that no day is left closed
// for its sake, and that nobody has other days just to make up for it.
fn Draft.is_settled(self, season: Season, rank: Size) -> Bool {
  @canceled(season) is not none and ranks_above(rank).all(higher => {
    if rules.gets_all_wanted(season, higher, :cautious, @calendar) {
      rules.is_owed_its_other_days(season, higher, @calendar)
    } else {
      @obstacles(season, higher).all(found => not found.is_empty())
    }
  })
}
