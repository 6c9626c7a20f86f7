// Makes room for a priority's announced days, by choosing the higher ones' other days again.
part of planner

// For each priority. That's hundreds of turns in a season of a few months, and a few dozen in a
// large year-long one.
const steps_to_make_room = 10_000_000

// Even once the steps are spent, the higher priorities may choose again this many times.
const least_rounds = 3

// Opens as many of a priority's announced days as it can. If they don't all fit, they're tried one
// by one from the earliest while the steps last, and then the rest together.
fn Draft.announce(edit self, season: Season, rank: Size, days: [Opening]) {
  steps_per_turn = season.runs.sum(run => run.cautious.size * run.route.size)
  var turns_left = steps_to_make_room / max(steps_per_turn, 1)
  var together = copy self
  together.make_room(season, rank, days, edit turns_left)
  if together.count_open(days) == days.size or days.size == 1 or turns_left <= 0 {
    self = together
    return
  }

  for at, opening in days {
    if turns_left <= 0 { return @make_room(season, rank, days[at..], edit turns_left) }
    @make_room(season, rank, [opening], edit turns_left)
  }
}

// Opens as many of these days as fit, or takes other days for the higher priorities if that has
// more merit.
fn Draft.make_room(edit self, season: Season, rank: Size, days: [Opening], edit turns_left: Int) {
  @announced.extend(days)
  before = self
  open_announced(season, ranks_above(rank), days, edit @calendar)
  turns_left -= 1
  if @count_open(days) == days.size { return }

  var fixed = before.kept()
  open_announced(season, [], days, edit fixed)

  // One that's crowded out has days set aside for it, and they all choose again.
  var favored = List<Size>()
  while not @calendar.has_all(fixed) and (turns_left > 0 or favored.size < least_rounds) {
    turns_left -= rank + favored.size
    round = before.choose_again(season, rank, fixed, favored)
    if round.draft is some(other)
        and other.merit(season, rank, days) > @merit(season, rank, days)
        and other.is_settled(season, rank) {
      self = other
    }

    favored.insert(0, round.crowded.first_where(higher => not favored.has(higher)) else return)
  }
}

// A round that opens no more days may still show that a higher priority can have more fish.
fn Draft.merit(self, season: Season, rank: Size, days: [Opening]) -> (Int, List<Int>) {
  (@count_open(days), ranks_above(rank).map(higher => @catch_of(season, higher)))
}

fn Draft.count_open(self, days: [Opening]) -> Int { days.count(opening => @calendar.has(opening)) }

// Returns a priority's whole cautious fish, as far as they're wanted.
fn Draft.catch_of(self, season: Season, rank: Size) -> Int {
  fish = whole_fish(cautious_catch(season, rank, @calendar))
  min(fish, season.priorities[rank].wanted else fish)
}

// One try at other days for the higher priorities.
type Round {
  draft: Draft?,        // none if one of them got less than it had, or lost an announced day
  crowded: List<Size>,  // those that got less, or that an announced day gave way to
}

// Gives each priority above the rank its days again, around the fixed ones.
fn Draft.choose_again(self, season: Season, rank: Size, fixed: Calendar, favored: [Size]) -> Round {
  var draft = Draft { weak_run: @weak_run, calendar: fixed, announced: @announced }
  for at, next in favored {
    var calendar = copy draft.calendar
    falls_short = not rules.gets_all_wanted(season, next, :cautious, @calendar)
    enough = @catch_of(season, next)
    if open_days(season, next, favored[..at], none, edit calendar, falls_short, enough) is :met {
      draft.calendar = calendar
    }
  }

  kept = @kept()
  var crowded = List<Size>()
  for next in ranks_above(rank) {
    open = draft.kept()
    draft.serve_around(season, next, favored)
    has_less = draft.catch_of(season, next) < @catch_of(season, next)
    if has_less or not draft.calendar.has_all(open) { crowded.push(next) }
    if has_less or not draft.calendar.has_all(kept) { return Round { draft: none, crowded } }
  }

  Round { draft, crowded }
}

// Adds a priority's days around the lower ones' announced days. Those give way as far as it needs
// to get what it would without them.
fn Draft.serve_around(edit self, season: Season, rank: Size, favored: [Size]) {
  own = @announced.filter(opening => opening.rank == rank)
  spared = favored.filter(lower => lower > rank)
  @calendar.retain(opening => opening.rank != rank or own.has(opening))
  open_announced(season, ranks_above(rank), own, edit @calendar)
  var around = copy self
  if around.add_days(season, rank, spared) {
    self = around
    return
  }

  var alone = @above(rank + 1)
  _ = alone.add_days(season, rank)
  owed = alone.catch_of(season, rank)
  if around.gets(season, rank, owed) {
    self = around
    return
  }

  lower = @kept().keys()
  _ = @add_days(season, rank, spared, falls_short: true)
  if @gets(season, rank, owed) { return }

  self = alone
  open_announced(season, ranks_above(rank + 1), lower, edit @calendar)
}

// Says whether it catches that many whole fish, and loses none that it needs to a lower priority.
fn Draft.gets(self, season: Season, rank: Size, fish: Int) -> Bool {
  @catch_of(season, rank) >= fish
    and Forecast.all.all(forecast => rules.gets_share(season, rank, forecast, @calendar))
}

// Days may have been chosen around one that then gave way. This says that no day is left closed
// for its sake, and that nobody has other days just to make up for it.
fn Draft.is_settled(self, season: Season, rank: Size) -> Bool {
  @canceled(season) is not none and ranks_above(rank).all(higher => {
    if rules.gets_all_wanted(season, higher, :cautious, @calendar) {
      rules.is_owed_its_other_days(season, higher, @calendar)
    } else {
      @obstacles(season, higher).all(found => not found.is_empty())
    }
  })
}
