// Has the higher priorities choose their other days again, around a lower one's announced days.
part of planner

// Even once the sweeps are spent, the higher priorities may choose again this many times.
const least_rounds = 3

// One try at other days for the priorities above a rank.
type Round {
  rank: Size,                 // the priority whose turn it is
  announced: Calendar,        // the days that they choose around
  required: Calendar,         // those of them that can't give way
  spares_fish: Bool = false,  // whether they try to leave those days' fish alone
  favored: List<Size> = [],   // those that have days set aside before anyone chooses
}

// Takes the best of some rounds, if it's better. Each favors one more that was crowded out.
fn Draft.rearrange(edit self, season: Season, take round: Round, edit sweeps_left: Int) {
  before = self
  while sweeps_left > 0 or round.favored.size < least_rounds {
    sweeps_left -= round.rank + round.favored.size
    var crowded = List<Size>()
    if round.play(season, before, edit crowded) is some(other)
        and other.merit(season, round.rank) > @merit(season, round.rank)
        and other.is_settled(season, round.rank) {
      self = other
    }

    next = crowded.first_where(higher => not round.favored.has(higher)) else return
    round.favored.insert(0, next)
  }
}

// Drafts are compared by these fields in order, and each list from the highest priority down.
data Merit {
  announced_days_open: Int,
  fish_for_higher: List<Int>,
  fish_on_announced_days: List<Int>,
}

Merit is Ordered

fn Draft.merit(self, season: Season, rank: Size) -> Merit {
  Merit {
    announced_days_open: @kept().size,
    fish_for_higher: ranks_above(rank).map(higher => wanted_fish(season, higher, @calendar)),
    fish_on_announced_days: ranks_down_to(rank).map(next => {
      wanted_fish(season, next, rules.without_other_days(season, next, @calendar))
    }),
  }
}

// Days may have been chosen around one that then gave way. This says that no day is left closed
// for its sake, and that nobody has other days just to make up for it.
fn Draft.is_settled(self, season: Season, rank: Size) -> Bool {
  @justifies_its_closures(season) and ranks_above(rank).all(higher => {
    if rules.check_is_met(season, higher, :cautious, @calendar) {
      rules.check_needs_its_other_days(season, higher, @calendar)
    } else {
      @closed_days(season, higher).all(day => day.is_ruled_out())
    }
  })
}

// Gives each higher priority its days again. Returns none if one does worse than before, or closes
// a required day. `crowded` gets those that did worse, or that took an announced day or its fish.
fn Round.play(self, season: Season, before: Draft, edit crowded: List<Size>) -> Draft? {
  var draft = Draft {
    ..before,
    calendar: @set_days_aside(season, before.calendar),
    cut_short: Set(),
  }

  for rank in ranks_above(@rank) {
    open = draft.kept()
    met = @met_below(season, rank, draft.calendar)
    @choose_again(season, rank, edit draft)
    is_worse = not draft.has_as_much(season, rank, before)
      or (@spares_fish and draft.has_moved_onto_weak_run(season, rank, before))
    has_intruded =
      not draft.calendar.has_all(open) or not @met_below(season, rank, draft.calendar).has_all(met)
    if is_worse or has_intruded { crowded.push(rank) }
    if is_worse or not draft.calendar.has_all(@required) { return none }
  }

  draft.open_own(season, @rank)
  draft
}

// Returns the lower priorities, as far down as the one whose turn it is.
fn Round.ranks_below(self, rank: Size) -> List<Size> {
  ranks_down_to(@rank).filter(lower => lower > rank)
}

// Returns the lower priorities that their announced days meet, if this round spares their fish.
fn Round.met_below(self, season: Season, rank: Size, calendar: Calendar) -> Set<Size> {
  if not @spares_fish { return Set() }
  Set.of(@ranks_below(rank).filter(lower => is_met_by_announced(season, lower, calendar)))
}

// Returns the announced days, with others that give each favored priority what it had, if any do.
fn Round.set_days_aside(self, season: Season, before: Calendar) -> Calendar {
  var calendar = @announced
  for at, rank in @favored {
    was_met = rules.check_is_met(season, rank, :cautious, before)
    request = Request {
      rank,
      target: wanted_fish(season, rank, before),
      protected: @met_below(season, rank, calendar).keys() + @favored[..at],
      avoided: none,
      eligible: if was_met { :any_day } else { :unshared_days },
    }

    var tried = copy calendar
    if choosing.open_days(season, request, edit tried) is :met { calendar = tried }
  }

  calendar
}

// Chooses a priority's other days around the lower ones'. Those give way as far as it needs, to get
// what it would without them.
fn Round.choose_again(self, season: Season, rank: Size, edit draft: Draft) {
  draft.calendar = rules.without_other_days(season, rank, draft.calendar)
  draft.open_own(season, rank)
  request = draft.request(season, rank)
  around = @choose_around(season, request, draft)
  if rules.check_is_met(season, rank, :cautious, around.calendar) {
    draft = around
    return
  }

  var alone = draft.down_to(rank).with_days(season, request)
  if around.does_as_well(season, rank, alone) {
    draft = around
    return
  }

  unshared = @choose_around(season, Request { ..request, eligible: :unshared_days }, draft)
  if unshared.does_as_well(season, rank, alone) {
    draft = unshared
    return
  }

  open_announced(season, ranks_down_to(rank), draft.kept().keys(), edit alone.calendar)
  draft = alone
}

// Adds a priority's other days. To spare fish, it leaves those of every lower one's announced days
// if it can do as well that way, or else of the days that meet their priorities.
fn Round.choose_around(self, season: Season, request: Request, before: Draft) -> Draft {
  rank = request.rank
  favored = @favored.filter(next => next > rank)
  usual = before.with_days(season, request.protecting(favored))
  if not @spares_fish { return usual }

  lower = @ranks_below(rank)
  for spared in [lower, @met_below(season, rank, before.calendar).keys()] {
    if spared.all(next => usual.has_as_much(season, next, before)) { break }
    protected = lower.filter(next => favored.has(next) or spared.has(next))
    other = before.with_days(season, request.protecting(protected))
    if other.has_moved_onto_weak_run(season, rank, usual) { continue }
    if other.has_as_much(season, rank, usual) { return other }
  }

  usual
}

// Returns a priority's whole cautious fish, as far as they're wanted.
fn wanted_fish(season: Season, rank: Size, calendar: Calendar) -> Int {
  fish = whole_fish(choosing.cautious_catch(season, rank, calendar))
  min(fish, season.priorities[rank].wanted else fish)
}

fn Draft.has_as_much(self, season: Season, rank: Size, other: Draft) -> Bool {
  wanted_fish(season, rank, @calendar) >= wanted_fish(season, rank, other.calendar)
}

// Says whether a priority has as much, and loses none that it needs to a lower one.
fn Draft.does_as_well(self, season: Season, rank: Size, other: Draft) -> Bool {
  @has_as_much(season, rank, other)
    and Forecast.all.all(forecast => rules.check_has_its_share(season, rank, forecast, @calendar))
}

fn Draft.has_moved_onto_weak_run(self, season: Season, rank: Size, before: Draft) -> Bool {
  before.avoids_weak_run(season, rank) and not @avoids_weak_run(season, rank)
}

// Its announced days aren't judged.
fn Draft.avoids_weak_run(self, season: Season, rank: Size) -> Bool {
  weak = @weak_run else return true
  var calendar = rules.without_other_days(season, rank, @calendar)
  others = @calendar.difference(calendar)
  not others.any(opening => choosing.would_catch(season, season.runs[weak], opening, edit calendar))
}
