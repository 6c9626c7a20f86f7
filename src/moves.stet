// Moves the higher priorities' days, where that lets a lower one be met too.
part of planner

// Does nothing unless this priority and the higher ones are all met afterward.
fn Draft.move_days_for(edit self, season: Season, rank: Size) {
  // Days are only moved while all who can still fish are met, so nobody who is short loses by it.
  may_move = ranks_above(rank).all(higher => {
    season.is_over_for(higher) or rules.check_is_met(season, higher, :cautious, @calendar)
  })

  if not may_move { return }

  // Meeting them all comes before avoiding the weak run.
  for avoided in [@weak_run, none] {
    calendar = meet_all_around(season, rank, avoided, @kept()) else continue
    moved = Draft { ..self, calendar }
    if not moved.justifies_its_closures(season) { continue }
    self = moved
    return
  }
}

// A higher priority may have taken the only days that suit this one, when others would do. So this
// lets it choose first, and returns the calendar if it and all the higher ones are then met in
// full, apart from any whose dates are over.
fn meet_all_around(season: Season, rank: Size, avoided: Size?, announced: Calendar) -> Calendar? {
  // Announced days stay, and so does the catch of any priority that they meet.
  var calendar = copy announced
  var protected =
    ranks_above(rank).filter(higher => rules.check_is_met(season, higher, :cautious, calendar))
  for next in [rank] + ranks_above(rank).filter(higher => not season.is_over_for(higher)) {
    request = Request(season, next, copy protected, avoided)
    if choosing.open_days(season, request, edit calendar) is not :met { return none }
    protected.push(next)
  }

  calendar
}
