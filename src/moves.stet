// Moves the higher priorities' days, where that lets a lower one be met too.
part of planner

// A higher priority may have taken the only days that suit this one, when others would do. So this
// lets it choose first, and returns the calendar if it and all the higher ones are then met in
// full, apart from any whose dates are over.
fn meet_all_around(season: Season, rank: Size, avoided: Size?, announced: Calendar) -> Calendar? {
  // Announced days stay, and so does the catch of any priority that they meet.
  var calendar = copy announced
  var protected =
    ranks_above(rank).filter(higher => rules.gets_all_wanted(season, higher, :cautious, calendar))
  for next in [rank] + ranks_above(rank).filter(higher => not season.is_over_for(higher)) {
    request = Request(season, next, protected, avoided)
    if choosing.open_days(season, request, edit calendar) is not :met { return none }
    protected.push(next)
  }

  calendar
}
