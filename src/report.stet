// Writes a plan as the text that staff take to the council.
import time { Date }
import unicode { Align }
import zone
import ./amounts { Share, one_fish, whole_fish }
import ./counts
import ./ledger { Ledger }
import ./planner { Obstacle, Plan, Standing }
import ./river
import ./rules
import ./season { Calendar, Forecast, Opening, Run, Season }
import ./timing
import ./withdrawals

pub fn write(season: Season, plan: Plan) -> Text {
  // No calendar is written out unless it keeps the rules.
  proved require rules.is_sound(season, plan.calendar)

  order = withdrawals.order(season, plan.calendar)
  sections = [
    goal_warnings(season, plan.calendar)
      + date_warnings(season)
      + timing_warnings(season, plan.calendar)
      + count_warnings(season, plan.calendar)
      + announcement_warnings(season, plan),
    fished_section(season),
    calendar_section(season, plan.calendar),
    priorities_section(season, plan),
    catches_section(season, plan.calendar),
    runs_section(season, plan.calendar),
    withdrawals_section(season, order),
    low_runs_section(season, order),
    relief_section(season, order),
  ]
  sections.filter(section => not section.is_empty()).join("\n")
}

// Lines up the rows. The columns from `first_number` on are aligned to the right.
fn columns(rows: [List<Text>], first_number: Int) -> Text {
  alignments =
    List.filled_by(rows[0].size, at => if at < first_number { Align.left } else { :right })
  unicode.format_table(rows, alignments)
}

fn date_text(day: Int) -> Text {
  zone.format("%a %F", Date.from_day_number(day).start_of_day())
}

// Returns each run's ledger.
fn ledgers(season: Season, forecast: Forecast, calendar: Calendar) -> List<Ledger> {
  season.runs.map(run => ledger.ledger(season, run, forecast, calendar))
}

// Returns the run's cautious spawners if it misses its goal even with no fishing.
fn spawners_if_short(season: Season, run: Run, calendar: ProofOnly<Calendar>) -> Int? {
  proved require rules.is_protected(season, run, calendar)
  spec unfished = river.spawners(run, run.arrivals(:cautious), Calendar()) / one_fish
  claim if result is some(fish) { fish == unfished < run.goal } else { unfished >= run.goal }

  // The warning can say that no opening takes any, and a run with no warning meets its goal.
  claim if result is not none {
    rules.is_untouched(season, run, calendar)
  } else {
    river.spawners(run, run.arrivals(:cautious), calendar) >= run.goal * one_fish
  }

  spec arrivals = run.arrivals(:cautious)
  proof river.more_fish_or_less_fishing_never_harms(run, arrivals, calendar, arrivals, Calendar())
  spawning = ledger.ledger(season, run, :cautious, Calendar()).spawning
  if spawning < run.goal { spawning } else { none }
}

fn goal_warnings(season: Season, calendar: Calendar) -> Text {
  proved require rules.is_sound(season, calendar)

  fishing = if season.today is none { "fishing" } else { "more fishing" }
  var text = ""
  for run in season.runs {
    unfished = spawners_if_short(season, run, proof_only(calendar)) else continue
    text.add(
      "WARNING: {run.name} misses its goal of {run.goal.with_commas()} even with no {fishing}.\n"
    )
    text.add(
      "The cautious forecast leaves {unfished.with_commas()} to spawn. No opening takes any.\n"
    )
  }

  text
}

fn date_warnings(season: Season) -> Text {
  var text = ""
  for run in season.runs {
    if not timing.misses_all_dates(season, run) { continue }
    first_day = Date.from_day_number(run.first_day)
    text.add("WARNING: no priority's dates meet {run.name}. Check its first_day, {first_day}.\n")
  }

  text
}

fn shift_to_warn_of(season: Season, run: Run, calendar: Calendar) -> timing.Shift? {
  proved require run.fits(season.priorities), rules.is_protected(season, run, calendar)

  // Rule 7 of NOTES.md. A run that misses its goal unfished has a warning of its own.
  spec unfished = river.spawners(run, run.arrivals(:cautious), Calendar()) / one_fish
  claim (result is none)
    == (unfished < run.goal
      or every days in -3..=3 { timing.spawners_if_late(run, days, calendar) >= run.goal })

  if spawners_if_short(season, run, proof_only(calendar)) is not none { return none }
  timing.worst_shift(season, run, calendar)
}

fn timing_warnings(season: Season, calendar: Calendar) -> Text {
  proved require rules.is_sound(season, calendar)

  var text = ""
  for run in season.runs {
    shift = shift_to_warn_of(season, run, calendar) else continue
    days = shift.days.abs().with_noun("day", "days")
    direction = if shift.days < 0 { "early" } else { "late" }
    text.add(
      "WARNING: if {run.name} comes {days} {direction}, {shift.spawning.with_commas()} would spawn "
        + "against its goal of {run.goal.with_commas()}.\n"
    )
  }

  text
}

// Returns the run's spawners if its excess count is only early, and it would then miss its goal.
fn spawners_if_only_early(season: Season, run: Run, calendar: Calendar) -> Int? {
  proved require rules.is_protected(season, run, calendar)

  // Rule 7 of NOTES.md. A run that misses its goal unfished has a warning of its own.
  spec unfished = river.spawners(run, run.arrivals(:cautious), Calendar()) / one_fish
  spec early = river.spawners(run, counts.arrivals_if_only_early(run), calendar) / one_fish
  claim (result is none) == (unfished < run.goal or early >= run.goal)
  claim if result is some(fish) { fish == early and counts.excess_count(run) > 0 }

  if spawners_if_short(season, run, proof_only(calendar)) is not none { return none }
  fates = river.follow_run(season, run, counts.arrivals_if_only_early(run), calendar)
  spawning = whole_fish(fates.spawning)
  if spawning < run.goal { spawning } else { none }
}

fn count_warnings(season: Season, calendar: Calendar) -> Text {
  proved require rules.is_sound(season, calendar)

  var text = ""
  for run in season.runs {
    if spawners_if_only_early(season, run, calendar) is some(spawning) {
      text.add(
        "WARNING: the count of {run.name} is {counts.excess_count(run).with_commas()} ahead of "
          + "the cautious forecast. If it's only early, {spawning.with_commas()} would spawn "
          + "against its goal of {run.goal.with_commas()}.\n"
      )
    }

    if not counts.is_behind(run) { continue }
    text.add(
      "WARNING: the count of {run.name} so far is {counts.so_far(run).with_commas()}, "
        + "against a cautious forecast of {run.forecast_so_far.with_commas()}.\n"
    )
  }

  text
}

fn announcement_warnings(season: Season, plan: Plan) -> Text {
  var text = ""
  for opening in season.announced_ahead() {
    obstacle = plan.canceled.get(opening) else continue
    date = Date.from_day_number(opening.day)
    text.add(
      "WARNING: {date} was announced for {season.priorities[opening.rank].name}, "
        + "but is closed {obstacle_text(season, obstacle)}.\n"
    )
  }

  text
}

fn fished_section(season: Season) -> Text {
  today = season.today else return ""
  cautious = ledgers(season, :cautious, Calendar())
  var rows: List<List<Text>> = [["Priority", "Days"] + season.runs.map(run => run.name)]
  for rank, priority in season.priorities {
    figures = [season.days_fished(rank)] + cautious.map(account => account.caught[rank])
    rows.push([priority.name] + figures.map(count => count.with_commas()))
  }

  "FISHED BEFORE {Date.from_day_number(today)}\n"
    + "Catches that weren't reported are estimated under the cautious forecast.\n\n"
    + columns(rows, 1)
}

// Returns each opening's expected catch of the run that it's for. Part fish are carried on to the
// priority's next day, so that its fished and proposed days add up to its total.
fn daily_catches(season: Season, calendar: Calendar) -> Map<Opening, Int> {
  fished = river.follow_season(season, :expected, Calendar())
  var catches = Map<Opening, Int>(), totals = List<Int>()
  for rank, priority in season.priorities { totals.push(fished[priority.run].caught[rank]) }
  for opening in calendar.keys().sorted_by(each_opening => each_opening.day) {
    priority = season.priorities[opening.rank]
    fates = river.follow_day(season, :expected, season.arrival_day(opening), calendar)
    before = whole_fish(totals[opening.rank])
    totals[opening.rank] += fates[priority.run].caught[opening.rank]
    catches[opening] = whole_fish(totals[opening.rank]) - before
  }

  catches
}

fn calendar_section(season: Season, calendar: Calendar) -> Text {
  if calendar.is_empty() { return "PROPOSED CALENDAR\nEvery reach stays closed.\n" }

  catches = daily_catches(season, calendar)
  var rows: List<List<Text>> = [["Date"] + season.reaches]
  for day in Set.of(calendar.keys().map(opening => opening.day)).keys().sorted() {
    var cells = List.filled(season.reaches.size, List<Text>())
    for rank, priority in season.priorities {
      fish = catches.get(Opening { rank, day }) else continue
      cells[priority.reach].push("{priority.name} ({fish.with_commas()})")
    }

    rows.push(
      [date_text(day)] + cells.map(cell => if cell.is_empty() { "-" } else { cell.join(", ") })
    )
  }

  "PROPOSED CALENDAR\n"
    + "Each opening shows its expected catch of the run that it's for. All other days are closed.\n\n"
    + columns(rows, rows[0].size)
}

fn priorities_section(season: Season, plan: Plan) -> Text {
  if season.priorities.is_empty() { return "" }

  cautious = ledgers(season, :cautious, plan.calendar)
  expected = ledgers(season, :expected, plan.calendar)
  var notes = ""
  var rows: List<List<Text>> = [
    ["Priority", "Reach", "Gear", "Run", "Days", "Wanted", "Cautious", "Expected"],
  ]
  for rank, priority in season.priorities {
    caught = cautious[priority.run].caught[rank]
    proposed = plan.calendar.count(opening => opening.rank == rank)
    rows.push([
      "{rank + 1}. {priority.name}",
      season.reaches[priority.reach],
      priority.gear,
      season.runs[priority.run].name,
      (season.days_fished(rank) + proposed).with_commas(),
      priority.wanted.map(fish => fish.with_commas()) else "any",
      caught.with_commas(),
      expected[priority.run].caught[rank].with_commas(),
    ])
    notes.add(standing_note(season, rank, caught, plan.standings[rank]))
  }

  "PRIORITIES\n" + columns(rows, 4) + notes
}

// Says why a priority gets no more, unless it has what it wants.
fn standing_note(season: Season, rank: Size, caught: Int, standing: Standing) -> Text {
  :limited(closed_days, is_best) = standing else return ""
  priority = season.priorities[rank]
  var note = if priority.wanted is some(wanted) {
    "\n{priority.name} is {(wanted - caught).with_commas()} short under the cautious forecast:\n"
  } else {
    "\n{priority.name} takes what can be spared under the cautious forecast:\n"
  }

  for obstacle, count in closed_days {
    note.add("  {count.with_noun("day", "days")} closed {obstacle_text(season, obstacle)}\n")
  }

  if closed_days.is_empty() {
    days = if season.today is none { "day" } else { "day left" }
    note.add("  no other {days} within its dates has any to catch\n")
  }

  if not is_best {
    note.add("  the search was cut short, so other days might catch more\n")
  }

  note
}

fn obstacle_text(season: Season, obstacle: Obstacle) -> Text {
  match obstacle {
    :protects(:goal(run) | :whole_run(run)) => "for the {season.runs[run].name} spawning goal"
    :protects(:need(rank)) => "to leave fish for {season.priorities[rank].name}"
    :gear_in_use(rank) => "while {season.priorities[rank].name} fishes the same gear there"
    :fished_below => "while a lower priority meets the same fish first"
  }
}

fn catches_section(season: Season, calendar: Calendar) -> Text {
  if calendar.is_empty() { return "" }

  expected = ledgers(season, :expected, calendar)
  var rows: List<List<Text>> = [["Priority"] + season.runs.map(run => run.name)]
  for rank, priority in season.priorities {
    rows.push([priority.name] + expected.map(account => account.caught[rank].with_commas()))
  }

  "EXPECTED CATCHES\n" + columns(rows, 1)
}

fn runs_section(season: Season, calendar: Calendar) -> Text {
  var rows: List<List<Text>> = [
    ["Run", "Forecast", "Arriving", "Caught", "Lost", "Spawning", "Goal"],
  ]
  for run in season.runs {
    for forecast in Forecast.all {
      account = ledger.ledger(season, run, forecast, calendar)
      figures = [account.arriving, account.caught.sum(), account.lost, account.spawning, run.goal]
      rows.push([run.name, forecast.name] + figures.map(count => count.with_commas()))
    }
  }

  "RUNS\n" + columns(rows, 2)
}

fn withdrawals_section(season: Season, order: [Opening]) -> Text {
  if order.is_empty() { return "" }

  spawners = season.runs.map(run => withdrawals.column(season, run, order))
  var rows: List<List<Text>> = [
    ["Order", "Date", "Reach", "Priority"] + season.runs.map(run => run.name),
  ]
  for at, opening in order {
    priority = season.priorities[opening.rank]
    var row: List<Text> = [
      "{at + 1}",
      date_text(opening.day),
      season.reaches[priority.reach],
      priority.name,
    ]
    for column in spawners {
      row.push(column[at].map(fish => fish.with_commas()) else "-")
    }

    rows.push(row)
  }

  "OPENINGS TO WITHDRAW FIRST\n"
    + "Each row shows the cautious forecast's spawners once it and those above it are withdrawn.\n"
    + "A dash means that it takes none of that run in that forecast, and needn't close for its sake.\n\n"
    + columns(rows, 4)
}

const shortfall_percents = [5, 10, 20, 30, 50]

fn shortfall_headings() -> List<Text> { shortfall_percents.map(percent => "{percent}% low") }

fn low_runs_section(season: Season, order: [Opening]) -> Text {
  if order.is_empty() { return "" }

  var rows: List<List<Text>> = [["Run"] + shortfall_headings()]
  for run in season.runs {
    figures = shortfall_percents.map(percent => {
      withdrawals.count_needed(season, run, order, Share.units(percent * 10_000))
    })

    rows.push([run.name] + figures.map(count => count_text(count)))
  }

  "IF A RUN COMES IN BELOW THE CAUTIOUS FORECAST\n"
    + "Withdraw these openings to keep its goal. \"all!\" means that it misses the goal even then.\n\n"
    + columns(rows, 1)
}

fn relief_section(season: Season, order: [Opening]) -> Text {
  proved require withdrawals.is_lowest_first(order)

  if order.is_empty() { return "" }

  var rows: List<List<Text>> = [["Priority"] + shortfall_headings()]
  for rank, priority in season.priorities {
    cells = shortfall_percents.map(percent => {
      relief = withdrawals.relief(season, rank, order, Share.units(percent * 10_000))
      "{count_text(relief.count)} ({relief.caught.with_commas()})"
    })

    rows.push([priority.name] + cells)
  }

  "TO PROTECT THE PRIORITIES IN A LOW RUN\n"
    + "Withdraw these lower openings to leave each the catch shown. A goal may need more.\n\n"
    + columns(rows, 1)
}

fn count_text(count: Size?) -> Text {
  match count {
    none => "all!"
    some(0) => "none"
    some(1) => "1"
    some(last) => "1-{last}"
  }
}
