// Reads the file that fishery staff write, and refuses one that doesn't make sense.
import json { Json }
import time { Date }
import unicode
import ./amounts { Fish, Share, whole_fish }
import ./river { is_gear_of }
import ./season { Calendar, Fished, Haul, Hazard, Opening, Priority, Run, Season }

pub data SeasonFile is Json {
  reaches: List<ReachEntry>,
  runs: List<RunEntry>,
  gear: List<GearEntry>,
  priorities: List<PriorityEntry>,
  today: Date? = none,
  fished: List<FishedEntry> = [],
}

pub data ReachEntry { name: Text, travel_days: u32, loss: Share = 0 }

pub data RunEntry {
  name: Text,
  goal: Fish,
  last_reach: Text? = none,
  final_loss: Share = 0,
  first_day: Date,
  expected: List<Fish>,
  cautious: List<Fish>,
  counted: List<Fish> = [],
}

pub data GearEntry { name: Text, catch_rates: Map<Text, Share> }

pub data PriorityEntry {
  name: Text,
  reach: Text,
  gear: Text,
  run: Text,
  wanted: Fish? = none,
  from: Date,
  to: Date,
  announced: List<Date> = [],
}

pub data FishedEntry { priority: Text, date: Date, caught: Map<Text, Fish> = Map() }

pub data Invalid { message: Text }

fn invalid(message: Str) -> Invalid { Invalid { message } }

// The season has the file's reaches, runs and priorities, in the file's order.
pub spec fn SeasonFile.describes(self, season: Season) -> Bool {
  season.reaches == @reaches.map(reach => reach.name)
    and season.today == @today.map(date => date.day_number())
    and season.priorities.size == @priorities.size
    and season.runs.size == @runs.size
    and (every rank, entry in @priorities { @describes_priority(entry, season.priorities[rank]) })
    and (every at, entry in @runs { @describes_run(entry, season.runs[at], season.priorities) })
}

pub spec fn SeasonFile.describes_priority(self, entry: PriorityEntry, priority: Priority) -> Bool {
  priority.name == entry.name
    and priority.gear == entry.gear
    and priority.wanted == entry.wanted
    and priority.first_day == entry.from.day_number()
    and priority.last_day == entry.to.day_number()
    and priority.announced == entry.announced.map(date => date.day_number())
    and priority.run < @runs.size
    and @runs[priority.run].name == entry.run
    and priority.reach < @reaches.size
    and @reaches[priority.reach].name == entry.reach
    and priority.days_from_mouth == @reaches[..priority.reach + 1].sum(reach => reach.travel_days)
}

pub spec fn SeasonFile.describes_run(
  self,
  entry: RunEntry,
  run: Run,
  priorities: [Priority],
) -> Bool {
  run.name == entry.name
    and run.goal == entry.goal
    and run.first_day == entry.first_day.day_number()
    and run.counted_days == entry.counted.size
    and run.counted_days <= min(entry.cautious.size, entry.expected.size)
    and run.cautious == entry.counted + entry.cautious[run.counted_days..]
    and run.expected == entry.counted + entry.expected[run.counted_days..]
    and run.forecast_so_far == entry.cautious[..run.counted_days].sum()
    and run.route
      == @route_through(@reaches_swum(entry), entry.name, priorities)
        + [Hazard { cause: :river, share: entry.final_loss }]
    and @describes_fished(entry.name, run.fished)
}

// The run has the file's fished days and no others, each with the catch that's reported of it.
pub spec fn SeasonFile.describes_fished(self, run: Str, fished: Fished) -> Bool {
  (every entry in @fished {
    @opening_of(entry) is some(opening) and fished.get(opening) == entry.haul(run)
  })
    and (every opening, _ in fished {
      any entry in @fished { @opening_of(entry) == opening }
    })
}

pub spec fn SeasonFile.opening_of(self, entry: FishedEntry) -> Opening? {
  rank = try @priorities.find_where(priority => priority.name == entry.priority)
  Opening { rank, day: entry.date.day_number() }
}

// How many reaches the run swims through.
pub spec fn SeasonFile.reaches_swum(self, run: RunEntry) -> Int {
  name = run.last_reach else return @reaches.size
  (@reaches.find_where(reach => reach.name == name) else -1) + 1
}

// What a run meets in the first reaches: in each, its loss and then the gear that's set there.
pub spec fn SeasonFile.route_through(
  self,
  count: Int,
  run: Str,
  priorities: [Priority],
) -> [Hazard] {
  if not 0 < count <= @reaches.size { return [] }
  @route_through(count - 1, run, priorities)
    + [Hazard { cause: :river, share: @reaches[count - 1].loss }]
    + @gear_in(count - 1, run, priorities)
}

// The gear of those priorities that fish in a reach, with the highest one's first.
pub spec fn SeasonFile.gear_in(self, reach: Int, run: Str, priorities: [Priority]) -> [Hazard] {
  lowest = priorities.last() else return []
  rank = Size.of(priorities.size - 1) else return []
  higher = @gear_in(reach, run, priorities[..rank])
  if lowest.reach != reach { return higher }
  share = @listed_rate(lowest.gear, run) else return higher
  higher + [Hazard { cause: :fishery(rank, lowest.days_from_mouth), share }]
}

pub spec fn SeasonFile.listed_rate(self, gear_name: Str, run: Str) -> Share? {
  at = try @gear.find_where(gear => gear.name == gear_name)
  @gear[at].catch_rates.get(run)
}

pub spec fn SeasonFile.is_all_past(self) -> Bool {
  (every entry in @fished { @is_past(entry.date.day_number()) })
    and (every run in @runs { @has_past_counts(run) })
}

pub spec fn SeasonFile.has_past_counts(self, run: RunEntry) -> Bool {
  run.counted.is_empty() or @is_past(run.first_day.day_number() + run.counted.size - 1)
}

pub spec fn SeasonFile.is_past(self, day: Int) -> Bool {
  @today is some(today) and day < today.day_number()
}

pub spec fn are_distinct(names: [Text]) -> Bool {
  every j in 0..names.size {
    every i in 0..j { names[i] != names[j] }
  }
}

pub fn parse(source: [u8]) -> Season {
  claim if succeeds {
    any json.decode_strict<SeasonFile>(_) returned file { file.describes(result) }
  }

  file = json.decode_strict<SeasonFile>(source) catch e { fail invalid("{e}") }
  file.to_season()
}

pub fn SeasonFile.to_season(self) -> Season {
  claim if succeeds { @describes(result) }

  // Whatever has been fished or counted is before today.
  claim if succeeds { @is_all_past() }

  // A name can only mean one thing.
  claim if succeeds {
    are_distinct(result.reaches)
      and are_distinct(@runs.map(run => run.name))
      and are_distinct(@gear.map(gear => gear.name))
  }

  if @reaches.is_empty() { fail invalid("there are no reaches") }
  if @runs.is_empty() { fail invalid("there are no runs") }
  check_names("reach", @reach_names())
  check_names("run", @run_names())
  check_names("gear", @gear.map(gear => gear.name))
  check_names("priority", @priorities.map(priority => priority.name))
  for gear in @gear { @check_rates(gear) }
  for run in @runs { check_forecast(run) }
  @check_past()

  var priorities = List<Priority>(), runs = List<Run>()
  for rank, entry in @priorities {
    // The priorities so far are the file's first ones.
    invariant priorities.size == rank
    invariant every i in 0..rank { @describes_priority(@priorities[i], priorities[i]) }

    priorities.push(@to_priority(entry))
  }

  for at, entry in @runs {
    invariant runs.size == at
    invariant every run in runs { run.fits(priorities) }

    // The runs so far are the file's first ones.
    invariant every i in 0..at { @describes_run(@runs[i], runs[i], priorities) }

    runs.push(@to_run(entry, priorities))
  }

  season = Season(@reach_names(), runs, priorities, @today.map(date => date.day_number()))
  @check_catches(season)
  season
}

fn SeasonFile.reach_names(self) -> List<Text> { @reaches.map(reach => reach.name) }

fn SeasonFile.run_names(self) -> List<Text> { @runs.map(run => run.name) }

// Names that differ only in case count as the same, since a reader of the plan would confuse them.
fn check_names(kind: Str, names: [Text]) {
  claim if succeeds { are_distinct(names) }

  var seen = Set<Text>()
  for name in names {
    if unicode.trim(name).is_empty() { fail invalid("a {kind} has a blank name") }
    if name.char_list().any(char => char.is_unsafe_to_print()) {
      fail invalid("the name of a {kind} has a control character")
    }

    if not seen.add(unicode.name_key(name)) { fail invalid("{kind} '{name}' is listed twice") }
  }
}

fn find_name(owner: Str, kind: Str, name: Str, names: [Text]) -> Size {
  names.find_where(each_name => each_name == name)
    else fail invalid("{owner}: there is no {kind} named '{name}'")
}

// A missing rate isn't taken as 0, since that would hide a catch of the weak run.
fn SeasonFile.check_rates(self, gear: GearEntry) {
  owner = "gear '{gear.name}'"
  for name, _ in gear.catch_rates { _ = find_name(owner, "run", name, @run_names()) }
  for run in @runs {
    if not gear.catch_rates.has(run.name) {
      fail invalid("{owner}: there is no catch rate for '{run.name}' (write 0 if it takes none)")
    }
  }
}

fn check_forecast(run: RunEntry) {
  claim if succeeds { run.cautious.size == run.expected.size }

  owner = "run '{run.name}'"
  if run.expected.size != run.cautious.size {
    fail invalid("{owner}: expected and cautious must have the same number of days")
  }

  var total: Fish = 0
  for index, expected in run.expected {
    date = run.first_day.plus_days(index)
      else fail invalid("{owner}: the forecast runs past the last possible date")
    if run.cautious[index] > expected {
      fail invalid("{owner}: the cautious forecast is above the expected one on {date}")
    }

    total = Fish.of(total + expected) else fail invalid("{owner}: more than a trillion fish")
  }
}

fn SeasonFile.check_past(self) {
  claim if succeeds { @is_all_past() }

  for run in @runs { @check_counts(run) }
  for entry in @fished { @check_fished(entry) }
}

fn SeasonFile.check_counts(self, run: RunEntry) {
  claim if succeeds { @has_past_counts(run) }

  if run.counted.is_empty() { return }

  owner = "run '{run.name}'"
  if run.counted.size > run.expected.size {
    counts = run.counted.size.with_noun("count", "counts")
    days = run.expected.size.with_noun("day", "days")
    fail invalid("{owner}: it has {counts} from {run.first_day}, but its forecast has {days}")
  }

  last = run.first_day.plus_days(run.counted.size - 1) else panic("the forecast has that day")
  counts = "{owner}: it has counts from {run.first_day} to {last}"
  today = @today else fail invalid("{counts}, but the season has no today")
  if last >= today {
    fail invalid("{counts}, but they must end before today, {today}")
  }

  var total: Fish = 0
  for fish in run.with_counts(run.expected) {
    total = Fish.of(total + fish) else fail invalid("{owner}: more than a trillion fish")
  }
}

fn RunEntry.with_counts(self, forecast: [Fish]) -> List<Fish> {
  @counted + forecast[@counted.size..]
}

fn FishedEntry.label(self) -> Text { "the day fished by '{@priority}' on {@date}" }

// A fished day is a fact, so it needn't keep to its priority's dates or to any rule.
fn SeasonFile.check_fished(self, entry: FishedEntry) {
  claim if succeeds { @is_past(entry.date.day_number()) }

  today = @today else fail invalid("{entry.label()}: the season has no today")
  if entry.date >= today {
    fail invalid("{entry.label()}: it isn't before today, {today}")
  }

  for name, _ in entry.caught { _ = find_name(entry.label(), "run", name, @run_names()) }
}

fn SeasonFile.to_opening(self, entry: FishedEntry) -> Opening {
  claim if succeeds { @opening_of(entry) == result }

  rank = @priorities.find_where(priority => priority.name == entry.priority)
    else fail invalid("{entry.label()}: there is no priority named '{entry.priority}'")
  Opening { rank, day: entry.date.day_number() }
}

pub fn FishedEntry.haul(self, run: Str) -> Haul {
  claim match result {
    :reported(fish) => @caught.get(run) == fish
    :at_rate => not @caught.has(run)
  }

  if @caught.get(run) is some(fish) { :reported(fish) } else { :at_rate }
}

fn SeasonFile.to_fished(self, run: Str) -> Fished {
  claim if succeeds { @describes_fished(run, result) }

  var fished = Fished()
  for entry in @fished {
    opening = @to_opening(entry)
    if fished.has(opening) { fail invalid("{entry.label()} is listed twice") }
    fished[opening] = entry.haul(run)
  }

  fished
}

// A catch that's too large leaves too few for those further up, so they're checked in the order in
// which the fish meet them.
fn SeasonFile.check_catches(self, season: Season) {
  days = @fished
    .map(entry => (@to_opening(entry), entry))
    .sorted_by(((opening, _)) => (opening.day, season.priorities[opening.rank].reach, opening.rank))
  for (opening, entry) in days {
    for run in season.runs {
      reported = entry.caught.get(run.name) else continue
      taken = whole_fish(river.follow_day_catch(season, run, :cautious, opening, Calendar()))
      if taken == reported { continue }

      travel_days = season.priorities[opening.rank].days_from_mouth
      arrival = entry.date.plus_days(-travel_days).map(date => "on {date}")
        else "{travel_days.with_commas()} days before"
      fail invalid(
        "{entry.label()}: it caught {reported.with_commas()} of '{run.name}', but only "
          + "{taken.with_commas()} passed that gear under the cautious forecast. "
          + "Check the catch, and the fish that reached the mouth {arrival}"
      )
    }
  }
}

// Returns the place of the highest reach that the run swims through.
fn SeasonFile.last_reach(self, run: RunEntry) -> Size {
  claim if succeeds and not @reaches.is_empty() { result + 1 == @reaches_swum(run) }

  name = run.last_reach else return @reaches.size - 1
  find_name("run '{run.name}'", "reach", name, @reach_names())
}

fn SeasonFile.to_priority(self, entry: PriorityEntry) -> Priority {
  claim if succeeds { @describes_priority(entry, result) }

  owner = "priority '{entry.name}'"
  reach = find_name(owner, "reach", entry.reach, @reach_names())
  run = find_name(owner, "run", entry.run, @run_names())
  _ = find_name(owner, "gear", entry.gear, @gear.map(gear => gear.name))
  if entry.to < entry.from { fail invalid("{owner}: its dates end before they begin") }
  if reach > @last_reach(@runs[run]) {
    fail invalid("{owner}: '{entry.run}' leaves the river below '{entry.reach}'")
  }

  check_announced(owner, entry)
  Priority {
    name: entry.name,
    reach,
    days_from_mouth: @reaches[..reach + 1].sum(passed => Int(passed.travel_days)),
    gear: entry.gear,
    run,
    wanted: entry.wanted,
    first_day: entry.from.day_number(),
    last_day: entry.to.day_number(),
    announced: entry.announced.map(date => date.day_number()),
  }
}

fn check_announced(owner: Str, entry: PriorityEntry) {
  claim succeeds == every at, date in entry.announced {
    entry.from <= date <= entry.to and not entry.announced[..at].has(date)
  }

  var seen = Set<Date>()
  for date in entry.announced {
    label = "{owner}: the announced day {date}"
    if not entry.from <= date <= entry.to {
      fail invalid("{label} is outside its dates, {entry.from} to {entry.to}")
    }

    if not seen.add(date) { fail invalid("{label} is listed twice") }
  }
}

fn SeasonFile.catch_rate(self, gear_name: Str, run_name: Str) -> Share {
  claim @listed_rate(gear_name, run_name) == result

  gear = @gear.first_where(gear => gear.name == gear_name) else panic("the gear was looked up")
  gear.catch_rates.get(run_name) else panic("each gear has a rate for each run")
}

fn SeasonFile.to_run(self, entry: RunEntry, priorities: [Priority]) -> Run {
  claim if succeeds { @describes_run(entry, result, priorities) }
  claim if succeeds and entry.cautious.size == entry.expected.size { result.fits(priorities) }

  // No gear that the run swims past is left out of its route, and none is met twice.
  claim if succeeds {
    every rank, priority in priorities {
      result.route.count(hazard => is_gear_of(hazard, rank))
        == if priority.reach < @reaches_swum(entry) { 1 } else { 0 }
    }
  }

  var route = List<Hazard>()
  for reach in 0..@last_reach(entry) + 1 {
    // The route so far is that of the reaches below this one, and has their gear once each.
    invariant route == @route_through(reach, entry.name, priorities)
    invariant every rank, priority in priorities {
      route.count(hazard => is_gear_of(hazard, rank)) == if priority.reach < reach { 1 } else { 0 }
    }

    route.push(Hazard { cause: :river, share: @reaches[reach].loss })

    // Where priorities share a reach, the higher one meets the fish first.
    spec below = route
    for rank, priority in priorities {
      invariant route == below + @gear_in(reach, entry.name, priorities[..rank])
      invariant every owner, other in priorities {
        route.count(hazard => is_gear_of(hazard, owner))
          == if other.reach < reach or (other.reach == reach and owner < rank) { 1 } else { 0 }
      }

      if priority.reach != reach { continue }
      share = @catch_rate(priority.gear, entry.name)
      route.push(Hazard { cause: :fishery(rank, priority.days_from_mouth), share })
    }
  }

  route.push(Hazard { cause: :river, share: entry.final_loss })

  Run {
    name: entry.name,
    goal: entry.goal,
    first_day: entry.first_day.day_number(),
    cautious: entry.with_counts(entry.cautious),
    expected: entry.with_counts(entry.expected),
    counted_days: entry.counted.size,
    forecast_so_far: entry.cautious[..entry.counted.size].sum(),
    route,
    fished: @to_fished(entry.name),
  }
}
