// Reads the file that fishery staff write, and refuses one that doesn't make sense.
import json { Json }
import time { Date }
import unicode
import ./amounts { Fish, Share }
import ./season { Hazard, Priority, Run, Season }

pub data SeasonFile is Json {
  reaches: List<ReachEntry>,
  runs: List<RunEntry>,
  gear: List<GearEntry>,
  priorities: List<PriorityEntry>,
}

pub data ReachEntry { name: Text, travel_days: u32, loss: Share = 0 }

pub data RunEntry {
  name: Text,
  goal: Fish,
  last_reach: Text? = none,
  final_loss: Share = 0,
  first_day: Date,
  expected: List<Fish>,
  cautious: List<Fish>,
}

pub data GearEntry { name: Text, catch_rates: Map<Text, Share> }

pub data PriorityEntry {
  name: Text,
  reach: Text,
  gear: Text,
  run: Text,
  wanted: Fish? = none,
  from: Date,
  to: Date,
}

pub data Invalid { message: Text }

fn invalid(message: Str) -> Invalid { Invalid { message } }

pub fn parse(source: [u8]) -> Season {
  file = json.decode_strict<SeasonFile>(source) catch e { fail invalid("{e}") }
  file.to_season()
}

pub fn SeasonFile.to_season(self) -> Season {
  if @reaches.is_empty() { fail invalid("there are no reaches") }
  if @runs.is_empty() { fail invalid("there are no runs") }
  check_names("reach", @reach_names())
  check_names("run", @run_names())
  check_names("gear", @gear.map(gear => gear.name))
  check_names("priority", @priorities.map(priority => priority.name))
  for gear in @gear { @check_rates(gear) }
  for run in @runs { check_forecast(run) }

  var priorities = List<Priority>(), runs = List<Run>()
  for entry in @priorities { priorities.push(@to_priority(entry)) }
  for entry in @runs { runs.push(@to_run(entry, priorities)) }
  Season { reaches: @reach_names(), runs, priorities }
}

fn SeasonFile.reach_names(self) -> List<Text> { @reaches.map(reach => reach.name) }

fn SeasonFile.run_names(self) -> List<Text> { @runs.map(run => run.name) }

// Names that differ only in case count as the same, since a reader of the plan would confuse them.
fn check_names(kind: Str, names: [Text]) {
  var seen = Set<Text>()
  for name in names {
    if unicode.trim(name).is_empty() { fail invalid("a {kind} has a blank name") }
    if name.char_list().any(char => char.is_unsafe_to_print()) {
      fail invalid("the name of a {kind} has a control character")
    }

    if not seen.add(unicode.name_key(name)) { fail invalid("{kind} '{name}' is listed twice") }
  }
}

fn find_name(owner: Str, kind: Str, name: Str, names: [Text]) -> Size {
  names.find_where(each_name => each_name == name)
    else fail invalid("{owner}: there is no {kind} named '{name}'")
}

// A missing rate isn't taken as 0, since that would hide a catch of the weak run.
fn SeasonFile.check_rates(self, gear: GearEntry) {
  owner = "gear '{gear.name}'"
  for name, _ in gear.catch_rates { _ = find_name(owner, "run", name, @run_names()) }
  for run in @runs {
    if not gear.catch_rates.has(run.name) {
      fail invalid("{owner}: there is no catch rate for '{run.name}' (write 0 if it takes none)")
    }
  }
}

fn check_forecast(run: RunEntry) {
  owner = "run '{run.name}'"
  if run.expected.size != run.cautious.size {
    fail invalid("{owner}: expected and cautious must have the same number of days")
  }

  var total: Fish = 0
  for index, expected in run.expected {
    date = run.first_day.plus_days(index)
      else fail invalid("{owner}: the forecast runs past the last possible date")
    if run.cautious[index] > expected {
      fail invalid("{owner}: the cautious forecast is above the expected one on {date}")
    }

    total = Fish.of(total + expected) else fail invalid("{owner}: more than a trillion fish")
  }
}

// Returns the place of the highest reach that the run swims through.
fn SeasonFile.last_reach(self, run: RunEntry) -> Size {
  name = run.last_reach else return @reaches.size - 1
  find_name("run '{run.name}'", "reach", name, @reach_names())
}

fn SeasonFile.to_priority(self, entry: PriorityEntry) -> Priority {
  owner = "priority '{entry.name}'"
  reach = find_name(owner, "reach", entry.reach, @reach_names())
  run = find_name(owner, "run", entry.run, @run_names())
  _ = find_name(owner, "gear", entry.gear, @gear.map(gear => gear.name))
  if entry.to < entry.from { fail invalid("{owner}: its dates end before they begin") }
  if reach > @last_reach(@runs[run]) {
    fail invalid("{owner}: '{entry.run}' leaves the river below '{entry.reach}'")
  }

  Priority {
    name: entry.name,
    reach,
    days_from_mouth: @reaches[..reach + 1].sum(passed => Int(passed.travel_days)),
    gear: entry.gear,
    run,
    wanted: entry.wanted,
    first_day: entry.from.day_number(),
    last_day: entry.to.day_number(),
  }
}

fn SeasonFile.catch_rate(self, gear_name: Str, run_name: Str) -> Share {
  gear = @gear.first_where(gear => gear.name == gear_name) else panic("the gear was looked up")
  gear.catch_rates.get(run_name) else panic("each gear has a rate for each run")
}

fn SeasonFile.to_run(self, entry: RunEntry, priorities: [Priority]) -> Run {
  var route = List<Hazard>()
  for reach in 0..=@last_reach(entry) {
    route.push(Hazard { cause: :river, share: @reaches[reach].loss })

    // Where priorities share a reach, the higher one meets the fish first.
    for rank, priority in priorities {
      if priority.reach != reach { continue }
      share = @catch_rate(priority.gear, entry.name)
      route.push(Hazard { cause: :fishery(rank, priority.days_from_mouth), share })
    }
  }

  route.push(Hazard { cause: :river, share: entry.final_loss })

  Run {
    name: entry.name,
    goal: entry.goal,
    first_day: entry.first_day.day_number(),
    cautious: entry.cautious,
    expected: entry.expected,
    route,
  }
}
