// Writes a season's file from just what sets it apart. Unless a sketch says otherwise, Sockeye
// arrive from June 10, and everyone fishes for them at the mouth with a net that takes a tenth of
// each run. Days are days in June.
import ./amounts { Share }
import ./samples { june }

pub data Sketch {
  today: Int? = none,
  reaches: List<Reach> = [mouth],
  runs: List<Run> = [steady_sockeye],
  gear: List<Gear> = [Gear {}],
  priorities: List<Priority>,
  fished: List<Fished>? = none,
}

pub data Reach { name: Text, travel_days: Int, loss: Share? = none }

pub data Run {
  name: Text = "Sockeye",
  goal: Int,
  first_day: Int = 10,
  cautious: List<Int>,
  expected: List<Int>? = none,  // the cautious forecast, if it's left out
  counted: List<Int>? = none,
  last_reach: Text? = none,
}

pub data Gear {
  name: Text = "net",
  rate: Share = 0.1,
  other_rates: List<(Text, Share)> = [],  // for the runs that it takes at another rate
}

pub data Priority {
  name: Text,
  reach: Text = "Mouth",
  gear: Text = "net",
  run: Text = "Sockeye",
  wanted: Int? = none,
  from: Int,
  to: Int,
  announced: List<Int>? = none,
}

pub data Fished { priority: Text, day: Int, caught: List<(Text, Int)>? = none }

pub const mouth = Reach { name: "Mouth", travel_days: 0 }
pub const falls = Reach { name: "Falls", travel_days: 2 }

pub const steady_sockeye = Run { goal: 1000, cautious: [1000, 1000, 1000] }

pub const tapering_sockeye = Run {
  goal: 2800,
  cautious: [1000, 1200, 1000, 500],
  expected: [1200, 1440, 1200, 600],
}

pub const dip_and_drift_nets: List<Gear> = [
  Gear { name: "dip net" },
  Gear { name: "drift net", rate: 0.2 },
]

// It doesn't use the program's own types, so that a change to the file's format fails the tests.
pub fn Sketch.json(self) -> Text {
  object([
    ("today", @today.map(day => date(day))),
    ("reaches", array(@reaches.map(reach => reach.json()))),
    ("runs", array(@runs.map(run => run.json()))),
    ("gear", array(@gear.map(gear => gear.json(@runs)))),
    ("priorities", array(@priorities.map(priority => priority.json()))),
    ("fished", @fished.map(days => array(days.map(day => day.json())))),
  ])
}

fn Reach.json(self) -> Text {
  object([
    ("name", quoted(@name)),
    ("travel_days", "{@travel_days}"),
    ("loss", @loss.map(share => "{share}")),
  ])
}

fn Run.json(self) -> Text {
  object([
    ("name", quoted(@name)),
    ("goal", "{@goal}"),
    ("first_day", date(@first_day)),
    ("cautious", "{@cautious}"),
    ("expected", "{@expected else @cautious}"),
    ("counted", @counted.map(counts => "{counts}")),
    ("last_reach", @last_reach.map(name => quoted(name))),
  ])
}

fn Gear.json(self, runs: [Run]) -> Text {
  var rates = Map.of(runs, run => (run.name, @rate))
  for (run, rate) in @other_rates { rates[run] = rate }
  object([
    ("name", quoted(@name)),
    ("catch_rates", object(rates.map((run, rate) => (run, "{rate}")))),
  ])
}

fn Priority.json(self) -> Text {
  object([
    ("name", quoted(@name)),
    ("reach", quoted(@reach)),
    ("gear", quoted(@gear)),
    ("run", quoted(@run)),
    ("wanted", @wanted.map(fish => "{fish}")),
    ("from", date(@from)),
    ("to", date(@to)),
    ("announced", @announced.map(days => array(days.map(day => date(day))))),
  ])
}

fn Fished.json(self) -> Text {
  object([
    ("priority", quoted(@priority)),
    ("date", date(@day)),
    ("caught", @caught.map(catches => object(catches.map(((run, fish)) => (run, "{fish}"))))),
  ])
}

// A field whose value is none is left out.
fn object(fields: [(Text, Text?)]) -> Text {
  members = fields.filter_map(((name, value)) => value.map(text => "{quoted(name)}: {text}"))
  "\{{members.join(", ")}}"
}

fn array(items: [Text]) -> Text { "[{items.join(", ")}]" }

fn quoted(text: Str) -> Text { "\"{text}\"" }

fn date(day: Int) -> Text { quoted("{june(day)}") }
