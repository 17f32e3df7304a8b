// Studies for the command to read. A test gives just the fields that matter to it.

import json

// By default, a study has ten cars, and one fault that affects the four old ones.
pub data Draft {
  fleet: List<(Text, Int)> = [("new", 6), ("old", 4)],
  limit: Text? = none,
  fault_chance: Text = "50%",
  false_chance: Text = "10%",
  delays: List<(Int, Text)> = [(1, "1")],
  faults: List<FaultDraft> = [FaultDraft { name: "charging", builds: ["old"] }],
  plans: List<PlanDraft>,
}

pub data FaultDraft { name: Text, builds: List<Text>, fault_chance: Text? = none }

// The waves are two days apart.
pub data PlanDraft { name: Text, halt_at: Int, waves: List<WaveDraft> }

// A wave with no `builds` draws from the whole fleet.
pub data WaveDraft { cars_json: Text, builds: List<Text> }

pub fn plan(name: Str, waves: [WaveDraft], halt_at: Int = 1) -> PlanDraft {
  PlanDraft { name, halt_at, waves }
}

pub fn cars(count: Int, builds: [Text] = []) -> WaveDraft {
  WaveDraft { cars_json: "{count}", builds }
}

pub fn rest(builds: [Text] = []) -> WaveDraft { WaveDraft { cars_json: `"rest"`, builds } }

// Two cars, and then the rest.
pub fn staged() -> PlanDraft { plan("staged", [cars(2), rest()]) }

pub fn Draft.json(self) -> Text {
  delays = @delays.map(((days, share)) => {
    object([field("days", "{days}"), field("share", json.quote(share))])
  })

  reporting = object([
    field("fault_chance", json.quote(@fault_chance)),
    field("false_chance", json.quote(@false_chance)),
    field("delays", list(delays)),
  ])

  var fields: List<Text> = [
    field("fleet", object(@fleet.map(((build, count)) => field(build, "{count}")))),
    field("reporting", reporting),
    field("faults", list(@faults.map(fault => fault.json()))),
    field("plans", list(@plans.map(each => each.json()))),
  ]

  if @limit is some(chance) {
    fields.push(field("needless_halt_limit", json.quote(chance)))
  }

  object(fields)
}

fn FaultDraft.json(self) -> Text {
  var fields: List<Text> = [field("name", json.quote(@name)), field("builds", json.encode(@builds))]
  if @fault_chance is some(chance) { fields.push(field("fault_chance", json.quote(chance))) }
  object(fields)
}

fn PlanDraft.json(self) -> Text {
  object([
    field("name", json.quote(@name)),
    field("halt_at_reports", "{@halt_at}"),
    field("waves", list(List.filled_by(@waves.size, at => @waves[at].json(day: 2 * at)))),
  ])
}

fn WaveDraft.json(self, day: Int) -> Text {
  var fields: List<Text> = [field("day", "{day}"), field("cars", @cars_json)]
  if not @builds.is_empty() { fields.push(field("builds", json.encode(@builds))) }
  object(fields)
}

fn field(name: Str, value: Str) -> Text { "{json.quote(name)}: {value}" }

fn object(fields: [Text]) -> Text { "\{{fields.join(", ")}}" }

fn list(items: [Text]) -> Text { "[{items.join(", ")}]" }
