// What the release team supplies, and how it's read from JSON.

import json { Node }
import unicode
import ./fleet { Build, BuildNames, Fleet }
import ./fraction { Fraction }
import ./plan { Plan, WaveSize }
import ./reporting { Chance, DelayShare, Delays, Reporting }

// A suspected fault affects every car of these builds, and no other.
pub data Fault { name: Text, builds: BuildNames, reporting: Reporting }

pub data Study {
  fleet: Fleet,
  needless_halt_limit: Chance?,
  reporting: Reporting,
  faults: List<Fault>,
  plans: List<Plan>,
} where not faults.is_empty(), not plans.is_empty()

pub fn Study.parse(source: [u8]) -> Study {
  document = parse_json(source)
  document.deny_unknown_names(["fleet", "needless_halt_limit", "reporting", "faults", "plans"])
  fleet = read_fleet(document.at("fleet"))
  needless_halt_limit = read_optional_chance(document.at("needless_halt_limit"))
  reporting = read_reporting(document.at("reporting"))
  faults =
    read_named(document.at("faults"), (node, name) => read_fault(node, name, fleet, reporting))
  plans = read_named(document.at("plans"), (node, name) => read_plan(node, name, fleet))
  Study { fleet, needless_halt_limit, reporting, faults, plans }
}

// The parser refuses a repeated field without saying where it is, so that's looked for here.
fn parse_json(source: [u8]) -> json.Doc {
  json.parse(source) catch e {
    if e.cause is :duplicate_name {
      deny_repeated_fields(json.parse_with(source, json.Options { allow_duplicates: true }).root())
    }

    fail e
  }
}

fn deny_repeated_fields(node: Node) {
  match node.value() {
    :list(items) => for item in items { deny_repeated_fields(item) }
    :object(fields) => {
      var names = Set<Text>()
      for field in fields {
        if names.has(field.name) { fail field.value.error("is given twice") }
        names.add(field.name)
        deny_repeated_fields(field.value)
      }
    }
    else => {}
  }
}

fn read_fleet(node: Node) -> Fleet {
  var builds = List<Build>(), used = UsedNames {}, total = 0
  for entry in node.entries() {
    used.add(entry.value, entry.name)
    cars = entry.value.int(min: 0)
    total = total.checked_add(cars) else fail node.error("has too many cars to count")
    builds.push(Build { name: entry.name, cars })
  }

  if total == 0 { fail node.error("has no cars") }
  Fleet { builds }
}

fn read_reporting(node: Node) -> Reporting {
  node.deny_unknown_names(["fault_chance", "false_chance", "delays"])
  fault_chance = read_chance(node.at("fault_chance"))
  false_chance = read_chance(node.at("false_chance"))
  shares = node.at("delays").list(delay => {
    delay.deny_unknown_names(["days", "share"])
    DelayShare { days: delay.at("days").int(min: 0), share: read_chance(delay.at("share")) }
  })

  delays = Delays(shares) catch wrong {
    if wrong.total.compare(Fraction.of(1)) < 0 {
      fail node.at("delays").error("the shares total less than 100%")
    }

    fail node.at("delays").error("the shares total more than 100%")
  }

  Reporting { fault_chance, false_chance, delays }
}

// A JSON number is read from its digits, so 0.1 is exactly a tenth.
fn read_chance(node: Node) -> Chance {
  parsed = match node.value() {
    :number(text) | :text(text) => Fraction.parse(text)
    :missing => fail node.error("is needed")
    else => none
  }

  if parsed is some(fraction) and Chance.of(fraction) is some(chance) { return chance }
  fail node.error("must be a chance from 0 to 1, written like 0.025, \"2.5%\" or \"1/40\"")
}

fn read_optional_chance(node: Node) -> Chance? {
  if node.has_value() { read_chance(node) } else { none }
}

// Reads a list of one or more objects that have different names.
fn read_named<T: Owned>(list: Node, read_item: fn(Node, Str) -> T fails json.Error) -> List<T> {
  var used = UsedNames {}
  list.list(min_items: 1, node => {
    name = node.at("name").text()
    used.add(node.at("name"), name)
    read_item(node, name)
  })
}

// The names that one list has had so far.
type UsedNames { keys: Set<Text> = Set() }

fn UsedNames.add(edit self, node: Node, name: Str) {
  key = as_seen(name)

  // Names are printed, so they mustn't be able to forge a line of the report.
  if key.is_empty() or name.char_list().any(letter => letter.is_unsafe_to_print()) {
    fail node.error("a name can't be blank or have control characters")
  }

  if @keys.has(key) { fail node.error("is already used") }
  @keys.add(key)
}

// Returns one text for all the names that differ only by invisible characters, kinds of space,
// spaces at their ends or how an accent was typed. The invisible ones go first, since they can hide
// a space from the end, or an accent from its letter.
fn as_seen(name: Str) -> Text {
  var visible = ""
  for letter in name.chars {
    if unicode.is_default_ignorable(letter) { continue }
    visible.push_char(if letter.is_space() { ' ' } else { letter })
  }

  unicode.nfc(unicode.trim(visible))
}

fn read_builds(list: Node, fleet: Fleet) -> BuildNames {
  known = fleet.names()
  var used = UsedNames {}
  names = list.list(min_items: 1, node => {
    name = node.text()
    if not known.has(name) { fail node.error("isn't a build in the fleet") }
    used.add(node, name)
    name
  })

  Set.of(names)
}

fn read_fault(node: Node, name: Str, fleet: Fleet, usual: Reporting) -> Fault {
  node.deny_unknown_names(["name", "builds", "fault_chance"])
  builds = read_builds(node.at("builds"), fleet)
  fault_chance = read_optional_chance(node.at("fault_chance")) else usual.fault_chance
  Fault { name, builds, reporting: Reporting { ..usual, fault_chance } }
}

fn read_plan(node: Node, name: Str, fleet: Fleet) -> Plan {
  node.deny_unknown_names(["name", "halt_at_reports", "waves"])
  var plan = Plan(name, node.at("halt_at_reports").int(min: 1), fleet)
  for wave in node.at("waves").items() { read_wave(wave, edit plan) }
  if plan.waves.is_empty() { fail node.at("waves").error("needs at least one wave") }
  plan
}

fn read_wave(node: Node, edit plan: Plan) {
  node.deny_unknown_names(["day", "cars", "builds"])
  day = node.at("day").int(min: 0)
  size = read_wave_size(node.at("cars"))
  listed = node.at("builds")
  builds = if listed.has_value() { read_builds(listed, plan.fleet) } else { plan.fleet.names() }
  plan.add_wave(day, builds, size) catch refusal {
    fail match refusal {
      :starts_too_early(previous) =>
        node.at("day").error("is before the previous wave's, {previous}")
      :splits_wave(number) =>
        listed.error("must have all of wave {number}'s builds, or none of them")
      :too_few_cars(left) => node.at("cars").error("the wave's builds have {left} left to update")
    }
  }
}

fn read_wave_size(node: Node) -> WaveSize {
  if node.as_text() == "rest" { return :rest }
  if node.as_int() is some(cars) and cars >= 1 { return :exactly(cars) }
  fail node.error("must be a whole number from 1 up, or \"rest\"")
}
