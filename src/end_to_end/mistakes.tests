// What the command says about a study that it refuses.

import json
import server/scenarios { CommandResult, run_command }
import ../main { with_tool }
import ../samples { edited, small_study }
import ./drafts { Draft, PlanDraft, cars, plan, rest, staged }

fn check_refused(study: Str, complaint: Str) {
  expect run_command("-", input: study)
    == CommandResult { exit_code: 1, stderr: "cars-reached: {complaint}\n" }
}

// Some JSON with one mistake in it, at `path`.
data Slip { path: Text, source: Text }

// Spoils each value in turn, repeats each field, and adds a field to each object. No value in a
// study may be `true`.
fn slips_in(node: json.Node, path: Str) -> List<Slip> {
  var slips = List<Slip>()
  if path != "" { slips.push(Slip { path, source: "true" }) }
  if node.as_list() is some(items) {
    parts = items.map(item => item.json())
    for at in 0..parts.size {
      for slip in slips_in(node.item(at), "{path}[{at}]") {
        slips.push(Slip { ..slip, source: "[{joined_with(parts, at, slip.source)}]" })
      }
    }
  }

  if node.as_object() is some(members) {
    prefix = if path == "" { "" } else { "{path}." }
    parts = members.map(member => "\"{member.name}\": {member.value.json()}")
    slips.push(Slip { path: "{prefix}extra", source: "\{{parts.join(",")}, \"extra\": true}" })
    for at, member in members.list() {
      inner = prefix + member.name
      slips.push(Slip { path: inner, source: "\{{parts.join(",")}, {parts[at]}}" })
      for slip in slips_in(member.value, inner) {
        spoiled = joined_with(parts, at, "\"{member.name}\": {slip.source}")
        slips.push(Slip { ..slip, source: "\{{spoiled}}" })
      }
    }
  }

  slips
}

fn joined_with(take parts: List<Text>, at: Size, replacement: Str) -> Text {
  parts[at] = replacement
  parts.join(",")
}

test "a mistake is reported with its place, and nothing is printed" with scenarios {
  with_tool(() => {
    check_refused(
      edited(small_study, `"rest"`, "5"),
      `"plans[0].waves[1].cars": the wave's builds have 4 left to update`,
    )
  })
}

test "a wave that splits an earlier one's builds, or needs too many cars, is refused"
    with scenarios {
  with_tool(() => {
    (wave, complaint) = each(
      (
        cars(1, ["old"]),
        `"plans[0].waves[1].builds": must have all of wave 1's builds, or none of them`,
      ),
      (cars(9), `"plans[0].waves[1].cars": the wave's builds have 8 left to update`),
    )

    check_refused(Draft { plans: [plan("staged", [cars(2), wave])] }.json(), complaint)
  })
}

test "delays whose shares total 99% are refused" with scenarios {
  with_tool(() => {
    study = Draft { delays: [(1, "33%"), (2, "33%"), (3, "33%")], plans: [staged()] }.json()
    check_refused(study, `"reporting.delays": the shares total less than 100%`)
  })
}

test "a build that the fleet gives twice is refused" with scenarios {
  with_tool(() => {
    study = Draft { fleet: [("new", 6), ("old", 4), ("new", 1)], plans: [staged()] }.json()
    check_refused(study, `"fleet.new": is given twice`)
  })
}

test "a complaint names the build or the field that's wrong" with scenarios {
  with_tool(() => {
    (before, after, complaint) = each(
      (`"new": 3`, `"new": -3`, `"fleet.new": must be a whole number, 0 or more`),
      (`"fleet":`, `"colour": 1, "fleet":`, `"colour": isn't allowed here`),
      (`"new": 3`, `"new": 3, "old": 1`, `"fleet.old": is given twice`),
    )

    check_refused(edited(small_study, before, after), complaint)
  })
}

test "wherever a mistake is, the complaint gives its whole path" with scenarios {
  with_tool(() => {
    slips = slips_in(json.parse(small_study).root(), "")
    unplaced = slips.filter(slip => {
      result = run_command("-", input: slip.source)
      expect result.exit_code == 1 and result.stdout == ""
      not result.stderr.starts_with("cars-reached: \"{slip.path}\": ")
    })

    expect unplaced.map(slip => slip.path) == []
    expect slips.size == 86  // Two for each of 31 fields, and one each for 12 objects and 12 items.
  })
}

test "a bad limit is named, and nothing is printed" with scenarios {
  with_tool(() => {
    check_refused(
      Draft { limit: "150%", plans: [staged()] }.json(),
      `"needless_halt_limit": must be a chance from 0 to 1, written like 0.025, "2.5%" or "1/40"`,
    )
  })
}

test "names that print alike are refused" with scenarios {
  with_tool(() => {
    study = Draft { fleet: [("old\u{200b}", 6), ("old", 4)], plans: [staged()] }.json()
    builds = run_command("-", input: study)
    expect builds.exit_code == 1 and builds.stdout == ""
    expect builds.stderr.ends_with(": is already used\n")

    plans: List<PlanDraft> = [
      plan("slow start", [cars(2), rest()]),
      plan("slow\u{a0}start", [cars(3), rest()]),
    ]

    check_refused(Draft { plans }.json(), `"plans[1].name": is already used`)
  })
}
