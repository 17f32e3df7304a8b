import server/scenarios { CommandResult, run_command }
import ./end_to_end/drafts { Draft, FaultDraft, PlanDraft, cars, plan, rest, staged }
import ./samples { edited, small_study, with_limit }

fn with_tool(scene: fn()) {
  files: [(Str, [u8])] = [("study.json", small_study)]
  scenarios.run(main, autostart: false, files: files, scene)
}

// Returns what the command prints for a study, which it has to accept with no warning.
fn report_on(study: Str, options: Str = "") -> Text {
  result = run_command("{options} -", input: study)
  expect result.exit_code == 0 and result.stderr == ""
  result.stdout
}

// Returns the lines of the report's last block.
fn verdict_lines(study: Str, options: Str = "") -> List<Text> {
  report_text = report_on(study, options)
  block = report_text.split_text("\n\n").last() else panic("a split has a part")
  block.lines().map(line => "{line}")
}

// Each of these figures was worked out by hand.
const small_report = `
  Fleet: 5 cars in 2 builds

  Plan "open", which halts at 1 report
    wave  day  cars  drawn from
       1    0     1  the whole fleet
       2    2     4  the whole fleet

    The early waves (day 0) can reach every build.

    With no fault
      halts before wave 2  10.000%  exactly 1/10
      finishes             90.000%  exactly 9/10
      needless halt        10.000%  exactly 1/10

    With fault "brakes", which affects 2 cars
      halts before wave 2                46.000%  exactly 23/50
      finishes                           54.000%  exactly 27/50
      affected cars reached, on average     1.48  exactly 37/25

    With fault "radio", which affects 3 cars
      halts before wave 2                34.000%  exactly 17/50
      finishes                           66.000%  exactly 33/50
      affected cars reached, on average     2.28  exactly 57/25

  Plan "new first", which halts at 1 report
    wave  day  cars  drawn from
       1    0     2  new
       2    3     3  the whole fleet

    The early waves (day 0) can't reach:
      old (2 cars): not until wave 2, on day 3

    With no fault
      halts before wave 2  19.000%  exactly 19/100
      finishes             81.000%  exactly 81/100
      needless halt        19.000%  exactly 19/100

    With fault "brakes", which affects 2 cars
      halts before wave 2                19.000%  exactly 19/100
      finishes                           81.000%  exactly 81/100
      affected cars reached, on average     1.62  exactly 81/50

    With fault "radio", which affects 3 cars
      halts before wave 2                75.000%  exactly 3/4
      finishes                           25.000%  exactly 1/4
      affected cars reached, on average     2.25  exactly 9/4

  Worst cases
    plan       worst fault  cars reached  needless halt
    open       radio                2.28        10.000%
    new first  radio                2.25        19.000%

  Mildest worst case: plan "new first"
  `

test "reports on a study from a file or standard input" with scenarios {
  with_tool(() => {
    expect run_command("--exact study.json") == CommandResult { stdout: "{small_report}\n" }

    rounded = small_report.lines().map(line => "{line.cut_text("  exactly").0}\n").join("")
    expect run_command("-", input: small_study) == CommandResult { stdout: rounded }
  })
}

test "a plan that stops short says so, and names the build it never reaches" with scenarios {
  with_tool(() => {
    output = report_on(Draft { plans: [staged(), plan("new only", [cars(2, ["new"])])] }.json())
    expect output.contains("    old (4 cars): no wave can\n  This plan never updates 8 cars.\n")
    expect output.ends_with(
      "plan \"staged\"\n  Plan \"new only\" is passed over: it updates 8 cars fewer.\n"
    )
  })
}

const spring_release: Str = embed "../examples/spring-release.json"

test "a plan that updates one car doesn't win the spring release" with scenarios {
  with_tool(() => {
    one_car = `{"name": "one car", "halt_at_reports": 3, "waves": [{"day": 0, "cars": 1}]}`
    study = edited(spring_release, `"plans": [`, `"plans": [` + one_car + ",")
    expect verdict_lines(study) == [
      `Mildest worst case: plan "everyone"`,
      `  Plan "one car" is passed over: it updates 99,999 cars fewer.`,
    ]
  })
}

test "a plan that stops short is passed over, whether it's milder or not" with scenarios {
  with_tool(() => {
    (name, count, fewer) = each(("one car", 1, "9 cars"), ("nine at once", 9, "1 car"))
    expect verdict_lines(Draft { plans: [staged(), plan(name, [cars(count)])] }.json()) == [
      `Mildest worst case: plan "staged"`,
      "  Plan \"{name}\" is passed over: it updates {fewer} fewer.",
    ]
  })
}

test "a plan can't win by leaving out the affected build" with scenarios {
  with_tool(() => {
    study = Draft {
      fleet: [("new", 1500), ("old", 1200)],
      plans: [plan("new only", [cars(2, ["new"]), rest(["new"])]), staged()],
    }.json()

    expect verdict_lines(study) == [
      `Mildest worst case: plan "staged"`,
      `  Plan "new only" is passed over: it updates 1,200 cars fewer.`,
    ]
  })
}

test "plans that are passed over keep their rows, and are named in the study's order"
    with scenarios {
  with_tool(() => {
    study = Draft {
      plans: [
        plan("one short", [cars(2), cars(7)]),
        plan("at once", [rest()]),
        plan("counted", [cars(2), cars(8)]),
        plan("trial", [cars(3)]),
      ],
    }.json()

    ending = `
      Worst cases
        plan       worst fault  cars reached  needless halt
        one short  charging             2.43        19.000%
        at once    charging             4.00             0%
        counted    charging             2.67        19.000%
        trial      charging             1.20             0%

      Mildest worst case: plan "counted"
        Plan "one short" is passed over: it updates 1 car fewer.
        Plan "trial" is passed over: it updates 7 cars fewer.
      `
    expect report_on(study, "--exact").ends_with("\n{ending}\n")
  })
}

test "if every plan leaves cars out, those that leave out the fewest compete" with scenarios {
  with_tool(() => {
    study = Draft {
      plans: [
        plan("trial", [cars(2)]),
        plan("six at once", [cars(6)]),
        plan("two then four", [cars(2), cars(4)]),
      ],
    }.json()

    expect verdict_lines(study) == [
      `Mildest worst case: plan "two then four"`,
      "  This plan never updates 4 cars.",
      `  Plan "trial" is passed over: it updates 4 cars fewer.`,
    ]
  })
}

test "a plan that's passed over isn't named in a tie" with scenarios {
  with_tool(() => {
    old_cars = rest(["old"])
    study = Draft {
      plans: [
        plan("old only", [old_cars]),
        plan("old first", [old_cars, rest()]),
        plan("patient", [old_cars, rest()], halt_at: 2),
      ],
    }.json()

    expect verdict_lines(study) == [
      `Mildest worst case: plan "patient"`,
      `  It ties with "old first", and is no likelier to halt needlessly.`,
      `  Plan "old only" is passed over: it updates 6 cars fewer.`,
    ]
  })
}

type Small = Int where 1 <= it <= 3

// A plan of two waves. Its sizes are few, so that plans often update equally many cars, or tie.
data Sketch { first: Small, second: Small, halt_at: Small }

test "plans that update fewer cars add their own lines to the verdict, and change no other" (
  sketches: [Sketch; 5],
) with scenarios {
  most = sketches.map(sketch => sketch.first + sketch.second).max() else panic("there are five")
  var all = List<PlanDraft>(), fullest = List<PlanDraft>(), added_lines = List<Text>()
  for at, sketch in sketches {
    sketched = plan("p{at}", [cars(sketch.first), cars(sketch.second)], sketch.halt_at)
    all.push(sketched)
    fewer = (most - sketch.first - sketch.second).with_noun("car", "cars")
    if sketch.first + sketch.second == most {
      fullest.push(sketched)
    } else {
      added_lines.push("  Plan \"p{at}\" is passed over: it updates {fewer} fewer.")
    }
  }

  with_tool(() => {
    expect verdict_lines(Draft { plans: all }.json())
      == verdict_lines(Draft { plans: fullest }.json()) + added_lines
  })
}

test "a limit starts the verdict, and the plans that it rules out end it" with scenarios {
  with_tool(() => {
    study = Draft {
      limit: "1/15",
      plans: [
        plan("jumpy", [cars(2), cars(7)]),
        plan("short and jumpy", [cars(2), cars(1)]),
        plan("calm", [cars(2), cars(7)], halt_at: 2),
        plan("calm too", [cars(2), cars(7)], halt_at: 2),
      ],
    }.json()

    expect verdict_lines(study) == [
      "Limit on a needless halt: 6.667%",
      `Mildest worst case: plan "calm"`,
      `  It ties with "calm too", and is no likelier to halt needlessly.`,
      "  This plan never updates 1 car.",
      `  Plan "short and jumpy" is passed over: it updates 6 cars fewer.`,
      `  Plan "jumpy" is ruled out: it is too likely to halt needlessly.`,
      `  Plan "short and jumpy" is ruled out: it is too likely to halt needlessly.`,
    ]
  })
}

test "a plan that stops short doesn't win because the fuller ones are ruled out" with scenarios {
  with_tool(() => {
    study = Draft { limit: "1%", plans: [staged(), plan("one car", [cars(1)])] }.json()
    expect verdict_lines(study) == [
      "Limit on a needless halt: 1.000%",
      "No plan is recommended.",
      `  Plan "one car" is passed over: it updates 9 cars fewer.`,
      `  Plan "staged" is ruled out: it is too likely to halt needlessly.`,
    ]
  })
}

test "nor does one that's within the limit, and only one car short" with scenarios {
  with_tool(() => {
    study = Draft {
      fleet: [("old", 20)],
      limit: "1%",
      false_chance: "1%",
      plans: [plan("careful", [cars(4), cars(15)], halt_at: 2), plan("jumpy", [cars(4), rest()])],
    }.json()

    ending = `
      Worst cases
        plan     worst fault  cars reached  needless halt
        careful  charging             8.69         0.059%
        jumpy    charging             5.00         3.940%

      Limit on a needless halt: 1.000%
      No plan is recommended.
        Plan "careful" is passed over: it updates 1 car fewer.
        Plan "jumpy" is ruled out: it is too likely to halt needlessly.
      `
    expect report_on(study).ends_with("\n{ending}\n")
  })
}

// Plans that differ only in their thresholds, which go from 1 to `count`.
fn thresholds(count: Size, first_wave: Int) -> List<PlanDraft> {
  List.filled_by(count, at => plan("halt at {at + 1}", [cars(first_wave), rest()], at + 1))
}

test "a plan that's exactly at the limit is recommended, and --exact rounds the limit"
    with scenarios {
  with_tool(() => {
    study = with_limit(Draft { plans: thresholds(3, first_wave: 2) }.json(), "0.01")
    ending = `
      Worst cases
        plan       worst fault  cars reached  needless halt
        halt at 1  charging             2.67        19.000%
        halt at 2  charging             3.84         1.000%
        halt at 3  charging             4.00             0%

      Limit on a needless halt: 1.000%
      Mildest worst case: plan "halt at 2"
        Plan "halt at 1" is ruled out: it is too likely to halt needlessly.
      `
    expect report_on(study, "--exact").ends_with("\n{ending}\n")
  })
}

test "a plan that's ruled out isn't named in a tie" with scenarios {
  with_tool(() => {
    var plans = thresholds(3, first_wave: 4)
    plans.insert(2, plan("one car", [cars(1)]))
    faults: List<FaultDraft> = [FaultDraft { name: "charging", builds: ["new", "old"] }]
    expect verdict_lines(Draft { limit: "1/10", fault_chance: "1", faults, plans }.json()) == [
      "Limit on a needless halt: 10.000%",
      `Mildest worst case: plan "halt at 3"`,
      `  It ties with "halt at 2", and is no likelier to halt needlessly.`,
      `  Plan "one car" is passed over: it updates 9 cars fewer.`,
      `  Plan "halt at 1" is ruled out: it is too likely to halt needlessly.`,
    ]
  })
}

test "1.0004% is within a limit of 1% only with --large" with scenarios {
  with_tool(() => {
    study = Draft {
      limit: "1%",
      false_chance: "1.0004%",
      plans: [
        plan("one first", [cars(1), rest()]),
        plan("halt at 2", [cars(2), rest()], halt_at: 2),
      ],
    }.json()

    expect verdict_lines(study) == [
      "Limit on a needless halt: 1.000%",
      `Mildest worst case: plan "halt at 2"`,
      `  Plan "one first" is ruled out: it is too likely to halt needlessly.`,
    ]

    expect verdict_lines(study, "--large")
      == ["Limit on a needless halt: 1.000%", `Mildest worst case: plan "one first"`]
  })
}

test "a limit that's null gives the same report as none" with scenarios {
  with_tool(() => {
    study = Draft { plans: thresholds(2, first_wave: 2) }.json()
    expect verdict_lines(study) == [`Mildest worst case: plan "halt at 1"`]
    expect run_command("-", input: with_limit(study, "null")) == run_command("-", input: study)
  })
}

test "a bad limit is named, and nothing is printed" with scenarios {
  with_tool(() => {
    reason = `must be a chance from 0 to 1, written like 0.025, "2.5%" or "1/40"`
    expect run_command("-", input: Draft { limit: "150%", plans: [staged()] }.json())
      == CommandResult { exit_code: 1, stderr: "cars-reached: \"needless_halt_limit\": {reason}\n" }
  })
}

test "a limit changes nothing above the verdict" with scenarios {
  with_tool(() => {
    args = each("-", "--exact -", "--large -")
    limited = with_limit(small_study, each("0", `"10%"`, "1"))
    expect run_command(args, input: limited).stdout.cut_text("Limit on a needless halt: ").0
      == run_command(args, input: small_study).stdout.cut_text("Mildest worst case: ").0
  })
}

test "a tie is named" with scenarios {
  with_tool(() => {
    too_late = Draft {
      delays: [(99, "1")],
      plans: [staged(), plan("new first", [cars(2, ["new"]), rest()])],
    }.json()

    expect verdict_lines(too_late) == [
      `Mildest worst case: plan "staged"`,
      `  It ties with "new first", and is no likelier to halt needlessly.`,
    ]
  })
}

test "a mistake is reported with its place, and nothing is printed" with scenarios {
  with_tool(() => {
    expect run_command("-", input: edited(small_study, `"rest"`, "5")) == CommandResult {
      exit_code: 1,
      stderr: "cars-reached: \"plans[0].waves[1].cars\": the wave's builds have 4 left to update\n",
    }

    expect run_command("-", input: "\{\n\"fleet\": ,\n}").stderr
      == "cars-reached: must be JSON, but has a syntax error at line 2, column 10\n"
    expect run_command("-", input: [0xff]).exit_code == 1
    expect run_command("none")
      == CommandResult { exit_code: 2, stderr: "cars-reached: \"none\": no such file or folder\n" }
    expect run_command("").exit_code == 2
  })
}

test "names that print alike are refused" with scenarios {
  with_tool(() => {
    study = Draft { fleet: [("old\u{200b}", 6), ("old", 4)], plans: [staged()] }.json()
    builds = run_command("-", input: study)
    expect builds.exit_code == 1 and builds.stdout == ""
    expect builds.stderr.ends_with(": is already used\n")

    plans: List<PlanDraft> = [
      plan("slow start", [cars(2), rest()]),
      plan("slow\u{a0}start", [cars(3), rest()]),
    ]
    expect run_command("-", input: Draft { plans }.json()) == CommandResult {
      exit_code: 1,
      stderr: "cars-reached: \"plans[1].name\": is already used\n",
    }
  })
}

test "a name is printed as it was written, with its invisible characters and spaces"
    with scenarios {
  with_tool(() => {
    persian = "\u{646}\u{633}\u{62e}\u{647}\u{200c}\u{647}\u{627}"
    output = report_on(
      Draft {
        fleet: [("old", 4), ("Old", 3), (persian, 2), ("old\u{a0}van", 1)],
        faults: [FaultDraft { name: "charging", builds: ["old", persian] }],
        plans: [plan("staged", [cars(2, ["old"]), rest()])],
      }.json()
    )

    expect output.contains("""
        The early waves (day 0) can't reach:
          Old (3 cars): not until wave 2, on day 2
          {persian} (2 cars): not until wave 2, on day 2
          old\u{a0}van (1 car): not until wave 2, on day 2
      """)
    expect output.contains(`With fault "charging", which affects 6 cars`)
  })
}

test "a syntax error gives its line once" with scenarios {
  with_tool(() => {
    (source, complaint) = each(
      (
        "\{\n  \"fleet\": \{\"a\": 10}\n  \"plans\": []\n}\n",
        "must be JSON, but has a syntax error at line 3, column 3",
      ),
      ("\{\n  \"fleet\": \{\n    \"a\": 10", "line 3: must be JSON, but ends too soon"),
    )

    expect run_command("-", input: source)
      == CommandResult { exit_code: 1, stderr: "cars-reached: {complaint}\n" }
  })
}

test "wherever and however the JSON is broken, the complaint gives that line, and just once" {
  intruder = each("@", "\u{1}", "NaN", "-Infinity", "// note", none)  // None cuts the study off.
  for at in 0..small_study.size {
    before = small_study[..at]
    source = if intruder is some(text) { before + text + small_study[at..] } else { before }

    // Text that lands inside a string may leave the JSON whole.
    is_in_string = before.count("\"") % 2 == 1
    if is_in_string and json.find_error(source, false) is none { continue }
    expect lines_named(source) == [before.count("\n") + 1]
  }
}

// Returns the number after each "line" in the complaint about `source`.
fn lines_named(source: Str) -> List<Int?> {
  _ = Study.parse(source) catch e {
    mentions = "{complaint(e, source)}".split_text("line ").list()[1..]
    return mentions.map(rest => rest[..rest.skip(0, ascii_set("0123456789"))].to_int())
  }

  []
}

test "a plan that may take very long gets a warning, and still its figures" with scenarios {
  with_tool(() => {
    // Its threshold is out of reach, which keeps this test quick.
    large = Draft {
      fleet: [("new", 3000), ("old", 2)],
      plans: [plan("open", [cars(2001), cars(1), rest()], halt_at: 9999), staged()],
    }.json()

    result = run_command("-", input: large)
    expect result.stderr
      == "cars-reached: plan open has large waves, so exact figures may take very long; try --large\n"
    expect result.exit_code == 0 and result.stdout.contains("Mildest worst case")
    expect run_command("--large -", input: large).stderr == ""
  })
}

test "work that takes over 10 s gets one notice, and no work's result is lost or held up" {
  (time, notices) = each((0s, 0), (9s, 0), (11s, 1), (2h, 1))
  (method, notice) = each(
    (
      Method.fractions,
      "cars-reached: still working. Exact figures for this study may take very long; try --large",
    ),
    (Method.bounds, "cars-reached: still working"),
  )

  start = Clock.monotonic()
  text = with_notice_if_slow(method, () => {
    _ = tasks.sleep(time)
    "the report"
  })

  expect text == "the report" and Log.line.calls.size == notices
  for call in Log.line.calls { expect "{call.args.s}" == notice }
  expect Clock.monotonic() - start < time + 100ms
}

test "a complaint names the build or the field that's wrong" with scenarios {
  with_tool(() => {
    (before, after, complaint) = each(
      (`"new": 3`, `"new": -3`, `"fleet.new": must be a whole number, 0 or more`),
      (`"fleet":`, `"colour": 1, "fleet":`, `"colour": isn't allowed here`),
      (`"new": 3`, `"new": 3, "old": 1`, `"fleet.old": is given twice`),
    )

    expect run_command("-", input: edited(small_study, before, after))
      == CommandResult { exit_code: 1, stderr: "cars-reached: {complaint}\n" }
  })
}

// Some JSON with one mistake in it, at `path`.
data Slip { path: Text, source: Text }

// Spoils each value in turn, repeats each field, and adds a field to each object. No value in a
// study may be `true`.
fn slips_in(node: json.Node, path: Str) -> List<Slip> {
  var slips = List<Slip>()
  if path != "" { slips.push(Slip { path, source: "true" }) }
  if node.as_list() is some(items) {
    parts = items.map(item => item.json())
    for at in 0..parts.size {
      for slip in slips_in(node.item(at), "{path}[{at}]") {
        slips.push(Slip { ..slip, source: "[{joined_with(parts, at, slip.source)}]" })
      }
    }
  }

  if node.as_object() is some(members) {
    prefix = if path == "" { "" } else { "{path}." }
    parts = members.map(member => "\"{member.name}\": {member.value.json()}")
    slips.push(Slip { path: "{prefix}extra", source: "\{{parts.join(",")}, \"extra\": true}" })
    for at, member in members.list() {
      inner = prefix + member.name
      slips.push(Slip { path: inner, source: "\{{parts.join(",")}, {parts[at]}}" })
      for slip in slips_in(member.value, inner) {
        spoiled = joined_with(parts, at, "\"{member.name}\": {slip.source}")
        slips.push(Slip { ..slip, source: "\{{spoiled}}" })
      }
    }
  }

  slips
}

fn joined_with(take parts: List<Text>, at: Size, replacement: Str) -> Text {
  parts[at] = replacement
  parts.join(",")
}

test "wherever a mistake is, the complaint gives its whole path" with scenarios {
  with_tool(() => {
    slips = slips_in(json.parse(small_study).root(), "")
    unplaced = slips.filter(slip => {
      result = run_command("-", input: slip.source)
      expect result.exit_code == 1 and result.stdout == ""
      not result.stderr.starts_with("cars-reached: \"{slip.path}\": ")
    })

    expect unplaced.map(slip => slip.path) == []
    expect slips.size == 86  // Two for each of 31 fields, and one each for 12 objects and 12 items.
  })
}

test "--large adds its line, and prints a small study's figures as they are without it"
    with scenarios {
  with_tool(() => {
    usual = run_command("study.json").stdout
    stdout =
      edited(usual, "builds\n", "builds\nFigures come from bounds, and are compared as printed.\n")
    expect run_command("--large study.json") == CommandResult { stdout }
  })
}

test "--large refuses --exact, and the same mistakes in a study" with scenarios {
  with_tool(() => {
    both = run_command(each("--large --exact study.json", "--exact study.json --large"))
    stderr = "cars-reached: --large can't be used with --exact (see --help)\n"
    expect both == CommandResult { exit_code: 2, stderr }

    mistaken = edited(small_study, `"rest"`, "5")
    expect run_command("--large -", input: mistaken) == run_command("-", input: mistaken)
  })
}

test "--large compares faults and plans as printed" with scenarios {
  with_tool(() => {
    // Every average is 10.00 as printed, but the second fault's and the calm plan's are higher.
    study = Draft {
      fleet: [("a", 20), ("b", 20)],
      fault_chance: "99%",
      false_chance: "1%",
      faults: [
        FaultDraft { name: "first", builds: ["a"] },
        FaultDraft { name: "second", builds: ["b"], fault_chance: "98%" },
      ],
      plans: [
        plan("jumpy", [cars(20), rest()]),
        plan("calm", [cars(20), rest()], halt_at: 3),
        plan("trial", [cars(4)]),
      ],
    }.json()

    ending = `
      Worst cases
        plan   worst fault  cars reached  needless halt
        jumpy  first               10.00        18.209%
        calm   first               10.00         0.100%
        trial  first                2.00             0%

      Mildest worst case: plan "calm"
        It ties with "jumpy", and is no likelier to halt needlessly.
        Plan "trial" is passed over: it updates 36 cars fewer.
      `
    expect report_on(study, "--large").ends_with("\n{ending}\n")
    expect verdict_lines(study)[0] == `Mildest worst case: plan "jumpy"`
  })
}
