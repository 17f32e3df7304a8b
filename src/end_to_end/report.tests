// What the report says above its verdict.

import server/scenarios { CommandResult, run_command }
import ../main { report_on, with_tool }
import ../samples { small_study }
import ./drafts { Draft, FaultDraft, cars, plan, rest, staged }

// Each of these figures was worked out by hand.
const small_report = `
  Fleet: 5 cars in 2 builds

  Plan "open", which halts at 1 report
    wave  day  cars  drawn from
       1    0     1  the whole fleet
       2    2     4  the whole fleet

    The early waves (day 0) can reach every build.

    With no fault
      halts before wave 2  10.000%  exactly 1/10
      finishes             90.000%  exactly 9/10
      needless halt        10.000%  exactly 1/10

    With fault "brakes", which affects 2 cars
      halts before wave 2                46.000%  exactly 23/50
      finishes                           54.000%  exactly 27/50
      affected cars reached, on average     1.48  exactly 37/25

    With fault "radio", which affects 3 cars
      halts before wave 2                34.000%  exactly 17/50
      finishes                           66.000%  exactly 33/50
      affected cars reached, on average     2.28  exactly 57/25

  Plan "new first", which halts at 1 report
    wave  day  cars  drawn from
       1    0     2  new
       2    3     3  the whole fleet

    The early waves (day 0) can't reach:
      old (2 cars): not until wave 2, on day 3

    With no fault
      halts before wave 2  19.000%  exactly 19/100
      finishes             81.000%  exactly 81/100
      needless halt        19.000%  exactly 19/100

    With fault "brakes", which affects 2 cars
      halts before wave 2                19.000%  exactly 19/100
      finishes                           81.000%  exactly 81/100
      affected cars reached, on average     1.62  exactly 81/50

    With fault "radio", which affects 3 cars
      halts before wave 2                75.000%  exactly 3/4
      finishes                           25.000%  exactly 1/4
      affected cars reached, on average     2.25  exactly 9/4

  Worst cases
    plan       worst fault  cars reached  needless halt
    open       radio                2.28        10.000%
    new first  radio                2.25        19.000%

  Mildest worst case: plan "new first"
  `

const readme: Str = embed "../../README.md"
const first_study: Str = embed "../../examples/charging-fault.json"
const two_trials: Str = embed "cases/two-trials.json"
const two_trials_report: Str = embed "cases/two-trials.txt"
const tied_faults: Str = embed "cases/tied-faults.json"
const tied_faults_report: Str = embed "cases/tied-faults.txt"

test "reports on a study from a file or standard input" with scenarios {
  with_tool(() => {
    expect run_command("--exact study.json") == CommandResult { stdout: "{small_report}\n" }

    rounded = small_report.lines().map(line => "{line.cut_text("  exactly").0}\n").join("")
    expect run_command("-", input: small_study) == CommandResult { stdout: rounded }
  })
}

test "a plan that stops short says so, and names the build it never reaches" with scenarios {
  with_tool(() => {
    output = report_on(Draft { plans: [staged(), plan("new only", [cars(2, ["new"])])] }.json())
    expect output.contains("    old (4 cars): no wave can\n  This plan never updates 8 cars.\n")
    expect output.ends_with(
      "plan \"staged\"\n  Plan \"new only\" is passed over: it updates 8 cars fewer.\n"
    )
  })
}

test "a name is printed as it was written, with its invisible characters and spaces"
    with scenarios {
  with_tool(() => {
    persian = "\u{646}\u{633}\u{62e}\u{647}\u{200c}\u{647}\u{627}"
    output = report_on(
      Draft {
        fleet: [("old", 4), ("Old", 3), (persian, 2), ("old\u{a0}van", 1)],
        faults: [FaultDraft { name: "charging", builds: ["old", persian] }],
        plans: [plan("staged", [cars(2, ["old"]), rest()])],
      }.json()
    )

    expect output.contains("""
        The early waves (day 0) can't reach:
          Old (3 cars): not until wave 2, on day 2
          {persian} (2 cars): not until wave 2, on day 2
          old\u{a0}van (1 car): not until wave 2, on day 2
      """)
    expect output.contains(`With fault "charging", which affects 6 cars`)
  })
}

test "waves may share a day, and a build with no cars is named as out of reach" with scenarios {
  with_tool(() => { expect report_on(two_trials, "--exact") == two_trials_report })
}

test "an average may round up to all the affected cars, and the first of tied faults is the worst"
    with scenarios {
  with_tool(() => {
    expect report_on(tied_faults, "--exact") == tied_faults_report
  })
}

test "README.md shows its first study, and that study's report, just as they are" with scenarios {
  with_tool(() => {
    expect readme.contains("```json\n{first_study}```")
    expect readme.contains("```text\n{report_on(first_study)}```")
  })
}
