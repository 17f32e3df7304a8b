// What a limit on needless halts does to the verdict.

import server/scenarios { CommandResult, run_command }
import ../main { report_on, verdict_lines, with_tool }
import ../samples { small_study, with_limit }
import ./drafts { Draft, FaultDraft, PlanDraft, cars, plan, rest, staged }

// Plans that differ only in their thresholds, which go from 1 to `count`.
fn thresholds(count: Size, first_wave: Int) -> List<PlanDraft> {
  List.filled_by(count, at => plan("halt at {at + 1}", [cars(first_wave), rest()], at + 1))
}

test "a limit starts the verdict, and the plans that it rules out end it" with scenarios {
  with_tool(() => {
    study = Draft {
      limit: "1/15",
      plans: [
        plan("jumpy", [cars(2), cars(7)]),
        plan("short and jumpy", [cars(2), cars(1)]),
        plan("calm", [cars(2), cars(7)], halt_at: 2),
        plan("calm too", [cars(2), cars(7)], halt_at: 2),
      ],
    }.json()

    expect verdict_lines(study) == [
      "Limit on a needless halt: 6.667%",
      `Mildest worst case: plan "calm"`,
      `  It ties with "calm too", and is no likelier to halt needlessly.`,
      "  This plan never updates 1 car.",
      `  Plan "short and jumpy" is passed over: it updates 6 cars fewer.`,
      `  Plan "jumpy" is ruled out: it is too likely to halt needlessly.`,
      `  Plan "short and jumpy" is ruled out: it is too likely to halt needlessly.`,
    ]
  })
}

test "a plan that stops short doesn't win because the fuller ones are ruled out" with scenarios {
  with_tool(() => {
    study = Draft { limit: "1%", plans: [staged(), plan("one car", [cars(1)])] }.json()
    expect verdict_lines(study) == [
      "Limit on a needless halt: 1.000%",
      "No plan is recommended.",
      `  Plan "one car" is passed over: it updates 9 cars fewer.`,
      `  Plan "staged" is ruled out: it is too likely to halt needlessly.`,
    ]
  })
}

test "a plan that's one car short of a ruled-out one isn't recommended, even within the limit"
    with scenarios {
  with_tool(() => {
    study = Draft {
      fleet: [("old", 20)],
      limit: "1%",
      false_chance: "1%",
      plans: [plan("careful", [cars(4), cars(15)], halt_at: 2), plan("jumpy", [cars(4), rest()])],
    }.json()

    ending = `
      Worst cases
        plan     worst fault  cars reached  needless halt
        careful  charging             8.69         0.059%
        jumpy    charging             5.00         3.940%

      Limit on a needless halt: 1.000%
      No plan is recommended.
        Plan "careful" is passed over: it updates 1 car fewer.
        Plan "jumpy" is ruled out: it is too likely to halt needlessly.
      `
    expect report_on(study).ends_with("\n{ending}\n")
  })
}

test "a plan that's exactly at the limit is recommended, and --exact rounds the limit"
    with scenarios {
  with_tool(() => {
    study = with_limit(Draft { plans: thresholds(3, first_wave: 2) }.json(), "0.01")
    ending = `
      Worst cases
        plan       worst fault  cars reached  needless halt
        halt at 1  charging             2.67        19.000%
        halt at 2  charging             3.84         1.000%
        halt at 3  charging             4.00             0%

      Limit on a needless halt: 1.000%
      Mildest worst case: plan "halt at 2"
        Plan "halt at 1" is ruled out: it is too likely to halt needlessly.
      `
    expect report_on(study, "--exact").ends_with("\n{ending}\n")
  })
}

test "a plan that's ruled out isn't named in a tie" with scenarios {
  with_tool(() => {
    var plans = thresholds(3, first_wave: 4)
    plans.insert(2, plan("one car", [cars(1)]))
    faults: List<FaultDraft> = [FaultDraft { name: "charging", builds: ["new", "old"] }]
    expect verdict_lines(Draft { limit: "1/10", fault_chance: "1", faults, plans }.json()) == [
      "Limit on a needless halt: 10.000%",
      `Mildest worst case: plan "halt at 3"`,
      `  It ties with "halt at 2", and is no likelier to halt needlessly.`,
      `  Plan "one car" is passed over: it updates 9 cars fewer.`,
      `  Plan "halt at 1" is ruled out: it is too likely to halt needlessly.`,
    ]
  })
}

test "1.0004% is within a limit of 1% only with --large" with scenarios {
  with_tool(() => {
    study = Draft {
      limit: "1%",
      false_chance: "1.0004%",
      plans: [
        plan("one first", [cars(1), rest()]),
        plan("halt at 2", [cars(2), rest()], halt_at: 2),
      ],
    }.json()

    expect verdict_lines(study) == [
      "Limit on a needless halt: 1.000%",
      `Mildest worst case: plan "halt at 2"`,
      `  Plan "one first" is ruled out: it is too likely to halt needlessly.`,
    ]

    expect verdict_lines(study, "--large")
      == ["Limit on a needless halt: 1.000%", `Mildest worst case: plan "one first"`]
  })
}

test "a limit that's null gives the same report as none" with scenarios {
  with_tool(() => {
    study = Draft { plans: thresholds(2, first_wave: 2) }.json()
    expect verdict_lines(study) == [`Mildest worst case: plan "halt at 1"`]
    expect run_command("-", input: with_limit(study, "null")) == run_command("-", input: study)
  })
}

test "a limit changes nothing above the verdict" with scenarios {
  with_tool(() => {
    args = each("-", "--exact -", "--large -")
    limited = with_limit(small_study, each("0", `"10%"`, "1"))
    expect run_command(args, input: limited).stdout.cut_text("Limit on a needless halt: ").0
      == run_command(args, input: small_study).stdout.cut_text("Mildest worst case: ").0
  })
}
