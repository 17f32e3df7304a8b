// What --large changes, on small studies. The scripts in test/ run it on large ones.

import server/scenarios { CommandResult, run_command }
import ../main { report_on, verdict_lines, with_tool }
import ../samples { edited, small_study }
import ./drafts { Draft, FaultDraft, cars, plan, rest }

test "--large adds its line, and prints a small study's figures as they are without it"
    with scenarios {
  with_tool(() => {
    usual = run_command("study.json").stdout
    stdout =
      edited(usual, "builds\n", "builds\nFigures come from bounds, and are compared as printed.\n")
    expect run_command("--large study.json") == CommandResult { stdout }
  })
}

test "--large refuses --exact, and the same mistakes in a study" with scenarios {
  with_tool(() => {
    both = run_command(each("--large --exact study.json", "--exact study.json --large"))
    stderr = "cars-reached: --large can't be used with --exact (see --help)\n"
    expect both == CommandResult { exit_code: 2, stderr }

    mistaken = edited(small_study, `"rest"`, "5")
    expect run_command("--large -", input: mistaken) == run_command("-", input: mistaken)
  })
}

test "--large compares faults and plans as printed" with scenarios {
  with_tool(() => {
    // Every average is 10.00 as printed, but the second fault's and the calm plan's are higher.
    study = Draft {
      fleet: [("a", 20), ("b", 20)],
      fault_chance: "99%",
      false_chance: "1%",
      faults: [
        FaultDraft { name: "first", builds: ["a"] },
        FaultDraft { name: "second", builds: ["b"], fault_chance: "98%" },
      ],
      plans: [
        plan("jumpy", [cars(20), rest()]),
        plan("calm", [cars(20), rest()], halt_at: 3),
        plan("trial", [cars(4)]),
      ],
    }.json()

    ending = `
      Worst cases
        plan   worst fault  cars reached  needless halt
        jumpy  first               10.00        18.209%
        calm   first               10.00         0.100%
        trial  first                2.00             0%

      Mildest worst case: plan "calm"
        It ties with "jumpy", and is no likelier to halt needlessly.
        Plan "trial" is passed over: it updates 36 cars fewer.
      `
    expect report_on(study, "--large").ends_with("\n{ending}\n")
    expect verdict_lines(study)[0] == `Mildest worst case: plan "jumpy"`
  })
}
