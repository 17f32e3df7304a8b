// The helpers that the tests in end_to_end/ run the command with, and the tests of what main.stet
// says about its arguments and about slow work.

import server/scenarios { CommandResult, run_command }
import ./end_to_end/drafts { Draft, cars, plan, rest, staged }
import ./samples { small_study }

pub fn with_tool(scene: fn()) {
  files: [(Str, [u8])] = [("study.json", small_study)]
  scenarios.run(main, autostart: false, files: files, scene)
}

// Returns what the command prints for a study, which it has to accept with no warning.
pub fn report_on(study: Str, options: Str = "") -> Text {
  result = run_command("{options} -", input: study)
  expect result.exit_code == 0 and result.stderr == ""
  result.stdout
}

// Returns the lines of the report's last block.
pub fn verdict_lines(study: Str, options: Str = "") -> List<Text> {
  report_text = report_on(study, options)
  block = report_text.split_text("\n\n").last() else panic("a split has a part")
  block.lines().map(line => "{line}")
}

// Returns what the command would say is wrong with a study, without running it.
pub fn complaint_about(source: Str) -> Text? {
  _ = Study.parse(source) catch e { return "{complaint(e, source)}" }
  none
}

test "a file that's missing, or a command line with no study, exits with 2" with scenarios {
  with_tool(() => {
    expect run_command("missing.json") == CommandResult {
      exit_code: 2,
      stderr: "cars-reached: \"missing.json\": no such file or folder\n",
    }

    expect run_command("").exit_code == 2
  })
}

test "a plan that may take very long gets a warning, and still its figures" with scenarios {
  with_tool(() => {
    // Its threshold is out of reach, which keeps this test quick.
    large = Draft {
      fleet: [("new", 3000), ("old", 2)],
      plans: [plan("open", [cars(2001), cars(1), rest()], halt_at: 9999), staged()],
    }.json()

    result = run_command("-", input: large)
    expect result.stderr
      == "cars-reached: plan open has large waves, so exact figures may take very long; try --large\n"
    expect result.exit_code == 0 and result.stdout.contains("Mildest worst case")
    expect run_command("--large -", input: large).stderr == ""
  })
}

test "work that takes over 10 s gets one notice, and no work's result is lost or held up" {
  (time, notices) = each((0s, 0), (9s, 0), (11s, 1), (2h, 1))
  (method, notice) = each(
    (
      Method.fractions,
      "cars-reached: still working. Exact figures for this study may take very long; try --large",
    ),
    (Method.bounds, "cars-reached: still working"),
  )

  start = Clock.monotonic()
  text = with_notice_if_slow(method, () => {
    _ = tasks.sleep(time)
    "the report"
  })

  expect text == "the report" and Log.line.calls.size == notices
  for call in Log.line.calls { expect "{call.args.s}" == notice }
  expect Clock.monotonic() - start < time + 100ms
}
