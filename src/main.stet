// cars-reached [--exact] STUDY

import cli
import io
import json
import ./assessment { assess }
import ./report { report }
import ./rollout { may_be_slow }
import ./study { Study }

// Works out how many cars a faulty update would reach before a staged rollout halts. STUDY is a
// JSON file of the fleet, reporting odds, suspected faults and plans, or - for standard input.
data Options {
  study: cli.FileOrDash,
  exact: Bool,  // print each figure as an exact fraction too
}

Options is cli.Cli { study as "STUDY" }

// A syntax error has an offset, and any other mistake has a path in the JSON.
fn complaint(mistake: json.Error, source: [u8]) -> LogLine {
  offset = mistake.offset else return "cars-reached: {mistake}"
  line_number = source.first_items(offset).count(byte => byte == '\n') + 1
  "cars-reached: line {line_number}: {mistake}"
}

fn main() -> u8 {
  options = cli.read<Options>("cars-reached") catch e { return cli.report(e) }
  source = io.reader_or_stdin(options.study.path()).read_all() catch e {
    return io.report(2, "cars-reached: {e}")
  }

  study = Study.parse(source) catch e { return io.report(1, complaint(e, source)) }
  for plan in study.plans {
    if may_be_slow(plan) {
      Log.line(
        "cars-reached: plan {plan.name} has large waves, so exact figures may take very long"
      )
    }
  }

  io.write_stdout(report(study, assess(study), options.exact)) catch e {
    return io.report(3, "cars-reached: output was lost: {e}")
  }

  0
}
