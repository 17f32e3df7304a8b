// cars-reached [--exact | --large] STUDY

import cli
import cores
import io
import json
import system
import tasks
import ./assessment { Method, assess }
import ./report { report }
import ./rollout { may_be_slow }
import ./study { Study }

// Works out how many cars a faulty update would reach before a staged rollout halts. STUDY is a
// JSON file of the fleet, reporting odds, suspected faults and plans, or - for standard input.
data Options {
  study: cli.FileOrDash,
  exact: Bool,  // print each figure as an exact fraction too
  large: Bool,  // work from bounds, which is far quicker for large waves
} where not (large and exact), "--large can't be used with --exact"

Options is cli.Cli { study as "STUDY" }

// A syntax error has an offset, and any other mistake has a path in the JSON.
fn complaint(mistake: json.Error, source: [u8]) -> LogLine {
  // The error's own text is for logs, and hides the names in that path.
  message = system.unquoted_line(mistake.public_message())
  offset = mistake.offset else return "cars-reached: {message}"

  // The parser gives the line itself in some messages, but not on line 1 or if the text ends early.
  if mistake.public_message().contains(" at line ") { return "cars-reached: {message}" }
  line_number = source.first_items(offset).count(byte => byte == '\n') + 1
  "cars-reached: line {line_number}: {message}"
}

data Finished { text: Text }

table slow_notice(method: Method) -> LogLine {
  :fractions => "cars-reached: still working. Exact figures for this study may take very long; try --large"
  :bounds    => "cars-reached: still working"
}

// Returns what `work` does, and tells the user if that's taking long. Too much bears on the time
// for `may_be_slow` to foresee it all, so a second core watches the clock.
fn with_notice_if_slow(method: Method, work: concurrent fn() -> Text) -> Text {
  cores.each(2, core => {
    // Failing brings the text back, and cancels the other core's sleep.
    if core == 0 { fail Finished { text: work() } }
    if tasks.sleep(10s) is :woke { Log.line(slow_notice(method)) }
  }) catch finished {
    return finished.text
  }

  panic("the first core always ends by failing")
}

fn main() -> u8 {
  options = cli.read<Options>("cars-reached") catch e { return cli.report(e) }
  source = io.reader_or_stdin(options.study.path()).read_all() catch e {
    return io.report(2, "cars-reached: {e}")
  }

  study = Study.parse(source) catch e { return io.report(1, complaint(e, source)) }
  method: Method = if options.large { :bounds } else { :fractions }
  for plan in study.plans {
    if method is :fractions and may_be_slow(plan) {
      Log.line(
        "cars-reached: plan {plan.name} has large waves, so exact figures may take very long; try --large"
      )
    }
  }

  text = with_notice_if_slow(method, () => report(study, assess(study, method), options.exact))
  io.write_stdout(text) catch e { return io.report(3, "cars-reached: output was lost: {e}") }

  0
}
