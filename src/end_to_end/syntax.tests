// What the command says about a study that isn't JSON.

import json
import server/scenarios { CommandResult, run_command }
import ../main { complaint_about, with_tool }
import ../samples { small_study }

// Returns the number after each "line" in the complaint about `source`.
fn lines_named(source: Str) -> List<Int?> {
  text = complaint_about(source) else return []
  mentions = text.split_text("line ").list()[1..]
  mentions.map(after => after[..after.skip(0, ascii_set("0123456789"))].to_int())
}

test "a syntax error gives its line once" with scenarios {
  with_tool(() => {
    (source, complaint) = each(
      (
        "\{\n  \"fleet\": \{\"a\": 10}\n  \"plans\": []\n}\n",
        "must be JSON, but has a syntax error at line 3, column 3",
      ),
      ("\{\n\"fleet\": ,\n}", "must be JSON, but has a syntax error at line 2, column 10"),
      ("\{\n  \"fleet\": \{\n    \"a\": 10", "line 3: must be JSON, but ends too soon"),
    )

    expect run_command("-", input: source)
      == CommandResult { exit_code: 1, stderr: "cars-reached: {complaint}\n" }
  })
}

test "a study that isn't UTF-8 exits with 1" with scenarios {
  with_tool(() => { expect run_command("-", input: [0xff]).exit_code == 1 })
}

test "wherever and however the JSON is broken, the complaint gives that line, and just once" {
  intruder = each("@", "\u{1}", "NaN", "-Infinity", "// note", none)  // None cuts the study off.
  for at in 0..small_study.size {
    before = small_study[..at]
    source = if intruder is some(text) { before + text + small_study[at..] } else { before }

    // Text that lands inside a string may leave the JSON whole.
    is_in_string = before.count("\"") % 2 == 1
    if is_in_string and json.find_error(source, false) is none { continue }
    expect lines_named(source) == [before.count("\n") + 1]
  }
}
