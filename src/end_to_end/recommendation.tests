// Which plan is recommended, which tie with it and which are passed over, when there's no limit.

import server/scenarios
import ../main { report_on, verdict_lines, with_tool }
import ../samples { edited }
import ./drafts { Draft, PlanDraft, cars, plan, rest, staged }

const spring_release: Str = embed "../../examples/spring-release.json"

type Small = Int where 1 <= it <= 3

// A plan of two waves. Its sizes are few, so that plans often update equally many cars, or tie.
data Sketch { first: Small, second: Small, halt_at: Small }

test "a tie is named" with scenarios {
  with_tool(() => {
    too_late = Draft {
      delays: [(99, "1")],
      plans: [staged(), plan("new first", [cars(2, ["new"]), rest()])],
    }.json()

    expect verdict_lines(too_late) == [
      `Mildest worst case: plan "staged"`,
      `  It ties with "new first", and is no likelier to halt needlessly.`,
    ]
  })
}

test "a plan that updates one car doesn't win the spring release" with scenarios {
  with_tool(() => {
    one_car = `{"name": "one car", "halt_at_reports": 3, "waves": [{"day": 0, "cars": 1}]}`
    study = edited(spring_release, `"plans": [`, `"plans": [` + one_car + ",")
    expect verdict_lines(study) == [
      `Mildest worst case: plan "everyone"`,
      `  Plan "one car" is passed over: it updates 99,999 cars fewer.`,
    ]
  })
}

test "a plan that stops short is passed over, whether it's milder or not" with scenarios {
  with_tool(() => {
    (name, count, fewer) = each(("one car", 1, "9 cars"), ("nine at once", 9, "1 car"))
    expect verdict_lines(Draft { plans: [staged(), plan(name, [cars(count)])] }.json()) == [
      `Mildest worst case: plan "staged"`,
      "  Plan \"{name}\" is passed over: it updates {fewer} fewer.",
    ]
  })
}

test "a plan can't win by leaving out the affected build" with scenarios {
  with_tool(() => {
    study = Draft {
      fleet: [("new", 1500), ("old", 1200)],
      plans: [plan("new only", [cars(2, ["new"]), rest(["new"])]), staged()],
    }.json()

    expect verdict_lines(study) == [
      `Mildest worst case: plan "staged"`,
      `  Plan "new only" is passed over: it updates 1,200 cars fewer.`,
    ]
  })
}

test "plans that are passed over keep their rows, and are named in the study's order"
    with scenarios {
  with_tool(() => {
    study = Draft {
      plans: [
        plan("one short", [cars(2), cars(7)]),
        plan("at once", [rest()]),
        plan("counted", [cars(2), cars(8)]),
        plan("trial", [cars(3)]),
      ],
    }.json()

    ending = `
      Worst cases
        plan       worst fault  cars reached  needless halt
        one short  charging             2.43        19.000%
        at once    charging             4.00             0%
        counted    charging             2.67        19.000%
        trial      charging             1.20             0%

      Mildest worst case: plan "counted"
        Plan "one short" is passed over: it updates 1 car fewer.
        Plan "trial" is passed over: it updates 7 cars fewer.
      `
    expect report_on(study, "--exact").ends_with("\n{ending}\n")
  })
}

test "if every plan leaves cars out, those that leave out the fewest compete" with scenarios {
  with_tool(() => {
    study = Draft {
      plans: [
        plan("trial", [cars(2)]),
        plan("six at once", [cars(6)]),
        plan("two then four", [cars(2), cars(4)]),
      ],
    }.json()

    expect verdict_lines(study) == [
      `Mildest worst case: plan "two then four"`,
      "  This plan never updates 4 cars.",
      `  Plan "trial" is passed over: it updates 4 cars fewer.`,
    ]
  })
}

test "a plan that's passed over isn't named in a tie" with scenarios {
  with_tool(() => {
    old_cars = rest(["old"])
    study = Draft {
      plans: [
        plan("old only", [old_cars]),
        plan("old first", [old_cars, rest()]),
        plan("patient", [old_cars, rest()], halt_at: 2),
      ],
    }.json()

    expect verdict_lines(study) == [
      `Mildest worst case: plan "patient"`,
      `  It ties with "old first", and is no likelier to halt needlessly.`,
      `  Plan "old only" is passed over: it updates 6 cars fewer.`,
    ]
  })
}

test "plans that update fewer cars add their own lines to the verdict, and change no other" (
  sketches: [Sketch; 5],
) with scenarios {
  most = sketches.map(sketch => sketch.first + sketch.second).max() else panic("there are five")
  var all = List<PlanDraft>(), fullest = List<PlanDraft>(), added_lines = List<Text>()
  for at, sketch in sketches {
    sketched = plan("p{at}", [cars(sketch.first), cars(sketch.second)], sketch.halt_at)
    all.push(sketched)
    fewer = (most - sketch.first - sketch.second).with_noun("car", "cars")
    if sketch.first + sketch.second == most {
      fullest.push(sketched)
    } else {
      added_lines.push("  Plan \"p{at}\" is passed over: it updates {fewer} fewer.")
    }
  }

  with_tool(() => {
    expect verdict_lines(Draft { plans: all }.json())
      == verdict_lines(Draft { plans: fullest }.json()) + added_lines
  })
}
