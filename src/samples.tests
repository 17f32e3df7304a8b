// Short ways to build the values that several modules' tests need.

import random
import ./fleet { Build, BuildNames, Cars, Fleet }
import ./fraction { Fraction, nat }
import ./plan { Plan }
import ./reporting { Days, DelayShare, Delays, Odds, Reporting }

// Returns a fleet whose builds are named a, b, c and so on.
pub fn fleet_of(counts: [Cars]) -> Fleet {
  Fleet {
    builds: List.filled_by(counts.size, at => Build {
      name: "abcdefgh"[at..at + 1],
      cars: counts[at],
    }),
  }
}

// Turns "ac" into the builds a and c.
pub fn builds_of(letters: Str) -> BuildNames {
  Set.of(letters.char_list().map(letter => "{letter}"))
}

// Every report takes this many days to arrive.
pub fn after_days(
  days: Days,
  fault_chance: Fraction,
  false_chance: Fraction = Fraction.of(0),
) -> Reporting {
  delays = Delays([DelayShare { days, share: Fraction.of(1) }]) catch _ { panic("it's all") }
  Reporting { fault_chance, false_chance, delays }
}

pub fn odds_of(heard: Int, out_of: Int) -> Odds {
  Odds { heard: nat(heard), silent: nat(out_of - heard) }
}

pub data Scenario { plan: Plan, affected: BuildNames, reporting: Reporting }

// Returns a rollout whose waves have up to `most_cars` each, and whose chances are multiples of
// 1 / `steps`. Its builds often run out, and its waves are often in separate builds.
pub fn random_scenario(edit rng: random.Rng, most_cars: Int, steps: Int) -> Scenario {
  fleet = fleet_of(List.filled_by(4, _ => rng.below(2 * most_cars)))
  var plan = Plan("random", 1 + rng.below(2 * most_cars), fleet), day = 0
  for _ in 0..7 {
    day += rng.below(3)
    letters = ["a", "b", "ab", "ab", "cd", "cd", "abc", "abcd"][rng.below(8)]
    plan.add_wave(day, builds_of(letters), :exactly(1 + rng.below(most_cars))) catch _ {}
  }

  plan.add_wave(day + rng.below(5), fleet.names(), :rest) catch _ {}
  shares = List.filled_by(2, _ => DelayShare { days: rng.below(5), share: Fraction.of(1, 2) })
  reporting = Reporting {
    fault_chance: Fraction.of(rng.below(steps + 1), steps),
    false_chance: Fraction.of(rng.below(steps + 1), steps),
    delays: Delays(shares) catch _ { panic("two halves make one") },
  }

  Scenario { plan, affected: builds_of(["", "a", "ac", "ac", "bcd"][rng.below(5)]), reporting }
}

// Replaces `before` in `text`, and fails the test if it isn't there.
pub fn edited(text: Str, before: Str, after: Str) -> Text {
  expect text.contains(before)
  text.replace(before, after)
}

// Adds a limit on needless halts to a study's JSON. `limit` is JSON too.
pub fn with_limit(study: Str, limit: Str) -> Text {
  edited(study, `"fleet":`, "\"needless_halt_limit\": {limit}, \"fleet\":")
}

// A study that's small enough to work out by hand.
pub const small_study = `
  {
    "fleet": {"old": 2, "new": 3},
    "reporting": {"fault_chance": 1, "false_chance": 0.1, "delays": [{"days": 1, "share": "100%"}]},
    "faults": [
      {"name": "brakes", "builds": ["old"]},
      {"name": "radio", "builds": ["new"], "fault_chance": "1/2"}
    ],
    "plans": [
      {"name": "open", "halt_at_reports": 1, "waves": [
        {"day": 0, "cars": 1}, {"day": 2, "cars": "rest"}
      ]},
      {"name": "new first", "halt_at_reports": 1, "waves": [
        {"day": 0, "cars": 2, "builds": ["new"]}, {"day": 3, "cars": 3}
      ]}
    ]
  }
  `
