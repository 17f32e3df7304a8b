// Short ways to build the values that several modules' tests need.

import ./fleet { Build, BuildNames, Cars, Fleet }

// Returns a fleet whose builds are named a, b, c and so on.
pub fn fleet_of(counts: [Cars]) -> Fleet {
  Fleet {
    builds: List.filled_by(counts.size, at => Build {
      name: "abcdefgh"[at..at + 1],
      cars: counts[at],
    }),
  }
}

// Turns "ac" into the builds a and c.
pub fn builds_of(letters: Str) -> BuildNames {
  Set.of(letters.char_list().map(letter => "{letter}"))
}

// A study that's small enough to work out by hand.
pub const small_study = `
  {
    "fleet": {"old": 2, "new": 3},
    "reporting": {"fault_chance": 1, "false_chance": 0.1, "delays": [{"days": 1, "share": "100%"}]},
    "faults": [
      {"name": "brakes", "builds": ["old"]},
      {"name": "radio", "builds": ["new"], "fault_chance": "1/2"}
    ],
    "plans": [
      {"name": "open", "halt_at_reports": 1, "waves": [
        {"day": 0, "cars": 1}, {"day": 2, "cars": "rest"}
      ]},
      {"name": "new first", "halt_at_reports": 1, "waves": [
        {"day": 0, "cars": 2, "builds": ["new"]}, {"day": 3, "cars": 3}
      ]}
    ]
  }
  `
