// Short ways to build the values that several modules' tests need.

import ./fleet { Build, BuildNames, Cars, Fleet }

// Returns a fleet whose builds are named a, b, c and so on.
pub fn fleet_of(counts: [Cars]) -> Fleet {
  Fleet {
    builds: List.filled_by(counts.size, at => Build {
      name: "abcdefgh"[at..at + 1],
      cars: counts[at],
    }),
  }
}

// Turns "ac" into the builds a and c.
pub fn builds_of(letters: Str) -> BuildNames {
  Set.of(letters.char_list().map(letter => "{letter}"))
}
