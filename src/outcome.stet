// The figures for one plan in one scenario, whichever method works them out.

import ./endings { Endings }
import ./fraction { Fraction }

// `affected_reached` is the expected number of affected cars that get the update.
pub data Outcome { endings: Endings, affected_reached: Fraction }
