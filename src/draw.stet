// What one wave takes from a pool, whichever method works it out.

import ./plan { Positive }
import ./reporting { WaveOdds }

pub data Draw { cars: Positive, odds: WaveOdds }
