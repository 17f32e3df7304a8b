// Where each wave of a plan gets its cars.
//
// A wave takes in all or none of each earlier wave's builds. So it draws from what some earlier
// waves left behind, and from builds that no wave has touched.

import ./fleet { BuildNames, Cars }
import ./plan { Plan }

// `left_by` lists the earlier waves whose leftovers it's the first to take in. `waiting` counts
// those cars and the untouched builds' together.
pub data Source { left_by: List<Size>, untouched: BuildNames, waiting: Cars }

// Returns a source for each wave, in order.
pub fn sources_of(plan: Plan) -> List<Source> {
  var sources = List<Source>(), latest_wave = Map<Text, Size>()
  for at, wave in plan.waves {
    var left_by = Set<Size>(), untouched = BuildNames()
    for build in wave.builds {
      if latest_wave.get(build) is some(earlier) {
        left_by.add(earlier)
      } else {
        untouched.add(build)
      }

      latest_wave[build] = at
    }

    left_over = left_by.keys().sum(earlier => sources[earlier].waiting - plan.waves[earlier].cars)
    waiting = left_over + plan.fleet.cars_in(untouched)
    sources.push(Source { left_by: left_by.keys(), untouched, waiting })
  }

  sources
}
