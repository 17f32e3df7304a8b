// Finds the builds that a plan's early waves can't reach. The early waves are those that start on
// its first day.

import ./fleet { Build }
import ./plan { Plan, Wave }

// `first_wave` is the index of the first wave that can reach the build, if any can.
pub data LateBuild { build: Build, first_wave: Size? }

fn can_reach(wave: Wave, build: Build) -> Bool {
  claim result == (build.cars != 0 and wave.builds.has(build.name))

  build.cars > 0 and wave.builds.has(build.name)
}

spec fn is_reached_early(waves: [Wave], build: Build) -> Bool {
  any wave in waves { wave.day == waves[0].day and can_reach(wave, build) }
}

pub fn late_builds(plan: Plan) -> List<LateBuild> {
  claim every build in plan.fleet.builds {
    is_reached_early(plan.waves, build) or result.any(late => late.build == build)
  }

  claim every late in result {
    plan.fleet.builds.has(late.build) and not is_reached_early(plan.waves, late.build)
  }

  // The wave that's named can reach the build, and no wave before it can.
  claim every late in result {
    if late.first_wave is some(at) {
      at < plan.waves.size and can_reach(plan.waves[at], late.build)
    }
  }

  claim every late in result {
    every at in 0..(late.first_wave else plan.waves.size) {
      not can_reach(plan.waves[at], late.build)
    }
  }

  // So none of the build's cars is tried until after the first day.
  claim every late in result {
    if late.first_wave is some(at) { plan.waves[at].day > plan.waves[0].day }
  }

  plan.fleet.builds
    .filter(
      build => not plan.waves.any(wave => wave.day == plan.waves[0].day and can_reach(wave, build))
    )
    .map(build => LateBuild {
      build,
      first_wave: plan.waves.find_where(wave => can_reach(wave, build)),
    })
}
