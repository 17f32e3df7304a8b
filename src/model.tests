// A slow model of a rollout, written from the spec. It plays the waves in order, one car at a time,
// and keeps every possible history with its chance. It shares only Fraction with the program.

import ./fraction { Fraction }

pub data ModelWave { day: Int, builds: List<Size>, cars: Int }
pub data ModelBuild { cars: Int, is_affected: Bool, reports: Fraction, keeps_quiet: Fraction }

pub data Model {
  builds: List<ModelBuild>,
  waves: List<ModelWave>,
  delays: List<(Int, Fraction)>,
  halt_at: Int,
}

pub data Played { halts: List<Fraction>, finishes: Fraction, affected_reached: Fraction }

// The cars of each build that are still waiting, and the days on which reports arrive.
type History = (List<Int>, List<Int>)
type Histories = Map<History, Fraction>

fn add_to(edit total: Fraction, more: Fraction) { total = total.add(more).reduced() }

pub fn Model.play(self) -> Played {
  var histories = Histories()
  histories[(@builds.map(build => build.cars), [])] = Fraction.of(1)
  var halts = List<Fraction>(), affected_reached = Fraction.of(0)
  for wave in @waves {
    var halted = Fraction.of(0), running = Histories()
    for history, chance in histories {
      if history.1.count(arrival => wave.day > arrival) >= @halt_at {
        add_to(edit halted, chance)
        add_to(edit affected_reached, chance.mul(@affected_updated(history)))
      } else {
        running[history] = chance
      }
    }

    halts.push(halted)
    for _ in 0..wave.cars { running = @update_one_car(running, wave) }
    histories = running
  }

  var finishes = Fraction.of(0)
  for history, chance in histories {
    add_to(edit finishes, chance)
    add_to(edit affected_reached, chance.mul(@affected_updated(history)))
  }

  Played { halts, finishes, affected_reached }
}

fn Model.affected_updated(self, history: History) -> Fraction {
  var cars = 0
  for at, build in @builds {
    if build.is_affected { cars += build.cars - history.0[at] }
  }

  Fraction.of(cars)
}

fn Model.update_one_car(self, histories: Histories, wave: ModelWave) -> Histories {
  var next = Histories()
  for (waiting, arrivals), chance in histories {
    candidates = wave.builds.sum(at => waiting[at])
    expect candidates > 0
    for at in wave.builds.filter(each => waiting[each] > 0) {
      drawn = chance.mul(Fraction.of(waiting[at], candidates))
      var left = copy waiting
      left[at] -= 1
      add_to(
        edit next.get_or_insert((left, arrivals), Fraction.of(0)),
        drawn.mul(@builds[at].keeps_quiet),
      )
      for (days, share) in @delays {
        reported = (left, (arrivals + [wave.day + days]).sorted())
        add_to(
          edit next.get_or_insert(reported, Fraction.of(0)),
          drawn.mul(@builds[at].reports).mul(share),
        )
      }
    }
  }

  next
}
