// How likely an updated car is to report a fault, and how long its report takes to arrive.

import big { Nat }
import ./fraction { Fraction, common_denominator, nat }

pub type Days = Int where it >= 0
pub type Chance = Fraction where it.numerator.compare(it.denominator) <= 0

// This share of all reports arrives this many days after the car's update.
pub data DelayShare { days: Days, share: Chance }

pub data WrongTotal { total: Fraction }

type Delay { days: Days, weight: Nat }

// Each delay's share is its weight divided by `whole`.
pub type Delays { delays: List<Delay>, pub readonly whole: Nat }
  claim @delays.sum(delay => delay.weight.value()) == @whole.value()
  claim @whole.value() > 0

// Fails unless the shares total exactly one.
pub fn Delays.new(shares: [DelayShare]) -> Delays {
  claim if succeeds {
    result.delays.size == shares.size and every at, row in shares {
      result.delays[at].days == row.days
        and row.share.is_ratio(result.delays[at].weight.value(), result.whole.value())
    }
  }

  whole = common_denominator(shares.map(row => row.share))
  delays = shares.map(row => Delay { days: row.days, weight: row.share.numerator_over(whole) })
  var total = nat(0)
  for at, delay in delays {
    invariant total.value() == delays[..at].sum(each => each.weight.value())

    total = total.add(delay.weight)
  }

  if total != whole {
    fail WrongTotal { total: Fraction { numerator: total, denominator: whole } }
  }

  Delays { delays, whole }
}

// Returns the weight of the reports that can stop a wave on `start_day`, from cars that were
// updated on `update_day`. A report that arrives on the start day itself is too late.
pub fn Delays.weight_in_time(self, update_day: Days, start_day: Days) -> Nat {
  claim result.value() == @arrived_before(update_day, start_day)

  // No report is counted twice, and none is known before its car is updated.
  claim result.value() <= @whole.value()
  claim if start_day <= update_day { result.value() == 0 }

  var weight = nat(0)
  for delay in @delays {
    if delay.days < start_day - update_day { weight = weight.add(delay.weight) }
  }

  weight
}

// Returns the delays of just those reports, of which there have to be some.
pub fn Delays.given_in_time(self, update_day: Days, start_day: Days) -> Delays {
  whole = @weight_in_time(update_day, start_day)
  shares = @delays.filter(delay => delay.days < start_day - update_day).map(delay => {
    DelayShare { days: delay.days, share: Fraction { numerator: delay.weight, denominator: whole } }
  })

  Delays(shares) catch _ { panic("they total the weight that's in time") }
}

pub spec fn Delays.arrived_before(self, update_day: Int, start_day: Int) -> Int {
  @delays.sum(delay => weight_if_in_time(delay, update_day, start_day))
}

spec fn weight_if_in_time(delay: Delay, update_day: Int, start_day: Int) -> Int {
  if start_day > update_day + delay.days { delay.weight.value() } else { 0 }
}

pub data Reporting { fault_chance: Chance, false_chance: Chance, delays: Delays }

// The weights of a car's report having arrived, and of its not having arrived or never being sent.
pub data Odds { heard: Nat, silent: Nat }

// Returns the chance that the car is heard from.
pub fn Odds.chance(self) -> Fraction {
  Fraction { numerator: @heard, denominator: @heard.add(@silent) }
}

pub spec fn Odds.total(self) -> Int { @heard.value() + @silent.value() }

// The weight of some number of reports from this car and some others, given the others' weights for
// as many reports and for one fewer.
pub spec fn Odds.weigh(self, as_many: Int, one_fewer: Int) -> Int {
  @silent.value() * as_many + @heard.value() * one_fewer
}

// The car is heard from with `chance` times the share `arrived / whole`.
spec fn Odds.is_chance_times(self, chance: Fraction, arrived: Int, whole: Int) -> Bool {
  @heard.value() * chance.denominator.value() * whole
    == chance.numerator.value() * arrived * @total()
}

// The odds for a car that has the fault, and for one that doesn't. Both have the same total.
pub data WaveOdds { affected: Odds, unaffected: Odds }
  where affected.heard.add(affected.silent) == unaffected.heard.add(unaffected.silent)

pub fn WaveOdds.whole(self) -> Nat {
  claim result.value() == @affected.total() == @unaffected.total()

  @affected.heard.add(@affected.silent)
}

fn Reporting.whole(self) -> Nat { @chance_denominator().mul(@delays.whole) }

fn Reporting.chance_denominator(self) -> Nat { common_denominator([@fault_chance, @false_chance]) }

// Each kind of car is heard from with its chance of reporting, times the share of reports that
// arrive before `start_day`.
pub spec fn Reporting.gives(self, odds: WaveOdds, update_day: Int, start_day: Int) -> Bool {
  arrived = @delays.arrived_before(update_day, start_day)
  odds.affected.total() > 0
    and odds.affected.is_chance_times(@fault_chance, arrived, @delays.whole.value())
    and odds.unaffected.is_chance_times(@false_chance, arrived, @delays.whole.value())
}

// Returns the odds that a car updated on `update_day` is heard from before `start_day`.
pub fn Reporting.odds(self, update_day: Days, start_day: Days) -> WaveOdds {
  claim @gives(result, update_day, start_day)
  claim if start_day <= update_day {
    result.affected.heard.value() == 0 and result.unaffected.heard.value() == 0
  }

  in_time = @delays.weight_in_time(update_day, start_day)
  WaveOdds {
    affected: @odds_of(@fault_chance, in_time),
    unaffected: @odds_of(@false_chance, in_time),
  }
}

fn Reporting.odds_of(self, chance: Chance, in_time: Nat) -> Odds {
  heard = chance.numerator_over(@chance_denominator()).mul(in_time)
  Odds { heard, silent: @whole().checked_sub(heard) else panic("a chance is at most one") }
}
