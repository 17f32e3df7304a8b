// A candidate rollout: its waves, and how many reports halt it.

import ./fleet { BuildNames, Cars, Fleet }
import ./reporting { Days }

pub type Positive = Int where it >= 1

// A wave updates `cars` cars on `day`, drawn at random from those in `builds` that no earlier wave
// has updated.
pub data Wave { day: Days, builds: BuildNames, cars: Positive }

pub type WaveSize = exactly(Positive) | rest

pub type Refusal =
  | starts_too_early(previous_day: Days)
  | splits_wave(number: Int)  // It takes in some of that earlier wave's builds, but not all.
  | too_few_cars(left: Int)

pub type Plan {
  pub readonly name: Text,
  pub readonly halt_at_reports: Positive,
  pub readonly fleet: Fleet,
  pub readonly waves: List<Wave> = [],
}
  claim every later in 1..@waves.size { @waves[later - 1].day <= @waves[later].day }
  claim updates_no_car_twice(@fleet, @waves)

// Every wave finds enough cars that haven't been updated, however the earlier draws fell.
spec fn updates_no_car_twice(fleet: Fleet, waves: [Wave]) -> Bool {
  last = waves.last() else return true
  earlier = waves[..waves.size - 1]
  updates_no_car_twice(fleet, earlier)
    and splits_none(last.builds, earlier)
    and taken_from(last.builds, earlier) + last.cars <= fleet.count_in(last.builds)
}

spec fn splits_none(builds: BuildNames, waves: [Wave]) -> Bool {
  every wave in waves {
    builds.has_all(wave.builds) or not builds.has_any(wave.builds)
  }
}

// The most cars that `waves` could have taken from these builds.
spec fn taken_from(builds: BuildNames, waves: [Wave]) -> Int {
  waves.sum(wave => if builds.has_any(wave.builds) { wave.cars } else { 0 })
}

// The same rule from the fleet's side: the waves that draw on a group of builds never update more
// cars between them than the group has. The group may be the whole fleet.
pub proof fn never_overdraws(fleet: Fleet, waves: [Wave], group: [Text]) {
  require updates_no_car_twice(fleet, waves)
  require every wave in waves {
    if draws_on(wave, group) {
      every name in wave.builds { group.has(name) }
    }
  }

  claim updated_in(group, waves) <= group_size(fleet, group)

  if waves.last() is some(last) {
    earlier = waves[..waves.size - 1]
    if draws_on(last, group) {
      others = group.filter(name => not last.builds.has(name))
      prove every name: Text {
        others.has(name) == (group.has(name) and not last.builds.has(name))
      }

      never_overdraws(fleet, earlier, others)
      prove group_size(fleet, group) == group_size(fleet, others) + fleet.count_in(last.builds)
      prove updated_in(group, earlier)
        <= updated_in(others, earlier) + taken_from(last.builds, earlier)
    } else {
      never_overdraws(fleet, earlier, group)
    }
  }
}

spec fn draws_on(wave: Wave, group: [Text]) -> Bool {
  any name in group { wave.builds.has(name) }
}

spec fn updated_in(group: [Text], waves: [Wave]) -> Int {
  waves.sum(wave => if draws_on(wave, group) { wave.cars } else { 0 })
}

spec fn group_size(fleet: Fleet, group: [Text]) -> Int {
  fleet.builds.sum(build => if group.has(build.name) { build.cars } else { 0 })
}

pub fn Plan.new(name: Str, halt_at_reports: Positive, fleet: Fleet) -> Plan {
  Plan { name, halt_at_reports, fleet }
}

pub fn Plan.add_wave(edit self, day: Days, builds: BuildNames, size: WaveSize) {
  spec waiting = (old @fleet).count_in(builds) - taken_from(builds, old @waves)
  spec wanted = if size is :exactly(cars) { cars } else { waiting }
  spec is_in_order = ((old @waves).last()?.day else 0) <= day

  // A wave is refused for these reasons alone.
  claim succeeds == (is_in_order and splits_none(builds, old @waves) and 1 <= wanted <= waiting)
  claim if succeeds { @waves.size == old @waves.size + 1 } else { identical(self, old self) }

  // The wave that's added is the one that was asked for, and nothing else changes.
  claim if succeeds {
    @waves.last() is some(added)
      and added.cars == wanted
      and added.day == day
      and added.builds == builds
  }

  claim if succeeds {
    identical(self, Plan { ..old self, waves: @waves })
      and identical(@waves[..@waves.size - 1], old @waves)
  }

  if @waves.last() is some(previous) and day < previous.day {
    fail Refusal.starts_too_early(previous.day)
  }

  if @waves.find_where(wave => splits(builds, wave)) is some(at) {
    fail Refusal.splits_wave(at + 1)
  }

  left = @cars_left_in(builds)
  cars = match size {
    :exactly(count) => count
    :rest => left
  }

  if not (1 <= cars <= left) { fail Refusal.too_few_cars(left) }
  @waves.push(Wave { day, builds, cars })
}

fn splits(builds: BuildNames, wave: Wave) -> Bool {
  builds.has_any(wave.builds) and not builds.has_all(wave.builds)
}

fn Plan.cars_left_in(self, builds: BuildNames) -> Int {
  claim result == @fleet.count_in(builds) - taken_from(builds, @waves)

  @fleet.cars_in(builds)
    - @waves.sum(wave => if builds.has_any(wave.builds) { wave.cars } else { 0 })
}

// Returns how many cars the plan updates if it never halts.
pub fn Plan.cars_updated(self) -> Cars { @waves.sum(wave => wave.cars) }

// Returns how many cars are still without the update when the plan finishes.
pub fn Plan.cars_left_out(self) -> Cars { @fleet.cars() - @cars_updated() }
