// A group of cars that waves draw from without replacement, as in pool.stet, but with lower bounds
// in place of exact weights. Only the outcomes that are likely enough to have a weight are kept, so
// a wave costs far less than a step for each car.
//
// A pool follows how many cars of one kind are left. Those are the affected cars, or else the
// senders of senders.stet. Either way, they report at a draw's `odds.affected`, and the others at
// its `odds.unaffected`.

import parallel
import ./draw { Draw }
import ./fleet { Cars }
import ./fraction { Fraction }
import ./hits { heard_from, hits }
import ./plan { Positive }
import ./reporting { Odds, WaveOdds }
import ./spread { Part, Spread, Weight, certain, mixture, one_of, weight_of }

// The chances that `followed` cars are left, with each number of reports from those that were
// drawn.
data Row { followed: Cars, reports: Spread }

// The rows are in order of `followed`. The latest draw is `pending`, and isn't in the other fields
// yet, so that the next can be made along with it.
pub type BoundedPool { halt_at: Positive, size: Cars, rows: List<Row>, pending: Draw? = none }

pub fn BoundedPool.new(halt_at: Positive, cars: Cars, followed: Cars) -> BoundedPool {
  require followed <= cars

  BoundedPool { halt_at, size: cars, rows: [Row { followed, reports: Spread.only(0) }] }
}

// Returns a pool in which the number of followed cars is itself left to chance.
pub fn BoundedPool.of_spread(halt_at: Positive, cars: Cars, followed: Spread) -> BoundedPool {
  require followed.last() <= cars

  rows = rows_from(followed.first, followed.last(), halt_at, count => {
    [Spread { first: 0, weights: [followed.weight(count)] }]
  })

  BoundedPool { halt_at, size: cars, rows }
}

pub fn BoundedPool.draw(edit self, cars: Positive, odds: WaveOdds) {
  require cars <= @size - (@pending?.cars else 0)

  // Two draws at the same odds are as good as one.
  if @pending is some(last) and last.odds == odds {
    @pending = Draw { cars: last.cars + cars, odds }
  } else {
    @settle()
    @pending = Draw { cars, odds }
  }
}

fn BoundedPool.settle(edit self) {
  last = @pending.take() else return
  @rows =
    after_draw(@rows, last, @halt_at, (row, least) => hits(@size, row.followed, last.cars, least))
  @size -= last.cars
}

// A row, and the spread of the followed cars that a draw takes from it.
data Start { row: Row, taken: Spread }

// Returns the rows that `draw` leaves. `taken_from` gives the spread of the followed cars that it
// takes from a row, down to a least weight.
//
// Adding the draw's reports to each row, for each number of followed cars, would take too long. So
// the rows go in bands, and `slack` of the cars are dealt with first: a row that's `n` above its
// band's bottom takes the reports of `n` followed cars and `slack - n` others. The rest of the draw
// then depends only on the band and on the row that it leads to, so a band's rows can be mixed
// before those reports are added. That needs every draw to have `slack` cars of each kind.
fn after_draw(
  rows: [Row],
  draw: Draw,
  halt_at: Positive,
  taken_from: pure fn(Row, Weight) -> Spread,
) -> List<Row> {
  // A smaller weight would round to nothing when it's multiplied by the row's.
  var starts =
    parallel.map(rows, row => Start { row, taken: taken_from(row, certain / row.reports.total()) })
  starts.retain(start => not start.taken.weights.is_empty())
  fewest = starts.map(start => start.taken.first).min() else return []
  most = starts.map(start => start.taken.last()).max() else return []
  (bottom, top) = (starts[0].row.followed, starts[starts.size - 1].row.followed)
  slack = min(top - bottom, min(fewest, draw.cars - most))

  first_reports = reports_by_followed(draw.odds, slack, 0, slack, halt_at)
  for edit start in starts {
    above_bottom = (start.row.followed - bottom) % (slack + 1)
    start.row.reports = start.row.reports.plus(first_reports[above_bottom], halt_at)
  }

  other_reports = reports_by_followed(draw.odds, draw.cars - slack, fewest - slack, most, halt_at)
  bands = starts.chunks_by(start => (start.row.followed - bottom) / (slack + 1))
  rows_from(max(bottom - most, 0), top - fewest, halt_at, left => {
    var spreads = List<Spread>()
    for band in bands {
      band_bottom = band[0].row.followed - (band[0].row.followed - bottom) % (slack + 1)
      others_taken = band_bottom - left
      if not (fewest - slack <= others_taken <= most) { continue }
      var parts = List<Part>()
      for start in band {
        weight = start.taken.weight(start.row.followed - left)
        if weight > 0 {
          parts.push(Part { weight, shift: 0, spread: start.row.reports })
        }
      }

      spreads.push(
        mixture(parts, halt_at).plus(other_reports[others_taken - (fewest - slack)], halt_at)
      )
    }

    spreads
  })
}

// Returns the reports from `cars` cars, for each number of followed ones among them from `fewest`
// to `most`.
fn reports_by_followed(
  odds: WaveOdds,
  cars: Cars,
  fewest: Cars,
  most: Cars,
  halt_at: Positive,
) -> List<Spread> {
  followed = reports_by_cars(odds.affected, fewest, most, halt_at)
  others = reports_by_cars(odds.unaffected, cars - most, cars - fewest, halt_at)
  parallel.filled_by(followed.size, at => followed[at].plus(others[most - fewest - at], halt_at))
}

// Returns the reports from each number of like cars, from `fewest` to `most`.
fn reports_by_cars(odds: Odds, fewest: Cars, most: Cars, halt_at: Positive) -> List<Spread> {
  one_car = Spread.one_car(odds)
  var spreads: List<Spread> = [one_of([heard_from(fewest, odds)], halt_at)]
  for at in 0..most - fewest { spreads.push(spreads[at].plus(one_car, halt_at)) }
  spreads
}

// Makes a row for each number of followed cars from `bottom` to `top`, from the reports for each of
// the separate ways to leave that many. It drops the rows that have no weight.
fn rows_from(
  bottom: Cars,
  top: Cars,
  halt_at: Positive,
  ways_to_leave: pure fn(Cars) -> List<Spread>,
) -> List<Row> {
  var rows = parallel.filled_by(top - bottom + 1, at => {
    Row { followed: bottom + at, reports: one_of(ways_to_leave(bottom + at), halt_at) }
  })

  rows.retain(row => not row.reports.weights.is_empty())
  rows
}

// Joins one or more pools that have no car in common.
pub fn BoundedPool.all_of(take pools: List<BoundedPool>) -> BoundedPool {
  // A pool with one row is quick to add to any other, so those go last.
  pools.sort_by(pool => pool.rows.size == 1)
  var all = pools.remove(0)
  for pool in take pools { all = all.joined(pool) }
  all
}

fn BoundedPool.joined(take self, take other: BoundedPool) -> BoundedPool {
  @settle()

  // Joining takes a step for each pair of rows. So if the other pool's last draw starts from just
  // one row, it's far quicker to make that draw after the join, still from that pool's cars.
  if other.rows is [only] and other.pending is some(last) {
    before = joined_rows(@rows, other.rows, @halt_at)
    rows = after_draw(
      before,
      last,
      @halt_at,
      (_, least) => hits(other.size, only.followed, last.cars, least),
    )
    return BoundedPool { halt_at: @halt_at, size: @size + other.size - last.cars, rows }
  }

  other.settle()
  rows = joined_rows(@rows, other.rows, @halt_at)
  BoundedPool { halt_at: @halt_at, size: @size + other.size, rows }
}

fn joined_rows(rows: [Row], others: [Row], halt_at: Positive) -> List<Row> {
  if rows.is_empty() or others.is_empty() { return [] }
  by_followed = Map.of(others, other => (other.followed, other.reports))
  bottom = rows[0].followed + others[0].followed
  top = rows[rows.size - 1].followed + others[others.size - 1].followed
  rows_from(bottom, top, halt_at, left => {
    // All the pairs go in one mixture, since rounding each pair's by itself would lose too much.
    var parts = List<Part>()
    for row in rows {
      other = by_followed.get(left - row.followed) else continue
      for at, weight in other.weights {
        parts.push(Part { weight, shift: other.first + at, spread: row.reports })
      }
    }

    [mixture(parts, halt_at)]
  })
}

// `reports` is for all the cars that have been drawn. `with_followed_pick` is too, but only for the
// outcomes in which a car that's picked at random next is a followed one from this pool.
pub data BoundedSummary { reports: Spread, with_followed_pick: Spread }

// The pick is from `candidates` cars that include this pool's, or from elsewhere if that's none.
pub fn BoundedPool.summary(take self, candidates: Positive?) -> BoundedSummary {
  @settle()
  var all = List<Part>(), picked = List<Part>()
  for row in @rows {
    all.push(Part { weight: certain, shift: 0, spread: row.reports })
    if candidates is some(cars) {
      weight = weight_of(Fraction.of(row.followed, cars))
      picked.push(Part { weight, shift: 0, spread: row.reports })
    }
  }

  BoundedSummary { reports: mixture(all, @halt_at), with_followed_pick: mixture(picked, @halt_at) }
}

// Returns the summary of two pools that have no car in common.
pub fn BoundedSummary.plus(self, other: BoundedSummary, halt_at: Positive) -> BoundedSummary {
  picked_here = @with_followed_pick.plus(other.reports, halt_at)
  picked_there = @reports.plus(other.with_followed_pick, halt_at)
  BoundedSummary {
    reports: @reports.plus(other.reports, halt_at),
    with_followed_pick: one_of([picked_here, picked_there], halt_at),
  }
}
