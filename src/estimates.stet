// Adds up how much time each move that passes the screen would add, a batch at a time.
import ./batches {
  Runs, batch_count, batch_size, by_last_stop, by_stop_before, chunk_count, latest_start,
  store_runs,
}
import ./job { Job }
import ./moves { Move, Row, shuffled }
import ./rows { positions }
import ./screen { Clearances }
import ./steps { depot }

// A move changes at most 17 legs, so with legs of up to this, what it adds fits in 16 bits.
const max_leg = 1927
const max_legs_changed = 17

type Leg = i16 where 0 <= it <= max_leg
type LegChange = i16 where -max_leg <= it <= max_leg

// The estimate in a lane whose move didn't pass, or that has no move.
pub const ruled_out: i16 = 32_767

// A job's times, in a unit that makes them fit.
pub type Estimator {
  pub readonly unit: Int where it > 0,
  size: u8 where 2 <= it <= 16,
  from: [[Leg; 16]; 17],  // From each place to each stop.
  into: [[Leg; 16]; 17],  // Into each place from each stop.
}

pub fn Estimator.new(job: Job) -> Estimator {
  require job.stops.size >= 2

  var longest = 0
  for from, row in job.times {
    for to, time in row {
      longest = max(longest, if from == to { 0 } else { time })
    }
  }

  unit = longest / (max_leg + 1) + 1
  var estimator = Estimator {
    unit,
    size: u8(job.stops.size),
    from: [[0; 16]; 17],
    into: [[0; 16]; 17],
  }

  for from, row in job.times {
    for to, time in row {
      if from == to { continue }
      leg = i16(if unit == 1 { time } else { time / unit })
      if to > 0 {
        estimator.from[if from == 0 { depot } else { from - 1 }][to - 1] = leg
      }

      if from > 0 {
        estimator.into[if to == 0 { depot } else { to - 1 }][from - 1] = leg
      }
    }
  }

  estimator
}

// Returns the highest estimate that a move can have, if it adds less than `time`.
pub fn Estimator.cutoff(self, time: Int) -> i16 {
  // Each leg that a move takes away was rounded down by less than a unit.
  highest = if @unit == 1 {
    time - 1
  } else {
    (time - 1 + max_legs_changed * (@unit - 1)).floor_div(@unit)
  }

  i16(highest)
}

pub type Estimates {
  pub readonly added: [i16; batch_count * batch_size],

  // A relocation redirects three legs. `skipping[p][q]` is what it adds if the leg into position p
  // goes to the place after q instead, and `returning[p][q]` if the leg out of q goes to p.
  skipping: [[LegChange; 16]; 16],
  returning: [[LegChange; 16]; 16],
  skipping_runs: Runs<LegChange>,
  reversing: Runs<i16>,
}

pub fn Estimates.new() -> Estimates {
  Estimates {
    added: [ruled_out; batch_count * batch_size],
    skipping: [[0; 16]; 16],
    returning: [[0; 16]; 16],
    skipping_runs: [0; chunk_count * batch_size],
    reversing: [ruled_out; chunk_count * batch_size],
  }
}

const next_lane: Row = [1, 2, 3, 4, 5, 6, 7, 8, 9, 10, 11, 12, 13, 14, 15, 15]

// The legs into and out of each position. `turning` is what it would add to ride those from the
// first stop to each other one the other way.
data Legs { into: [Leg; 16], out_of: [Leg; 16], turning: [i16; 16] }

inline fn Estimator.legs(self, stops: Row) -> Legs {
  var leg_in: [Leg; 16] = [0; 16], leg_back: [Leg; 16] = [0; 16]
  last_lane = @size - 1
  leg_in[0] = @from[depot][stops[0]]
  for at in 1..Int(@size) {
    leg_in[at] = @from[stops[at - 1]][stops[at]]
    leg_back[at] = @into[stops[at - 1]][stops[at]]
  }

  leg_home = @into[depot][stops[last_lane]]
  var leg_out = shuffled(leg_in, next_lane), turns = [i16(0); 16]
  for at in 0..16 {
    leg_out[at] = if positions[at] == i16(last_lane) { leg_home } else { leg_out[at] }
    turns[at] = leg_back[at] - leg_in[at]
  }

  Legs { into: leg_in, out_of: leg_out, turning: rows.running_totals(turns) }
}

// Works out what each new leg would add, and from those, what each reversal does.
inline fn Estimator.compare_legs(
  self,
  stops: Row,
  clearances: Clearances,
  edit estimates: Estimates,
) {
  legs = @legs(stops)
  last_lane = @size - 1
  next_stops = shuffled(stops, next_lane)
  var onward: [Leg; 16] = [0; 16]  // From the stop at `first` to the place after each position.
  for first in reverse 0..Int(@size) {
    place = if first == 0 { depot } else { Int(stops[first - 1]) }
    home = if first == 0 { 0 } else { @into[depot][stops[first - 1]] }
    to_stop = shuffled(@from[place], stops)
    to_next = shuffled(@from[place], next_stops)
    can_reverse = clearances.can_reverse[first]
    var reversing = [i16(0); 16], skipping: [LegChange; 16] = [0; 16]
    (removed, turned_before) = (legs.into[first], legs.turning[first])
    for last in 0..16 {
      ends = to_stop[last] + onward[last] - removed - legs.out_of[last]

      // The total fits, as `max_leg` says, so it's right modulo 2^16.
      added = ends +% (legs.turning[last] -% turned_before)
      reversing[last] = if can_reverse[last] != 0 { added } else { ruled_out }
      onward[last] = if positions[last] == i16(last_lane) { home } else { to_next[last] }
      skipping[last] = onward[last] - removed
    }

    estimates.skipping[first] = skipping
    from_stop = shuffled(@into[stops[first]], stops)
    for last in 0..16 {
      estimates.returning[first][last] = from_stop[last] - legs.out_of[last]
    }

    if first > 0 { store_runs(edit estimates.skipping_runs, first, skipping) }
    if first < 15 { store_runs(edit estimates.reversing, first + 1, reversing) }
  }
}

// Fills in `estimates.added`, and returns the least of them. `clearances` has to be for `stops`.
pub inline fn Estimator.estimate(
  self,
  stops: Row,
  clearances: Clearances,
  edit estimates: Estimates,
) -> i16 {
  @compare_legs(stops, clearances, edit estimates)
  var least = [ruled_out; batch_size]
  for chunk in 0..chunk_count {
    var skipping_runs: [LegChange; batch_size] = [0; batch_size]
    for k in 0..batch_size {
      run = chunk * batch_size + k
      estimates.added[run] = estimates.reversing[run]
      least[k] = min(least[k], estimates.reversing[run])
      skipping_runs[k] = estimates.skipping_runs[run]
    }

    for first in 0..Int(min(latest_start[chunk], @size - 1)) {
      ahead = by_stop_before(estimates.skipping[first], chunk)
      back = by_last_stop(estimates.returning[first], chunk)
      var sums = [i16(0); batch_size]
      for k in 0..batch_size { sums[k] = ahead[k] + back[k] + skipping_runs[k] }
      added = clearances.screen_relocations(first, chunk, sums, ruled_out)
      at = batches.relocation_batch(first, chunk) * batch_size
      estimates.added[at..at + batch_size].copy_from(added)
      for k in 0..batch_size { least[k] = min(least[k], added[k]) }
    }
  }

  var lowest = ruled_out
  for k in 0..batch_size { lowest = min(lowest, least[k]) }
  lowest
}

// Returns the first move that has this estimate. Where it is can't be predicted, so this doesn't
// branch.
pub inline fn Estimates.first_move_with(self, estimate: i16) -> Move {
  var found = [u16.max_value(); batch_size]
  for batch in reverse 0..batch_count {
    for k in 0..batch_size {
      found[k] = if @added[batch * batch_size + k] == estimate {
        u16(batch * batch_size)
      } else {
        found[k]
      }
    }
  }

  var first = u16.max_value()
  for k in 0..batch_size { first = min(first, found[k] | u16(k)) }
  batches.move_at(first / batch_size, first % batch_size)
}
