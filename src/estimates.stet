// Adds up how much time each move that passes the screen would add, a batch at a time.
part proofs/estimates

import ./batches {
  Runs, batch_count, batch_size, by_last_stop, by_stop_before, chunk_count, latest_start,
  store_runs, before_run, first_run, lane_count, last_of_run, move_in, run_count,
}
import ./job { Job, max_amount }
import ./move_times { has_legs_up_to, hop, leg_time, time_added, turning_before }
import ./moves { Move, Row, is_move, shuffled }
import ./rows { positions }
import ./screen { Clearances, Screen, relocation_is_screened, reversal_is_screened }
import ./steps { depot }

// A move changes at most 17 legs, so with legs of up to this, what it adds fits in 16 bits.
const max_leg = 1927
const max_legs_changed = 17

type Leg = i16 where 0 <= it <= max_leg
type LegChange = i16 where -max_leg <= it <= max_leg

// The estimate in a lane whose move didn't pass, or that has no move.
pub const ruled_out: i16 = 32_767

// A job's times, in a unit that makes them fit.
pub type Estimator {
  pub readonly unit: Int where it > 0,
  size: u8 where 2 <= it <= 16,
  from: [[Leg; 16]; 17],  // From each place to each stop.
  into: [[Leg; 16]; 17],  // Into each place from each stop.
  pub readonly job: ProofOnly<Job>,
}
  claim @size == @job.stops.size and has_legs_up_to(@job, @unit, max_leg)
  claim @unit <= max_amount / (max_leg + 1) + 1
  claim every row in 0..17 {
    every stop in 0..16 {
      @from[row][stop] == leg_time(@job, @unit, place_in(row), stop + 1)
        and @into[row][stop] == leg_time(@job, @unit, stop + 1, place_in(row))
    }
  }

pub fn Estimator.new(job: Job) -> Estimator {
  require job.stops.size >= 2
  claim result.job == job

  var longest = 0
  for from, row in job.times {
    invariant is_longest_before(job, longest, from, 0)

    for to, time in row {
      longest = max(longest, if from == to { 0 } else { time })
    }
  }

  unit = longest / (max_leg + 1) + 1
  var estimator = Estimator {
    unit,
    size: u8(job.stops.size),
    from: [[0; 16]; 17],
    into: [[0; 16]; 17],
    job: proof_only(job),
  }

  proof legs_fit(job, longest)
  for from, row in job.times {
    for to, time in row {
      invariant estimator.has_legs_before(from, to)

      prove leg_time(job, unit, from, to) == if from == to { 0 } else { time / unit }
      if from == to { continue }
      leg = i16(if unit == 1 { time } else { time / unit })
      if to > 0 {
        estimator.from[if from == 0 { depot } else { from - 1 }][to - 1] = leg
      }

      if from > 0 {
        estimator.into[if to == 0 { depot } else { to - 1 }][from - 1] = leg
      }
    }
  }

  estimator
}

// Returns the highest estimate that a move can have, if it adds less than `time`.
pub fn Estimator.cutoff(self, time: Int) -> i16 {
  proved require -@most_saved() <= time <= 0
  claim result == highest_estimate(@unit, time) and result < ruled_out

  // Each leg that a move takes away was rounded down by less than a unit.
  highest = if @unit == 1 {
    time - 1
  } else {
    (time - 1 + max_legs_changed * (@unit - 1)).floor_div(@unit)
  }

  i16(highest)
}

pub type Estimates {
  pub readonly added: [i16; batch_count * batch_size],

  // A relocation redirects three legs. `skipping[p][q]` is what it adds if the leg into position p
  // goes to the place after q instead, and `returning[p][q]` if the leg out of q goes to p.
  skipping: [[LegChange; 16]; 16],
  returning: [[LegChange; 16]; 16],
  skipping_runs: Runs<LegChange>,
  reversing: Runs<i16>,
}

pub fn Estimates.new() -> Estimates {
  claim every size in 0..17 { result.is_ready_for(size) }

  Estimates {
    added: [ruled_out; batch_count * batch_size],
    skipping: [[0; 16]; 16],
    returning: [[0; 16]; 16],
    skipping_runs: [0; chunk_count * batch_size],
    reversing: [ruled_out; chunk_count * batch_size],
  }
}

const next_lane: Row = [1, 2, 3, 4, 5, 6, 7, 8, 9, 10, 11, 12, 13, 14, 15, 15]

// The legs into and out of each position. `turning` is what it would add to ride those from the
// first stop to each other one the other way.
data Legs { into: [Leg; 16], out_of: [Leg; 16], turning: [i16; 16] }

inline fn Estimator.legs(self, stops: Row) -> Legs {
  claim @has_legs(stops, result)

  var leg_in: [Leg; 16] = [0; 16], leg_back: [Leg; 16] = [0; 16]
  last_lane = @size - 1
  leg_in[0] = @from[depot][stops[0]]
  for at in 1..Int(@size) {
    invariant every k in 0..at { leg_in[k] == @hop(stops, k - 1, k) }
    invariant leg_back[0] == 0 and every k in 1..at { leg_back[k] == @hop(stops, k, k - 1) }

    leg_in[at] = @from[stops[at - 1]][stops[at]]
    leg_back[at] = @into[stops[at - 1]][stops[at]]
  }

  leg_home = @into[depot][stops[last_lane]]
  var leg_out = shuffled(leg_in, next_lane), turns = [i16(0); 16]
  for at in 0..16 {
    leg_out[at] = if positions[at] == i16(last_lane) { leg_home } else { leg_out[at] }
    turns[at] = leg_back[at] - leg_in[at]
  }

  turning = rows.running_totals(turns)
  prove every at in 0..Int(@size) {
    turning[at] == turning_before(@job, @unit, stops, at + 1) - @hop(stops, 0, -1)
  } by {
    turns_add_up(self, stops, turns, turning, at)
  }

  Legs { into: leg_in, out_of: leg_out, turning }
}

// Works out what each new leg would add, and from those, what each reversal does.
inline fn Estimator.compare_legs(
  self,
  stops: Row,
  clearances: Clearances,
  edit estimates: Estimates,
  screen: ProofOnly<Screen>,
) {
  proved require screen.job == @job
    and clearances.are_for(screen, stops)
    and estimates.is_ready_for(@size)
  claim @has_legs_compared(screen, stops, 0, estimates) and estimates.added == old estimates.added

  legs = @legs(stops)
  last_lane = @size - 1
  next_stops = shuffled(stops, next_lane)
  var onward: [Leg; 16] = [0; 16]  // From the stop at `first` to the place after each position.
  for first in reverse 0..Int(@size) {
    invariant @has_legs_compared(screen, stops, first, estimates)
    invariant first == @size
      or every last in 0..Int(@size) { onward[last] == @hop(stops, first - 1, last + 1) }

    place = if first == 0 { depot } else { Int(stops[first - 1]) }
    home = if first == 0 { 0 } else { @into[depot][stops[first - 1]] }
    to_stop = shuffled(@from[place], stops)
    to_next = shuffled(@from[place], next_stops)
    can_reverse = clearances.can_reverse[first]
    var reversing = [i16(0); 16], skipping: [LegChange; 16] = [0; 16]
    (removed, turned_before) = (legs.into[first], legs.turning[first])
    prove every last in 0..Int(@size) {
      to_stop[last] == @hop(stops, first - 1, last)
        and @hop(stops, first - 1, last + 1) == if last == last_lane { home } else { to_next[last] }
    }

    for last in 0..16 {
      invariant every k in 0..last { reversing[k] == @reversal_estimate(screen, stops, first, k) }

      ends = to_stop[last] + onward[last] - removed - legs.out_of[last]
      proof reversal_is_estimated(self, screen, stops, clearances, legs, first, last, ends)

      // The total fits, as `max_leg` says, so it's right modulo 2^16.
      added = ends +% (legs.turning[last] -% turned_before)
      reversing[last] = if can_reverse[last] != 0 { added } else { ruled_out }
      onward[last] = if positions[last] == i16(last_lane) { home } else { to_next[last] }
      skipping[last] = onward[last] - removed
    }

    estimates.skipping[first] = skipping
    from_stop = shuffled(@into[stops[first]], stops)
    for last in 0..16 {
      invariant every k in 0..min(last, @size) {
        estimates.returning[first][k] == @returned(stops, first, k)
      }

      estimates.returning[first][last] = from_stop[last] - legs.out_of[last]
    }

    prove @has_rows_from(stops, first, estimates.skipping, estimates.returning)
    proof unfold @reversal_estimate(screen, stops, 0, 0)
    if first > 0 { store_runs(edit estimates.skipping_runs, first, skipping) }
    if first < 15 { store_runs(edit estimates.reversing, first + 1, reversing) }
  }
}

// Fills in `estimates.added`, and returns the least of them. `clearances` has to be for `stops`.
pub inline fn Estimator.estimate(
  self,
  stops: Row,
  clearances: Clearances,
  edit estimates: Estimates,
  screen: ProofOnly<Screen>,
) -> i16 {
  proved require screen.job == @job
    and clearances.are_for(screen, stops)
    and estimates.is_ready_for(@job.stops.size)
  claim every lane in 0..lane_count {
    result <= estimates.added[lane] and estimates.added[lane] == @estimate_in(screen, stops, lane)
  }

  claim @is_estimate(screen, stops, result) and estimates.is_ready_for(@job.stops.size)

  @compare_legs(stops, clearances, edit estimates, screen)
  spec compared = estimates
  proof nothing_filled(self, screen, stops, estimates)
  var least = [ruled_out; batch_size]
  for chunk in 0..chunk_count {
    // The earlier chunks have their estimates, and `least` covers them.
    invariant @has_filled(screen, stops, estimates.added, least, chunk, -1)

    spec (was, was_least) = (estimates.added, least)
    var skipping_runs: [LegChange; batch_size] = [0; batch_size]
    for k in 0..batch_size {
      run = chunk * batch_size + k
      estimates.added[run] = estimates.reversing[run]
      least[k] = min(least[k], estimates.reversing[run])
      skipping_runs[k] = estimates.skipping_runs[run]
    }

    prove every run in 0..run_count {
      estimates.reversing[run] == @estimate_in(screen, stops, run)
    } by {
      reversal_lane(self, screen, stops, estimates.reversing, run)
    }

    proof batch_filled(self, screen, stops, was, was_least, estimates.added, least, chunk, -1)
    for first in 0..Int(min(latest_start[chunk], @size - 1)) {
      spec (before, least_before) = (estimates.added, least)
      ahead = by_stop_before(estimates.skipping[first], chunk)
      back = by_last_stop(estimates.returning[first], chunk)
      var sums = [i16(0); batch_size]
      for k in 0..batch_size { sums[k] = ahead[k] + back[k] + skipping_runs[k] }
      added = clearances.screen_relocations(first, chunk, sums, ruled_out)
      at = batches.relocation_batch(first, chunk) * batch_size
      prove every k in 0..batch_size { added[k] == @estimate_in(screen, stops, at + k) } by {
        relocation_lane(self, screen, stops, clearances, compared, first, chunk, k)
      }

      estimates.added[at..at + batch_size].copy_from(added)
      for k in 0..batch_size { least[k] = min(least[k], added[k]) }
      proof batch_filled(
        self, screen, stops, before, least_before, estimates.added, least, chunk, first,
      )
    }

    proof chunk_filled(self, screen, stops, estimates.added, least, chunk)
  }

  var lowest = ruled_out
  for k in 0..batch_size {
    invariant @is_estimate(screen, stops, lowest) and every j in 0..k { lowest <= least[j] }

    lowest = min(lowest, least[k])
  }

  lowest
}

// Returns the first move that has this estimate. Where it is can't be predicted, so this doesn't
// branch.
pub inline fn Estimates.first_move_with(self, estimate: i16) -> Move {
  spec lane = first_lane_with(@added, estimate, 0)
  proved require lane < lane_count and move_in(lane) is not none
  claim move_in(lane) == result

  var found = [u16.max_value(); batch_size]
  for batch in reverse 0..batch_count {
    invariant every k in 0..batch_size { found[k] == first_batch_with(@added, estimate, batch, k) }

    for k in 0..batch_size {
      found[k] = if @added[batch * batch_size + k] == estimate {
        u16(batch * batch_size)
      } else {
        found[k]
      }
    }
  }

  var first = u16.max_value()
  for k in 0..batch_size {
    invariant first >= lane and (k <= lane % batch_size or first == lane)

    proof first_batch_is_first(@added, estimate, 0, k)
    first = min(first, found[k] | u16(k))
  }

  batches.move_at(first / batch_size, first % batch_size)
}
