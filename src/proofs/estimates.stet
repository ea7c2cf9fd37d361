part of estimates

// The place that a row of the tables is for.
spec fn place_in(row: Int) -> Int {
  if row == depot { 0 } else { row + 1 }
}

spec fn is_before(from: Int, to: Int, row: Int, column: Int) -> Bool {
  from < row or (from == row and to < column)
}

spec fn is_longest_before(job: Job, longest: Int, row: Int, column: Int) -> Bool {
  0 <= longest <= max_amount and every from in 0..job.stops.size + 1 {
    every to in 0..job.stops.size + 1 {
      if from != to and is_before(from, to, row, column) { job.times[from][to] <= longest }
    }
  }
}

proof fn legs_fit(job: Job, longest: Int) {
  require is_longest_before(job, longest, job.stops.size + 1, 0)

  spec unit = longest / (max_leg + 1) + 1
  claim has_legs_up_to(job, unit, max_leg)
  claim every from in 0..17 {
    every to in 0..17 {
      if max(from, to) > job.stops.size { leg_time(job, unit, from, to) == 0 }
    }
  }
}

spec fn leg_if_before(job: Job, unit: Int, from: Int, to: Int, row: Int, column: Int) -> Int {
  if is_before(from, to, row, column) { leg_time(job, unit, from, to) } else { 0 }
}

spec fn Estimator.has_legs_before(self, row: Int, column: Int) -> Bool {
  every place in 0..17 {
    every stop in 0..16 {
      @from[place][stop] == leg_if_before(@job, @unit, place_in(place), stop + 1, row, column)
        and @into[place][stop] == leg_if_before(@job, @unit, stop + 1, place_in(place), row, column)
    }
  }
}

spec fn Estimator.hop(self, stops: Row, from: Int, to: Int) -> Int {
  hop(@job, @unit, stops, from, to)
}

spec fn Estimator.has_legs(self, stops: Row, legs: Legs) -> Bool {
  every at in 0..Int(@size) {
    legs.into[at] == @hop(stops, at - 1, at)
      and legs.out_of[at] == @hop(stops, at, at + 1)
      and legs.turning[at] == turning_before(@job, @unit, stops, at + 1) - @hop(stops, 0, -1)
  }
}

proof fn turns_add_up(
  estimator: Estimator,
  stops: Row,
  turns: [i16; 16],
  totals: [i16; 16],
  at: Int,
) {
  require 0 <= at < estimator.size, totals[0] == -estimator.hop(stops, -1, 0)
  require every k in 1..Int(estimator.size) {
    totals[k] == totals[k - 1] +% turns[k]
      and turns[k] == estimator.hop(stops, k, k - 1) - estimator.hop(stops, k - 1, k)
  }

  claim totals[at]
    == turning_before(estimator.job, estimator.unit, stops, at + 1) - estimator.hop(stops, 0, -1)
  claim -(at + 1) * max_leg <= totals[at] <= (at + 1) * max_leg

  if at > 0 { turns_add_up(estimator, stops, turns, totals, at - 1) }
}

// What a move adds fits in a lane, and is never taken for one that's ruled out.
pub proof fn estimate_fits(estimator: Estimator, stops: Row, move: Move) {
  spec (job, unit) = (estimator.job, estimator.unit)

  require is_move(move, job.stops.size)

  claim -17 * max_leg <= time_added(job, unit, stops, move) <= 17 * max_leg

  move_times.moved_time(job, unit, stops, move)
  move_times.limited_time(job, unit, stops, max_leg, job.stops.size + 1)
  move_times.limited_time(job, unit, moves.moved(stops, move), max_leg, job.stops.size + 1)
}

// No move that adds less than `time` has an estimate above this.
pub spec fn highest_estimate(unit: Int, time: Int) -> Int {
  require unit > 0

  (time - 1 + 17 * (unit - 1)).floor_div(unit)
}

pub proof fn estimate_is_close(job: Job, unit: Int, stops: Row, move: Move, time: Int) {
  require unit > 0, is_move(move, job.stops.size), time_added(job, 1, stops, move) < time
  claim time_added(job, unit, stops, move) <= highest_estimate(unit, time)

  move_times.moved_time(job, 1, stops, move)
  move_times.moved_time(job, unit, stops, move)
  move_times.rounded_time(job, unit, stops, job.stops.size + 1)
  prove unit * time_added(job, unit, stops, move) <= time - 1 + 17 * (unit - 1)
}

// No move saves more than this.
pub spec fn Estimator.most_saved(self) -> Int { 17 * ((max_leg + 1) * @unit - 1) }

pub proof fn saving_is_limited(estimator: Estimator, stops: Row) {
  spec (job, unit) = (estimator.job, estimator.unit)
  claim move_times.row_time(job, 1, stops) <= estimator.most_saved()

  move_times.rounded_time(job, unit, stops, job.stops.size + 1)
  move_times.limited_time(job, unit, stops, max_leg, job.stops.size + 1)
}

// What a lane's estimate should be.
pub spec fn Estimator.estimate_in(self, screen: Screen, stops: Row, lane: Int) -> Int {
  opaque

  require 0 <= lane < lane_count

  move = move_in(lane) else return ruled_out
  if screen.keeps(stops, move) { time_added(@job, @unit, stops, move) } else { ruled_out }
}

spec fn Estimator.reversal_estimate(
  self,
  screen: Screen,
  stops: Row,
  first: Int,
  last: Int,
) -> Int {
  opaque

  if not (0 <= first < last < @size) { return ruled_out }
  move = Move { first: u8(first), middle: u8(first), end: u8(last + 1) }
  if screen.keeps(stops, move) { time_added(@job, @unit, stops, move) } else { ruled_out }
}

proof fn reversal_is_estimated(
  estimator: Estimator,
  screen: Screen,
  stops: Row,
  clearances: Clearances,
  legs: Legs,
  first: Int,
  last: Int,
  ends: i16,
) {
  require screen.job == estimator.job,
    clearances.are_for(screen, stops),
    estimator.has_legs(stops, legs)
  require 0 <= first < estimator.size, 0 <= last < 16
  require if first < last < estimator.size {
    ends
      == estimator.hop(stops, first - 1, last)
        + estimator.hop(stops, first, last + 1)
        - legs.into[first]
        - legs.out_of[last]
  }

  claim estimator.reversal_estimate(screen, stops, first, last)
    == if clearances.can_reverse[first][last] != 0 {
      ends +% (legs.turning[last] -% legs.turning[first])
    } else {
      ruled_out
    }

  reversal_is_screened(clearances, screen, stops, first, last)
  if first < last < estimator.size {
    move = Move { first: u8(first), middle: u8(first), end: u8(last + 1) }
    estimate_fits(estimator, stops, move)
  }
}

spec fn Estimator.skipped(self, stops: Row, first: Int, last: Int) -> Int {
  @hop(stops, first - 1, last + 1) - @hop(stops, first - 1, first)
}

spec fn Estimator.returned(self, stops: Row, first: Int, last: Int) -> Int {
  @hop(stops, last, first) - @hop(stops, last, last + 1)
}

spec fn Estimator.has_rows_from(
  self,
  stops: Row,
  from: Int,
  skipping: [[LegChange; 16]; 16],
  returning: [[LegChange; 16]; 16],
) -> Bool {
  every first in max(from, 0)..Int(@size) {
    every last in 0..Int(@size) {
      skipping[first][last] == @skipped(stops, first, last)
        and returning[first][last] == @returned(stops, first, last)
    }
  }
}

spec fn Estimator.has_skips_from(self, stops: Row, from: Int, runs: Runs<LegChange>) -> Bool {
  every run in 0..run_count {
    (start, last) = (Int(before_run[run]) + 1, Int(last_of_run[run]))
    run < first_run
      or start < from
      or start >= @size
      or last >= @size
      or runs[run] == @skipped(stops, start, last)
  }
}

spec fn Estimator.has_reversals_from(
  self,
  screen: Screen,
  stops: Row,
  from: Int,
  runs: Runs<i16>,
) -> Bool {
  every run in 0..run_count {
    if run < first_run or before_run[run] >= @size {
      runs[run] == ruled_out
    } else {
      before_run[run] < from
        or runs[run] == @reversal_estimate(screen, stops, before_run[run], last_of_run[run])
    }
  }
}

spec fn Estimator.has_legs_compared(
  self,
  screen: Screen,
  stops: Row,
  from: Int,
  estimates: Estimates,
) -> Bool {
  @has_rows_from(stops, from, estimates.skipping, estimates.returning)
    and @has_skips_from(stops, from, estimates.skipping_runs)
    and @has_reversals_from(screen, stops, from, estimates.reversing)
}

// A round of this size has no move in this lane's batch.
spec fn is_unused(lane: Int, size: Int) -> Bool {
  require 0 <= lane < lane_count

  batches.batches[lane / batch_size].first is some(first) and first >= size - 1
}

// The lanes that a round of this size never writes are still ruled out.
pub spec fn Estimates.is_ready_for(self, size: Int) -> Bool {
  (every run in 0..run_count {
    if run < first_run or before_run[run] >= size { @reversing[run] == ruled_out }
  })
    and every lane in 0..lane_count {
      if is_unused(lane, size) { @added[lane] == ruled_out }
    }
}

proof fn reversal_lane(
  estimator: Estimator,
  screen: Screen,
  stops: Row,
  runs: Runs<i16>,
  run: Int,
) {
  require screen.job == estimator.job,
    estimator.has_reversals_from(screen, stops, 0, runs),
    0 <= run < run_count
  claim runs[run] == estimator.estimate_in(screen, stops, run)

  batches.run_is_listed(run)
}

proof fn relocation_lane(
  estimator: Estimator,
  screen: Screen,
  stops: Row,
  clearances: Clearances,
  estimates: Estimates,
  first: Int,
  chunk: Int,
  k: Int,
) {
  require screen.job == estimator.job,
    clearances.are_for(screen, stops),
    estimator.has_legs_compared(screen, stops, 0, estimates)
  require 0 <= chunk < chunk_count,
    0 <= first < min(latest_start[chunk], estimator.size - 1),
    0 <= k < batch_size

  spec run = chunk * batch_size + k
  spec lane = batches.relocation_batch(first, chunk) * batch_size + k
  claim 0 <= lane < lane_count
    and estimator.estimate_in(screen, stops, lane)
      == if clearances.lets_relocate(first, run) {
        estimates.skipping[first][before_run[run]]
          + estimates.returning[first][last_of_run[run]]
          + estimates.skipping_runs[run]
      } else {
        ruled_out
      }

  batches.batch_is_found(first, chunk)
  relocation_is_screened(clearances, screen, stops, first, run)
  prove batches.run_at(lane) == run
  unfold move_in(lane)
  (before, last) = (Int(before_run[run]), Int(last_of_run[run]))
  if first <= before < last < estimator.size {
    prove estimates.skipping[first][before] == estimator.skipped(stops, first, before)
    prove estimates.returning[first][last] == estimator.returned(stops, first, last)
  }
}

// The batches are filled a chunk at a time, each with its reversals first.
spec fn is_filled_before(batch: Int, size: Int, chunk: Int, first: Int) -> Bool {
  require 0 <= batch < batch_count

  listed = batches.batches[batch]
  from = if listed.first is some(position) { Int(position) } else { -1 }
  from >= size - 1 or listed.chunk < chunk or (listed.chunk == chunk and from < first)
}

// The batches so far have their estimates, and `least` has the least of them in each lane.
spec fn Estimator.has_filled(
  self,
  screen: Screen,
  stops: Row,
  added: [i16; lane_count],
  least: [i16; batch_size],
  chunk: Int,
  first: Int,
) -> Bool {
  opaque

  (every lane in 0..lane_count {
    if is_filled_before(lane / batch_size, @size, chunk, first) {
      added[lane] == @estimate_in(screen, stops, lane) and least[lane % batch_size] <= added[lane]
    }
  }) and every k in 0..batch_size { @is_estimate(screen, stops, least[k]) }
}

pub spec fn Estimator.is_estimate(self, screen: Screen, stops: Row, estimate: Int) -> Bool {
  estimate == ruled_out
    or any lane in 0..lane_count { @estimate_in(screen, stops, lane) == estimate }
}

proof fn nothing_filled(estimator: Estimator, screen: Screen, stops: Row, estimates: Estimates) {
  require screen.job == estimator.job, estimates.is_ready_for(estimator.size)
  claim estimator.has_filled(screen, stops, estimates.added, [ruled_out; batch_size], 0, -1)
}

// One more batch has been filled. Its `first` is -1 if it has reversals.
proof fn batch_filled(
  estimator: Estimator,
  screen: Screen,
  stops: Row,
  was: [i16; lane_count],
  was_least: [i16; batch_size],
  added: [i16; lane_count],
  least: [i16; batch_size],
  chunk: Int,
  first: Int,
) {
  require 0 <= chunk < chunk_count, -1 <= first < latest_start[chunk]
  require estimator.has_filled(screen, stops, was, was_least, chunk, first)

  spec at = (if first < 0 { chunk } else { batches.relocation_batch(first, chunk) }) * batch_size

  require 0 <= at <= lane_count - batch_size
  require every lane in 0..lane_count {
    added[lane]
      == if at <= lane < at + batch_size {
        estimator.estimate_in(screen, stops, lane)
      } else {
        was[lane]
      }
  }

  require every k in 0..batch_size { least[k] == min(was_least[k], added[at + k]) }

  claim estimator.has_filled(screen, stops, added, least, chunk, first + 1)

  prove every lane in 0..lane_count {
    if is_filled_before(lane / batch_size, estimator.size, chunk, first + 1) {
      added[lane] == estimator.estimate_in(screen, stops, lane)
        and least[lane % batch_size] <= added[lane]
    }
  } by {
    batches.batch_is_listed(lane / batch_size)
  }
}

proof fn chunk_filled(
  estimator: Estimator,
  screen: Screen,
  stops: Row,
  added: [i16; lane_count],
  least: [i16; batch_size],
  chunk: Int,
) {
  require 0 <= chunk < chunk_count

  spec first = min(latest_start[chunk], estimator.size - 1)

  require estimator.has_filled(screen, stops, added, least, chunk, first)

  claim estimator.has_filled(screen, stops, added, least, chunk + 1, -1)

  unfold estimator.has_filled(screen, stops, added, least, chunk, first)
}

// The first lane from `from` on that has this estimate, or the number of lanes if there's none.
pub spec fn first_lane_with(added: [i16; lane_count], estimate: Int, from: Int) -> Int {
  require 0 <= from <= lane_count
  claim from <= result <= lane_count and (result == lane_count or added[result] == estimate)
  claim every lane in from..result { added[lane] != estimate }
  decreases lane_count - from

  if from == lane_count or added[from] == estimate {
    from
  } else {
    first_lane_with(added, estimate, from + 1)
  }
}

// Where the first batch from `batch` on that has this estimate in its lane `k` begins.
spec fn first_batch_with(added: [i16; lane_count], estimate: Int, batch: Int, k: Int) -> u16 {
  require 0 <= batch <= batch_count, 0 <= k < batch_size
  decreases batch_count - batch

  if batch == batch_count { return u16.max_value() }
  if added[batch * batch_size + k] == estimate {
    u16(batch * batch_size)
  } else {
    first_batch_with(added, estimate, batch + 1, k)
  }
}

proof fn first_batch_is_first(added: [i16; lane_count], estimate: Int, batch: Int, k: Int) {
  spec lane = first_lane_with(added, estimate, 0)

  require 0 <= batch <= batch_count, 0 <= k < batch_size, lane < lane_count

  spec found = first_batch_with(added, estimate, batch, k) | u16(k)
  claim found >= lane
  claim if k == lane % batch_size and batch <= lane / batch_size { found == lane }

  decreases batch_count - batch

  if batch < batch_count {
    first_batch_is_first(added, estimate, batch + 1, k)
    prove u16(batch * batch_size) | u16(k) == batch * batch_size + k
  }
}
