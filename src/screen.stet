// Rules out the moves that would break a rule, a batch at a time.
//
// A move keeps each run of stops whole, so it only has to be asked whether the run's highest and
// lowest loads still fit where it lands, and whether it has passed a pickup that it waits for.
part proofs/screen

import masks
import ./batches {
  Runs, batch_size, before_run, by_last_stop, by_stop_before, chunk_count, first_run, last_of_run,
  run_count, store_runs,
}
import ./job { Job, StopId }
import ./move_rules {
  awaited_in, highest_of, loads_of, lowest_of, move_fits, pickups_passed, visited_by,
}
import ./moves { Cut, Move, Row, is_move, moved, shuffled }
import ./progress { awaited_by, change_at }
import ./row_rules { are_changes_of, is_in_order, is_plausible, is_row, load_at, loads_fit }
import ./rows { positions, running_totals, running_unions, shifted }
import ./sets { stops_in, total_of }
import ./steps { Steps, stop_bits }

// A capacity below this needs no scaling, and then the screen is exact.
const scaled_capacity = 8000

type Load = i16 where 0 <= it <= 8191

// A job's rules, with its loads scaled to fit in 16 bits.
pub type Screen {
  pub readonly is_exact: Bool,
  size: Cut,
  start_load: Load,
  limit: Load,
  changes: [i16; 16],
  pickups: [u16; 16],
  pub readonly job: ProofOnly<Job>,
  unit: ProofOnly<Int>,
}
  claim @size == @job.stops.size and is_plausible(@job)
  claim is_scaled(@job, @unit, @start_load, @changes, @limit)
  claim @is_exact == (all_rounded_away(@job, @unit) == 0)
  claim @start_load <= @limit and every change in @changes { -8191 <= change <= 8191 }
  claim every stop in 0..16 { @pickups[stop] == awaited_by(@job, stop) }

pub spec fn Screen.has_room_for(self, stops: [StopId]) -> Bool {
  loads_fit(@start_load, @changes, @limit, stops)
}

// The row keeps the rules, going by the scaled loads.
pub spec fn Screen.allows(self, stops: [StopId]) -> Bool {
  is_row(stops, @job.stops.size) and @has_room_for(stops) and is_in_order(@job, stops)
}

pub spec fn Screen.keeps(self, stops: Row, move: Move) -> Bool {
  is_move(move, @job.stops.size) and @allows(moved(stops, move))
}

// Scaling rounds every load down, so a running total can be too low, by at most all that was
// rounded away. Starting that much higher, with that much more room, keeps a rideable move from
// being ruled out. The job has to have a rideable round.
pub fn Screen.new(job: Job, steps: Steps) -> Screen {
  proved require steps.job == job and is_plausible(job)
  claim result.job == job

  unit = job.capacity / scaled_capacity + 1
  proof scaled_figures_fit(job, unit)
  rounded_away = job.start_load % unit + job.stops.sum(stop => stop.change.floor_mod(unit))
  slack = rounded_away / unit
  Screen {
    is_exact: rounded_away == 0,
    size: u8(job.stops.size),
    start_load: i16(job.start_load / unit + slack),
    limit: i16(job.capacity / unit + slack),
    changes: moves.each_lane(stop => i16(steps.changes[stop].floor_div(unit))),
    pickups: steps.pickups,
    job: proof_only(job),
    unit: proof_only(unit),
  }
}

// An order of the stops, with a lane for each position.
type Arranged {
  loads: [i16; 16],    // After each stop.
  visited: [u16; 16],  // Up to each stop, and including it.
  pickups: [u16; 16],
}

// The loads are added modulo 2^16. They're right up to the first one that doesn't fit.
inline fn Screen.arrange(self, stops: Row) -> Arranged {
  claim @is_arranged(stops, result)

  var loads = running_totals(shuffled(@changes, stops))
  for lane in 0..16 { loads[lane] = loads[lane] +% @start_load }
  visited = running_unions(shuffled(stop_bits, stops))
  prove every at in 0..16 { visited[at] == visited_by(stops, at + 1) } by {
    unions_are_visited(stops, visited, at)
  }

  Arranged { loads, visited, pickups: shuffled(@pickups, stops) }
}

// Screens one order. It's true for a rideable one, and unless the screen is exact, for some that
// only just don't fit.
pub inline fn Screen.passes(self, stops: Row) -> Bool {
  proved require is_row(stops, @job.stops.size)
  claim result == @allows(stops)

  round = @arrange(stops)
  proof loads_are_right(self, stops, round, 16)
  proof order_by_masks(@job, stops)
  masks.bitmask_x16(at => {
    (u16.wrap(round.loads[at]) > u16(@limit)) | ((round.pickups[at] & ~round.visited[at]) != 0)
  }) == 0
}

// What the runs of one rideable round allow. A run that doesn't exist allows no load.
pub type Clearances {
  load_before: [Load; 16],
  load_after: [Load; 16],
  unvisited: [u16; 16],  // Before each stop.

  // For a run that moves earlier: the load that it can start with, and the pickups before it that
  // it waits for.
  least_start: Runs<i16>,
  most_start: Runs<i16>,
  awaited: Runs<u16>,

  // For a run that moves later, by its first and last stops: the load that it can end with.
  least_end: [[i16; 16]; 16],
  most_end: [[i16; 16]; 16],

  // By its first and last stops, whether a reversal passes. It's 0 if not.
  pub readonly can_reverse: [[i16; 16]; 16],
}

pub fn Clearances.new() -> Clearances {
  claim every size in 0..17 { result.is_ready_for(size) }

  Clearances {
    load_before: [0; 16],
    load_after: [0; 16],
    unvisited: [0; 16],
    least_start: [0; chunk_count * batch_size],
    most_start: [-1; chunk_count * batch_size],
    awaited: [0; chunk_count * batch_size],
    least_end: [[0; 16]; 16],
    most_end: [[-1; 16]; 16],
    can_reverse: [[0; 16]; 16],
  }
}

// `stops` has to be rideable.
pub inline fn Screen.measure(self, stops: Row, edit clearances: Clearances) {
  proved require @allows(stops) and clearances.is_ready_for(@job.stops.size)
  claim clearances.are_for(self, stops) and clearances.is_ready_for(@job.stops.size)

  round = @arrange(stops)
  spec loads = @loads(stops)
  proof loads_are_right(self, stops, round, 16)
  prove every load in loads { 0 <= load <= @limit }
  visited_before = shifted(round.visited, 1)
  var after: [Load; 16] = [0; 16]
  for lane in 0..16 { after[lane] = round.loads[lane] }
  loads_before = shifted(round.loads, 1)
  for lane in 0..16 {
    clearances.load_after[lane] = after[lane]
    clearances.load_before[lane] = if lane == 0 { @start_load } else { loads_before[lane] }
    clearances.unvisited[lane] = ~visited_before[lane]
  }

  prove clearances.has_cuts(self, stops)

  // These have a lane for each last stop of a run that starts at `start`.
  var highest = copy after, lowest = copy after, awaited = [u16(0); 16]
  for start in reverse 0..Int(@size) {
    invariant every last in 0..16 {
      @has_extremes(stops, start, last, lowest[last], highest[last], awaited[last])
    }

    before = clearances.load_before[start]
    unvisited = clearances.unvisited[start]
    var least_start = [i16(0); 16], most_start = [i16(0); 16], awaited_earlier = [u16(0); 16]
    for last in 0..16 {
      invariant every k in 0..last {
        is_early_run(self, stops, start, k, least_start[k], most_start[k], awaited_earlier[k])
          and is_late_run(
            self,
            stops,
            start,
            k,
            clearances.least_end[start][k],
            clearances.most_end[start][k],
            clearances.can_reverse[start][k],
          )
      }

      proof longer_run(self, stops, start, last, lowest[last], highest[last], awaited[last])
      is_after = positions[last] >= i16(start)
      exists = is_after & (positions[last] < i16(@size))
      highest[last] = if is_after { max(highest[last], before) } else { highest[last] }
      lowest[last] = if is_after { min(lowest[last], before) } else { lowest[last] }
      awaited[last] |= if is_after { round.pickups[start] } else { 0 }
      prove @has_extremes(stops, start, last, lowest[last], highest[last], awaited[last])
      room = @limit - highest[last]

      least_start[last] = before - lowest[last]
      most_start[last] = if exists { before + room } else { -1 }
      awaited_earlier[last] = awaited[last] & ~unvisited
      clearances.least_end[start][last] = after[last] - lowest[last]
      clearances.most_end[start][last] = if exists { after[last] + room } else { -1 }

      // Turned around, each load inside the run is this less what it was.
      both_ends = before + after[last]
      fits = (both_ends - lowest[last] <= @limit) & (both_ends >= highest[last])
      is_clear = exists & (positions[last] > i16(start)) & fits & ((awaited[last] & unvisited) == 0)
      clearances.can_reverse[start][last] = if is_clear { -1 } else { 0 }
    }

    if start > 0 {
      prove most_start[0] == -1
      store_runs(edit clearances.least_start, start, least_start)
      store_runs(edit clearances.most_start, start, most_start)
      store_runs(edit clearances.awaited, start, awaited_earlier)
    }
  }
}

// Returns its value for each run of a chunk whose move to `first` may be rideable, and
// `otherwise` for the rest.
pub inline fn Clearances.screen_relocations(
  self,
  first: Int,
  chunk: Int,
  values: [i16; batch_size],
  otherwise: i16,
) -> [i16; batch_size] {
  require 0 <= first < 16, 0 <= chunk < chunk_count
  claim every k in 0..batch_size {
    result[k] == if @lets_relocate(first, chunk * batch_size + k) { values[k] } else { otherwise }
  }

  least_end = by_stop_before(@least_end[first], chunk)
  most_end = by_stop_before(@most_end[first], chunk)
  end_load = by_last_stop(@load_after, chunk)
  (start_load, unvisited) = (@load_before[first], @unvisited[first])
  var screened = [otherwise; batch_size]
  for k in 0..batch_size {
    run = chunk * batch_size + k
    passes = (@least_start[run] <= start_load)
      & (start_load <= @most_start[run])
      & (least_end[k] <= end_load[k])
      & (end_load[k] <= most_end[k])
      & ((@awaited[run] & unvisited) == 0)
    screened[k] = if passes { values[k] } else { otherwise }
  }

  screened
}
