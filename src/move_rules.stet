// Whether a rideable round still keeps the rules after a move, going by the runs that it moves.
// Only proofs use this.
import ./job { Job, StopId }
import ./moves { Move, is_move, moved, source }
import ./progress { awaited_by }
import ./row_rules { is_in_order, is_row, load_at, loads_fit }
import ./sets { stops_in }

// The load at each cut of a row.
pub spec fn loads_of(start: Int, changes: [Int], stops: [StopId]) -> [Int] {
  opaque

  claim result.size == 17
    and every cut in 0..17 { result[cut] == load_at(start, changes, stops, cut) }

  range_list(0, 17).map(cut => load_at(start, changes, stops, cut))
}

// These are over the cuts from `first` to `end`, including both.
pub spec fn lowest_of(loads: [Int], first: Int, end: Int) -> Int {
  require 0 <= first <= end < loads.size
  claim every cut in first..end + 1 { result <= loads[cut] }
  claim any cut in first..end + 1 { result == loads[cut] }
  decreases end - first

  if first == end { loads[end] } else { min(lowest_of(loads, first + 1, end), loads[first]) }
}

pub spec fn highest_of(loads: [Int], first: Int, end: Int) -> Int {
  require 0 <= first <= end < loads.size
  claim every cut in first..end + 1 { result >= loads[cut] }
  claim any cut in first..end + 1 { result == loads[cut] }
  decreases end - first

  if first == end { loads[end] } else { max(highest_of(loads, first + 1, end), loads[first]) }
}

// The run's loads still fit if they're all raised by this much.
pub spec fn run_fits(loads: [Int], limit: Int, first: Int, end: Int, raise: Int) -> Bool {
  require 0 <= first <= end < loads.size

  0 <= lowest_of(loads, first, end) + raise and highest_of(loads, first, end) + raise <= limit
}

pub spec fn move_fits(loads: [Int], limit: Int, move: Move) -> Bool {
  require loads.size == 17

  (first, middle, end) = (Int(move.first), Int(move.middle), Int(move.end))
  if middle == first {
    both_ends = loads[first] + loads[end]
    return both_ends - lowest_of(loads, first, end) <= limit
      and both_ends >= highest_of(loads, first, end)
  }

  run_fits(loads, limit, middle, end, loads[first] - loads[middle])
    and run_fits(loads, limit, first, middle, loads[end] - loads[middle])
}

spec fn load_once_moved(loads: [Int], move: Move, cut: Int) -> Int {
  require loads.size == 17, 0 <= cut < 17

  (first, middle, end) = (Int(move.first), Int(move.middle), Int(move.end))
  if cut <= first or cut >= end { return loads[cut] }
  if middle == first { return loads[first] + loads[end] - loads[first + end - cut] }
  ahead = cut + middle - first
  if ahead <= end {
    loads[ahead] + loads[first] - loads[middle]
  } else {
    loads[ahead - (end - first)] + loads[end] - loads[middle]
  }
}

proof fn moved_load(start: Int, changes: [Int], stops: [StopId], move: Move, cut: Int) {
  require stops.size == 16, changes.size == 16, is_move(move, 16), 0 <= cut < 17

  spec loads = loads_of(start, changes, stops)
  claim load_at(start, changes, moved(stops, move), cut) == load_once_moved(loads, move, cut)

  if cut > 0 { moved_load(start, changes, stops, move, cut - 1) }
}

proof fn runs_decide_loads(loads: [Int], limit: Int, move: Move) {
  require loads.size == 17, is_move(move, 16), every load in loads { 0 <= load <= limit }

  spec all_fit = every cut in 0..17 { 0 <= load_once_moved(loads, move, cut) <= limit }
  claim all_fit == move_fits(loads, limit, move)

  if not all_fit { return }
}

pub proof fn moved_loads_fit(start: Int, changes: [Int], limit: Int, stops: [StopId], move: Move) {
  require stops.size == 16,
    changes.size == 16,
    is_move(move, 16),
    loads_fit(start, changes, limit, stops)

  spec loads = loads_of(start, changes, stops)
  claim loads_fit(start, changes, limit, moved(stops, move)) == move_fits(loads, limit, move)

  prove every cut in 0..17 {
    load_at(start, changes, moved(stops, move), cut) == load_once_moved(loads, move, cut)
  } by {
    moved_load(start, changes, stops, move, cut)
  }

  runs_decide_loads(loads, limit, move)
}

// All that the stops in first..end wait for.
pub spec fn awaited_in(job: Job, stops: [StopId], first: Int, end: Int) -> u16 {
  require 0 <= first <= end <= stops.size
  decreases end - first

  if first == end {
    0
  } else {
    awaited_in(job, stops, first + 1, end) | awaited_by(job, stops[first])
  }
}

proof fn awaited_bit(job: Job, stops: [StopId], first: Int, end: Int, k: Int) {
  require 0 <= first <= end <= stops.size, 0 <= k < 16
  claim has_bit(awaited_in(job, stops, first, end), k)
    == any at in first..end { has_bit(awaited_by(job, stops[at]), k) }
  decreases end - first

  if first < end { awaited_bit(job, stops, first + 1, end, k) }
}

pub spec fn visited_by(stops: [StopId], cut: Int) -> u16 {
  opaque

  require 0 <= cut <= stops.size
  claim every k in 0..16 {
    has_bit(result, k) == any at in 0..cut { stops[at] == k }
  }

  stops_in(stops[..cut])
}

// The pickups that the move would put after a stop that waits for them.
pub spec fn pickups_passed(job: Job, stops: [StopId], move: Move) -> u16 {
  require stops.size == 16

  passed = awaited_in(job, stops, move.middle, move.end) & ~visited_by(stops, move.first)
  if move.middle == move.first { passed } else { passed & visited_by(stops, move.middle) }
}

// The move takes the stop at `j` to before the one at `i`.
spec fn swaps(move: Move, i: Int, j: Int) -> Bool {
  move.first <= i < j < move.end and (move.middle == move.first or i < move.middle <= j)
}

spec fn passes_none(job: Job, stops: [StopId], move: Move) -> Bool {
  require stops.size == 16

  every j in 0..16 {
    every i in 0..j {
      not (swaps(move, i, j) and has_bit(awaited_by(job, stops[j]), stops[i]))
    }
  }
}

spec fn target(move: Move, at: Int) -> Int {
  claim if 0 <= at < 16 { 0 <= result < 16 and source(move, result) == at }

  if at < move.first or at >= move.end or move.middle == move.first { return source(move, at) }
  if at < move.middle { at + move.end - move.middle } else { at - move.middle + move.first }
}

proof fn swaps_decide_order(job: Job, stops: [StopId], move: Move) {
  require stops.size == 16, is_move(move, 16), is_in_order(job, stops)

  spec after = moved(stops, move)
  claim is_in_order(job, after) == passes_none(job, stops, move)

  if is_in_order(job, after) {
    prove every j in 0..16 {
      every i in 0..j {
        not (swaps(move, i, j) and has_bit(awaited_by(job, stops[j]), stops[i]))
      }
    } by {
      prove after[target(move, i)] == stops[i] and after[target(move, j)] == stops[j]
    }
  } else if passes_none(job, stops, move) {}
}

proof fn passed_bit(job: Job, stops: [StopId], move: Move, i: Int) {
  require is_row(stops, job.stops.size),
    row_rules.is_plausible(job),
    is_in_order(job, stops),
    0 <= i < 16
  claim has_bit(pickups_passed(job, stops, move), stops[i]) == any j in 0..16 {
    swaps(move, i, j) and has_bit(awaited_by(job, stops[j]), stops[i])
  }

  awaited_bit(job, stops, move.middle, move.end, stops[i])
}

pub proof fn moved_is_in_order(job: Job, stops: [StopId], move: Move) {
  require is_row(stops, job.stops.size),
    row_rules.is_plausible(job),
    is_in_order(job, stops),
    is_move(move, 16)

  spec passed = pickups_passed(job, stops, move)
  claim is_in_order(job, moved(stops, move)) == (passed == 0)

  swaps_decide_order(job, stops, move)
  if passed == 0 {
    prove every j in 0..16 {
      every i in 0..j {
        not (swaps(move, i, j) and has_bit(awaited_by(job, stops[j]), stops[i]))
      }
    } by {
      passed_bit(job, stops, move, i)
    }
  } else if passes_none(job, stops, move) {
    prove every i in 0..16 { not has_bit(passed, stops[i]) }
    row_rules.row_has_every_stop(stops, job.stops.size)
    prove every k in 0..16 { not has_bit(passed, k) }
  }
}
