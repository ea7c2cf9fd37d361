// What a move does to a round's time, going by the legs that it changes. Only proofs use this.
//
// Each time is in some `unit`, and is rounded down leg by leg. With a unit of 1, it's exact.
import ./job { Job, StopId }
import ./moves { Move, is_move, moved, source }
import ./round { round_trip_time }
import ./row_rules { is_row }

pub spec fn leg_time(job: Job, unit: Int, from: Int, to: Int) -> Int {
  opaque

  claim result >= 0

  is_leg = from != to and 0 <= from <= job.stops.size and 0 <= to <= job.stops.size
  if is_leg and unit > 0 { job.times[from][to] / unit } else { 0 }
}

// The workshop is before the first position, and after the last.
pub spec fn place_at(job: Job, stops: [StopId], at: Int) -> Int {
  if 0 <= at < min(job.stops.size, stops.size) { Int(stops[at]) + 1 } else { 0 }
}

// The time from the place at one position to the place at another.
pub spec fn hop(job: Job, unit: Int, stops: [StopId], from: Int, to: Int) -> Int {
  leg_time(job, unit, place_at(job, stops, from), place_at(job, stops, to))
}

// The time of the legs before a cut.
pub spec fn time_before(job: Job, unit: Int, stops: [StopId], cut: Int) -> Int {
  claim result >= 0

  if cut <= 0 {
    0
  } else {
    time_before(job, unit, stops, cut - 1) + hop(job, unit, stops, cut - 2, cut - 1)
  }
}

// What it would add to ride those the other way.
pub spec fn turning_before(job: Job, unit: Int, stops: [StopId], cut: Int) -> Int {
  if cut <= 0 { return 0 }
  turning_before(job, unit, stops, cut - 1)
    + hop(job, unit, stops, cut - 1, cut - 2)
    - hop(job, unit, stops, cut - 2, cut - 1)
}

pub spec fn row_time(job: Job, unit: Int, stops: [StopId]) -> Int {
  time_before(job, unit, stops, job.stops.size + 1)
}

pub spec fn time_added(job: Job, unit: Int, stops: [StopId], move: Move) -> Int {
  (first, middle, end) = (Int(move.first), Int(move.middle), Int(move.end))
  ends = hop(job, unit, stops, first - 1, first) + hop(job, unit, stops, end - 1, end)
  if middle == first {
    return hop(job, unit, stops, first - 1, end - 1)
      + hop(job, unit, stops, first, end)
      - ends
      + turning_before(job, unit, stops, end)
      - turning_before(job, unit, stops, first + 1)
  }

  hop(job, unit, stops, first - 1, middle)
    + hop(job, unit, stops, end - 1, first)
    + hop(job, unit, stops, middle - 1, end)
    - hop(job, unit, stops, middle - 1, middle)
    - ends
}

proof fn moved_hop(job: Job, unit: Int, stops: [StopId], move: Move, cut: Int) {
  require stops.size == 16, is_move(move, job.stops.size), cut > 0
  claim time_before(job, unit, moved(stops, move), cut)
    == time_before(job, unit, moved(stops, move), cut - 1)
      + hop(job, unit, stops, source(move, cut - 2), source(move, cut - 1))
}

// Legs that stay together take the same time wherever they land.
proof fn kept_legs(
  job: Job,
  unit: Int,
  stops: [StopId],
  move: Move,
  from: Int,
  to: Int,
  shift: Int,
) {
  require stops.size == 16, is_move(move, job.stops.size), 0 <= from <= to, from + shift >= 0
  require every at in from - 1..to { source(move, at) == at + shift }
  claim time_before(job, unit, moved(stops, move), to)
      - time_before(job, unit, moved(stops, move), from)
    == time_before(job, unit, stops, to + shift) - time_before(job, unit, stops, from + shift)

  if from < to {
    kept_legs(job, unit, stops, move, from, to - 1, shift)
    moved_hop(job, unit, stops, move, to)
  }
}

proof fn turned_legs(job: Job, unit: Int, stops: [StopId], move: Move, cut: Int) {
  require stops.size == 16,
    is_move(move, job.stops.size),
    move.middle == move.first,
    move.first < cut <= move.end

  spec mirror = move.first + move.end + 1 - cut
  claim time_before(job, unit, moved(stops, move), cut)
      - time_before(job, unit, moved(stops, move), move.first + 1)
    == time_before(job, unit, stops, move.end)
      - time_before(job, unit, stops, mirror)
      + turning_before(job, unit, stops, move.end)
      - turning_before(job, unit, stops, mirror)

  if move.first + 1 < cut { turned_legs(job, unit, stops, move, cut - 1) }
}

pub proof fn moved_time(job: Job, unit: Int, stops: [StopId], move: Move) {
  require stops.size == 16, is_move(move, job.stops.size)
  claim row_time(job, unit, moved(stops, move))
    == row_time(job, unit, stops) + time_added(job, unit, stops, move)

  (first, middle, end) = (Int(move.first), Int(move.middle), Int(move.end))
  kept_legs(job, unit, stops, move, 0, first, 0)
  kept_legs(job, unit, stops, move, end + 1, job.stops.size + 1, 0)
  moved_hop(job, unit, stops, move, first + 1)
  if middle == first {
    turned_legs(job, unit, stops, move, end)
  } else {
    join = first + end - middle
    kept_legs(job, unit, stops, move, first + 1, join, middle - first)
    kept_legs(job, unit, stops, move, join + 1, end, middle - end)
  }
}

pub proof fn exact_hop(job: Job, stops: [StopId], from: Int, to: Int) {
  require is_row(stops, job.stops.size),
    from != to,
    0 <= from < job.stops.size or 0 <= to < job.stops.size
  claim hop(job, 1, stops, from, to)
    == job.times[place_at(job, stops, from)][place_at(job, stops, to)]
}

pub proof fn exact_time(job: Job, stops: [StopId]) {
  require is_row(stops, job.stops.size), job.stops.size > 0

  spec order = stops[..job.stops.size]
  claim row_time(job, 1, stops) == round_trip_time(job, order)

  exact_time_out(job, stops, order.size)
}

proof fn exact_time_out(job: Job, stops: [StopId], cut: Int) {
  require is_row(stops, job.stops.size), 0 <= cut <= job.stops.size
  claim time_before(job, 1, stops, cut) == round.time_out(job, stops[..job.stops.size], cut)

  if cut > 0 { exact_time_out(job, stops, cut - 1) }
}

// Each leg is rounded down by less than a unit.
pub proof fn rounded_time(job: Job, unit: Int, stops: [StopId], cut: Int) {
  require unit > 0, cut >= 0

  spec lost = time_before(job, 1, stops, cut) - unit * time_before(job, unit, stops, cut)
  claim 0 <= lost <= cut * (unit - 1)

  if cut > 0 { rounded_time(job, unit, stops, cut - 1) }
}

pub spec fn has_legs_up_to(job: Job, unit: Int, longest: Int) -> Bool {
  every from in 0..17 {
    every to in 0..17 { leg_time(job, unit, from, to) <= longest }
  }
}

pub proof fn limited_time(job: Job, unit: Int, stops: [StopId], longest: Int, cut: Int) {
  require has_legs_up_to(job, unit, longest), cut >= 0
  claim time_before(job, unit, stops, cut) <= cut * longest
  claim -cut * longest <= turning_before(job, unit, stops, cut) <= cut * longest

  if cut > 0 { limited_time(job, unit, stops, longest, cut - 1) }
}
