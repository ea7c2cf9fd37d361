// A job's hours in fixed arrays, with a lane for each stop, for timing a round that's in a vector.
part proofs/hours

import ./job { Amount, Job, StopId, TimeOfDay, max_amount, no_way, place_of, workshop }
import ./moves { Cut, Move, Row, is_move, moved }
import ./round {
  arrival, departure, keeps_hours, leg, place_after, time_back, visit_end, visits_end_in_time,
}
import ./row_rules { is_row }
import ./travel_times { TravelTimes, has_times_of }

// A limit that isn't given is `no_way`, which no round reaches.
pub type Hours {
  size: Cut,
  leave_at: TimeOfDay,
  back_by: Int,
  opens: [TimeOfDay; 16],
  closes: [Int; 16],
  stays: [Amount; 16],
  times: TravelTimes,
  pub readonly job: ProofOnly<Job>,
}
  claim @size == @job.stops.size and @job.leave_at == @leave_at
  claim @back_by == (@job.back_by else no_way)
  claim every id in 0..@size {
    stop = @job.stops[id]
    @opens[id] == stop.opens
      and @closes[id] == (stop.closes else no_way)
      and @stays[id] == stop.stay
  }
  claim has_times_of(@times, @job)

// Returns none if the job has no clock.
pub fn for_job(job: Job) -> Hours? {
  claim if result is some(hours) { hours.job == job } else { not job.has_clock() }

  leave_at = try job.leave_at
  var opens: [TimeOfDay; 16] = [0; 16], closes = [no_way; 16], stays: [Amount; 16] = [0; 16]
  for id, stop in job.stops {
    opens[id] = stop.opens
    closes[id] = stop.closes else no_way
    stays[id] = stop.stay
  }

  back_by = job.back_by else no_way
  Hours {
    size: u8(job.stops.size),
    leave_at,
    back_by,
    opens,
    closes,
    stays,
    times: travel_times.for_job(job),
    job: proof_only(job),
  }
}

// Returns when the bike is back, or none if it's late anywhere.
pub inline fn Hours.back_at(self, stops: Row) -> Int? {
  spec order = stops[..@job.stops.size]
  proved require is_row(stops, @job.stops.size) and not order.is_empty()
  claim (result is not none) == keeps_hours(@job, order)
  claim if result is some(time) { time == time_back(@job, order) }

  var now: Int = @leave_at, place = workshop
  for at, stop in stops[..@size] {
    invariant now == departure(@job, order[..at]) and place == place_after(order[..at])
    invariant visits_end_in_time(@job, order[..at])

    now = max(now + @times[place][place_of(stop)], @opens[stop]) + @stays[stop]
    if now > @closes[stop] { return none }
    place = place_of(stop)
  }

  now += @times[place][workshop]
  if now <= @back_by { now } else { none }
}

// Some stops that are visited in turn. If the bike comes to the first at any time, it leaves the
// last `duration` later, or at `earliest` if that's later still.
data Run { duration: Int, earliest: Int }

inline fn Hours.run_of_one(self, stops: Row, at: Int) -> Run {
  proved require is_row(stops, @size) and 0 <= at < @size
  claim is_run(@job, stops, at, at, result)

  stop = stops[at]
  Run { duration: @stays[stop], earliest: @opens[stop] + @stays[stop] }
}

// Adds the stop at `next` to a run that ends at `to`.
inline fn Hours.extended(
  self,
  run: Run,
  stops: Row,
  from: ProofOnly<Int>,
  to: Int,
  next: Int,
) -> Run {
  proved require is_row(stops, @size) and 0 <= from < @size and 0 <= next < @size
  proved require (from <= to and next == to + 1) or (to <= from and next == to - 1)
  proved require is_run(@job, stops, from, to, run)
  claim is_run(@job, stops, from, next, result)

  stop = stops[next]
  ride = @times[place_of(stops[to])][place_of(stop)]
  Run {
    duration: run.duration + ride + @stays[stop],
    earliest: max(run.earliest + ride, @opens[stop]) + @stays[stop],
  }
}

// A round's runs, by the positions of the stop that each begins with and the one that it ends with.
// So half of them go backward.
pub type Runs { between: [[Run; 16]; 16], pub readonly stops: Row }

pub spec fn Runs.are_for(self, job: Job, stops: Row) -> Bool {
  @stops == stops and is_row(stops, job.stops.size) and every from in 0..job.stops.size {
    every to in 0..job.stops.size { is_run(job, stops, from, to, @between[from][to]) }
  }
}

pub inline fn Hours.runs(self, stops: Row) -> Runs {
  proved require is_row(stops, @job.stops.size)
  claim result.are_for(@job, stops)

  var between = [[Run { duration: 0, earliest: 0 }; 16]; 16]
  for from in 0..Int(@size) {
    edit row = between[from]
    row[from] = @run_of_one(stops, from)
    for to in from + 1..Int(@size) {
      invariant every k in from..to { is_run(@job, stops, from, k, row[k]) }

      row[to] = @extended(row[to - 1], stops, proof_only(from), to - 1, to)
    }

    for to in reverse 0..from {
      invariant every k in to..@size { is_run(@job, stops, from, k, row[k]) }

      row[to] = @extended(row[to + 1], stops, proof_only(from), to + 1, to)
    }
  }

  Runs { between, stops }
}

// The bike is about to leave this place.
data Departure { place: Int, time: Int, visited: ProofOnly<List<StopId>> }

inline fn Hours.ride_run(self, start: Departure, runs: Runs, from: Int, to: Int) -> Departure {
  proved require runs.are_for(@job, runs.stops) and 0 <= from < @size and 0 <= to < @size
  proved require start.follows(@job) and start.visited.size <= 16
  proved require 0 <= start.place <= @size and start.place != Int(runs.stops[from]) + 1
  claim result.follows(@job) and result.place == Int(runs.stops[to]) + 1
  claim result.visited == start.visited + stops_between(runs.stops, from, to)

  spec ridden = stops_between(runs.stops, from, to)
  proof run_is_ridden(@job, start.visited, ridden)
  run = runs.between[from][to]
  arrive = start.time + @times[start.place][place_of(runs.stops[from])]
  Departure {
    place: place_of(runs.stops[to]),
    time: max(arrive + run.duration, run.earliest),
    visited: proof_only(start.visited + ridden),
  }
}

// Returns when the bike would be back after a move, whether or not it would be late anywhere. A
// move keeps each run whole, so that takes at most four steps.
pub inline fn Hours.back_after(self, runs: Runs, move: Move) -> Int {
  proved require runs.are_for(@job, runs.stops) and is_move(move, @job.stops.size)
  claim result == time_back(@job, moved(runs.stops[..@job.stops.size], move))

  (first, middle, end) = (Int(move.first), Int(move.middle), Int(move.end))
  var now = Departure { place: workshop, time: @leave_at, visited: proof_only([]) }
  if first > 0 { now = @ride_run(now, runs, 0, first - 1) }
  if move.is_reversal() {
    now = @ride_run(now, runs, end - 1, first)
  } else {
    now = @ride_run(now, runs, middle, end - 1)
    now = @ride_run(now, runs, first, middle - 1)
  }

  if end < @size { now = @ride_run(now, runs, end, @size - 1) }

  // Those runs, end to end, are the round after the move.
  prove now.visited == moved(runs.stops[..@size], move)
  now.time + @times[now.place][workshop]
}
