// A job's hours in fixed arrays, with a lane for each stop, for timing a round that's in a vector.
import ./job { Amount, Job, StopId, TimeOfDay, no_way, place_of, workshop }
import ./moves { Cut, Move, Row }

// A limit that isn't given is `no_way`, which no round reaches.
pub type Hours {
  size: Cut,
  leave_at: TimeOfDay,
  back_by: Int,
  opens: [TimeOfDay; 16],
  closes: [Int; 16],
  stays: [Amount; 16],
  times: [[Amount; 17]; 17],
}

// Returns none if the job has no clock.
pub fn for_job(job: Job) -> Hours? {
  var hours = Hours {
    size: u8(job.stops.size),
    leave_at: try job.leave_at,
    back_by: job.back_by else no_way,
    opens: [0; 16],
    closes: [no_way; 16],
    stays: [0; 16],
    times: [[0; 17]; 17],
  }

  for from, row in job.times { hours.times[from][..row.size].copy_from(row) }
  for id, stop in job.stops {
    hours.opens[id] = stop.opens
    hours.closes[id] = stop.closes else no_way
    hours.stays[id] = stop.stay
  }

  hours
}

// Returns when the bike is back, or none if it's late anywhere. The round has to have a stop.
pub inline fn Hours.back_at(self, stops: Row) -> Int? {
  var now: Int = @leave_at, place = workshop
  for stop in stops[..@size] {
    now = max(now + @times[place][place_of(stop)], @opens[stop]) + @stays[stop]
    if now > @closes[stop] { return none }
    place = place_of(stop)
  }

  now += @times[place][workshop]
  if now <= @back_by { now } else { none }
}

// Some stops that are visited in turn. If the bike comes to the first at any time, it leaves the
// last `duration` later, or at `earliest` if that's later still.
data Run { duration: Int, earliest: Int }

inline fn Hours.run_of_one(self, stop: StopId) -> Run {
  Run { duration: @stays[stop], earliest: @opens[stop] + @stays[stop] }
}

inline fn Hours.extended(self, run: Run, last: StopId, next: StopId) -> Run {
  leg = @times[place_of(last)][place_of(next)]
  Run {
    duration: run.duration + leg + @stays[next],
    earliest: max(run.earliest + leg, @opens[next]) + @stays[next],
  }
}

// A round's runs, by the positions of the stop that each begins with and the one that it ends with.
// So half of them go backward.
pub type Runs { between: [[Run; 16]; 16], stops: Row }

pub inline fn Hours.runs(self, stops: Row) -> Runs {
  var between = [[Run { duration: 0, earliest: 0 }; 16]; 16]
  for from in 0..Int(@size) {
    edit row = between[from]
    row[from] = @run_of_one(stops[from])
    for to in from + 1..Int(@size) { row[to] = @extended(row[to - 1], stops[to - 1], stops[to]) }
    for to in reverse 0..from { row[to] = @extended(row[to + 1], stops[to + 1], stops[to]) }
  }

  Runs { between, stops }
}

// The bike is about to leave this place.
data Departure { place: Int, time: Int }

inline fn Hours.ride_run(self, start: Departure, runs: Runs, from: Int, to: Int) -> Departure {
  run = runs.between[from][to]
  arrive = start.time + @times[start.place][place_of(runs.stops[from])]
  Departure { place: place_of(runs.stops[to]), time: max(arrive + run.duration, run.earliest) }
}

// Returns when the bike would be back after a move, whether or not it would be late anywhere. A
// move keeps each run whole, so that takes at most four steps.
pub inline fn Hours.back_after(self, runs: Runs, move: Move) -> Int {
  (first, middle, end) = (Int(move.first), Int(move.middle), Int(move.end))
  var now = Departure { place: workshop, time: @leave_at }
  if first > 0 { now = @ride_run(now, runs, 0, first - 1) }
  if move.is_reversal() {
    now = @ride_run(now, runs, end - 1, first)
  } else {
    now = @ride_run(now, runs, middle, end - 1)
    now = @ride_run(now, runs, first, middle - 1)
  }

  if end < @size { now = @ride_run(now, runs, end, @size - 1) }
  now.time + @times[now.place][workshop]
}
