part of hours

spec fn duration_of(job: Job, run: [StopId]) -> Int {
  claim 0 <= result <= run.size * 2 * max_amount

  last = run.last() else return 0
  earlier = run[..run.size - 1]
  ride = if earlier.is_empty() { 0 } else { leg(job, place_after(earlier), Int(last) + 1) }
  duration_of(job, earlier) + ride + if last < job.stops.size { job.stops[last].stay } else { 0 }
}

// When the bike leaves the run, if it comes to it at midnight.
spec fn earliest_of(job: Job, run: [StopId]) -> Int {
  claim 0 <= result < 24 * 60 + run.size * 2 * max_amount

  last = run.last() else return 0
  earlier = run[..run.size - 1]
  ride = if earlier.is_empty() { 0 } else { leg(job, place_after(earlier), Int(last) + 1) }
  visit_end(job, last, earliest_of(job, earlier) + ride)
}

proof fn run_is_ridden(job: Job, before: [StopId], run: [StopId]) {
  require not run.is_empty(), every stop in run { stop < job.stops.size }
  claim departure(job, before + run)
    == max(arrival(job, before, Int(run[0]) + 1) + duration_of(job, run), earliest_of(job, run))

  earlier = run[..run.size - 1]
  prove (before + run)[..before.size + run.size - 1] == before + earlier
  if earlier.is_empty() {
    prove before + earlier == before
  } else {
    run_is_ridden(job, before, earlier)
    prove place_after(before + earlier) == place_after(earlier)
  }
}

spec fn stops_between(stops: Row, from: Int, to: Int) -> [StopId] {
  opaque

  require 0 <= from < 16, 0 <= to < 16
  claim result.size == (to - from).abs() + 1
  claim every at in 0..result.size {
    result[at] == stops[if from <= to { from + at } else { from - at }]
  }

  if from <= to { stops[from..to + 1] } else { stops[to..from + 1].reversed() }
}

spec fn is_run(job: Job, stops: Row, from: Int, to: Int, run: Run) -> Bool {
  require 0 <= from < 16, 0 <= to < 16

  run.duration == duration_of(job, stops_between(stops, from, to))
    and run.earliest == earliest_of(job, stops_between(stops, from, to))
}

// The run to `next` is the one to `to`, and one more stop.
proof fn longer_run(stops: Row, from: Int, to: Int, next: Int) {
  require 0 <= from < 16, 0 <= next < 16
  require (from <= to and next == to + 1) or (to <= from and next == to - 1)

  spec run = stops_between(stops, from, next)
  claim run[..run.size - 1] == stops_between(stops, from, to)
}

spec fn Departure.follows(self, job: Job) -> Bool {
  @place == place_after(@visited) and @time == departure(job, @visited)
}

proof fn move_is_runs(stops: Row, size: Int, move: Move) {
  require is_move(move, size), size <= 16

  spec (first, middle, end) = (Int(move.first), Int(move.middle), Int(move.end))
  spec head = if first > 0 { stops_between(stops, 0, first - 1) } else { [] }
  spec inside = if middle == first {
    stops_between(stops, end - 1, first)
  } else {
    stops_between(stops, middle, end - 1) + stops_between(stops, first, middle - 1)
  }

  spec tail = if end < size { stops_between(stops, end, size - 1) } else { [] }
  claim moved(stops[..size], move) == head + inside + tail
}
