part of hours

spec fn duration_of(job: Job, run: [StopId]) -> Int {
  claim 0 <= result <= run.size * 2 * max_amount

  last = run.last() else return 0
  earlier = run[..run.size - 1]
  ride = if earlier.is_empty() { 0 } else { leg(job, place_after(earlier), Int(last) + 1) }
  duration_of(job, earlier) + ride + if last < job.stops.size { job.stops[last].stay } else { 0 }
}

// When the bike leaves the run, if it comes to it at midnight.
spec fn earliest_of(job: Job, run: [StopId]) -> Int {
  claim 0 <= result < 24 * 60 + run.size * 2 * max_amount

  last = run.last() else return 0
  earlier = run[..run.size - 1]
  ride = if earlier.is_empty() { 0 } else { leg(job, place_after(earlier), Int(last) + 1) }
  visit_end(job, last, earliest_of(job, earlier) + ride)
}

proof fn run_is_ridden(job: Job, before: [StopId], run: [StopId]) {
  require not run.is_empty(), every stop in run { stop < job.stops.size }
  claim departure(job, before + run)
    == max(arrival(job, before, Int(run[0]) + 1) + duration_of(job, run), earliest_of(job, run))

  if run.size > 1 { run_is_ridden(job, before, run[..run.size - 1]) }
}

spec fn stops_between(stops: Row, from: Int, to: Int) -> [StopId] {
  opaque

  require 0 <= from < 16, 0 <= to < 16
  claim result.size == (to - from).abs() + 1
  claim every at in 0..result.size {
    result[at] == stops[if from <= to { from + at } else { from - at }]
  }

  if from <= to { stops[from..to + 1] } else { stops[to..from + 1].reversed() }
}

spec fn is_run(job: Job, stops: Row, from: Int, to: Int, run: Run) -> Bool {
  require 0 <= from < 16, 0 <= to < 16

  run.duration == duration_of(job, stops_between(stops, from, to))
    and run.earliest == earliest_of(job, stops_between(stops, from, to))
}

spec fn Departure.follows(self, job: Job) -> Bool {
  @place == place_after(@visited) and @time == departure(job, @visited)
}
