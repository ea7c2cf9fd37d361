// The rules of round.stet, restated for a round that's held in a row, and what a move does to them.
// Only proofs use this.
import ./job { Job, StopId }
import ./moves { Move, Row, is_move, moved, source }
import ./progress { awaited_by, change_at }
import ./round { is_rideable, load_after }
import ./sets { stops_in, total_of }

// The row has each of `size` stops once, and its other lanes hold their own numbers.
pub spec fn is_row(stops: [StopId], size: Int) -> Bool {
  stops.size == 16
    and 0 <= size <= 16
    and (every at in 0..16 {
      if at < size { stops[at] < size } else { stops[at] == at }
    })
    and every j in 0..16 {
      every i in 0..j { stops[i] != stops[j] }
    }
}

pub proof fn row_has_every_stop(stops: [StopId], size: Int) {
  require is_row(stops, size)
  claim every stop in 0..16 {
    any at in 0..16 { stops[at] == stop }
  }

  pigeonhole_in_range(stops, stop => Int(stop), 0, 16)
}

// The load after the first `count` stops.
pub spec fn load_at(start: Int, changes: [Int], stops: [StopId], count: Int) -> Int {
  if count <= 0 or count > stops.size or changes.size < 16 { return start }
  load_at(start, changes, stops, count - 1) + changes[stops[count - 1]]
}

pub spec fn loads_fit(start: Int, changes: [Int], limit: Int, stops: [StopId]) -> Bool {
  every count in 0..17 { 0 <= load_at(start, changes, stops, count) <= limit }
}

// No stop waits for a later one.
pub spec fn is_in_order(job: Job, stops: [StopId]) -> Bool {
  every j in 0..stops.size {
    every i in 0..j { not has_bit(awaited_by(job, stops[i]), stops[j]) }
  }
}

// What's true of any job that has a rideable round.
pub spec fn is_plausible(job: Job) -> Bool {
  job.start_load <= job.capacity and every stop in 0..16 {
    -job.capacity <= change_at(job, stop) <= job.capacity
      and not has_bit(awaited_by(job, stop), stop)
  }
}

pub spec fn are_changes_of(job: Job, changes: [Int]) -> Bool {
  changes.size == 16 and every stop in 0..16 { changes[stop] == change_at(job, stop) }
}

pub proof fn rideable_is_plausible(job: Job, order: [StopId]) {
  require is_rideable(job, order)
  claim is_plausible(job)

  prove load_after(job, order[..0]) == job.start_load
  prove every at in 0..order.size {
    -job.capacity <= change_at(job, order[at]) <= job.capacity
      and not has_bit(awaited_by(job, order[at]), order[at])
  } by {
    prove not order[..at].has(order[at])
  }
}

proof fn row_pickups(job: Job, stops: [StopId]) {
  require is_row(stops, job.stops.size), is_plausible(job)

  spec order = stops[..job.stops.size]
  claim round.pickups_come_first(job, order) == is_in_order(job, stops)

  row_has_every_stop(stops, job.stops.size)

  prove every j in 0..16 {
    every i in 0..j {
      if round.pickups_come_first(job, order) { not has_bit(awaited_by(job, stops[i]), stops[j]) }
    }
  }
}

pub proof fn rideable_by_lanes(job: Job, changes: [Int], stops: [StopId]) {
  require is_row(stops, job.stops.size), are_changes_of(job, changes), is_plausible(job)

  spec order = stops[..job.stops.size]
  claim is_rideable(job, order)
    == (loads_fit(job.start_load, changes, job.capacity, stops) and is_in_order(job, stops))

  row_has_every_stop(stops, job.stops.size)

  row_pickups(job, stops)
  prove every count in 0..17 {
    load_at(job.start_load, changes, stops, count)
      == load_after(job, order[..min(count, order.size)])
  }
}
