// The rules of round.stet, restated for a round that's built a stop at a time. Only proofs use
// this.
part proofs/progress

import random { Rng }
import ./job { Job, StopId }
import ./round { is_rideable, load_after }
import ./sets { first_stops, is_within, stops_in, total_of, with_stop }

pub spec fn all_stops(job: Job) -> u16 { first_stops(job.stops.size) }

// A lane that has no stop changes nothing, and waits for nothing.
pub spec fn change_at(job: Job, lane: Int) -> Int {
  if 0 <= lane < job.stops.size { job.stops[lane].change } else { 0 }
}

pub spec fn awaited_by(job: Job, lane: Int) -> u16 {
  if 0 <= lane < job.stops.size { stops_in(job.stops[lane].after) } else { 0 }
}

pub spec fn changes_of(job: Job) -> [Int] {
  opaque

  claim result.size == job.stops.size
  claim every stop in 0..job.stops.size { result[stop] == job.stops[stop].change }

  job.stops.map(stop => Int(stop.change))
}

pub spec fn load_with(job: Job, visited: u16) -> Int {
  job.start_load + total_of(visited, changes_of(job), job.stops.size)
}

pub spec fn load_fits(job: Job, visited: u16) -> Bool {
  0 <= load_with(job, visited) <= job.capacity
}

// Visiting this stop next breaks no rule.
pub spec fn can_step(job: Job, visited: u16, stop: Int) -> Bool {
  0 <= stop < job.stops.size
    and not has_bit(visited, stop)
    and is_within(awaited_by(job, stop), visited)
    and load_fits(job, with_stop(visited, stop))
}

// The other stops can follow these, in some order.
pub spec fn is_open(job: Job, visited: u16) -> Bool {
  decreases 65_535 - visited

  visited == all_stops(job) or any stop in 0..16 {
    can_step(job, visited, stop) and is_open(job, with_stop(visited, stop))
  }
}

pub spec fn leads_on(job: Job, visited: u16, stop: Int) -> Bool {
  can_step(job, visited, stop) and is_open(job, with_stop(visited, stop))
}

pub spec fn has_rideable_round(job: Job) -> Bool {
  job.start_load <= job.capacity and is_open(job, 0)
}

// No rule has been broken so far.
pub spec fn is_begun(job: Job, order: [StopId]) -> Bool {
  last = order.last() else return job.start_load <= job.capacity
  earlier = order[..order.size - 1]
  is_begun(job, earlier) and can_step(job, stops_in(earlier), last)
}

// The stops below `count` that lead on to a rideable round, as they're listed.
pub spec fn choices_after(job: Job, visited: u16, count: Int) -> [StopId] {
  require count <= 16
  claim result.size <= max(count, 0)
  claim every stop in result { leads_on(job, visited, stop) }
  claim if result.is_empty() {
    every stop in 0..count { not leads_on(job, visited, stop) }
  }

  if count <= 0 { return [] }
  earlier = choices_after(job, visited, count - 1)
  if leads_on(job, visited, count - 1) { earlier + [u8(count - 1)] } else { earlier }
}

// An order, and the generator that's left once it has been drawn.
pub spec data Drawn { order: List<StopId>, rng: Rng }

// Draws the first `count` stops of a random rideable order.
pub spec fn drawn_order(job: Job, start: Rng, count: Int) -> Drawn {
  if count <= 0 { return Drawn { order: [], rng: start } }
  earlier = drawn_order(job, start, count - 1)
  var rng = earlier.rng
  stop = rng.choice(choices_after(job, stops_in(earlier.order), job.stops.size)) else return earlier
  Drawn { order: earlier.order + [stop], rng }
}
