// How soon the bike can be somewhere, and the rounds that are back soonest. Only proofs use this.
part proofs/soonest

import random { Rng }
import ./job { Job, StopId, no_way, workshop }
import ./progress { Drawn, all_stops, can_step, is_begun }
import ./round {
  arrival, departure, is_by, is_valid, leg, time_back, visit_end, visits_end_in_time,
}
import ./sets { stops_in, without_stop }

// The soonest that the bike can leave `last`, after a start to a round that ends there, visits just
// these stops and breaks no rule.
pub spec fn soonest_departure(job: Job, visited: u16, last: Int) -> Int {
  claim 0 <= result <= no_way
  decreases (visited, 0)

  if not (0 <= last < job.stops.size and has_bit(visited, last)) { return no_way }
  earlier = without_stop(visited, last)
  if not can_step(job, earlier, last) { return no_way }
  end = visit_end(job, last, soonest_arrival(job, earlier, last + 1, job.stops.size))
  if end < no_way and is_by(end, job.stops[last].closes) { end } else { no_way }
}

// The soonest that it can reach a place after just these stops, if the last is below `count`.
pub spec fn soonest_arrival(job: Job, visited: u16, place: Int, count: Int) -> Int {
  claim 0 <= result <= no_way
  decreases (visited, max(count, 0) + 1)

  if visited == 0 { return (job.leave_at else 0) + leg(job, workshop, place) }
  if count <= 0 { return no_way }
  min(
    soonest_arrival(job, visited, place, count - 1),
    soonest_departure(job, visited, count - 1) + leg(job, count, place),
  )
}

pub spec fn soonest_back(job: Job) -> Int {
  soonest_arrival(job, all_stops(job), workshop, job.stops.size)
}

pub spec fn has_timely_round(job: Job) -> Bool {
  job.start_load <= job.capacity
    and soonest_back(job) < no_way
    and is_by(soonest_back(job), job.back_by)
}

// The stops below `count` that can be the last of `visited`, if the bike is due at a place next.
pub spec fn last_stops(job: Job, visited: u16, place: Int, due: Int, count: Int) -> [StopId] {
  require count <= 16
  claim result.size <= max(count, 0)
  claim every stop in result {
    soonest_departure(job, visited, stop) + leg(job, Int(stop) + 1, place) <= due
  }

  if count <= 0 { return [] }
  earlier = last_stops(job, visited, place, due, count - 1)
  is_in_time = soonest_departure(job, visited, count - 1) + leg(job, count, place) <= due
  if is_in_time { earlier + [u8(count - 1)] } else { earlier }
}

// When the bike is due at a stop, if it's due at a place next.
pub spec fn due_at(job: Job, stop: Int, place: Int, due: Int) -> Int {
  require 0 <= stop < job.stops.size

  leave_by = due - leg(job, stop + 1, place)
  min(leave_by, job.stops[stop].closes else leave_by) - job.stops[stop].stay
}

// One of the choices, and the generator that's left once it has been drawn.
spec fn pick(start: Rng, choices: [StopId]) -> (StopId?, Rng) {
  var rng = start
  stop = rng.choice(choices)
  (stop, rng)
}

// Draws an order of these stops, from its last to its first, that gets to a place when it's due.
pub spec fn drawn_before(job: Job, start: Rng, visited: u16, place: Int, due: Int) -> Drawn {
  decreases visited

  (stop, rng) = pick(start, last_stops(job, visited, place, due, job.stops.size))
  if stop is some(last) and last < job.stops.size and has_bit(visited, last) {
    rest = without_stop(visited, last)
    earlier = drawn_before(job, rng, rest, Int(last) + 1, due_at(job, last, place, due))
    return Drawn { order: earlier.order + [last], rng: earlier.rng }
  }

  Drawn { order: [], rng: start }
}

pub spec fn drawn_soonest(job: Job, rng: Rng) -> Drawn {
  drawn_before(job, rng, all_stops(job), workshop, soonest_back(job))
}
