// Builds the same rounds as builder.stet, but only looks at the sets of stops that it comes to,
// which are usually a few hundred of the 65,536.
part proofs/lazy_builder

import masks
import random { Rng }
import ./job { Amount, Job, StopId }
import ./progress {
  all_stops, awaited_by, can_step, change_at, changes_of, choices_after, drawn_order,
  has_rideable_round, is_begun, is_open, leads_on, load_fits, load_with,
}
import ./round { is_rideable }
import ./sets { is_within, stops_in, total_of, with_stop }
import ./steps { Steps, has }

const open_slots = 256

pub type LazyBuilder {
  pub readonly steps: Steps,
  deliveries: u16,

  // If so, a delivery can't be too early once it's allowed, and no other next stop need be tried.
  never_runs_short: Bool,

  // Some sets that can be finished. A newer one takes an older one's slot.
  open: [u16; open_slots],
  dead_ends: List<u64>,  // A bit for each set. It's empty until a dead end is found.
}
  claim every stop in 0..16 {
    has_bit(@deliveries, stop) == (change_at(@steps.job, stop) < 0)
  }
  claim if @never_runs_short { has_enough(@steps.job) }
  claim every set in @open { set == 0 or is_open(@steps.job, set) }
  claim are_dead_ends(@steps.job, @dead_ends)

// Fibonacci hashing. The factor is 2^16 over the golden ratio, so every stop affects the product's
// top byte, and sets that differ by a stop or two seldom share a slot.
fn open_slot(visited: u16) -> u8 { u8((visited *% 40_503) >> 8) }

fn LazyBuilder.is_known_dead_end(self, visited: u16) -> Bool {
  proved require visited <= @steps.all
  claim if result { not is_open(@steps.job, visited) }

  not @dead_ends.is_empty() and ((@dead_ends[visited / 64] >> (visited % 64)) & 1) == 1
}

// Returns whether the other stops can follow `visited`, which left the bike with `load`.
simd fn LazyBuilder.can_finish(edit self, visited: u16, load: Amount) -> Bool {
  spec job = (old self).steps.job
  proved require is_reached(job, visited) and load == load_with(job, visited)
  claim result == is_open(job, visited)
  claim @steps == old @steps
  decreases 65_535 - visited

  proof sets.within_by_size(visited, job.stops.size)
  if visited == @steps.all or (visited != 0 and @open[open_slot(visited)] == visited) {
    return true
  }

  if @is_known_dead_end(visited) { return false }

  // Deliveries make room, so they're tried first.
  allowed = @steps.allowed(visited, load)
  var untried = u64(allowed & @deliveries) | (u64(allowed & ~@deliveries) << 16)
  proof all_are_tried(job, visited, allowed, @deliveries)
  if @never_runs_short and (allowed & @deliveries) != 0 {
    proof one_delivery_is_tried(job, visited, allowed, @deliveries)
    untried = u64(1) << masks.first_set_bit(untried)
  }

  while untried != 0 {
    invariant @steps == old @steps
    invariant are_worth_trying(job, visited, untried)

    stop = masks.first_set_bit(untried) % 16
    proof next_try(job, visited, untried)
    proof step_is_reached(job, visited, stop)
    untried = masks.clear_first_set_bit(untried)
    if @can_finish(visited | (u16(1) << stop), load + @steps.changes[stop]) {
      @open[open_slot(visited)] = visited
      return true
    }
  }

  @dead_ends.grow_to(Int(@steps.all) / 64 + 1, 0)
  proof new_dead_end(job, @dead_ends, visited)
  @dead_ends[visited / 64] |= u64(1) << (visited % 64)
  false
}

// True if each delivery either has a pickup of its own that it waits for and that's at least as
// large, or is covered by the starting load. That's enough for the load never to go below zero in
// an order that has the pickups first.
fn never_runs_short(job: Job) -> Bool {
  claim if result { has_enough(job) }

  var spare: Int = job.start_load, used: u16 = 0
  spec var counted: u16 = 0
  for id, stop in job.stops {
    invariant is_covered(job, counted, spare)
    invariant every k in 0..16 {
      if has_bit(used, k) { change_at(job, k) > 0 }
    }

    invariant every k in 0..16 {
      has_bit(counted, k) == (has_bit(used, k) or (k < id and change_at(job, k) < 0))
    }

    if stop.change >= 0 { continue }
    own = stop.after.first_where(
      pickup => not has(used, pickup) and job.stops[pickup].change >= -stop.change
    )
    if own is some(pickup) {
      proof count_pair(job, counted, spare, id, pickup)
      spec counted = with_stop(counted, pickup)
      used |= u16(1) << pickup
    } else {
      proof count_delivery(job, counted, spare, id)
      spare += stop.change
    }

    spec counted = with_stop(counted, id)
  }

  proof all_counted(job, counted, spare)
  spare >= 0
}

// Returns none if the job has no rideable round.
pub fn for_job(job: Job) -> LazyBuilder? {
  claim (result is not none) == has_rideable_round(job)
  claim if result is some(builder) { builder.steps.job == job }
  claim never panics except ["deep recursion"]
  claim terminates

  proof progress.load_at_start(job)
  proof progress.load_at_end(job)
  end_load = job.start_load + job.stops.sum(stop => stop.change)
  if job.start_load > job.capacity or not (0 <= end_load <= job.capacity) { return none }
  steps = Steps(job)
  var builder = LazyBuilder {
    steps,
    deliveries: masks.bitmask_x16(stop => steps.changes[stop] < 0),
    never_runs_short: never_runs_short(job),
    open: [0; open_slots],
    dead_ends: [],
  }

  if builder.can_finish(0, job.start_load) { builder } else { none }
}

// Returns a rideable order. Any of them can come up.
pub simd fn LazyBuilder.random_order(edit self, edit rng: Rng) -> List<StopId> {
  spec job = (old self).steps.job
  spec drawn = drawn_order(job, old rng, job.stops.size)
  proved require has_rideable_round(job)
  claim result == drawn.order and rng == drawn.rng
  claim is_rideable(job, result)
  claim @steps == old @steps
  claim never panics except ["deep recursion"]
  claim terminates

  proof progress.load_at_start(job)
  var order = List<StopId>(), visited: u16 = 0, load = @steps.start_load
  var choices: [StopId; 16] = [0; 16]
  while visited != @steps.all {
    spec so_far = drawn_order(job, old rng, order.size)

    invariant @steps == old @steps
    invariant order == so_far.order and rng == so_far.rng
    invariant is_begun(job, order) and visited == stops_in(order) and is_open(job, visited)
    invariant is_reached(job, visited) and load == load_with(job, visited)
    decreases 65_535 - visited

    proof progress.begun_has_size(job, order)
    var untried = u64(@steps.allowed(visited, load)), count = 0
    spec var from = 0
    while untried != 0 {
      invariant @steps == old @steps
      invariant 0 <= count <= from <= job.stops.size
      invariant every k in 0..64 {
        has_bit(untried, k) == (k >= from and can_step(job, visited, k))
      }

      invariant choices[..count] == choices_after(job, visited, from)

      stop = masks.first_set_bit(untried)
      proof sets.lowest_bit(untried)
      proof progress.no_choices_between(job, visited, from, stop)
      proof step_is_reached(job, visited, stop)
      spec from = stop + 1
      untried = masks.clear_first_set_bit(untried)
      if @can_finish(visited | (u16(1) << stop), load + @steps.changes[stop]) {
        choices[count] = u8(stop)
        count += 1
      }
    }

    proof progress.no_choices_between(job, visited, from, job.stops.size)
    chosen = rng.choice(choices[..count]) else panic("this round was known to have a way to finish")
    proof step_is_reached(job, visited, chosen)
    order.push(chosen)
    visited |= u16(1) << chosen
    load += @steps.changes[chosen]
  }

  proof progress.begun_has_size(job, order)
  proof progress.rideable_by_steps(job, order)
  order
}
