// Builds the same rounds as builder.stet, but only looks at the sets of stops that it comes to,
// which are usually a few hundred of the 65,536.
import masks
import random { Rng }
import ./job { Amount, Job, StopId }
import ./steps { Steps, has }

const open_slots = 256

pub type LazyBuilder {
  steps: Steps,
  deliveries: u16,

  // If so, a delivery can't be too early once it's allowed, and no other next stop need be tried.
  never_runs_short: Bool,

  // Some sets that can be finished. A newer one takes an older one's slot.
  open: [u16; open_slots],
  dead_ends: List<u64>,  // A bit for each set. It's empty until a dead end is found.
}

fn open_slot(visited: u16) -> u8 { u8((visited *% 40_503) >> 8) }

fn LazyBuilder.is_known_dead_end(self, visited: u16) -> Bool {
  not @dead_ends.is_empty() and ((@dead_ends[visited / 64] >> (visited % 64)) & 1) == 1
}

// Returns whether the other stops can follow `visited`, which left the bike with `load`.
simd fn LazyBuilder.can_finish(edit self, visited: u16, load: Amount) -> Bool {
  if visited == @steps.all or (visited != 0 and @open[open_slot(visited)] == visited) {
    return true
  }

  if @is_known_dead_end(visited) { return false }

  // Deliveries make room, so they're tried first.
  allowed = @steps.allowed(visited, load)
  var untried = u64(allowed & @deliveries) | (u64(allowed & ~@deliveries) << 16)
  if @never_runs_short and (allowed & @deliveries) != 0 {
    untried = u64(1) << masks.first_set_bit(untried)
  }

  while untried != 0 {
    stop = masks.first_set_bit(untried) % 16
    untried = masks.clear_first_set_bit(untried)
    if @can_finish(visited | (u16(1) << stop), load + @steps.changes[stop]) {
      @open[open_slot(visited)] = visited
      return true
    }
  }

  @dead_ends.grow_to(Int(@steps.all) / 64 + 1, 0)
  @dead_ends[visited / 64] |= u64(1) << (visited % 64)
  false
}

// True if each delivery either has a pickup of its own that it waits for and that's at least as
// large, or is covered by the starting load. That's enough for the load never to go below zero in
// an order that has the pickups first.
fn never_runs_short(job: Job) -> Bool {
  var spare: Int = job.start_load, used: u16 = 0
  for stop in job.stops {
    if stop.change >= 0 { continue }
    own = stop.after.first_where(
      pickup => not has(used, pickup) and job.stops[pickup].change >= -stop.change
    )
    if own is some(pickup) { used |= u16(1) << pickup } else { spare += stop.change }
  }

  spare >= 0
}

// Returns none if the job has no valid round.
pub fn for_job(job: Job) -> LazyBuilder? {
  end_load = job.start_load + job.stops.sum(stop => stop.change)
  if job.start_load > job.capacity or not (0 <= end_load <= job.capacity) { return none }
  steps = Steps(job)
  var builder = LazyBuilder {
    steps,
    deliveries: masks.bitmask_x16(stop => steps.changes[stop] < 0),
    never_runs_short: never_runs_short(job),
    open: [0; open_slots],
    dead_ends: [],
  }

  if builder.can_finish(0, job.start_load) { builder } else { none }
}

// Returns a valid order. Any of them can come up.
pub simd fn LazyBuilder.random_order(edit self, edit rng: Rng) -> List<StopId> {
  var order = List<StopId>(), visited: u16 = 0, load = @steps.start_load
  var choices: [StopId; 16] = [0; 16]
  while visited != @steps.all {
    var untried = u64(@steps.allowed(visited, load)), count = 0
    while untried != 0 {
      stop = masks.first_set_bit(untried)
      untried = masks.clear_first_set_bit(untried)
      if @can_finish(visited | (u16(1) << stop), load + @steps.changes[stop]) {
        choices[count] = u8(stop)
        count += 1
      }
    }

    chosen = rng.choice(choices[..count]) else panic("this round was known to have a way to finish")
    order.push(chosen)
    visited |= u16(1) << chosen
    load += @steps.changes[chosen]
  }

  order
}
