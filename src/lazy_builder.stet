// Builds the same rounds as builder.stet, but only looks at the sets of stops that it comes to,
// which are usually a few hundred of the 65,536.
import masks
import random { Rng }
import ./job { Amount, Job, StopId }
import ./steps { Steps }

const open_slots = 256

pub type LazyBuilder {
  steps: Steps,
  // Some sets that can be finished. A newer one takes an older one's slot.
  open: [u16; open_slots],
  dead_ends: List<u64>,  // A bit for each set. It's empty until a dead end is found.
}

fn open_slot(visited: u16) -> u8 { u8((visited *% 40_503) >> 8) }

fn LazyBuilder.is_known_dead_end(self, visited: u16) -> Bool {
  not @dead_ends.is_empty() and ((@dead_ends[visited / 64] >> (visited % 64)) & 1) == 1
}

// Returns whether the other stops can follow `visited`, which left the bike with `load`.
simd fn LazyBuilder.can_finish(edit self, visited: u16, load: Amount) -> Bool {
  if visited == @steps.all or (visited != 0 and @open[open_slot(visited)] == visited) {
    return true
  }

  if @is_known_dead_end(visited) { return false }

  var untried = u64(@steps.allowed(visited, load))
  while untried != 0 {
    stop = masks.first_set_bit(untried)
    untried = masks.clear_first_set_bit(untried)
    if @can_finish(visited | (u16(1) << stop), load + @steps.changes[stop]) {
      @open[open_slot(visited)] = visited
      return true
    }
  }

  @dead_ends.grow_to(Int(@steps.all) / 64 + 1, 0)
  @dead_ends[visited / 64] |= u64(1) << (visited % 64)
  false
}

// Returns none if the job has no valid round.
pub fn for_job(job: Job) -> LazyBuilder? {
  end_load = job.start_load + job.stops.sum(stop => stop.change)
  if job.start_load > job.capacity or not (0 <= end_load <= job.capacity) { return none }
  var builder = LazyBuilder { steps: Steps(job), open: [0; open_slots], dead_ends: [] }
  if builder.can_finish(0, job.start_load) { builder } else { none }
}

// Returns a valid order. Any of them can come up.
pub simd fn LazyBuilder.random_order(edit self, edit rng: Rng) -> List<StopId> {
  var order = List<StopId>(), visited: u16 = 0, load = @steps.start_load
  var choices: [StopId; 16] = [0; 16]
  while visited != @steps.all {
    var untried = u64(@steps.allowed(visited, load)), count = 0
    while untried != 0 {
      stop = masks.first_set_bit(untried)
      untried = masks.clear_first_set_bit(untried)
      if @can_finish(visited | (u16(1) << stop), load + @steps.changes[stop]) {
        choices[count] = u8(stop)
        count += 1
      }
    }

    chosen = rng.choice(choices[..count]) else panic("this round was known to have a way to finish")
    order.push(chosen)
    visited |= u16(1) << chosen
    load += @steps.changes[chosen]
  }

  order
}
