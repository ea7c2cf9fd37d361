// Builds the plain search's rideable rounds from nothing. The load and the pickups that are done
// depend only on which stops have been visited, and not on their order. So a table of at most
// 65,536 sets of stops says exactly which steps lead to a dead end.
import random { Rng }
import ./job { Job, StopId }
import ./progress {
  all_stops, choices_after, drawn_order, has_rideable_round, is_begun, is_open, leads_on, load_fits,
  load_with,
}
import ./round { is_rideable }
import ./sets { stops_in, with_stop }

// A set of stops has a bit for each.
pub fn set_of(stops: [StopId]) -> u16 {
  claim result == stops_in(stops)

  var set: u16 = 0
  for at, stop in stops {
    invariant set == stops_in(stops[..at])

    set |= u16(1) << stop
  }

  set
}

pub type Builder {
  pickups: List<u16>,      // For each stop, the set that it waits for.
  can_finish: List<Bool>,  // For each set, whether its load fits and the rest can follow it.
  pub readonly job: ProofOnly<Job>,
}

// The table has been filled in for the sets from `first` on.
spec fn Builder.is_filled_from(self, first: Int) -> Bool {
  @pickups.size == @job.stops.size
    and (every stop in 0..@pickups.size { @pickups[stop] == stops_in(@job.stops[stop].after) })
    and @can_finish.size == all_stops(@job) + 1
    and every set in max(first, 0)..@can_finish.size {
      @can_finish[set] == (load_fits(@job, u16(set)) and is_open(@job, u16(set)))
    }
}

pub spec fn Builder.is_for(self, job: Job) -> Bool {
  @job == job and @is_filled_from(0) and has_rideable_round(job)
}

pub fn load_of_each_set(job: Job) -> List<Int> {
  claim result.size == all_stops(job) + 1
  claim every set in 0..result.size { result[set] == load_with(job, u16(set)) }

  proof progress.load_at_start(job)
  var loads: List<Int> = [job.start_load]
  for id, stop in job.stops {
    invariant loads.size == 1 << id
    invariant every set in 0..loads.size { loads[set] == load_with(job, u16(set)) }

    prove every set in loads.size..2 * loads.size {
      load_with(job, u16(set)) == load_with(job, u16(set - loads.size)) + stop.change
    } by {
      progress.load_after_step(job, u16(set - loads.size), id)
    }

    loads.append(loads.map(load => load + stop.change))
  }

  loads
}

fn Builder.can_go_next(self, visited: u16, stop: StopId) -> Bool {
  proved require @is_filled_from(visited + 1), visited <= all_stops(@job), stop < @job.stops.size
  claim result == leads_on(@job, visited, stop)

  proof {
    sets.stop_by_mask(visited, stop)
    sets.within_by_size(visited, @job.stops.size)
    sets.within_by_size(with_stop(visited, stop), @job.stops.size)
  }

  bit = u16(1) << stop
  (visited & bit) == 0 and (@pickups[stop] & ~visited) == 0 and @can_finish[visited | bit]
}

// Returns none if the job has no rideable round.
pub fn for_job(job: Job) -> Builder? {
  claim if result is some(builder) { builder.is_for(job) } else { not has_rideable_round(job) }
  claim never panics
  claim terminates

  loads = load_of_each_set(job)
  stops = job.listed_order()
  var builder = Builder {
    pickups: job.stops.map(stop => set_of(stop.after)),
    can_finish: List.filled(loads.size, false),
    job: proof_only(job),
  }

  for visited in reverse 0..loads.size {
    invariant builder.job == job and builder.is_filled_from(visited)

    is_done = visited == loads.size - 1
    builder.can_finish[visited] = 0 <= loads[visited] <= job.capacity
      and (is_done or stops.any(stop => builder.can_go_next(u16(visited), stop)))
  }

  proof progress.load_at_start(job)
  if builder.can_finish[0] { builder } else { none }
}

// Returns a rideable order. Any of them can come up.
pub fn Builder.random_order(self, edit rng: Rng) -> List<StopId> {
  proved require @is_for(@job)
  spec drawn = drawn_order(@job, old rng, @job.stops.size)
  claim result == drawn.order and rng == drawn.rng
  claim is_rideable(@job, result)
  claim never panics
  claim terminates

  var order = List<StopId>(), choices = List<StopId>()
  while order.size < @pickups.size {
    spec so_far = drawn_order(@job, old rng, order.size)

    invariant order == so_far.order and rng == so_far.rng
    invariant is_begun(@job, order) and is_open(@job, stops_in(order))

    proof progress.begun_has_size(@job, order)
    proof sets.within_by_size(stops_in(order), @job.stops.size)
    visited = set_of(order)
    choices.clear()
    for stop in 0..@pickups.size {
      invariant choices == choices_after(@job, visited, stop)

      if @can_go_next(visited, u8(stop)) { choices.push(u8(stop)) }
    }

    order.push(rng.choice(choices) else panic("the table said that this round could be finished"))
  }

  proof progress.begun_has_size(@job, order)
  proof progress.rideable_by_steps(@job, order)
  order
}
