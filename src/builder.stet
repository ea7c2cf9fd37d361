// Builds the plain search's valid rounds from nothing. The load and the pickups that are done
// depend only on which stops have been visited, and not on their order. So a table of at most
// 65,536 sets of stops says exactly which steps lead to a dead end.
import random { Rng }
import ./job { Job, StopId }

// A set of stops has a bit for each.
pub fn set_of(stops: [StopId]) -> u16 {
  var set: u16 = 0
  for stop in stops { set |= u16(1) << stop }
  set
}

pub type Builder {
  pickups: List<u16>,      // For each stop, the set that it waits for.
  can_finish: List<Bool>,  // For each set, whether its load fits and the rest can follow it.
}

fn load_of_each_set(job: Job) -> List<Int> {
  var loads: List<Int> = [job.start_load]
  for stop in job.stops { loads.append(loads.map(load => load + stop.change)) }
  loads
}

fn Builder.can_go_next(self, visited: u16, stop: StopId) -> Bool {
  bit = u16(1) << stop
  (visited & bit) == 0 and (@pickups[stop] & ~visited) == 0 and @can_finish[visited | bit]
}

// Returns none if the job has no valid round.
pub fn for_job(job: Job) -> Builder? {
  loads = load_of_each_set(job)
  stops = job.listed_order()
  var builder = Builder {
    pickups: job.stops.map(stop => set_of(stop.after)),
    can_finish: List.filled(loads.size, false),
  }

  for visited in reverse 0..loads.size {
    is_done = visited == loads.size - 1
    builder.can_finish[visited] = 0 <= loads[visited] <= job.capacity
      and (is_done or stops.any(stop => builder.can_go_next(u16(visited), stop)))
  }

  if builder.can_finish[0] { builder } else { none }
}

// Returns a valid order. Any of them can come up.
pub fn Builder.random_order(self, edit rng: Rng) -> List<StopId> {
  var order = List<StopId>(), choices = List<StopId>()
  while order.size < @pickups.size {
    visited = set_of(order)
    choices.clear()
    for stop in 0..@pickups.size {
      if @can_go_next(visited, u8(stop)) { choices.push(u8(stop)) }
    }

    order.push(rng.choice(choices) else panic("the table said that this round could be finished"))
  }

  order
}
