// Says which stops may come next. The load and the pickups that are done depend only on which stops
// have been visited, and not on their order.
import masks
import ./builder { set_of }
import ./job { Amount, Change, Job }
import ./moves
import ./progress { all_stops, awaited_by, can_step, change_at, load_with }
import ./sets

// In the vector code's tables the workshop comes after the stops, so that a stop's number is its
// lane.
pub const depot = 16

// A set of stops has a bit for each.
pub const stop_bits: [u16; 16] = moves.each_lane(stop => u16(1) << stop)

pub inline fn has(stops: u16, stop: Int) -> Bool {
  require 0 <= stop < 16
  claim result == has_bit(stops, stop)

  (stops & stop_bits[stop]) != 0
}

// A job's rules in fixed arrays, with a lane for each stop.
pub type Steps {
  pub readonly all: u16,
  pub readonly capacity: Amount,
  pub readonly start_load: Amount,
  pub readonly changes: [Change; 16],
  pub readonly pickups: [u16; 16],  // For each stop, the set that it waits for.
  pub readonly job: ProofOnly<Job>,
}
  claim @all == all_stops(@job) and @capacity == @job.capacity and @start_load == @job.start_load
  claim every stop in 0..16 { @changes[stop] == change_at(@job, stop) }
  claim every stop in 0..16 { @pickups[stop] == awaited_by(@job, stop) }

pub fn Steps.new(job: Job) -> Steps {
  claim result.job == job

  var changes: [Change; 16] = [0; 16], pickups = [u16(0); 16]
  for id, stop in job.stops {
    changes[id] = stop.change
    pickups[id] = set_of(stop.after)
  }

  all = u16((1 << job.stops.size) - 1)
  Steps {
    all,
    capacity: job.capacity,
    start_load: job.start_load,
    changes,
    pickups,
    job: proof_only(job),
  }
}

// Returns the stops that break no rule if they follow `visited`, which left the bike with `load`.
pub inline fn Steps.allowed(self, visited: u16, load: Amount) -> u16 {
  claim if load == load_with(@job, visited) {
    every stop in 0..16 { has_bit(result, stop) == can_step(@job, visited, stop) }
  }

  room = @capacity - load
  fitting = masks.bitmask_x16(stop => (@changes[stop] <= room) & (@changes[stop] >= -load))
  ready = masks.bitmask_x16(stop => (@pickups[stop] & ~visited) == 0)
  proof if load == load_with(@job, visited) {
    prove every stop in 0..16 {
      (has_bit(fitting, stop)
          and has_bit(ready, stop)
          and has_bit(@all, stop)
          and not has_bit(visited, stop))
        == can_step(@job, visited, stop)
    } by {
      if stop < @job.stops.size and not has_bit(visited, stop) {
        progress.load_after_step(@job, visited, stop)
      }
    }
  }

  fitting & ready & @all & ~visited
}
