// Says which stops may come next. The load and the pickups that are done depend only on which stops
// have been visited, and not on their order.
import masks
import ./builder { set_of }
import ./job { Amount, Change, Job }
import ./moves

// In the vector code's tables the workshop comes after the stops, so that a stop's number is its
// lane.
pub const depot = 16

// A set of stops has a bit for each.
pub const stop_bits: [u16; 16] = moves.each_lane(stop => u16(1) << stop)

pub inline fn has(stops: u16, stop: Int) -> Bool { (stops & stop_bits[stop]) != 0 }

// A job's rules in fixed arrays, with a lane for each stop.
pub data Steps {
  all: u16,
  capacity: Amount,
  start_load: Amount,
  changes: [Change; 16],
  pickups: [u16; 16],  // For each stop, the set that it waits for.
}

pub fn Steps.new(job: Job) -> Steps {
  var changes: [Change; 16] = [0; 16], pickups = [u16(0); 16]
  for id, stop in job.stops {
    changes[id] = stop.change
    pickups[id] = set_of(stop.after)
  }

  all = u16((1 << job.stops.size) - 1)
  Steps { all, capacity: job.capacity, start_load: job.start_load, changes, pickups }
}

// Returns the stops that break no rule if they follow `visited`, which left the bike with `load`.
pub inline fn Steps.allowed(self, visited: u16, load: Amount) -> u16 {
  room = @capacity - load
  fitting = masks.bitmask_x16(stop => (@changes[stop] <= room) & (@changes[stop] >= -load))
  ready = masks.bitmask_x16(stop => (@pickups[stop] & ~visited) == 0)
  fitting & ready & @all & ~visited
}
