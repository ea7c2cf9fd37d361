// Rules out the moves that would break a rule, 32 moves at a time.
//
// Each move has a byte lane of its own. One shuffle of the round's loads fetches the next stop's
// change for all 32 candidates, so their running loads take one addition for each stop.
import masks
import ./job { Job }
import ./moves { Lane, Move, Row, inverse, shuffled }

pub const batch_size = 32

// The shuffles of up to 32 moves, side by side. Move k fills position p from `from[p][k]`, and
// sends the stop at position p to `to[p][k]`.
pub type Batch { from: [[Lane; batch_size]; 16], to: [[Lane; batch_size]; 16], in_use: u32 }

fn batch_of(moves: [Move]) -> Batch {
  var batch = Batch { from: [[0; batch_size]; 16], to: [[0; batch_size]; 16], in_use: 0 }
  for k, move in moves {
    batch.in_use |= u32(1) << k
    for position in 0..16 {
      batch.from[position][k] = move.shuffle[position]
      batch.to[move.shuffle[position]][k] = u8(position)
    }
  }

  batch
}

pub fn batches_of(moves: [Move]) -> List<Batch> {
  moves.chunks(batch_size).map(chunk => batch_of(chunk))
}

data Pair { pickup: Lane, delivery: Lane }

// A job's rules, with its loads scaled to fit in bytes. A change is kept modulo 256, so a load that
// goes below zero wraps to one that's above the limit.
pub type Screen { start_load: u8, limit: u8, changes: [u8; 16], pairs: List<Pair> }

// Scaling rounds every load down, so a running total can be too low, by at most all that was
// rounded away. Starting that much higher, with that much more room, keeps a valid move from being
// ruled out. A capacity below 128 needs no scaling, and then the screen is exact.
pub fn Screen.new(job: Job) -> Screen {
  require job.start_load <= job.capacity

  unit = job.capacity / 128 + 1
  rounded_away = job.start_load % unit + job.stops.sum(stop => stop.change.floor_mod(unit))
  slack = rounded_away / unit
  var changes = [u8(0); 16], pairs = List<Pair>()
  for id, stop in job.stops {
    changes[id] = u8.wrap(stop.change.floor_div(unit))
    for pickup in stop.after { pairs.push(Pair { pickup, delivery: u8(id) }) }
  }

  Screen {
    start_load: u8(job.start_load / unit + slack),
    limit: u8(job.capacity / unit + slack),
    changes,
    pairs,
  }
}

// The screen, as it applies to one order of the stops.
pub type Arranged { changes: [u8; 16], positions: Row }

pub inline fn Screen.arrange(self, stops: Row) -> Arranged {
  Arranged { changes: shuffled(@changes, stops), positions: inverse(stops) }
}

// Returns a bit for each move that may be valid. None of them puts a delivery before its pickup,
// but if the loads were scaled, some may not quite fit. Call this from a `simd fn`.
pub inline fn Screen.passing(self, round: Arranged, batch: Batch) -> u32 {
  changes = round.changes
  var load = [@start_load; batch_size], peak = [u8(0); batch_size]
  for position in 0..16 {
    for k in 0..batch_size {
      load[k] = load[k] +% changes[batch.from[position][k]]
      peak[k] = max(peak[k], load[k])
    }
  }

  // The limit is never above 143, so a peak of 255 rules a move out.
  for pair in @pairs {
    pickup = round.positions[pair.pickup]
    delivery = round.positions[pair.delivery]
    for k in 0..batch_size {
      peak[k] |= if batch.to[pickup][k] > batch.to[delivery][k] { 255 } else { 0 }
    }
  }

  masks.bitmask_x32(k => peak[k] <= @limit) & batch.in_use
}
