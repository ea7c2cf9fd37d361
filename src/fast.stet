// The search, on a round that's held in one vector. It gives the same round as the plain one.
import masks
import random { Rng }
import ./builder { set_of }
import ./effort { draws_per_shake, moves_per_shake, tries_per_restart }
import ./job { Amount, Change, Job, StopId, max_stops, place_of, workshop }
import ./lazy_builder
import ./moves { Cut, Move, Row, row_of, shuffled }
import ./optimum
import ./plain
import ./round
import ./screen { Batch, Screen, batch_size, batches_of }

// The quicker the best round so far, the less work it is to find the time of the quickest. Neither
// of these changes the round that a seed gives.
const tries_before_optimum = 12
const tries_worth_an_optimum = 32

type Place = u8 where it <= max_stops

// A job in fixed arrays, and the moves for its number of stops.
type Searcher {
  size: Cut,
  capacity: Amount,
  start_load: Amount,
  changes: [Change; 16],
  pickups: [u16; 16],  // For each stop, the set that it waits for.
  times: [[Amount; 17]; 17],
  screen: Screen,
  reversals: List<Move>,
  reversal_batches: List<Batch>,
  relocations: List<Move>,
  relocation_batches: List<Batch>,
}

data Candidate { stops: Row, time: Int }

fn Searcher.new(job: Job) -> Searcher {
  size = u8(job.stops.size)
  var changes: [Change; 16] = [0; 16], pickups = [u16(0); 16]
  for id, stop in job.stops {
    changes[id] = stop.change
    pickups[id] = set_of(stop.after)
  }

  var times: [[Amount; 17]; 17] = [[0; 17]; 17]
  for from, row in job.times { times[from][..row.size].copy_from(row) }

  reversals = moves.reversals(size)
  relocations = moves.relocations(size)
  Searcher {
    size,
    capacity: job.capacity,
    start_load: job.start_load,
    changes,
    pickups,
    times,
    screen: Screen(job),
    reversal_batches: batches_of(reversals),
    relocation_batches: batches_of(relocations),
    reversals,
    relocations,
  }
}

// The exact test, which the screen only approximates when it has scaled the loads.
inline fn Searcher.is_valid(self, stops: Row) -> Bool {
  var load = @start_load, visited: u16 = 0
  for stop in stops[..@size] {
    next_load = load + @changes[stop]
    if not (0 <= next_load <= @capacity) or (@pickups[stop] & ~visited) != 0 { return false }
    load = next_load
    visited |= u16(1) << stop
  }

  true
}

// A round's legs, indexed by the cut that each one crosses. A move replaces two or three of them,
// so a candidate's time can be added up without going over the rest.
type Legs {
  from: [Place; 17],
  to: [Place; 17],
  time: [Amount; 17],
  turning: [Int; 17],  // What it would add to ride each leg before this one the other way.
  total: Int,
}

inline fn Searcher.legs(self, stops: Row) -> Legs {
  var legs = Legs {
    from: [workshop; 17],
    to: [workshop; 17],
    time: [0; 17],
    turning: [0; 17],
    total: 0,
  }

  for at in 0..16 {
    place = if at < @size { u8(place_of(stops[at])) } else { workshop }
    legs.to[at] = place
    legs.from[at + 1] = place
  }

  var turning = 0
  for cut in 0..=@size {
    time = @times[legs.from[cut]][legs.to[cut]]
    legs.time[cut] = time
    legs.turning[cut] = turning
    legs.total += time
    turning += @times[legs.to[cut]][legs.from[cut]] - time
  }

  legs
}

inline fn Searcher.time_reversed(self, legs: Legs, move: Move) -> Int {
  (first, end) = (move.first, move.end)
  added = @times[legs.from[first]][legs.from[end]] + @times[legs.to[first]][legs.to[end]]
  removed = legs.time[first] + legs.time[end]
  legs.total + (added - removed) + (legs.turning[end] - legs.turning[first + 1])
}

inline fn Searcher.time_relocated(self, legs: Legs, move: Move) -> Int {
  (first, middle, end) = (move.first, move.middle, move.end)
  added = @times[legs.from[first]][legs.to[middle]]
    + @times[legs.from[end]][legs.to[first]]
    + @times[legs.from[middle]][legs.to[end]]
  removed = legs.time[first] + legs.time[middle] + legs.time[end]
  legs.total + (added - removed)
}

// Replaces `best` with the quickest valid round that one of these moves makes of `stops`, if that's
// quicker. Only the moves that pass the screen are timed.
inline fn Searcher.scan(
  self,
  stops: Row,
  moves: [Move],
  batches: [Batch],
  edit best: Candidate,
  time_of: fn(Move) -> Int,
) {
  arranged = @screen.arrange(stops)
  for number, batch in batches {
    var passing = u64(@screen.passing(arranged, batch))
    while passing != 0 {
      move = moves[number * batch_size + masks.first_set_bit(passing)]
      passing = masks.clear_first_set_bit(passing)
      time = time_of(move)
      if time >= best.time { continue }
      candidate = shuffled(stops, move.shuffle)
      if @is_valid(candidate) { best = Candidate { stops: candidate, time } }
    }
  }
}

// Makes the valid move that saves the most time, until none saves any.
simd fn Searcher.descend(self, start: Row) -> Candidate {
  var stops = start
  loop {
    legs = @legs(stops)
    var best = Candidate { stops, time: legs.total }
    @scan(stops, @reversals, @reversal_batches, edit best, move => @time_reversed(legs, move))
    @scan(stops, @relocations, @relocation_batches, edit best, move => @time_relocated(legs, move))
    if best.time == legs.total { return best }
    stops = best.stops
  }
}

simd fn Searcher.shake(self, start: Row, edit rng: Rng) -> Row {
  var stops = start, made = 0
  for _ in 0..draws_per_shake {
    drawn = rng.below(@reversals.size + @relocations.size)
    move = if drawn < @reversals.size {
      @reversals[drawn]
    } else {
      @relocations[drawn - @reversals.size]
    }

    candidate = shuffled(stops, move.shuffle)
    if not @is_valid(candidate) { continue }
    stops = candidate
    made += 1
    if made == moves_per_shake { break }
  }

  stops
}

// Returns a valid order to start from, or none if the job has none.
pub fn first_order(job: Job, seed: u64) -> List<StopId>? {
  tested claim same as plain.first_order

  var builder = try lazy_builder.for_job(job)
  var rng = random.new(seed)
  builder.random_order(edit rng)
}

// Returns the quickest order that it finds.
pub fn search(job: Job, start: [StopId], seed: u64, tries: Size) -> List<StopId> {
  require round.keeps_rules(job, start)
  tested claim same as plain.search

  if start.size < 2 { return start }
  searcher = Searcher(job)
  var builder = lazy_builder.for_job(job) else panic("the starting round is valid")
  var rng = random.new(seed), current = searcher.descend(row_of(start))
  var best = current, quickest: Int? = none
  for number in 1..=tries {
    // Only a quicker round replaces the best, so once there's none the other tries change nothing.
    if number == tries_before_optimum + 1 and tries >= tries_worth_an_optimum {
      quickest = optimum.quickest_time(job, best.time)
    }

    if best.time == quickest { break }
    stops = if number % tries_per_restart == 0 {
      row_of(builder.random_order(edit rng))
    } else {
      searcher.shake(current.stops, edit rng)
    }

    current = searcher.descend(stops)
    if current.time < best.time { best = current }
  }

  copy best.stops[..start.size]
}
