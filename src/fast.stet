// The search, on a round that's held in one vector. It gives the same round as the plain one.
import masks
import random { Rng }
import cpu/simd512
import ./batches { batch_size }
import ./effort { draws_per_shake, moves_per_shake, tries_per_restart }
import ./estimates { Estimates, Estimator }
import ./job { Amount, Job, StopId, max_stops, place_of, workshop }
import ./lazy_builder
import ./moves { Cut, Move, Row, row_of, shuffled }
import ./optimum
import ./plain
import ./progress { has_round }
import ./round { is_valid, round_trip_time }
import ./screen { Clearances, Screen }
import ./steps { Steps }

// The quicker the best round so far, the less work it is to find the time of the quickest. Neither
// of these changes the round that a seed gives.
const tries_before_optimum = 12
const tries_worth_an_optimum = 32

const settled_slots = 64

type Place = u8 where it <= max_stops

// A job in fixed arrays, and the moves for its number of stops.
type Searcher {
  size: Cut,
  steps: Steps,
  times: [[Amount; 17]; 17],
  screen: Screen,
  estimator: Estimator,
  moves: List<Move>,
}

// Space that's used again for each step of a descent.
type Scratch {
  clearances: Clearances = Clearances(),
  estimates: Estimates = Estimates(),

  // Some rounds that no move improves, by their time. Descents often end on one that's been seen.
  // An unused slot repeats a stop, so it matches no round.
  settled: [Row; settled_slots] = [[0; 16]; settled_slots],
}

data Candidate { stops: Row, time: Int }

fn Searcher.new(job: Job) -> Searcher {
  require job.stops.size >= 2

  size = u8(job.stops.size)
  steps = Steps(job)
  var times: [[Amount; 17]; 17] = [[0; 17]; 17]
  for from, row in job.times { times[from][..row.size].copy_from(row) }
  Searcher {
    size,
    steps,
    times,
    screen: Screen(job, steps),
    estimator: Estimator(job),
    moves: moves.all_moves(size),
  }
}

// The exact test of an order that has passed the screen, which may have scaled the loads.
inline fn Searcher.fits(self, stops: Row) -> Bool {
  if @screen.is_exact { return true }
  var load = @steps.start_load
  for stop in stops {
    load = Amount.of(load + @steps.changes[stop]) else return false
    if load > @steps.capacity { return false }
  }

  true
}

inline fn Searcher.is_valid(self, stops: Row) -> Bool { @screen.passes(stops) and @fits(stops) }

// A round's legs, indexed by the cut that each one crosses. A move replaces two or three of them,
// so a candidate's time can be added up without going over the rest.
type Legs {
  from: [Place; 17],
  to: [Place; 17],
  time: [Amount; 17],
  turning: [Int; 17],  // What it would add to ride each leg before this one the other way.
  total: Int,
}

inline fn Searcher.legs(self, stops: Row) -> Legs {
  var legs = Legs {
    from: [workshop; 17],
    to: [workshop; 17],
    time: [0; 17],
    turning: [0; 17],
    total: 0,
  }

  for at in 0..16 {
    place = if at < @size { u8(place_of(stops[at])) } else { workshop }
    legs.to[at] = place
    legs.from[at + 1] = place
  }

  var turning = 0
  for cut in 0..=@size {
    time = @times[legs.from[cut]][legs.to[cut]]
    legs.time[cut] = time
    legs.turning[cut] = turning
    legs.total += time
    turning += @times[legs.to[cut]][legs.from[cut]] - time
  }

  legs
}

inline fn Searcher.time_reversed(self, legs: Legs, move: Move) -> Int {
  (first, end) = (move.first, move.end)
  added = @times[legs.from[first]][legs.from[end]] + @times[legs.to[first]][legs.to[end]]
  removed = legs.time[first] + legs.time[end]
  legs.total + (added - removed) + (legs.turning[end] - legs.turning[first + 1])
}

inline fn Searcher.time_relocated(self, legs: Legs, move: Move) -> Int {
  (first, middle, end) = (move.first, move.middle, move.end)
  added = @times[legs.from[first]][legs.to[middle]]
    + @times[legs.from[end]][legs.to[first]]
    + @times[legs.from[middle]][legs.to[end]]
  removed = legs.time[first] + legs.time[middle] + legs.time[end]
  legs.total + (added - removed)
}

inline fn Searcher.time_after(self, legs: Legs, move: Move) -> Int {
  if move.is_reversal() { @time_reversed(legs, move) } else { @time_relocated(legs, move) }
}

inline fn Searcher.time_of(self, stops: Row) -> Int {
  var time = 0, place = workshop
  for stop in stops[..@size] {
    time += @times[place][place_of(stop)]
    place = place_of(stop)
  }

  time + @times[place][workshop]
}

// Times each move whose estimate is close enough to the best so far, and returns the quickest.
simd fn Searcher.compare_closely(self, stops: Row, estimates: Estimates) -> Candidate {
  legs = @legs(stops)
  var best = Candidate { stops, time: legs.total }, cutoff = @estimator.cutoff(0)
  for batch in 0..batches.batches_for(@size) {
    var close = u64(masks.bitmask_x32(k => estimates.added[batch * batch_size + k] <= cutoff))
    while close != 0 {
      move = batches.move_at(batch, masks.first_set_bit(close))
      close = masks.clear_first_set_bit(close)
      time = @time_after(legs, move)
      if time >= best.time { continue }
      candidate = shuffled(stops, move.shuffle())
      if not @fits(candidate) { continue }
      best = Candidate { stops: candidate, time }
      cutoff = @estimator.cutoff(time - legs.total)
    }
  }

  best
}

// Makes the valid move that saves the most time, until none saves any.
simd fn Searcher.descend(self, start: Row, edit scratch: Scratch) -> Candidate {
  simd512.enable()
  var current = Candidate { stops: start, time: @time_of(start) }
  cutoff = @estimator.cutoff(0)
  loop {
    if scratch.settled[current.time.floor_mod(settled_slots)] == current.stops { return current }
    @screen.measure(current.stops, edit scratch.clearances)
    least = @estimator.estimate(
      current.stops,
      scratch.clearances,
      edit scratch.estimates,
      proof_only(@screen),
    )
    if least > cutoff { break }

    // Unless the times were scaled, an estimate is exact.
    if @estimator.unit == 1 {
      stops = shuffled(current.stops, scratch.estimates.first_move_with(least).shuffle())
      if @fits(stops) {
        current = Candidate { stops, time: current.time + least }
        continue
      }
    }

    best = @compare_closely(current.stops, scratch.estimates)
    if best.time == current.time { break }
    current = best
  }

  scratch.settled[current.time.floor_mod(settled_slots)] = current.stops
  current
}

simd fn Searcher.shake(self, start: Row, edit rng: Rng) -> Row {
  simd512.enable()
  var stops = start, made = 0
  for _ in 0..draws_per_shake {
    candidate = shuffled(stops, @moves[rng.below(@moves.size)].shuffle())
    if not @is_valid(candidate) { continue }
    stops = candidate
    made += 1
    if made == moves_per_shake { break }
  }

  stops
}

// Returns a valid order to start from, or none if the job has none.
pub fn first_order(job: Job, seed: u64) -> List<StopId>? {
  claim same as plain.first_order except ["deep recursion"]
  claim if result is some(order) { is_valid(job, order) } else { not has_round(job) }

  var builder = try lazy_builder.for_job(job)
  var rng = random.new(seed)
  builder.random_order(edit rng)
}

// Returns the quickest order that it finds.
pub fn search(job: Job, start: [StopId], seed: u64, tries: Size) -> List<StopId> {
  require round.keeps_rules(job, start)
  tested claim same as plain.search

  if start.size < 2 { return start }
  searcher = Searcher(job)
  var builder = lazy_builder.for_job(job) else panic("the starting round is valid")
  var scratch = Scratch {}
  var rng = random.new(seed), current = searcher.descend(row_of(start), edit scratch)
  var best = current, quickest: Int? = none
  for number in 1..=tries {
    // Only a quicker round replaces the best, so once there's none the other tries change nothing.
    if number == tries_before_optimum + 1 and tries >= tries_worth_an_optimum {
      quickest = optimum.quickest_time(job, best.time)
    }

    if best.time == quickest { break }
    stops = if number % tries_per_restart == 0 {
      row_of(builder.random_order(edit rng))
    } else {
      searcher.shake(current.stops, edit rng)
    }

    current = searcher.descend(stops, edit scratch)
    if current.time < best.time { best = current }
  }

  copy best.stops[..start.size]
}
