// The search, on a round that's held in one vector. It gives the same round as the plain one.
part proofs/fast

import masks
import random { Rng }
import cpu/simd512
import ./batches { batch_size, lane_count, move_in }
import ./effort { draws_per_shake, moves_per_shake, tries_for_quickest, tries_per_restart }
import ./estimates { Estimates, Estimator, first_lane_with, highest_estimate, ruled_out }
import ./hours { Hours }
import ./job { Amount, Job, StopId, max_amount, max_stops, place_of, workshop }
import ./lazy_builder { LazyBuilder }
import ./model { after_tries, best_of, descent, drawn_round, improved, searched, shaken, time_with }
import ./move_times { hop, place_at, row_time, time_added, time_before, turning_before }
import ./moves { Cut, Move, Row, is_move, moved, moves_for, row_of, shuffled }
import ./plain
import ./progress { has_rideable_round }
import ./quickest_round
import ./quickest_time
import ./round { is_at_most_quickest, is_rideable, is_valid, round_trip_time, time_back }
import ./row_rules { is_plausible, is_row, load_at, loads_fit }
import ./screen { Clearances, Screen, scaling_is_safe }
import ./sets
import ./soonest
import ./steps { Steps }
import ./timed_builder { TimedBuilder }
import ./travel_times { TravelTimes, has_times_of }

// The quicker the best round so far, the less work it is to find the quickest time, so that waits
// for this many tries. Any number up to `tries_for_quickest` gives each seed the same round.
const tries_before_quickest_time = 12

const settled_slots = 64

type Place = u8 where it <= max_stops

// A job in fixed arrays, and the moves for its number of stops.
type Searcher {
  size: Cut,
  steps: Steps,
  times: TravelTimes,
  screen: Screen,
  estimator: Estimator,
  hours: Hours?,
  moves: List<Move>,
}
  claim @screen.job == @steps.job and @estimator.job == @steps.job
  claim if @hours is some(hours) { hours.job == @steps.job } else { not @steps.job.has_clock() }
  claim @size >= 2 and @size == @steps.job.stops.size and @moves == moves_for(@size)
  claim has_times_of(@times, @steps.job)

// Space that's used again for each step of a descent.
type Scratch {
  clearances: Clearances = Clearances(),
  estimates: Estimates = Estimates(),

  // Some rounds that no move improves, by their time. Descents often end on one that's been seen.
  // An unused slot repeats a stop, so it matches no round.
  settled: [Row; settled_slots] = [[0; 16]; settled_slots],
}

// Without a clock, `back_at` is 0.
data Candidate { stops: Row, time: Int, back_at: Int = 0 }

inline fn Candidate.is_quicker_than(self, other: Candidate) -> Bool {
  @back_at < other.back_at or (@back_at == other.back_at and @time < other.time)
}

// `least_time` is that of the quickest round, or none if that hasn't been worked out.
fn Candidate.is_known_quickest(self, least_time: Int?) -> Bool {
  least_time is some(time) and @time == time
}

fn Searcher.new(job: Job) -> Searcher {
  require job.stops.size >= 2
  proved require is_plausible(job)
  claim result.job() == job
  claim never panics
  claim terminates

  size = u8(job.stops.size)
  steps = Steps(job)
  Searcher {
    size,
    steps,
    times: travel_times.for_job(job),
    screen: Screen(job, steps),
    estimator: Estimator(job),
    hours: hours.for_job(job),
    moves: moves.all_moves(size),
  }
}

// The exact test of the loads of an order that has passed the screen, which may have scaled the
// loads.
inline fn Searcher.fits(self, stops: Row) -> Bool {
  proved require @screen.allows(stops)
  claim result == is_rideable(@job(), @order_of(stops))

  proof screened_row(self, stops)
  if @screen.is_exact { return true }
  var load = @steps.start_load
  for at, stop in stops {
    invariant load == load_at(@steps.start_load, @steps.changes, stops, at)
    invariant every cut in 0..at + 1 {
      0 <= load_at(@steps.start_load, @steps.changes, stops, cut) <= @steps.capacity
    }

    prove load + @steps.changes[stop] == load_at(@steps.start_load, @steps.changes, stops, at + 1)
    load = Amount.of(load + @steps.changes[stop]) else return false
    if load > @steps.capacity { return false }
  }

  true
}

inline fn Searcher.is_valid(self, stops: Row) -> Bool {
  proved require is_row(stops, @size)
  claim result == @is_valid_row(stops)

  proof screened_row(self, stops)
  if not (@screen.passes(stops) and @fits(stops)) { return false }
  if @hours is some(hours) { hours.back_at(stops) is not none } else { true }
}

// A round's legs, indexed by the cut that each one crosses. A move replaces two or three of them,
// so a candidate's time can be added up without going over the rest.
type Legs {
  from: [Place; 17],
  to: [Place; 17],
  time: [Amount; 17],
  turning: [Int; 17],  // What it would add to ride each leg before this one the other way.
  total: Int,
  stops: ProofOnly<Row>,
}

inline fn Searcher.legs(self, stops: Row) -> Legs {
  proved require is_row(stops, @size)
  claim @has_legs(stops, result) and result.stops == stops

  var legs = Legs {
    from: [workshop; 17],
    to: [workshop; 17],
    time: [0; 17],
    turning: [0; 17],
    total: 0,
    stops: proof_only(stops),
  }

  for at in 0..16 {
    place = if at < @size { u8(place_of(stops[at])) } else { workshop }
    legs.to[at] = place
    legs.from[at + 1] = place
  }

  var turning = 0
  for cut in 0..Int(@size) + 1 {
    invariant legs.total == time_before(@job(), 1, stops, cut)
      and turning == turning_before(@job(), 1, stops, cut)

    proof hop_is_in_table(self, stops, cut - 1, cut)
    time = @times[legs.from[cut]][legs.to[cut]]
    legs.time[cut] = time
    legs.turning[cut] = turning
    legs.total += time
    turning += @times[legs.to[cut]][legs.from[cut]] - time
  }

  legs
}

inline fn Searcher.time_reversed(self, legs: Legs, move: Move) -> Int {
  proved require @has_legs(legs.stops, legs) and is_move(move, @size) and move.is_reversal()
  claim result == legs.total + time_added(@job(), 1, legs.stops, move)

  (first, end) = (move.first, move.end)
  proof hop_is_in_table(self, legs.stops, first - 1, end - 1)
  proof sums_fit(@job(), legs.stops, @size + 1)
  added = @times[legs.from[first]][legs.from[end]] + @times[legs.to[first]][legs.to[end]]
  removed = legs.time[first] + legs.time[end]
  legs.total + (added - removed) + (legs.turning[end] - legs.turning[first + 1])
}

inline fn Searcher.time_relocated(self, legs: Legs, move: Move) -> Int {
  proved require @has_legs(legs.stops, legs) and is_move(move, @size) and not move.is_reversal()
  claim result == legs.total + time_added(@job(), 1, legs.stops, move)

  (first, middle, end) = (move.first, move.middle, move.end)
  proof hop_is_in_table(self, legs.stops, first - 1, middle)
  proof sums_fit(@job(), legs.stops, @size + 1)
  added = @times[legs.from[first]][legs.to[middle]]
    + @times[legs.from[end]][legs.to[first]]
    + @times[legs.from[middle]][legs.to[end]]
  removed = legs.time[first] + legs.time[middle] + legs.time[end]
  legs.total + (added - removed)
}

inline fn Searcher.time_after(self, legs: Legs, move: Move) -> Int {
  proved require @has_legs(legs.stops, legs) and is_move(move, @size)
  claim result == legs.total + time_added(@job(), 1, legs.stops, move)

  if move.is_reversal() { @time_reversed(legs, move) } else { @time_relocated(legs, move) }
}

inline fn Searcher.time_of(self, stops: Row) -> Int {
  proved require is_row(stops, @size)
  claim result == @time_in(stops)

  var time = 0, place = workshop
  for at, stop in stops[..@size] {
    invariant time == time_before(@job(), 1, stops, at) and place == place_at(@job(), stops, at - 1)

    proof hop_is_in_table(self, stops, at - 1, at)
    time += @times[place][place_of(stop)]
    place = place_of(stop)
  }

  proof hop_is_in_table(self, stops, @size - 1, @size)
  proof time_is_limited(self, stops)
  time + @times[place][workshop]
}

// Times each move whose estimate is close enough to the best so far, and returns the quickest.
simd fn Searcher.compare_closely(self, stops: Row, estimates: Estimates) -> Candidate {
  proved require not @job().has_clock()
  proved require @is_valid_row(stops) and @has_estimates(stops, estimates)
  claim @is_timed(result) and @order_of(result.stops) == improved(@job(), @order_of(stops))

  legs = @legs(stops)
  proof time_is_limited(self, stops)
  var best = Candidate { stops, time: legs.total }, cutoff = @estimator.cutoff(0)
  spec var chosen = -1
  for batch in 0..batches.batches_for(@size) {
    spec base = batch * batch_size

    invariant @is_chosen(stops, chosen, best) and chosen < base
    invariant cutoff == highest_estimate(@estimator.unit, best.time - legs.total)
      and cutoff < ruled_out
    invariant every lane in 0..base { @is_beaten(stops, lane, chosen, best.time) }

    var close = u64(masks.bitmask_x32(k => estimates.added[batch * batch_size + k] <= cutoff))
    prove every lane in base..base + batch_size {
      has_bit(close, lane - base) or @is_beaten(stops, lane, chosen, best.time)
    } by {
      cutoff_is_safe(self, stops, lane, best.time - legs.total)
    }

    while close != 0 {
      invariant @is_chosen(stops, chosen, best) and chosen < base + batch_size
      invariant every k in 0..64 {
        if has_bit(close, k) {
          k < batch_size and chosen < base + k and estimates.added[base + k] != ruled_out
        }
      }

      invariant every lane in 0..base + batch_size {
        has_bit(close, lane - base) or @is_beaten(stops, lane, chosen, best.time)
      }

      spec tried = base + masks.first_set_bit(close)
      proof sets.lowest_bit(close)
      proof estimated_lane(self, stops, tried)
      move = batches.move_at(batch, masks.first_set_bit(close))
      close = masks.clear_first_set_bit(close)
      time = @time_after(legs, move)
      proof move_is_made(self, stops, move, row_after(stops, move))
      if time >= best.time { continue }
      candidate = shuffled(stops, move.shuffle())
      prove candidate == row_after(stops, move)
      if not @fits(candidate) { continue }
      best = Candidate { stops: candidate, time }
      spec chosen = tried
      cutoff = @estimator.cutoff(time - legs.total)
    }
  }

  proof chosen_is_best(self, stops, chosen, best)
  best
}

// Makes the valid move that saves the most time, until none saves any.
simd fn Searcher.descend_by_legs(self, start: Row, edit scratch: Scratch) -> Candidate {
  proved require not @job().has_clock()
  proved require @is_valid_row(start) and scratch.is_ready_for(self)
  claim @is_timed(result) and @order_of(result.stops) == descent(@job(), @order_of(start))
  claim scratch.is_ready_for(self)
  claim never panics
  claim terminates

  simd512.enable()
  var current = Candidate { stops: start, time: @time_of(start) }
  cutoff = @estimator.cutoff(0)
  loop {
    invariant @is_timed(current) and scratch.is_ready_for(self)
    invariant descent(@job(), @order_of(current.stops)) == descent(@job(), @order_of(start))
    decreases current.time

    if scratch.settled[current.time.floor_mod(settled_slots)] == current.stops { return current }
    proof screened_row(self, current.stops)
    @screen.measure(current.stops, edit scratch.clearances)
    least = @estimator.estimate(
      current.stops,
      scratch.clearances,
      edit scratch.estimates,
      proof_only(@screen),
    )
    if least > cutoff {
      proof nothing_is_close(self, current.stops)
      break
    }

    // Unless the times were scaled, an estimate is exact.
    if @estimator.unit == 1 {
      spec lane = first_lane_with(scratch.estimates.added, least, 0)
      proof estimated_lane(self, current.stops, lane)
      stops = shuffled(current.stops, scratch.estimates.first_move_with(least).shuffle())
      proof least_is_best(self, current.stops, scratch.estimates, least, stops)
      if @fits(stops) {
        current = Candidate { stops, time: current.time + least }
        continue
      }
    }

    best = @compare_closely(current.stops, scratch.estimates)
    proof model.step_of_descent(@job(), @order_of(current.stops))
    if best.time == current.time { break }
    current = best
  }

  scratch.settled[current.time.floor_mod(settled_slots)] = current.stops
  current
}

// Returns the quickest round that one valid move gives, or `current` if none is quicker. A move
// shifts every later visit, and a longer ride may save a wait, so its legs don't settle whether it
// helps.
simd fn Searcher.improve_by_clock(self, hours: Hours, current: Candidate) -> Candidate {
  spec order = @order_of(current.stops)
  proved require hours.job == @job() and @is_timed(current)
  claim @is_timed(result) and @order_of(result.stops) == improved(@job(), order)
  claim never panics
  claim terminates

  proof move_times.exact_time(@job(), current.stops)
  (runs, legs) = (hours.runs(current.stops), @legs(current.stops))
  var best = current
  for at, move in @moves {
    invariant @is_timed(best)
    invariant @order_of(best.stops) == best_of(@job(), order, @moves[..at])

    spec after = row_after(current.stops, move)
    proof move_is_made(self, current.stops, move, after)
    proof screened_row(self, after)
    proof model.one_more_move(@job(), order, @moves, at)
    back_at = hours.back_after(runs, move)
    prove back_at == time_back(@job(), @order_of(after))
    if back_at > best.back_at { continue }
    stops = shuffled(current.stops, move.shuffle())
    prove stops == after
    if not @screen.passes(stops) { continue }
    candidate = Candidate { stops, time: @time_after(legs, move), back_at }
    prove candidate.time == @time_in(after)
    if candidate.is_quicker_than(best) and @is_valid(stops) { best = candidate }
  }

  best
}

fn Searcher.descend_by_clock(self, hours: Hours, start: Row) -> Candidate {
  proved require hours.job == @job() and @is_valid_row(start)
  claim @is_timed(result) and @order_of(result.stops) == descent(@job(), @order_of(start))
  claim never panics
  claim terminates

  back_at = hours.back_at(start) else panic("a descent starts from a valid round")
  var current = Candidate { stops: start, time: @time_of(start), back_at }
  loop {
    invariant descent(@job(), @order_of(current.stops)) == descent(@job(), @order_of(start))
    decreases (current.back_at, current.time)

    best = @improve_by_clock(hours, current)
    proof model.step_of_descent(@job(), @order_of(current.stops))
    if not best.is_quicker_than(current) { return current }
    current = best
  }
}

inline fn Searcher.descend(self, start: Row, edit scratch: Scratch) -> Candidate {
  proved require @is_valid_row(start) and scratch.is_ready_for(self)
  claim @is_timed(result) and @order_of(result.stops) == descent(@job(), @order_of(start))
  claim scratch.is_ready_for(self)
  claim never panics
  claim terminates

  if @hours is some(hours) {
    @descend_by_clock(hours, start)
  } else {
    @descend_by_legs(start, edit scratch)
  }
}

simd fn Searcher.shake(self, start: Row, edit rng: Rng) -> Row {
  spec whole = shaken(@job(), @order_of(start), old rng, draws_per_shake, moves_per_shake)
  proved require @is_valid_row(start)
  claim @is_valid_row(result) and @order_of(result) == whole.order and rng == whole.rng
  claim never panics
  claim terminates

  simd512.enable()
  proof moves.has_moves(@size)
  var stops = start, made = 0
  for draw in 0..draws_per_shake {
    invariant made < moves_per_shake and @is_valid_row(stops)
    invariant shaken(@job(), @order_of(stops), rng, draws_per_shake - draw, moves_per_shake - made)
      == whole

    move = @moves[rng.below(@moves.size)]
    candidate = shuffled(stops, move.shuffle())
    proof move_is_made(self, stops, move, candidate)
    if not @is_valid(candidate) { continue }
    stops = candidate
    made += 1
    if made == moves_per_shake { break }
  }

  stops
}

// Where a restart gets its new round. Only the timed builder keeps a job's hours.
type Restarts = untimed(LazyBuilder) | timed(TimedBuilder)

fn Restarts.new(job: Job) -> Restarts {
  proved require has_rideable_round(job) and (not job.has_clock() or soonest.has_timely_round(job))
  claim result.are_for(job)
  claim never panics except ["deep recursion"]
  claim terminates

  if job.has_clock() {
    :timed(timed_builder.for_job(job) else panic("the starting round is valid"))
  } else {
    :untimed(lazy_builder.for_job(job) else panic("the starting round is valid"))
  }
}

fn Restarts.draw(edit self, edit rng: Rng, job: ProofOnly<Job>) -> List<StopId> {
  proved require @are_for(job)
  spec drawn = drawn_round(job, old rng)
  claim result == drawn.order and rng == drawn.rng
  claim is_valid(job, result) and @are_for(job)
  claim never panics except ["deep recursion"]
  claim terminates

  match edit self {
    :untimed(builder) => builder.random_order(edit rng)
    :timed(builder) => builder.random_order(edit rng)
  }
}

// A search that's under way. Each try shakes the round that the last one ended on, or restarts from
// a new one, and then descends.
type Search {
  searcher: Searcher,
  scratch: Scratch,
  restarts: Restarts,
  rng: Rng,
  tries_made: Size,
  current: Candidate,
  best: Candidate,
  start: ProofOnly<List<StopId>>,
  seed: ProofOnly<u64>,
}
  claim @scratch.is_ready_for(@searcher) and @restarts.are_for(@searcher.job())
  claim @searcher.is_timed(@current) and @searcher.is_timed(@best)
  claim @follows_model()

fn Search.new(job: Job, start: [StopId], seed: u64) -> Search {
  proved require is_valid(job, start) and start.size >= 2
  claim result.is_of(job, start, seed) and result.tries_made == 0
  claim never panics except ["deep recursion"]
  claim terminates

  proof row_rules.rideable_is_plausible(job, start)
  proof progress.rideable_is_distinct(job, start)
  proof progress.rideable_order_is_found(job)
  proof if job.has_clock() { soonest.valid_is_no_sooner(job, start) }
  searcher = Searcher(job)
  var scratch = Scratch {}
  first = searcher.descend(row_of(start), edit scratch)
  Search {
    searcher,
    scratch,
    restarts: Restarts(job),
    rng: random.new(seed),
    tries_made: 0,
    current: first,
    best: first,
    start: proof_only(start),
    seed: proof_only(seed),
  }
}

fn Search.try_again(edit self) {
  proved require @tries_made < Size.largest()
  claim @tries_made == old @tries_made + 1
  claim never panics except ["deep recursion"]
  claim terminates

  number = @tries_made + 1
  stops = if number % tries_per_restart == 0 {
    order = @restarts.draw(edit @rng, @searcher.steps.job)
    proof progress.rideable_is_distinct(@searcher.job(), order)
    row_of(order)
  } else {
    @searcher.shake(@current.stops, edit @rng)
  }

  @current = @searcher.descend(stops, edit @scratch)
  if @current.is_quicker_than(@best) { @best = @current }
  @tries_made = number
}

// Goes on until it has made this many tries in all, or its best round is known to be the quickest.
// Only a quicker round replaces the best, so the other tries would then change nothing.
fn Search.try_up_to(edit self, tries: Size, least_time: Int? = none) {
  proved require @tries_made <= tries
  claim @tries_made == tries or (@tries_made < tries and @best.is_known_quickest(least_time))
  claim never panics except ["deep recursion"]
  claim terminates

  while @tries_made < tries and not @best.is_known_quickest(least_time) { @try_again() }
}

fn Search.best_order(self) -> List<StopId> {
  claim result == after_tries(@searcher.job(), @start, @seed, @tries_made).best
  claim is_valid(@searcher.job(), result) and round_trip_time(@searcher.job(), result) == @best.time

  copy @best.stops[..@searcher.size]
}

// Makes every try, and returns the quickest order that they reach.
fn best_of_tries(job: Job, start: [StopId], seed: u64, tries: Size) -> List<StopId> {
  proved require is_valid(job, start) and start.size >= 2
  claim result == after_tries(job, start, seed, tries).best and is_valid(job, result)
  claim never panics except ["deep recursion"]
  claim terminates

  var search = Search(job, start, seed)
  search.try_up_to(tries)
  search.best_order()
}

// Returns an order with the least travel time. That's the best of the tries, unless they miss.
fn quickest_order(job: Job, start: [StopId], seed: u64, tries: Size) -> List<StopId> {
  proved require is_valid(job, start) and start.size >= 2
  proved require not job.has_clock() and tries >= tries_for_quickest
  claim result == searched(job, start, seed, tries) and is_valid(job, result)
  claim never panics except ["deep recursion"]
  claim terminates

  proof progress.rideable_order_is_found(job)
  proof row_rules.rideable_is_plausible(job, start)
  var search = Search(job, start, seed)
  search.try_up_to(tries_before_quickest_time)
  least_time = quickest_time.find(job, search.best.time)
  search.try_up_to(tries, least_time)
  best = search.best_order()
  if search.best.is_known_quickest(least_time) {
    proof model.quickest_is_searched(job, start, seed, search.tries_made, tries)
    return best
  }

  // Building the quickest round takes far longer than a workshop's whole search, so it comes last.
  exact = quickest_round.draw(job, seed)
  proof progress.rideable_is_distinct(job, exact)
  if search.searcher.time_of(row_of(exact)) < search.best.time { exact } else { best }
}

// Returns a rideable order to start from, or none if the job has none.
pub fn rideable_order(job: Job, seed: u64) -> List<StopId>? {
  claim same as plain.rideable_order except ["deep recursion"]
  claim if result is some(order) { is_rideable(job, order) } else { not has_rideable_round(job) }
  claim never panics except ["deep recursion"]
  claim terminates

  var builder = try lazy_builder.for_job(job)
  var rng = random.new(seed)
  builder.random_order(edit rng)
}

// Returns the quickest order that it finds.
pub fn search(job: Job, start: [StopId], seed: u64, tries: Size) -> List<StopId> {
  require round.keeps_rules(job, start)
  claim result == searched(job, start, seed, tries)
  claim is_valid(job, result)
  claim never panics except ["deep recursion"]
  claim terminates
  claim same as plain.search except ["deep recursion"]

  if start.size < 2 { return start }
  if job.has_clock() or tries < tries_for_quickest {
    best_of_tries(job, start, seed, tries)
  } else {
    quickest_order(job, start, seed, tries)
  }
}
