// What a search comes to, for proofs alone. The plain search and the fast one are each proved to
// give this round, so neither proof has to follow the other's loops.
part proofs/model

import random { Rng }
import ./effort { draws_per_shake, moves_per_shake, tries_for_quickest, tries_per_restart }
import ./job { Job, StopId }
import ./moves { Move, is_move, moved, moves_for, rank }
import ./progress { Drawn, drawn_order }
import ./quickest_round { drawn_quickest }
import ./round { is_quicker, is_valid, round_trip_time, time_back }
import ./soonest { drawn_soonest, soonest_back }

// The order after a move. One that would break a rule isn't made.
pub spec fn order_with(job: Job, order: [StopId], move: Move) -> [StopId] {
  candidate = moved(order, move)
  if is_valid(job, candidate) { candidate } else { order }
}

pub spec fn time_with(job: Job, order: [StopId], move: Move) -> Int {
  round_trip_time(job, order_with(job, order, move))
}

// No single reversal or relocation gives a valid round that's quicker.
pub spec fn is_settled(job: Job, order: [StopId]) -> Bool {
  every move: Move {
    if is_move(move, job.stops.size) { not is_quicker(job, order_with(job, order, move), order) }
  }
}

// The quickest valid order that one of these moves gives, if it's quicker. The first of equals
// wins.
pub spec fn best_of(job: Job, order: [StopId], moves: [Move]) -> [StopId] {
  claim result == order or (is_valid(job, result) and is_quicker(job, result, order))

  last = moves.last() else return order
  best = best_of(job, order, moves[..moves.size - 1])
  if is_quicker(job, order_with(job, order, last), best) { moved(order, last) } else { best }
}

pub spec fn improved(job: Job, order: [StopId]) -> [StopId] {
  best_of(job, order, moves_for(job.stops.size))
}

pub spec fn descent(job: Job, order: [StopId]) -> [StopId] {
  claim if is_valid(job, order) { is_valid(job, result) }
  claim result == order or is_quicker(job, result, order)
  decreases (time_back(job, order), round_trip_time(job, order))

  next = improved(job, order)
  if next == order { order } else { descent(job, next) }
}

// Makes up to `wanted` valid moves, in up to `draws` draws.
pub spec fn shaken(job: Job, order: [StopId], start: Rng, draws: Int, wanted: Int) -> Drawn {
  claim if is_valid(job, order) { is_valid(job, result.order) }
  decreases draws

  moves = moves_for(job.stops.size)
  if draws <= 0 or wanted <= 0 or moves.is_empty() { return Drawn { order, rng: start } }
  var rng = start
  drawn = rng.below(moves.size)
  candidate = moved(order, moves[drawn])
  if is_valid(job, candidate) {
    shaken(job, candidate, rng, draws - 1, wanted - 1)
  } else {
    shaken(job, order, rng, draws - 1, wanted)
  }
}

// A valid round that's made from nothing.
pub spec fn drawn_round(job: Job, rng: Rng) -> Drawn {
  if job.has_clock() { drawn_soonest(job, rng) } else { drawn_order(job, rng, job.stops.size) }
}

pub spec data Search { current: List<StopId>, best: List<StopId>, rng: Rng }

pub spec fn after_tries(job: Job, start: [StopId], seed: u64, tries: Int) -> Search {
  if tries <= 0 {
    return Search { current: descent(job, start), best: descent(job, start), rng: random.new(seed) }
  }

  before = after_tries(job, start, seed, tries - 1)
  drawn = if tries % tries_per_restart == 0 {
    drawn_round(job, before.rng)
  } else {
    shaken(job, before.current, before.rng, draws_per_shake, moves_per_shake)
  }

  current = descent(job, drawn.order)
  best = if is_quicker(job, current, before.best) { current } else { before.best }
  Search { current, best, rng: drawn.rng }
}

pub spec fn searched(job: Job, start: [StopId], seed: u64, tries: Int) -> [StopId] {
  if start.size < 2 { return start }
  best = after_tries(job, start, seed, tries).best
  if job.has_clock() or tries < tries_for_quickest { return best }
  exact = drawn_quickest(job, seed)
  if is_quicker(job, exact, best) { exact } else { best }
}
