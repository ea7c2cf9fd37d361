// The search, written the slow and obvious way. It defines the round that each seed gives.
import random { Rng }
import ./builder
import ./effort { draws_per_shake, moves_per_shake, tries_for_quickest, tries_per_restart }
import ./job { Job, StopId }
import ./model { after_tries, best_of, descent, searched, shaken }
import ./moves as shuffles { is_listed_below, moves_for, rank_limit, rank_of }
import ./progress { has_rideable_round }
import ./quickest_round
import ./round { is_rideable, is_round_of, is_valid }
import ./soonest
import ./timed_builder

// A reversal turns the stops in first..end around. A relocation takes those in first..middle, and
// puts them after those in middle..end.
type Move = reversal(first: Size, end: Size) | relocation(first: Size, middle: Size, end: Size)

// The same move, as the model has it. One that no round has comes out as a move of no stops.
spec fn modeled(move: Move) -> shuffles.Move {
  match move {
    :reversal(first, end) if first <= end <= 16 => shuffles.Move {
      first: u8(first),
      middle: u8(first),
      end: u8(end),
    }
    :relocation(first, middle, end) if first < middle <= end <= 16 => shuffles.Move {
      first: u8(first),
      middle: u8(middle),
      end: u8(end),
    }
    else => shuffles.Move { first: 0, middle: 0, end: 0 }
  }
}

spec fn all_modeled(moves: [Move]) -> [shuffles.Move] { moves.map(move => modeled(move)) }

fn all_moves(size: Size) -> List<Move> {
  proved require size <= 16
  claim all_modeled(result) == moves_for(size)

  var moves = List<Move>()
  for first in 0..size {
    invariant is_listed_below(all_modeled(moves), size, rank_of(false, first, 0, 0))

    for end in first + 2..size + 1 {
      invariant is_listed_below(all_modeled(moves), size, rank_of(false, first, first, end))

      proof push_move(moves, :reversal(first, end), size)
      moves.push(:reversal(first, end))
    }
  }

  for first in 0..size {
    invariant is_listed_below(all_modeled(moves), size, rank_of(true, first, 0, 0))

    for middle in first + 1..size {
      invariant is_listed_below(all_modeled(moves), size, rank_of(true, first, middle, 0))

      for end in middle + 1..size + 1 {
        invariant is_listed_below(all_modeled(moves), size, rank_of(true, first, middle, end))

        proof push_move(moves, :relocation(first, middle, end), size)
        moves.push(:relocation(first, middle, end))
      }
    }
  }

  proof shuffles.only_one_list(all_modeled(moves), size, rank_limit)
  moves
}

proof fn push_move(moves: [Move], move: Move, size: Int) {
  spec (listed, next) = (all_modeled(moves), modeled(move))

  require shuffles.is_move(next, size), is_listed_below(listed, size, shuffles.rank(next))

  claim is_listed_below(all_modeled(moves + [move]), size, shuffles.rank(next) + 1)
}

fn moved(order: [StopId], move: Move) -> List<StopId> {
  proved require shuffles.is_move(modeled(move), order.size)
  claim result == shuffles.moved(order, modeled(move))

  match move {
    :reversal(first, end) => order[..first] + order[first..end].reversed() + order[end..]
    :relocation(first, middle, end) =>
      order[..first] + order[middle..end] + order[first..middle] + order[end..]
  }
}

fn try_ride(job: Job, order: [StopId]) -> round.Round? {
  claim (result is not none) == is_valid(job, order)
  claim if result is some(ridden) { ridden.order == order and is_round_of(job, ridden) }

  round.ride(job, order) catch _ { none }
}

// Makes the valid move that gives the quickest round, until none helps. The first of equals wins.
fn descend(job: Job, moves: [Move], start: [StopId]) -> round.Round {
  proved require is_valid(job, start) and all_modeled(moves) == moves_for(job.stops.size)
  claim result.order == descent(job, start) and is_round_of(job, result)
  claim never panics
  claim terminates

  var best = try_ride(job, start) else panic("a descent starts from a valid round")
  loop {
    invariant is_round_of(job, best) and descent(job, best.order) == descent(job, start)
    decreases (best.back_at, best.time)

    current = copy best
    proof progress.rideable_is_distinct(job, current.order)
    for at, move in moves {
      invariant is_round_of(job, best)
      invariant best.order == best_of(job, current.order, moves_for(job.stops.size)[..at])

      prove modeled(move) == moves_for(job.stops.size)[at]
      candidate = try_ride(job, moved(current.order, move)) else continue
      if candidate.is_quicker_than(best) { best = candidate }
    }

    if not best.is_quicker_than(current) { return best }
  }
}

fn shake(job: Job, moves: [Move], start: [StopId], edit rng: Rng) -> List<StopId> {
  proved require is_valid(job, start) and all_modeled(moves) == moves_for(job.stops.size)
  proved require not moves.is_empty()
  spec whole = shaken(job, start, old rng, draws_per_shake, moves_per_shake)
  claim result == whole.order and rng == whole.rng
  claim never panics
  claim terminates

  var order = copy start, made = 0
  for draw in 0..draws_per_shake {
    invariant made < moves_per_shake and is_valid(job, order)
    invariant shaken(job, order, rng, draws_per_shake - draw, moves_per_shake - made) == whole

    proof progress.rideable_is_distinct(job, order)
    candidate = moved(order, moves[rng.below(moves.size)])
    if try_ride(job, candidate) is none { continue }
    order = candidate
    made += 1
    if made == moves_per_shake { break }
  }

  order
}

// Returns a rideable order to start from, or none if the job has none.
pub fn rideable_order(job: Job, seed: u64) -> List<StopId>? {
  claim if result is some(order) { is_rideable(job, order) } else { not has_rideable_round(job) }
  claim never panics
  claim terminates

  var rng = random.new(seed)
  (try builder.for_job(job)).random_order(edit rng)
}

// Makes every try, and returns the quickest round that they reach.
pub fn best_of_tries(job: Job, start: [StopId], seed: u64, tries: Size) -> round.Round {
  proved require is_valid(job, start) and start.size >= 2
  claim result.order == after_tries(job, start, seed, tries).best and is_round_of(job, result)
  claim never panics
  claim terminates

  proof progress.rideable_is_distinct(job, start)
  proof progress.rideable_order_is_found(job)
  proof if job.has_clock() { soonest.valid_is_no_sooner(job, start) }
  proof shuffles.has_moves(start.size)
  moves = all_moves(start.size)
  builder = builder.for_job(job) else panic("the starting round is valid")
  timed = timed_builder.for_job(job)
  var rng = random.new(seed), current = descend(job, moves, start)
  var best = current
  for number in 1..tries + 1 {
    spec before = after_tries(job, start, seed, number - 1)

    invariant current.order == before.current and best.order == before.best and rng == before.rng
    invariant is_round_of(job, current) and is_round_of(job, best)

    order = if number % tries_per_restart == 0 {
      if timed is some(by_clock) {
        by_clock.random_order(edit rng)
      } else {
        builder.random_order(edit rng)
      }
    } else {
      shake(job, moves, current.order, edit rng)
    }

    current = descend(job, moves, order)
    if current.is_quicker_than(best) { best = current }
  }

  best
}

// Returns the quickest order that it finds.
pub fn search(job: Job, start: [StopId], seed: u64, tries: Size) -> List<StopId> {
  require round.keeps_rules(job, start)
  claim result == searched(job, start, seed, tries)
  claim is_valid(job, result)
  claim never panics
  claim terminates

  if start.size < 2 { return start }
  proof progress.rideable_order_is_found(job)
  var best = best_of_tries(job, start, seed, tries)

  // The tries may have missed the quickest round.
  if tries >= tries_for_quickest and not job.has_clock() {
    exact = try_ride(job, quickest_round.draw(job, seed)) else panic("a built round is valid")
    if exact.is_quicker_than(best) { best = exact }
  }

  best.order
}
