// The search, written the slow and obvious way. It defines the round that each seed gives.
import random { Rng }
import ./builder
import ./effort { draws_per_shake, moves_per_shake, tries_per_restart }
import ./job { Job, StopId }
import ./round

// A reversal turns the stops in first..end around. A relocation takes those in first..middle, and
// puts them after those in middle..end.
type Move = reversal(first: Size, end: Size) | relocation(first: Size, middle: Size, end: Size)

fn all_moves(size: Size) -> List<Move> {
  var moves = List<Move>()
  for first in 0..size {
    for end in first + 2..=size { moves.push(:reversal(first, end)) }
  }

  for first in 0..size {
    for middle in first + 1..size {
      for end in middle + 1..=size { moves.push(:relocation(first, middle, end)) }
    }
  }

  moves
}

fn moved(order: [StopId], move: Move) -> List<StopId> {
  match move {
    :reversal(first, end) => order[..first] + order[first..end].reversed() + order[end..]
    :relocation(first, middle, end) =>
      order[..first] + order[middle..end] + order[first..middle] + order[end..]
  }
}

fn try_ride(job: Job, order: [StopId]) -> round.Round? {
  round.ride(job, order) catch _ { none }
}

// Makes the valid move that saves the most time, until none saves any. The first of equals wins.
fn descend(job: Job, moves: [Move], start: [StopId]) -> round.Round {
  var best = try_ride(job, start) else panic("a descent starts from a valid round")
  loop {
    current = copy best
    for move in moves {
      candidate = try_ride(job, moved(current.order, move)) else continue
      if candidate.time < best.time { best = candidate }
    }

    if best.time == current.time { return best }
  }
}

fn shake(job: Job, moves: [Move], start: [StopId], edit rng: Rng) -> List<StopId> {
  var order = copy start, made = 0
  for _ in 0..draws_per_shake {
    candidate = moved(order, moves[rng.below(moves.size)])
    if try_ride(job, candidate) is none { continue }
    order = candidate
    made += 1
    if made == moves_per_shake { break }
  }

  order
}

// Returns a valid order to start from, or none if the job has none.
pub fn first_order(job: Job, seed: u64) -> List<StopId>? {
  var rng = random.new(seed)
  (try builder.for_job(job)).random_order(edit rng)
}

// Returns the quickest order that it finds.
pub fn search(job: Job, start: [StopId], seed: u64, tries: Size) -> List<StopId> {
  require round.keeps_rules(job, start)

  moves = all_moves(start.size)
  if moves.is_empty() { return start }

  builder = builder.for_job(job) else panic("the starting round is valid")
  var rng = random.new(seed), current = descend(job, moves, start)
  var best = current
  for number in 1..=tries {
    order = if number % tries_per_restart == 0 {
      builder.random_order(edit rng)
    } else {
      shake(job, moves, current.order, edit rng)
    }

    current = descend(job, moves, order)
    if current.time < best.time { best = current }
  }

  best.order
}
