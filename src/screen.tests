import random
import ./moves { Lane, Move }
import ./round
import ./samples { Scale }

// The moves that pass the screen in their batches.
fn passing_moves(screen: Screen, stops: Row) -> List<Move> {
  var clearances = Clearances(), passing = List<Move>()
  screen.measure(stops, edit clearances)
  for first in 0..16 {
    for last in 0..16 {
      if clearances.can_reverse[first][last] != 0 {
        passing.push(Move { first: u8(first), middle: u8(first), end: u8(last + 1) })
      }
    }
  }

  for number, batch in batches.batches {
    first = batch.first else continue
    for lane, passes in clearances.screen_relocations(first, batch.chunk, [1; batch_size], 0) {
      if passes == 1 { passing.push(batches.move_at(number, lane)) }
    }
  }

  passing
}

// Every move from a random valid round: the order that it gives, and whether it passes the screen.
fn screened(job: Job, seed: u32) -> List<(List<Lane>, Bool)> {
  var rng = random.new(seed)
  stops = moves.row_of(samples.rideable_order(edit rng, job))
  screen = Screen(job, Steps(job))
  passing = Set.of(passing_moves(screen, stops))
  moves.all_moves(u8(job.stops.size)).map(move => {
    candidate = shuffled(stops, move.shuffle())
    expect screen.passes(candidate) == passing.has(move)
    (copy candidate[..job.stops.size], passing.has(move))
  })
}

test "a valid move always passes" (seed: u32, size: u8, scale: Scale) {
  var rng = random.new(seed)
  job = samples.feasible_job(edit rng, size % 17, scale)
  for (order, passes) in screened(job, seed) { expect passes or not round.keeps_rules(job, order) }
}

test "with loads that need no scaling, only valid moves pass" (seed: u32, size: u8) {
  var rng = random.new(seed)
  job = samples.feasible_job(edit rng, size % 17, each(Scale.tiny, Scale.kilograms))
  for (order, passes) in screened(job, seed) { expect passes == round.keeps_rules(job, order) }
}

test "with scaled loads, few invalid moves pass" {
  var rng = random.new(1), invalid = 0, let_through = 0
  for seed in 0..20 {
    job = samples.feasible_job(edit rng, 16, :grams)
    for (order, passes) in screened(job, u32(seed)) {
      if round.keeps_rules(job, order) { continue }
      invalid += 1
      let_through += Int(passes)
    }
  }

  expect let_through * 100 < invalid
}

test "the lanes that a short round doesn't use never pass" {
  size = each(0..=16)
  stops = List.filled(size, job.Stop { name: "any", change: 0 })
  times: List<List<job.Amount>> = List.filled(size + 1, List.filled(size + 1, 0))
  job = Job { capacity: 0, start_load: 0, stops, times }
  expect passing_moves(Screen(job, Steps(job)), moves.unmoved) == moves.all_moves(u8(size))
}
