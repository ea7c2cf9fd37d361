import random
import ./round
import ./samples { Scale }
import ./steps { Steps }

// Every valid move from a random valid round has an estimate that's within its cutoff, and that's
// exact if the times weren't scaled.
fn expect_sound_estimates(job: Job, edit rng: random.Rng) {
  start = round.ride(job, samples.rideable_order(edit rng, job))
  stops = moves.row_of(start.order)
  estimator = Estimator(job)
  var clearances = Clearances(), estimates = Estimates(), by_move = Map<moves.Move, i16>()
  screen = Screen(job, Steps(job))
  screen.measure(stops, edit clearances)
  least = estimator.estimate(stops, clearances, edit estimates, proof_only(screen))
  for at, estimate in estimates.added {
    if estimate != ruled_out {
      by_move[batches.move_at(at / batch_size, at % batch_size)] = estimate
    }
  }

  expect least == (by_move.values().min() else ruled_out)
  for move in moves.all_moves(u8(job.stops.size)) {
    moved = round.ride(job, shuffled(stops, move.shuffle())[..job.stops.size]) catch _ { continue }
    estimate = by_move.get(move) else panic("a valid move has an estimate")
    added = moved.time - start.time
    if estimator.unit == 1 { expect estimate == added }
    if added < 0 { expect estimate <= estimator.cutoff(added + 1) }
  }
}

test "no saving is missed" (seed: u32, size: u8, scale: Scale) {
  var rng = random.new(seed)
  expect_sound_estimates(samples.feasible_job(edit rng, 2 + size % 15, scale), edit rng)
}

// Each leg of the round as it's listed takes one time, and every other leg takes another.
test "a reversal that changes all 17 legs by the most there is still fits" {
  longest = each(max_leg, max_leg + 1, 2 * max_leg + 1)
  (along, across) = each((longest, 0), (0, longest))
  times: List<List<job.Amount>> = List.filled_by(17, from => {
    List.filled_by(17, to => if to == (from + 1) % 17 { along } else { across })
  })

  stops = List.filled(16, job.Stop { name: "any", change: 0 })
  job = Job { capacity: 0, start_load: 0, stops, times }
  estimator = Estimator(job)
  var clearances = Clearances(), estimates = Estimates()
  screen = Screen(job, Steps(job))
  screen.measure(moves.unmoved, edit clearances)
  _ = estimator.estimate(moves.unmoved, clearances, edit estimates, proof_only(screen))
  expect batches.move_at(0, 22) == moves.Move { first: 0, middle: 0, end: 16 }
  expect estimates.added[22] == 17 * (across / estimator.unit - along / estimator.unit)
  if along > 0 {
    expect estimates.added[22] <= estimator.cutoff(-17 * along + 1)
  }
}
