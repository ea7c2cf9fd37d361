import random
import ./builder
import ./round
import ./samples { Scale }

// Every move from a random valid round: the order that it gives, and whether it passes the screen.
fn screened(job: Job, seed: u32) -> List<(List<Lane>, Bool)> {
  var rng = random.new(seed)
  builder = builder.for_job(job) else panic("the job has a valid round")
  stops = moves.row_of(builder.random_order(edit rng))
  size = u8(job.stops.size)
  candidates = moves.reversals(size) + moves.relocations(size)
  screen = Screen(job)
  passing = batches_of(candidates).map(batch => screen.passing(screen.arrange(stops), batch))
  List.filled_by(candidates.size, at => {
    passes = ((passing[at / batch_size] >> (at % batch_size)) & 1) == 1
    (copy shuffled(stops, candidates[at].shuffle)[..size], passes)
  })
}

test "a valid move always passes" (seed: u32, size: u8, scale: Scale) {
  var rng = random.new(seed)
  job = samples.feasible_job(edit rng, size % 17, scale)
  for (order, passes) in screened(job, seed) { expect passes or not round.keeps_rules(job, order) }
}

test "with a capacity below 128, only valid moves pass" (seed: u32, size: u8) {
  var rng = random.new(seed)
  job = samples.feasible_job(edit rng, size % 17, each(Scale.tiny, Scale.kilograms))
  for (order, passes) in screened(job, seed) { expect passes == round.keeps_rules(job, order) }
}

test "with scaled loads, few invalid moves pass" {
  var rng = random.new(1), invalid = 0, let_through = 0
  for seed in 0..20 {
    job = samples.feasible_job(edit rng, 16, :grams)
    for (order, passes) in screened(job, u32(seed)) {
      if round.keeps_rules(job, order) { continue }
      invalid += 1
      let_through += Int(passes)
    }
  }

  expect let_through * 10 < invalid
}

test "the unused lanes of a last batch never pass" {
  stops = List.filled(3, job.Stop { name: "any", change: 0 })
  screen = Screen(Job { capacity: 0, start_load: 0, stops, times: List.filled(4, [0, 0, 0, 0]) })
  expect screen.passing(screen.arrange(moves.unmoved), batch_of(moves.reversals(3))) == 0b111
}
