import ./samples { Scale }

fn time_of(job: Job, order: [StopId]) -> Int { round.ride(job, order).time }

test "a move reverses or relocates a run of stops" {
  expect moved([0, 1, 2, 3, 4, 5], :reversal(1, 5)) == [0, 4, 3, 2, 1, 5]
  expect moved([0, 1, 2, 3, 4, 5], :relocation(1, 3, 6)) == [0, 3, 4, 5, 1, 2]
  expect all_moves(16).size == 120 + 680
  expect all_moves(each(0, 1)).is_empty()
}

test "finds the quickest round of a small job" (seed: u32, size: u8, scale: Scale) {
  var rng = random.new(seed)
  job = samples.feasible_job(edit rng, size % 6, scale)
  builder = builder.for_job(job) else panic("the job has a valid round")
  found = search(job, builder.random_order(edit rng), seed, tries: 400)
  expect time_of(job, found) == samples.valid_orders(job).map(order => time_of(job, order)).min()
}

test "finds the quickest round of a small job with a clock" (seed: u32, size: u8, scale: Scale) {
  var rng = random.new(seed)
  samples.Case { job, start, .. } = samples.timed_case(edit rng, size % 6, scale)
  found = round.ride(job, search(job, start, seed, tries: 400))
  rounds = samples.valid_orders(job).map(order => round.ride(job, order))
  expect (found.back_at, found.time) == rounds.map(other => (other.back_at, other.time)).min()
}
