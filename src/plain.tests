import ./samples { Scale }

fn time_of(job: Job, order: [StopId]) -> Int { round.ride(job, order).time }

test "a move reverses or relocates a run of stops" {
  expect moved([0, 1, 2, 3, 4, 5], :reversal(1, 5)) == [0, 4, 3, 2, 1, 5]
  expect moved([0, 1, 2, 3, 4, 5], :relocation(1, 3, 6)) == [0, 3, 4, 5, 1, 2]
  expect all_moves(16).size == 120 + 680
  expect all_moves(each(0, 1)).is_empty()
}

// The listed round takes 10, and any one move makes it slower. The quickest takes 5.
fn job_that_needs_a_shake() -> Job {
  Job {
    capacity: 0,
    start_load: 0,
    stops: List.filled(4, job.Stop { name: "any", change: 0 }),
    times: [[0, 2, 1, 9, 9], [9, 0, 2, 9, 1], [9, 1, 0, 2, 9], [1, 9, 9, 0, 2], [2, 9, 9, 1, 0]],
  }
}

// The exact round would make up for the tries, so they have to find it without that too.
test "finds the quickest round of a small job" (seed: u32, size: u8, scale: Scale) {
  var rng = random.new(seed)
  samples.Case { job, start, .. } = samples.feasible_case(edit rng, size % 6, scale)
  quickest = samples.valid_orders(job).map(order => time_of(job, order)).min()
  expect time_of(job, search(job, start, seed, tries: 400)) == quickest
  if start.size >= 2 {
    expect best_of_tries(job, start, seed, tries: 400).time == quickest
  }

  // Few jobs this small need any tries, so here's one that does.
  stuck = job_that_needs_a_shake()
  expect best_of_tries(stuck, stuck.listed_order(), seed, tries: 0).time == 10
  expect best_of_tries(stuck, stuck.listed_order(), seed, tries_per_restart - 1).time == 5
}

test "finds the quickest round of a small job with a clock" (seed: u32, size: u8, scale: Scale) {
  var rng = random.new(seed)
  samples.Case { job, start, .. } = samples.timed_case(edit rng, size % 6, scale)
  found = round.ride(job, search(job, start, seed, tries: 400))
  rounds = samples.valid_orders(job).map(order => round.ride(job, order))
  expect (found.back_at, found.time) == rounds.map(other => (other.back_at, other.time)).min()
}
