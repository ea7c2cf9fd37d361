import ./builder
import ./samples { Scale }

fn expect_same_orders(job: Job, seed: u32) {
  table = builder.for_job(job)
  expect (for_job(job) is none) == (table is none)
  plain_builder = table else return
  var lazy = for_job(job) else return
  var rng = random.new(seed), plain_rng = random.new(seed)
  for _ in 0..10 {
    expect lazy.random_order(edit rng) == plain_builder.random_order(edit plain_rng)
  }
}

test "builds the same orders as the whole table does" (seed: u32, size: u8, scale: Scale) {
  var rng = random.new(seed)
  expect_same_orders(samples.feasible_job(edit rng, size % 17, scale), seed)
  expect_same_orders(samples.any_job(edit rng, size % 13, scale), seed)
}

test "builds the same orders for a workshop's job" (seed: u32) {
  var rng = random.new(seed)
  expect_same_orders(samples.workshop_job(edit rng, 16), seed)
}

// Delivering "a" at once would leave too little for "b", which has to go before the pickup fits.
test "a delivery isn't made first if that would run the bike short" {
  stops = [("a", -1), ("b", -9), ("c", 6)].map(((name, change)) => job.Stop { name, change })
  times: List<List<Amount>> = List.filled(4, [0, 0, 0, 0])
  job = Job { capacity: 9, start_load: 9, stops, times }
  expect not never_runs_short(job) and for_job(job) is not none
  expect_same_orders(job, 1)
}
