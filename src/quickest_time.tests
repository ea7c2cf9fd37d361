import random { Rng }
import ./round
import ./samples { Scale, plain_quickest_time }

// The known round may be the quickest, or nearly so, or any other.
fn expect_quickest_time(job: Job, edit rng: Rng) {
  any_time = round.ride(job, samples.rideable_order(edit rng, job)).time
  quickest = plain_quickest_time(job)
  for known in [quickest, quickest + 1, quickest + quickest / 20, any_time] {
    found = find(job, known)
    expect found == quickest or (found is none and known > 4_000_000)
  }
}

test "the plain model finds the quickest of all the valid orders" (
  seed: u32,
  size: u8,
  scale: Scale,
) {
  var rng = random.new(seed)
  job = samples.feasible_job(edit rng, 1 + size % 5, scale)
  expect plain_quickest_time(job)
    == samples.valid_orders(job).map(order => round.ride(job, order).time).min()
}

test "finds the quickest time" (seed: u32, size: u8, scale: Scale) {
  var rng = random.new(seed)
  expect_quickest_time(samples.feasible_job(edit rng, 1 + size % 9, scale), edit rng)
}

test "finds the quickest time for a workshop's job, in any unit" (seed: u32, size: u8) {
  var rng = random.new(seed)
  second = each(1, 1000, 3000)
  expect_quickest_time(samples.workshop_job(edit rng, 2 + size % 8, second: second), edit rng)
}

test "finds the quickest time for a full round" {
  var rng = random.new(each(0..3))
  expect_quickest_time(samples.feasible_job(edit rng, 16, :tiny), edit rng)
}

test "a leg that takes far too long doesn't make the times too large" (seed: u32) {
  var rng = random.new(seed)
  job = samples.workshop_job(edit rng, 7)
  var times = job.times
  times[rng.below(8)][rng.below(8)] = Scale.huge.largest
  expect_quickest_time(Job { ..job, times }, edit rng)
}
