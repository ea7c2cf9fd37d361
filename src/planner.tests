import random
import ./builder
import ./samples { Scale }

test "a valid start is kept unless a round is quicker" (seed: u32, size: u8, scale: Scale) {
  var rng = random.new(seed)
  job = samples.feasible_job(edit rng, size % 9, scale)
  builder = builder.for_job(job) else panic("the job has a valid round")
  start = ride(job, builder.random_order(edit rng))
  planned = plan(job, start.order, Settings { seed, tries: 2 })
  expect planned.start == :took(start.time)
  expect planned.best == start or planned.best.time < start.time
}

test "a plan fails only if no order is valid" (seed: u32, size: u8, scale: Scale) {
  var rng = random.new(seed)
  job = samples.any_job(edit rng, size % 6, scale)
  settings = Settings { seed, tries: 2 }
  valid = samples.valid_orders(job)
  if valid.is_empty() {
    expect plan(job, job.listed_order(), settings) fails NoValidRound { .. }
  } else {
    expect valid.has(plan(job, job.listed_order(), settings).best.order)
  }
}
