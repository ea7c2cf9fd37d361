import random
import ./samples { Scale }

test "a valid start is kept unless a round is quicker" (seed: u32, size: u8, scale: Scale) {
  var rng = random.new(seed)
  job = samples.feasible_job(edit rng, size % 9, scale)
  start = ride(job, samples.rideable_order(edit rng, job))
  planned = plan(job, start.order, Settings { seed, tries: 2 })
  expect planned.start == :took(start.time, 0)
  expect planned.best == start or planned.best.time < start.time
}

test "a plan fails only if no order is valid" (seed: u32, size: u8, scale: Scale) {
  var rng = random.new(seed)
  job = samples.any_job(edit rng, size % 6, scale)
  settings = Settings { seed, tries: 2 }
  valid = samples.valid_orders(job)
  if valid.is_empty() {
    expect plan(job, job.listed_order(), settings) fails NoValidRound { .. }
  } else {
    expect valid.has(plan(job, job.listed_order(), settings).best.order)
  }
}

test "with a clock, a valid start is kept unless a round is quicker" (
  seed: u32,
  size: u8,
  scale: Scale,
) {
  var rng = random.new(seed)
  case = samples.timed_case(edit rng, size % 9, scale)
  start = ride(case.job, case.start)
  planned = plan(case.job, start.order, Settings { seed, tries: 2 })
  expect planned.start == :took(start.time, start.back_at)
  expect planned.best == start
    or (planned.best.back_at, planned.best.time) < (start.back_at, start.time)
}

test "with a clock, a plan fails only if no order is valid, and says why" (
  seed: u32,
  size: u8,
  scale: Scale,
) {
  var rng = random.new(seed)
  job = samples.any_timed_job(edit rng, size % 6, scale)
  settings = Settings { seed, tries: 0 }
  valid = samples.valid_orders(job)
  if not valid.is_empty() {
    expect valid.has(plan(job, job.listed_order(), settings).best.order)
  } else if samples.valid_orders(Job { ..job, leave_at: none }).is_empty() {
    expect plan(job, job.listed_order(), settings) fails NoValidRound { is_due_to_hours: false, .. }
  } else {
    expect plan(job, job.listed_order(), settings) fails NoValidRound { is_due_to_hours: true, .. }
  }
}

test "32 tries give the quickest round, however long a closed road takes" (seed: u32) {
  var rng = random.new(seed)
  open = samples.workshop_job(edit rng, 10)
  job = samples.with_closed_roads(edit rng, open, each(99_999, Scale.huge.largest))
  expect plan(job, job.listed_order(), Settings { seed, tries: 32 }).best.time
    == samples.plain_quickest_time(job)
}
