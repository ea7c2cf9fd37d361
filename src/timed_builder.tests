import ./round { ride }
import ./samples { Scale }

// Tries every order.
fn soonest_orders(job: Job) -> List<List<StopId>> {
  valid = samples.valid_orders(job)
  soonest = valid.map(order => ride(job, order).back_at).min()
  valid.filter(order => ride(job, order).back_at == soonest)
}

test "there's no builder only if no order is valid" (seed: u32, size: u8, scale: Scale) {
  var rng = random.new(seed)
  job = samples.any_timed_job(edit rng, size % 7, scale)
  soonest = soonest_orders(job)
  builder = for_job(job)
  expect (builder is none) == soonest.is_empty()
  if builder is some(found) { expect soonest.has(found.random_order(edit rng)) }
}

test "a built order is valid, and no later than a known one" (seed: u32, size: u8, scale: Scale) {
  var rng = random.new(seed)
  case = samples.timed_case(edit rng, size % 11, scale)
  builder = for_job(case.job) else panic("the job has a valid round")
  for _ in 0..10 {
    expect ride(case.job, builder.random_order(edit rng)).back_at
      <= ride(case.job, case.start).back_at
  }
}

test "every order that's back soonest comes up" {
  var rng = random.new(each(0..40))
  job = samples.timed_case(edit rng, 4, :tiny).job
  builder = for_job(job) else panic("the job has a valid round")
  built = List.filled_by(500, _ => builder.random_order(edit rng))
  expect Set.of(built) == Set.of(soonest_orders(job))
}
