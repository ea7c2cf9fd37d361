import ./round
import ./samples { Scale }

test "there's no builder only if no order is valid" (seed: u32, size: u8, scale: Scale) {
  var rng = random.new(seed)
  job = samples.any_job(edit rng, size % 7, scale)
  expect (for_job(job) is none) == samples.valid_orders(job).is_empty()
}

test "a built order is valid" (seed: u32, size: u8, scale: Scale) {
  var rng = random.new(seed)
  job = samples.feasible_job(edit rng, size % 17, scale)
  builder = for_job(job) else panic("the job has a valid round")
  for _ in 0..10 {
    expect round.keeps_rules(job, builder.random_order(edit rng))
  }
}

test "every valid order comes up" {
  var rng = random.new(each(0..20))
  job = samples.feasible_job(edit rng, 4, :kilograms)
  builder = for_job(job) else panic("the job has a valid round")
  built = List.filled_by(500, _ => builder.random_order(edit rng))
  expect Set.of(built) == Set.of(samples.valid_orders(job))
}
