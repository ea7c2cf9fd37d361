import random
import ./builder
import ./samples { Scale }

test "the table is laid out as the library lays it out" (seed: u32, size: u8, scale: Scale) {
  var rng = random.new(seed)
  job = samples.feasible_job(edit rng, size % 17, scale)
  builder = builder.for_job(job) else panic("the job has a valid round")
  order = builder.random_order(edit rng)
  name = each("A", " A b ", "Longer than the workshop ~", "Zoë", "自転車", "a\tb", "a\u{7f}")
  var stops = job.stops
  if size % 17 > 0 { stops[rng.below(stops.size)].name = name }
  renamed = Job { ..job, stops }
  ridden = round.ride(renamed, order)
  expect round_table(renamed, ridden) == plain_round_table(renamed, ridden)
}
