import ./samples { Scale }

data Case { job: Job, builder: Builder, start: List<StopId> }

fn random_case(seed: u32, size: Size, scale: Scale) -> Case {
  var rng = random.new(seed)
  job = samples.feasible_job(edit rng, size, scale)
  builder = builder.for_job(job) else panic("the job has a valid round")
  Case { start: builder.random_order(edit rng), job, builder }
}

test "a move's time is that of the whole round that it gives" (seed: u32, size: u8, scale: Scale) {
  Case { job, start, .. } = random_case(seed, 2 + size % 15, scale)
  searcher = Searcher(job)
  stops = row_of(start)
  legs = searcher.legs(stops)
  timed = searcher.reversals.map(move => (move, searcher.time_reversed(legs, move)))
    + searcher.relocations.map(move => (move, searcher.time_relocated(legs, move)))
  for (move, time) in timed {
    candidate = shuffled(stops, move.shuffle)
    order = candidate[..start.size]
    expect searcher.is_valid(candidate) == round.keeps_rules(job, order)
    if searcher.is_valid(candidate) { expect time == round.ride(job, order).time }
  }
}

fn expect_same_round(case: Case, seed: u64, tries: Size) {
  expect search(case.job, case.builder, case.start, seed, tries)
    == plain.search(case.job, case.builder, case.start, seed, tries)
}

// With only a few tries, the result still depends on every step that was taken.
test "a seed gives the plain search's round" (seed: u32, size: u8, scale: Scale, tries: u8) {
  expect_same_round(random_case(seed, size % 17, scale), seed, tries % 4)
}

test "a seed gives the plain search's round, past a restart" {
  expect_same_round(random_case(each(u32(1), 2), 16, each(Scale.all)), 7, 40)
}
