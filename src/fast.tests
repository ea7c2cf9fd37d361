import ./samples { Case, Scale }

fn random_case(seed: u32, size: Size, scale: Scale) -> Case {
  var rng = random.new(seed)
  samples.feasible_case(edit rng, size, scale)
}

test "a move's time is that of the whole round that it gives" (seed: u32, size: u8, scale: Scale) {
  Case { job, start, .. } = random_case(seed, 2 + size % 15, scale)
  searcher = Searcher(job)
  stops = row_of(start)
  legs = searcher.legs(stops)
  for move in searcher.moves {
    candidate = shuffled(stops, move.shuffle())
    order = candidate[..start.size]
    expect searcher.is_valid(candidate) == round.keeps_rules(job, order)
    if searcher.is_valid(candidate) {
      expect searcher.time_after(legs, move) == round.ride(job, order).time
    }
  }
}

fn expect_same_round(case: Case, seed: u64, tries: Size) {
  expect search(case.job, case.start, seed, tries)
    == plain.search(case.job, case.start, seed, tries)
}

test "a seed gives the plain rideable order" (seed: u32, size: u8, scale: Scale) {
  var rng = random.new(seed)
  job = samples.any_job(edit rng, size % 13, scale)
  expect rideable_order(job, seed) == plain.rideable_order(job, seed)
}

// With only a few tries, the result still depends on every step that was taken.
test "a seed gives the plain search's round" (seed: u32, size: u8, scale: Scale, tries: u8) {
  expect_same_round(random_case(seed, size % 17, scale), seed, tries % 4)
}

test "a seed gives the plain search's round, past a restart" {
  expect_same_round(random_case(each(u32(1), 2), 16, each(Scale.all)), 7, 40)
}

test "a seed gives the plain search's round, on a workshop's job" (seed: u32, is_in_grams: Bool) {
  var rng = random.new(seed)
  job = samples.workshop_job(edit rng, 16, kilogram: if is_in_grams { 1000 } else { 1 })
  expect_same_round(Case { start: samples.rideable_order(edit rng, job), job }, seed, 1)
}

// These go past the try at which the search may stop early.
test "stopping early doesn't change the round" (seed: u32, size: u8, scale: Scale, tries: u8) {
  expect_same_round(random_case(seed, 2 + size % 7, scale), seed, tries_for_quickest + tries % 40)
}

// Scaling hides the one gram that's missing if the delivery comes first, which would be quicker.
test "a move that only just runs short isn't made" {
  stops = [1, -500_001].map(change => job.Stop { name: "any", change })
  job = Job {
    capacity: 1_000_000,
    start_load: 500_000,
    stops,
    times: [[0, 9, 1], [1, 0, 9], [9, 1, 0]],
  }

  expect Searcher(job).screen.passes(row_of([1, 0]))
  expect search(job, [0, 1], 1, tries_for_quickest) == [0, 1]
}

// This job has two valid rounds, and no single move leads from one to the other. The exact round
// would find the other too, so the tries have to find it without that.
test "a restart reaches a round that no valid move can" {
  var stops = [2, -7, 9, -4, 2].map(change => job.Stop { name: "any", change })
  stops[3].after = [2]
  var times: List<List<Amount>> = List.filled(6, [1, 1, 1, 1, 1, 1])
  times[workshop][place_of(0)] = 50
  job = Job { capacity: 9, start_load: 5, stops, times }
  case = Case { job, start: job.listed_order() }
  seed = u64(each(0..10))
  expect search(job, case.start, seed, tries_per_restart - 1) == case.start
  expect search(job, case.start, seed, effort.default_tries) == [4, 1, 2, 3, 0]
  expect_same_round(case, seed, tries_per_restart)

  expect best_of_tries(job, case.start, seed, effort.default_tries) == [4, 1, 2, 3, 0]
  expect best_of_tries(job, case.start, seed, tries_per_restart)
    == plain.best_of_tries(job, case.start, seed, tries_per_restart).order
}

test "with a clock, a move is valid just if its round is" (seed: u32, size: u8, scale: Scale) {
  var rng = random.new(seed)
  Case { job, start, .. } = samples.timed_case(edit rng, 2 + size % 11, scale)
  searcher = Searcher(job)
  for move in searcher.moves {
    candidate = shuffled(row_of(start), move.shuffle())
    expect searcher.is_valid(candidate) == round.keeps_rules(job, candidate[..start.size])
  }
}

test "with a clock, a seed gives the plain search's round" (
  seed: u32,
  size: u8,
  scale: Scale,
  tries: u8,
) {
  var rng = random.new(seed)
  expect_same_round(samples.timed_case(edit rng, size % 13, scale), seed, tries % 4)
}

test "with a clock, a seed gives the plain search's round, past a restart" (
  seed: u32,
  size: u8,
  scale: Scale,
) {
  var rng = random.new(seed)
  expect_same_round(samples.timed_case(edit rng, size % 8, scale), seed, tries_per_restart + 8)
}
