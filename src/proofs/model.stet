part of model

// With no clock, the move is the quickest, and the first of those that are.
pub spec fn is_best_move(job: Job, order: [StopId], best: Move) -> Bool {
  not job.has_clock()
    and is_move(best, job.stops.size)
    and time_with(job, order, best) < round_trip_time(job, order)
    and every move: Move {
      if is_move(move, job.stops.size) {
        time_with(job, order, move) >= time_with(job, order, best) + Int(rank(move) < rank(best))
      }
    }
}

proof fn no_better_than(job: Job, order: [StopId], listed: [Move], time: Int) {
  require not job.has_clock(),
    time <= round_trip_time(job, order),
    every move in listed { time <= time_with(job, order, move) }
  claim time <= round_trip_time(job, best_of(job, order, listed))

  if not listed.is_empty() { no_better_than(job, order, listed[..listed.size - 1], time) }
}

pub proof fn no_move_helps(job: Job, order: [StopId]) {
  require not job.has_clock(), is_settled(job, order)
  claim improved(job, order) == order

  no_better_than(job, order, moves_for(job.stops.size), round_trip_time(job, order))
}

proof fn best_stays(job: Job, order: [StopId], listed: [Move], at: Int) {
  require not job.has_clock(), 0 <= at < listed.size

  spec time = time_with(job, order, listed[at])

  require time < round_trip_time(job, order)
  require every i, move in listed { time_with(job, order, move) >= time + Int(i < at) }

  claim best_of(job, order, listed) == moved(order, listed[at])

  earlier = listed[..listed.size - 1]
  if at < earlier.size {
    best_stays(job, order, earlier, at)
  } else {
    no_better_than(job, order, earlier, time + 1)
  }
}

pub proof fn best_move_is_made(job: Job, order: [StopId], best: Move) {
  require is_best_move(job, order, best)
  claim improved(job, order) == moved(order, best)

  listed = moves_for(job.stops.size)
  moves.moves_are_listed(job.stops.size, moves.rank_limit)
  if listed.find(best) is some(at) { best_stays(job, order, listed, at) }
}

proof fn drawn_is_valid(job: Job, start: [StopId], rng: Rng) {
  require is_valid(job, start), progress.has_rideable_round(job)

  spec order = drawn_round(job, rng).order
  claim is_valid(job, order) and (not job.has_clock() or time_back(job, order) <= soonest_back(job))

  if job.has_clock() {
    soonest.valid_is_no_sooner(job, start)
    soonest.drawn_is_valid(job, rng)
  } else {
    progress.drawn_is_rideable(job, rng)
  }
}

proof fn tries_are_valid(job: Job, start: [StopId], seed: u64, tries: Int) {
  require is_valid(job, start), progress.has_rideable_round(job)
  claim is_valid(job, after_tries(job, start, seed, tries).current)

  if tries > 0 {
    tries_are_valid(job, start, seed, tries - 1)
    drawn_is_valid(job, start, after_tries(job, start, seed, tries - 1).rng)
  }
}

// Once no valid round is quicker than the best, the other tries change nothing.
proof fn best_is_final(job: Job, start: [StopId], seed: u64, made: Int, tries: Int) {
  spec best = after_tries(job, start, seed, made).best

  require is_valid(job, start), progress.has_rideable_round(job), 0 <= made <= tries
  require not job.has_clock(), round.is_at_most_quickest(job, round_trip_time(job, best))

  claim after_tries(job, start, seed, tries).best == best

  if made < tries {
    best_is_final(job, start, seed, made, tries - 1)
    tries_are_valid(job, start, seed, tries)
    progress.rideable_is_distinct(job, after_tries(job, start, seed, tries).current)
  }
}

// Nor does the exact round replace it.
pub proof fn quickest_is_searched(job: Job, start: [StopId], seed: u64, made: Int, tries: Int) {
  spec best = after_tries(job, start, seed, made).best

  require is_valid(job, start),
    progress.has_rideable_round(job),
    start.size >= 2,
    0 <= made <= tries
  require not job.has_clock(), round.is_at_most_quickest(job, round_trip_time(job, best))

  claim searched(job, start, seed, tries) == best

  best_is_final(job, start, seed, made, tries)
  quickest_round.drawn_is_quickest(job, seed)
  progress.rideable_is_distinct(job, drawn_quickest(job, seed))
}

proof fn tries_keep_or_beat_start(job: Job, start: [StopId], seed: u64, tries: Int) {
  spec best = after_tries(job, start, seed, tries).best
  claim best == start or is_quicker(job, best, start)

  if tries > 0 { tries_keep_or_beat_start(job, start, seed, tries - 1) }
}

pub proof fn start_is_kept_or_beaten(job: Job, start: [StopId], seed: u64, tries: Int) {
  spec best = searched(job, start, seed, tries)
  claim best == start or is_quicker(job, best, start)

  tries_keep_or_beat_start(job, start, seed, tries)
}

pub proof fn one_more_move(job: Job, order: [StopId], moves: [Move], at: Int) {
  require 0 <= at < moves.size

  spec (best, candidate) = (best_of(job, order, moves[..at]), moved(order, moves[at]))
  claim best_of(job, order, moves[..at + 1])
    == if is_valid(job, candidate) and is_quicker(job, candidate, best) { candidate } else { best }
}

pub proof fn step_of_descent(job: Job, order: [StopId]) {
  spec next = improved(job, order)
  claim if is_quicker(job, next, order) {
    descent(job, next) == descent(job, order)
  } else {
    next == order and descent(job, order) == order
  }
}

proof fn best_is_quickest(job: Job, order: [StopId], listed: [Move]) {
  claim every move in listed {
    not is_quicker(job, order_with(job, order, move), best_of(job, order, listed))
  }

  if not listed.is_empty() { best_is_quickest(job, order, listed[..listed.size - 1]) }
}

proof fn descent_settles(job: Job, order: [StopId]) {
  claim is_settled(job, descent(job, order))
  decreases (time_back(job, order), round_trip_time(job, order))

  if improved(job, order) == order {
    moves.moves_are_listed(job.stops.size, moves.rank_limit)
    best_is_quickest(job, order, moves_for(job.stops.size))
  } else {
    descent_settles(job, improved(job, order))
  }
}

proof fn tries_settle(job: Job, start: [StopId], seed: u64, tries: Int) {
  claim is_settled(job, after_tries(job, start, seed, tries).best)

  if tries > 0 { tries_settle(job, start, seed, tries - 1) }
  prove every order: List<StopId> { is_settled(job, descent(job, order)) } by {
    descent_settles(job, order)
  }
}

proof fn quickest_is_settled(job: Job, order: [StopId]) {
  require not job.has_clock(), round.is_at_most_quickest(job, round_trip_time(job, order))
  claim is_settled(job, order)

  prove every move: Move { round_trip_time(job, order) <= time_with(job, order, move) } by {
    if is_valid(job, moved(order, move)) { progress.rideable_is_distinct(job, moved(order, move)) }
  }
}

pub proof fn search_settles(job: Job, start: [StopId], seed: u64, tries: Int) {
  require is_valid(job, start)
  claim is_settled(job, searched(job, start, seed, tries))

  progress.rideable_is_distinct(job, start)
  progress.rideable_order_is_found(job)
  tries_settle(job, start, seed, tries)
  quickest_round.drawn_is_quickest(job, seed)
  if not job.has_clock() { quickest_is_settled(job, drawn_quickest(job, seed)) }
}

// The first restart is from a round that's back as soon as any.
proof fn restart_is_soonest(job: Job, start: [StopId], seed: u64, tries: Int) {
  require job.has_clock(),
    is_valid(job, start),
    progress.has_rideable_round(job),
    tries >= tries_per_restart
  claim time_back(job, after_tries(job, start, seed, tries).best) <= soonest_back(job)

  if tries > tries_per_restart {
    restart_is_soonest(job, start, seed, tries - 1)
  } else {
    drawn_is_valid(job, start, after_tries(job, start, seed, tries - 1).rng)
  }
}

pub proof fn search_is_soonest(job: Job, start: [StopId], seed: u64, tries: Int) {
  require is_valid(job, start)
  claim if job.has_clock() and tries >= tries_per_restart {
    time_back(job, searched(job, start, seed, tries)) <= soonest_back(job)
  }

  if not job.has_clock() or tries < tries_per_restart { return }
  progress.rideable_by_steps(job, start)
  progress.rideable_order_is_found(job)
  if start.size >= 2 {
    restart_is_soonest(job, start, seed, tries)
  } else {
    only = drawn_round(job, random.new(seed)).order
    drawn_is_valid(job, start, random.new(seed))
    progress.rideable_is_distinct(job, start)
    progress.rideable_is_distinct(job, only)
  }
}

pub proof fn search_is_quickest(job: Job, start: [StopId], seed: u64, tries: Int) {
  require is_valid(job, start)
  claim if not job.has_clock() and tries >= tries_for_quickest {
    round.is_at_most_quickest(job, round_trip_time(job, searched(job, start, seed, tries)))
  }

  progress.rideable_order_is_found(job)
  quickest_round.drawn_is_quickest(job, seed)
  progress.rideable_is_distinct(job, start)
  progress.rideable_is_distinct(job, drawn_quickest(job, seed))
}
