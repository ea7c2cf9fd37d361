part of fast

spec fn Searcher.job(self) -> Job { @steps.job }

spec fn Searcher.order_of(self, stops: Row) -> [StopId] { stops[..@size] }

spec fn Searcher.is_valid_row(self, stops: Row) -> Bool {
  is_row(stops, @size) and is_valid(@job(), @order_of(stops))
}

spec fn Searcher.time_in(self, stops: Row) -> Int { round_trip_time(@job(), @order_of(stops)) }

spec fn Searcher.is_timed(self, candidate: Candidate) -> Bool {
  @is_valid_row(candidate.stops)
    and candidate.time == @time_in(candidate.stops)
    and candidate.back_at == time_back(@job(), @order_of(candidate.stops))
}

// A rideable row passes the screen, and one that passes is rideable if its real loads fit.
proof fn screened_row(searcher: Searcher, stops: Row) {
  require is_row(stops, searcher.size)

  spec (job, screen) = (searcher.job(), searcher.screen)
  spec fits = loads_fit(job.start_load, searcher.steps.changes, job.capacity, stops)
  claim is_rideable(job, searcher.order_of(stops))
    == (screen.allows(stops) and (screen.is_exact or fits))

  row_rules.rideable_by_lanes(job, searcher.steps.changes, stops)
  scaling_is_safe(screen, searcher.steps.changes, stops)
}

proof fn move_is_made(searcher: Searcher, stops: Row, move: Move, after: Row) {
  require is_row(stops, searcher.size), is_move(move, searcher.size)
  require every at in 0..16 { after[at] == stops[moves.source(move, at)] }
  claim after == moved(stops, move) and is_row(after, searcher.size)
  claim searcher.order_of(after) == moved(searcher.order_of(stops), move)
  claim searcher.time_in(after)
    == searcher.time_in(stops) + time_added(searcher.job(), 1, stops, move)

  move_times.moved_time(searcher.job(), 1, stops, move)
  move_times.exact_time(searcher.job(), stops)
  move_times.exact_time(searcher.job(), after)
}

spec fn Searcher.has_legs(self, stops: Row, legs: Legs) -> Bool {
  is_row(stops, @size)
    and legs.total == row_time(@job(), 1, stops)
    and @has_places(stops, legs.from, legs.to)
    and @has_leg_times(stops, legs, @size + 1)
}

spec fn Searcher.has_places(self, stops: Row, from: [Place; 17], to: [Place; 17]) -> Bool {
  every cut in 0..17 {
    from[cut] == place_at(@job(), stops, cut - 1) and to[cut] == place_at(@job(), stops, cut)
  }
}

spec fn Searcher.has_leg_times(self, stops: Row, legs: Legs, count: Int) -> Bool {
  every cut in 0..min(count, 17) {
    legs.time[cut] == hop(@job(), 1, stops, cut - 1, cut)
      and legs.turning[cut] == turning_before(@job(), 1, stops, cut)
  }
}

proof fn hop_is_in_table(searcher: Searcher, stops: Row, from: Int, to: Int) {
  require is_row(stops, searcher.size),
    from != to,
    0 <= from < searcher.size or 0 <= to < searcher.size

  spec job = searcher.job()
  claim hop(job, 1, stops, from, to)
    == searcher.times[place_at(job, stops, from)][place_at(job, stops, to)]
}

// Any round's sums fit in an Int.
proof fn sums_fit(job: Job, stops: Row, cut: Int) {
  require 0 <= cut <= 17

  spec most = 17 * max_amount
  claim time_before(job, 1, stops, cut) <= most
    and -most <= turning_before(job, 1, stops, cut) <= most
}

// The time after a lane's move, if it has one that's valid.
spec fn Searcher.lane_time(self, stops: Row, lane: Int) -> Int {
  opaque

  require 0 <= lane < lane_count

  move = move_in(lane) else return @time_in(stops)
  if is_move(move, @size) { time_with(@job(), @order_of(stops), move) } else { @time_in(stops) }
}

spec fn Searcher.estimate_in(self, stops: Row, lane: Int) -> Int {
  require 0 <= lane < lane_count

  @estimator.estimate_in(@screen, stops, lane)
}

spec fn Searcher.has_estimates(self, stops: Row, estimates: Estimates) -> Bool {
  every lane in 0..lane_count { estimates.added[lane] == @estimate_in(stops, lane) }
}

spec fn row_after(stops: Row, move: Move) -> Row {
  opaque

  claim every at in 0..16 { result[at] == stops[moves.source(move, at)] }

  var after = stops
  for at in 0..16 { after[at] = stops[moves.source(move, at)] }
  after
}

// A lane that isn't ruled out has a move that has passed the screen.
proof fn estimated_lane(searcher: Searcher, stops: Row, lane: Int) {
  require searcher.is_valid_row(stops),
    0 <= lane < lane_count,
    searcher.estimate_in(stops, lane) != ruled_out

  spec job = searcher.job()
  claim move_in(lane) is some(move)
    and searcher.screen.keeps(stops, move)
    and searcher.estimate_in(stops, lane) == time_added(job, searcher.estimator.unit, stops, move)
    and searcher.lane_time(stops, lane) == time_with(job, searcher.order_of(stops), move)
}

// A lane whose estimate is above the cutoff for `time` has no valid move that adds less.
proof fn cutoff_is_safe(searcher: Searcher, stops: Row, lane: Int, time: Int) {
  require searcher.is_valid_row(stops), 0 <= lane < lane_count, time <= 0
  claim if searcher.lane_time(stops, lane) < searcher.time_in(stops) + time {
    searcher.estimate_in(stops, lane) <= highest_estimate(searcher.estimator.unit, time)
  }

  if move_in(lane) is some(move)
      and searcher.lane_time(stops, lane) < searcher.time_in(stops) + time {
    move_is_made(searcher, stops, move, row_after(stops, move))
    screened_row(searcher, row_after(stops, move))
    estimates.estimate_is_close(searcher.job(), searcher.estimator.unit, stops, move, time)
  }
}

// This lane's move doesn't beat that of `chosen`, which takes `time`. If there's none, it's -1.
spec fn Searcher.is_beaten(self, stops: Row, lane: Int, chosen: Int, time: Int) -> Bool {
  require 0 <= lane < lane_count

  @lane_time(stops, lane) >= time + Int(lane < chosen)
}

spec fn Searcher.is_chosen(self, stops: Row, chosen: Int, best: Candidate) -> Bool {
  @is_timed(best)
    and if chosen < 0 {
      best.stops == stops
    } else {
      chosen < lane_count
        and best.time == @lane_time(stops, chosen)
        and best.time < @time_in(stops)
        and move_in(chosen) is some(move)
        and @order_of(best.stops) == moved(@order_of(stops), move)
    }
}

proof fn chosen_is_best(searcher: Searcher, stops: Row, chosen: Int, best: Candidate) {
  require not searcher.job().has_clock(), searcher.is_chosen(stops, chosen, best)
  require every lane in 0..batches.batches_for(searcher.size) * batch_size {
    searcher.is_beaten(stops, lane, chosen, best.time)
  }

  spec (job, order) = (searcher.job(), searcher.order_of(stops))
  claim searcher.order_of(best.stops) == improved(job, order)

  prove every move: Move {
    if is_move(move, searcher.size) {
      time_with(job, order, move) >= best.time + Int(batches.lane_of(move) < chosen)
    }
  } by {
    batches.move_has_lane(move, searcher.size)
    unfold searcher.lane_time(stops, batches.lane_of(move))
  }

  if chosen < 0 {
    model.no_move_helps(job, order)
  } else if move_in(chosen) is some(winner) {
    batches.lane_has_move(chosen)
    prove every move: Move {
      if is_move(move, searcher.size) and moves.rank(move) < moves.rank(winner) {
        batches.lane_of(move) < chosen
      }
    } by {
      batches.lanes_follow_ranks(move, winner)
    }

    model.best_move_is_made(job, order, winner)
  }
}

proof fn nothing_is_close(searcher: Searcher, stops: Row) {
  require not searcher.job().has_clock()
  require searcher.is_valid_row(stops), searcher.time_in(stops) <= Int.max_value()
  require every lane in 0..lane_count {
    searcher.estimate_in(stops, lane) > highest_estimate(searcher.estimator.unit, 0)
  }

  claim improved(searcher.job(), searcher.order_of(stops)) == searcher.order_of(stops)

  time = searcher.time_in(stops)
  prove every lane in 0..lane_count { searcher.is_beaten(stops, lane, -1, time) } by {
    cutoff_is_safe(searcher, stops, lane, 0)
  }

  chosen_is_best(searcher, stops, -1, Candidate { stops, time })
}

// With times that weren't scaled, the first lane with the least estimate has the best move, if it
// fits.
proof fn least_is_best(
  searcher: Searcher,
  stops: Row,
  estimates: Estimates,
  least: Int,
  best: Row,
) {
  require searcher.is_valid_row(stops),
    searcher.has_estimates(stops, estimates),
    searcher.estimator.unit == 1
  require not searcher.job().has_clock()
  require least < 0, every lane in 0..lane_count { least <= estimates.added[lane] }

  spec chosen = first_lane_with(estimates.added, least, 0)

  require chosen < lane_count,
    move_in(chosen) is some(move)
      and every at in 0..16 { best[at] == stops[moves.source(move, at)] }

  claim searcher.screen.allows(best) and searcher.time_in(best) == searcher.time_in(stops) + least
  claim if searcher.is_valid_row(best) {
    searcher.order_of(best) == improved(searcher.job(), searcher.order_of(stops))
  }

  estimated_lane(searcher, stops, chosen)
  if move_in(chosen) is some(move) { move_is_made(searcher, stops, move, best) }
  if not searcher.is_valid_row(best) { return }
  time = searcher.time_in(best)
  time_is_limited(searcher, best)
  prove every lane in 0..lane_count { searcher.is_beaten(stops, lane, chosen, time) } by {
    cutoff_is_safe(searcher, stops, lane, least + Int(lane < chosen))
  }

  chosen_is_best(searcher, stops, chosen, Candidate { stops: best, time })
}

proof fn time_is_limited(searcher: Searcher, stops: Row) {
  require is_row(stops, searcher.size)
  claim searcher.time_in(stops) == row_time(searcher.job(), 1, stops)
  claim searcher.time_in(stops) <= searcher.estimator.most_saved()

  move_times.exact_time(searcher.job(), stops)
  estimates.saving_is_limited(searcher.estimator, stops)
}

spec fn Scratch.is_ready_for(self, searcher: Searcher) -> Bool {
  @clearances.is_ready_for(searcher.size)
    and @estimates.is_ready_for(searcher.size)
    and are_settled(searcher, @settled)
}

spec fn are_settled(searcher: Searcher, rows: [Row]) -> Bool {
  every stops in rows {
    stops[0] == stops[1]
      or improved(searcher.job(), searcher.order_of(stops)) == searcher.order_of(stops)
  }
}

spec fn Restarts.are_for(self, job: Job) -> Bool {
  match self {
    :untimed(builder) =>
      builder.steps.job == job and has_rideable_round(job) and not job.has_clock()
    :timed(builder) => builder.is_for(job)
  }
}

spec fn Search.is_of(self, job: Job, start: [StopId], seed: u64) -> Bool {
  @searcher.job() == job and @start == start and @seed == seed
}

// The search is where the model is after as many tries.
spec fn Search.follows_model(self) -> Bool {
  modeled = after_tries(@searcher.job(), @start, @seed, @tries_made)
  @searcher.order_of(@current.stops) == modeled.current
    and @searcher.order_of(@best.stops) == modeled.best
    and @rng == modeled.rng
}
