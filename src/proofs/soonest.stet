part of soonest

proof fn arrival_is_least(job: Job, visited: u16, place: Int, count: Int, last: Int) {
  require visited != 0, 0 <= last < count
  claim soonest_arrival(job, visited, place, count)
    <= soonest_departure(job, visited, last) + leg(job, last + 1, place)

  if last < count - 1 { arrival_is_least(job, visited, place, count - 1, last) }
}

pub proof fn some_stop_is_last(job: Job, visited: u16, place: Int, due: Int, count: Int) {
  require visited != 0, count <= 16, soonest_arrival(job, visited, place, count) <= due < no_way
  claim not last_stops(job, visited, place, due, count).is_empty()

  if count > 0 and soonest_arrival(job, visited, place, count - 1) <= due {
    some_stop_is_last(job, visited, place, due, count - 1)
  }
}

// If this stop can be the last, the others can get the bike there when it's due.
pub proof fn step_back(job: Job, visited: u16, place: Int, due: Int, last: Int) {
  require soonest_departure(job, visited, last) + leg(job, last + 1, place) <= due < no_way
  claim 0 <= last < job.stops.size and has_bit(visited, last)
  claim can_step(job, without_stop(visited, last), last)
  claim job.stops[last].opens <= due_at(job, last, place, due) <= due
  claim soonest_arrival(job, without_stop(visited, last), last + 1, job.stops.size)
    <= due_at(job, last, place, due)
}

proof fn drawn_is_in_time(job: Job, start: Rng, visited: u16, place: Int, due: Int) {
  require job.start_load <= job.capacity
  require soonest_arrival(job, visited, place, job.stops.size) <= due < no_way

  spec order = drawn_before(job, start, visited, place, due).order
  claim is_begun(job, order) and stops_in(order) == visited
  claim visits_end_in_time(job, order) and arrival(job, order, place) <= due

  decreases visited

  if visited == 0 { return }
  some_stop_is_last(job, visited, place, due, job.stops.size)
  (stop, rng) = pick(start, last_stops(job, visited, place, due, job.stops.size))
  if stop is some(last) {
    step_back(job, visited, place, due, last)
    (rest, sooner) = (without_stop(visited, last), due_at(job, last, place, due))
    drawn_is_in_time(job, rng, rest, Int(last) + 1, sooner)
    earlier = drawn_before(job, rng, rest, Int(last) + 1, sooner).order
    round.one_more_visit(job, earlier, last)
  }
}

pub proof fn drawn_is_valid(job: Job, rng: Rng) {
  require job.has_clock(), has_timely_round(job)

  spec order = drawn_soonest(job, rng).order
  claim is_valid(job, order) and time_back(job, order) <= soonest_back(job)

  drawn_is_in_time(job, rng, all_stops(job), workshop, soonest_back(job))
  progress.rideable_by_steps(job, order)
}

proof fn begun_is_no_sooner(job: Job, order: [StopId], place: Int) {
  require is_begun(job, order), visits_end_in_time(job, order), order.size <= 16
  claim soonest_arrival(job, stops_in(order), place, job.stops.size) <= arrival(job, order, place)

  last = order.last() else return
  earlier = order[..order.size - 1]
  begun_is_no_sooner(job, earlier, Int(last) + 1)
  arrival_is_least(job, stops_in(order), place, job.stops.size, last)
}

pub proof fn valid_is_no_sooner(job: Job, order: [StopId]) {
  require job.has_clock(), is_valid(job, order)
  claim has_timely_round(job) and soonest_back(job) <= time_back(job, order)

  progress.rideable_by_steps(job, order)
  progress.rideable_is_distinct(job, order)
  prove round.load_after(job, order[..0]) == job.start_load
  begun_is_no_sooner(job, order, workshop)
}

pub proof fn valid_order_is_found(job: Job) {
  claim every order: List<StopId> {
    if job.has_clock() and is_valid(job, order) {
      has_timely_round(job) and soonest_back(job) <= time_back(job, order)
    }
  } by {
    valid_is_no_sooner(job, order)
  }
}
