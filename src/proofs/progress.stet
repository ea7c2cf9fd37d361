part of progress

pub proof fn load_after_step(job: Job, visited: u16, stop: Int) {
  require 0 <= stop < job.stops.size, not has_bit(visited, stop)
  claim load_with(job, with_stop(visited, stop)) == load_with(job, visited) + job.stops[stop].change

  sets.total_with_stop(visited, stop, changes_of(job), job.stops.size)
}

pub proof fn load_at_start(job: Job) { claim load_with(job, 0) == job.start_load }

// What the rules ask of a round, apart from that no stop is left out.
spec fn keeps_rules_so_far(job: Job, order: [StopId]) -> Bool {
  opaque

  order.all(stop => stop < job.stops.size)
    and (every stop in 0..job.stops.size { order.count(visited => visited == stop) <= 1 })
    and round.pickups_come_first(job, order)
    and round.load_always_fits(job, order)
}

proof fn one_more_stop(job: Job, earlier: [StopId], last: StopId) {
  spec order = earlier + [last]
  claim keeps_rules_so_far(job, order)
    == (keeps_rules_so_far(job, earlier)
      and last < job.stops.size
      and not earlier.has(last)
      and (every pickup in job.stops[last].after { earlier.has(pickup) })
      and 0 <= load_after(job, order) <= job.capacity)

  prove every count in 0..=earlier.size { order[..count] == earlier[..count] }
  prove every stop in 0..16 {
    order.count(visited => visited == stop)
      == earlier.count(visited => visited == stop) + Int(last == stop)
  }

  prove earlier.has(last) == (earlier.count(visited => visited == Int(last)) > 0)
  prove round.load_always_fits(job, order)
    == (round.load_always_fits(job, earlier) and 0 <= load_after(job, order) <= job.capacity)
}

proof fn rules_by_steps(job: Job, order: [StopId]) {
  claim is_begun(job, order) == keeps_rules_so_far(job, order)
  claim if is_begun(job, order) { load_with(job, stops_in(order)) == load_after(job, order) }

  if order.is_empty() {} else {
    earlier = order[..order.size - 1]
    last = order[order.size - 1]
    rules_by_steps(job, earlier)
    one_more_stop(job, earlier, last)
    if last < job.stops.size and not earlier.has(last) {
      load_after_step(job, stops_in(earlier), last)
      prove is_within(stops_in(job.stops[last].after), stops_in(earlier))
        == every pickup in job.stops[last].after { earlier.has(pickup) }
    }
  }
}

pub proof fn rideable_by_steps(job: Job, order: [StopId]) {
  claim is_rideable(job, order) == (is_begun(job, order) and stops_in(order) == all_stops(job))

  rules_by_steps(job, order)
  prove every stop in 0..job.stops.size {
    (order.count(visited => visited == stop) > 0) == has_bit(stops_in(order), stop)
  }
}

pub proof fn begun_has_size(job: Job, order: [StopId]) {
  require is_begun(job, order)
  claim order.all(stop => stop < job.stops.size) and order.all_distinct(stop => Int(stop))
  claim is_within(stops_in(order), all_stops(job))
  claim order.size <= job.stops.size
  claim (order.size == job.stops.size) == (stops_in(order) == all_stops(job))

  prove order.all(stop => stop < job.stops.size) and order.all_distinct(stop => Int(stop))

  pigeonhole_in_range(order, stop => Int(stop), 0, job.stops.size)
  if stops_in(order) == all_stops(job) {
    pigeonhole(range_list(0, job.stops.size), stop => stop, order.map(stop => Int(stop)))
  }
}

proof fn open_from_start(job: Job, order: [StopId]) {
  require is_begun(job, order), is_open(job, stops_in(order))
  claim has_rideable_round(job)

  if not order.is_empty() { open_from_start(job, order[..order.size - 1]) }
}

pub proof fn rideable_order_is_found(job: Job) {
  claim every order: List<StopId> {
    if is_rideable(job, order) { has_rideable_round(job) }
  } by {
    rideable_by_steps(job, order)
    open_from_start(job, order)
  }
}

proof fn open_set_ends_well(job: Job, visited: u16) {
  require is_open(job, visited), load_fits(job, visited)
  claim load_fits(job, all_stops(job))
  decreases 65_535 - visited

  if range_list(0, 16).first_where(stop => leads_on(job, visited, stop)) is some(stop) {
    open_set_ends_well(job, with_stop(visited, stop))
  }
}

pub proof fn load_at_end(job: Job) {
  claim load_with(job, all_stops(job)) == job.start_load + job.stops.sum(stop => stop.change)
  claim if has_rideable_round(job) { load_fits(job, all_stops(job)) }

  if has_rideable_round(job) { open_set_ends_well(job, 0) }
}

pub proof fn no_choices_between(job: Job, visited: u16, from: Int, to: Int) {
  require 0 <= from <= to <= 16, every stop in from..to { not can_step(job, visited, stop) }
  claim choices_after(job, visited, to) == choices_after(job, visited, from)
}

pub proof fn rideable_is_distinct(job: Job, order: [StopId]) {
  require is_rideable(job, order)
  claim order.size == job.stops.size and every stop in order { stop < job.stops.size }
  claim every j in 0..order.size {
    every i in 0..j { order[i] != order[j] }
  }

  rideable_by_steps(job, order)
  begun_has_size(job, order)
}

pub proof fn rideable_end_load(job: Job, order: [StopId]) {
  require is_rideable(job, order)
  claim load_after(job, order) == load_with(job, all_stops(job))

  rideable_by_steps(job, order)
  rules_by_steps(job, order)
}

pub proof fn each_step_is_allowed(job: Job, order: [StopId], at: Int) {
  require is_begun(job, order), 0 <= at < order.size
  claim can_step(job, stops_in(order[..at]), order[at])

  if at < order.size - 1 { each_step_is_allowed(job, order[..order.size - 1], at) }
}

proof fn drawn_so_far(job: Job, rng: Rng, count: Int) {
  require has_rideable_round(job), 0 <= count <= job.stops.size

  spec order = drawn_order(job, rng, count).order
  claim order.size == count and is_begun(job, order) and is_open(job, stops_in(order))

  if count > 0 {
    earlier = drawn_order(job, rng, count - 1).order
    drawn_so_far(job, rng, count - 1)
    begun_has_size(job, earlier)
  }
}

pub proof fn drawn_is_rideable(job: Job, rng: Rng) {
  require has_rideable_round(job)

  spec order = drawn_order(job, rng, job.stops.size).order
  claim is_rideable(job, order)

  drawn_so_far(job, rng, job.stops.size)
  begun_has_size(job, order)
  rideable_by_steps(job, order)
}
