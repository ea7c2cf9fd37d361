part of quickest_round

import ../round { departure, is_valid, time_back, time_out }

proof fn same_rules(job: Job, order: [StopId]) {
  spec timed = nonstop_from_midnight(job)
  claim is_rideable(timed, order) == is_rideable(job, order)
}

proof fn never_waits(job: Job, order: [StopId], count: Int) {
  require job.has_stops(order), order.all_distinct(stop => Int(stop)), 0 <= count <= order.size
  claim departure(nonstop_from_midnight(job), order[..count]) == time_out(job, order, count)

  if count > 0 { never_waits(job, order, count - 1) }
}

proof fn is_back_after_travel(job: Job, order: [StopId]) {
  require is_rideable(job, order)

  spec timed = nonstop_from_midnight(job)
  claim is_valid(timed, order) and time_back(timed, order) == round_trip_time(job, order)

  same_rules(job, order)
  progress.rideable_by_steps(job, order)
  progress.begun_has_size(job, order)
  never_waits(job, order, order.size)
}

pub proof fn drawn_is_quickest(job: Job, seed: u64) {
  require progress.has_rideable_round(job)

  spec (timed, drawn) = (nonstop_from_midnight(job), drawn_quickest(job, seed))
  claim soonest.has_timely_round(timed)
  claim is_rideable(job, drawn) and is_at_most_quickest(job, round_trip_time(job, drawn))

  prove every order: List<StopId> {
    if is_rideable(job, order) {
      soonest.has_timely_round(timed) and soonest.soonest_back(timed) <= round_trip_time(job, order)
    }
  } by {
    is_back_after_travel(job, order)
    soonest.valid_is_no_sooner(timed, order)
  }

  // Some round is rideable, so the timed job has one to draw.
  progress.drawn_is_rideable(job, random.new(seed))
  soonest.drawn_is_valid(timed, random.new(seed))
  same_rules(job, drawn)

  // The drawn round is back soonest, and that's its travel time.
  is_back_after_travel(job, drawn)
}
