part of late_start

spec fn is_delayed(job: Job, later: Job, delay: Int) -> Bool {
  delay >= 0
    and later == Job { ..job, leave_at: later.leave_at }
    and job.leave_at is some(leave_at)
    and later.leave_at is some(set_off)
    and set_off == leave_at + delay
}

// Each wait ends at an `opens`, so the bike never has to set off after midnight.
proof fn waits_fit_the_day(job: Job, round: Round, count: Int) {
  require is_round_of(job, round), 0 <= count <= round.visits.size
  claim waiting(round.visits[..count]) >= 0
  claim (job.leave_at else 0) + waiting(round.visits[..count])
    <= min(departure(job, round.order[..count]), 24 * 60 - 1)

  if count > 0 { waits_fit_the_day(job, round, count - 1) }
}

// The bike leaves each stop later by what the waits so far have left of the delay.
proof fn waits_take_up_delay(job: Job, round: Round, later: Job, delay: Int, count: Int) {
  require is_round_of(job, round), is_delayed(job, later, delay), 0 <= count <= round.order.size
  claim departure(later, round.order[..count])
    == departure(job, round.order[..count]) + max(delay - waiting(round.visits[..count]), 0)

  if count > 0 { waits_take_up_delay(job, round, later, delay, count - 1) }
}

proof fn riding_is_unchanged(job: Job, later: Job, order: [StopId], count: Int) {
  require later == Job { ..job, leave_at: later.leave_at }
  claim time_out(later, order, count) == time_out(job, order, count)
  decreases count

  if count > 0 { riding_is_unchanged(job, later, order, count - 1) }
}

proof fn short_delay_is_harmless(job: Job, round: Round, later: Job, delay: Int) {
  require is_round_of(job, round), is_delayed(job, later, delay), delay <= waiting(round.visits)
  require every at in 0..round.visits.size { delay <= (longest_delay(job, round, at) else delay) }
  claim is_valid(later, round.order)
  claim time_back(later, round.order) == round.back_at
  claim round_trip_time(later, round.order) == round.time

  order = round.order
  riding_is_unchanged(job, later, order, order.size)
  waits_take_up_delay(job, round, later, delay, order.size)
  prove every at in 0..order.size {
    is_by(departure(later, order[..at + 1]), job.stops[order[at]].closes)
  }
}

proof fn long_delay_is_late(job: Job, round: Round, later: Job, delay: Int) {
  require is_round_of(job, round), is_delayed(job, later, delay)
  claim every at in 0..round.visits.size {
    if delay > (longest_delay(job, round, at) else delay) {
      not visits_end_in_time(later, round.order)
    }
  } by {
    waits_take_up_delay(job, round, later, delay, at + 1)
  }
}

proof fn delay_shortens_waits(
  job: Job,
  early: Round,
  later: Job,
  late: Round,
  delay: Int,
  count: Int,
) {
  require is_round_of(job, early), is_round_of(later, late), late.order == early.order
  require is_delayed(job, later, delay), 0 <= count <= early.order.size
  claim waiting(late.visits[..count]) == max(waiting(early.visits[..count]) - delay, 0)

  if count > 0 {
    delay_shortens_waits(job, early, later, late, delay, count - 1)
    waits_take_up_delay(job, early, later, delay, count - 1)
  }
}
