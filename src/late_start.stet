// Sets off later, so that the rider waits at the workshop and not at the customers' doors.
part proofs/late_start

import ./job { Job, StopId, TimeOfDay }
import ./planner { Plan }
import ./round {
  Round, Visit, departure, is_by, is_round_of, is_valid, ride, round_trip_time, time_back, time_out,
  visits_end_in_time,
}

// A plan, and the job whose `leave_at` its round's times follow from.
pub data Schedule { job: Job, plan: Plan }

spec fn waiting(visits: [Visit]) -> Int { visits.sum(visit => visit.wait) }

// The longest delay that doesn't make this visit end late, if it has a `closes`.
spec fn longest_delay(job: Job, round: Round, at: Int) -> Int? {
  require 0 <= at < min(round.order.size, round.visits.size), round.order[at] < job.stops.size

  closes = try job.stops[round.order[at]].closes
  waiting(round.visits[..at + 1]) + closes - round.visits[at].leave
}

// How much later the bike can set off. The waits along the round take up a delay, so a visit only
// ends later by what's left of it, and that mustn't be past its `closes`.
fn spare_minutes(job: Job, round: Round) -> Int {
  proved require is_round_of(job, round)
  claim 0 <= result <= waiting(round.visits)
  claim every at in 0..round.visits.size { result <= (longest_delay(job, round, at) else result) }
  claim result == waiting(round.visits)
    or any at in 0..round.visits.size { longest_delay(job, round, at) == result }

  proof waits_fit_the_day(job, round, round.visits.size)
  var spare = round.visits.sum(visit => visit.wait), waited = 0
  for at, visit in round.visits {
    invariant waited == waiting(round.visits[..at]) and 0 <= spare <= waiting(round.visits)
    invariant every k in 0..at { spare <= (longest_delay(job, round, k) else spare) }
    invariant spare == waiting(round.visits)
      or any k in 0..at { longest_delay(job, round, k) == spare }

    proof waits_fit_the_day(job, round, at + 1)
    waited += visit.wait
    if job.stops[round.order[at]].closes is some(closes) {
      spare = min(spare, waited + closes - visit.leave)
    }
  }

  spare
}

// Rides the plan's round again from a later start. What's said of the starting round stays as it
// is.
pub fn postpone(job: Job, plan: Plan) -> Schedule {
  proved require is_round_of(job, plan.best)

  spec early = plan.best
  spec late = result.plan.best
  claim result.job == Job { ..job, leave_at: result.job.leave_at }
  claim result.job.has_clock() == job.has_clock()
  claim result.plan.start == plan.start
  claim late.order == early.order
    and late.loads == early.loads
    and late.time == early.time
    and late.back_at == early.back_at

  // The round still keeps every rule, and its times are right for when it sets off.
  claim is_round_of(result.job, late)

  // It never sets off sooner, and each minute at the workshop is a minute less at a door.
  claim if job.leave_at is some(leave_at) and result.job.leave_at is some(set_off) {
    set_off >= leave_at and set_off - leave_at == waiting(early.visits) - waiting(late.visits)
  }

  // The rider only still waits if any later start would end a visit after its `closes`.
  claim if waiting(late.visits) != 0 and result.job.leave_at is some(set_off) {
    every time: TimeOfDay {
      if time > set_off {
        not visits_end_in_time(Job { ..job, leave_at: time }, late.order)
      }
    }
  }

  claim if waiting(early.visits) == 0 { result == Schedule { job, plan } }
  claim never panics
  claim terminates

  leave_at = job.leave_at else return Schedule { job, plan }
  proof waits_fit_the_day(job, plan.best, plan.best.visits.size)
  delay = spare_minutes(job, plan.best)
  later = Job { ..job, leave_at: leave_at + delay }
  proof short_delay_is_harmless(job, plan.best, later, delay)
  best = ride(later, plan.best.order) catch _ { panic("the later start breaks a rule") }
  proof delay_shortens_waits(job, plan.best, later, best, delay, best.visits.size)
  prove every time: TimeOfDay {
    if time > leave_at + delay and delay < waiting(plan.best.visits) {
      not visits_end_in_time(Job { ..job, leave_at: time }, best.order)
    }
  } by {
    if time > leave_at + delay {
      long_delay_is_late(job, plan.best, Job { ..job, leave_at: time }, time - leave_at)
    }
  }

  Schedule { job: later, plan: Plan { ..plan, best } }
}
