// Sets off later, so that the rider waits at the workshop and not at the customers' doors.
import ./job { Job, TimeOfDay }
import ./planner { Plan }
import ./round { Round, is_round_of, ride }

// A plan, and the job whose `leave_at` its round's times follow from.
pub data Schedule { job: Job, plan: Plan }

// How much later the bike can set off. The waits along the round take up a delay, so a visit only
// ends later by what's left of it, and that mustn't be past its `closes`.
fn spare_minutes(job: Job, round: Round) -> Int {
  proved require is_round_of(job, round)

  var spare = round.visits.sum(visit => visit.wait), waited = 0
  for at, visit in round.visits {
    waited += visit.wait
    if job.stops[round.order[at]].closes is some(closes) {
      spare = min(spare, waited + closes - visit.leave)
    }
  }

  spare
}

// Rides the plan's round again from a later start. What's said of the starting round stays as it
// is.
pub fn postpone(job: Job, plan: Plan) -> Schedule {
  proved require is_round_of(job, plan.best)

  leave_at = job.leave_at else return Schedule { job, plan }
  later = Job { ..job, leave_at: leave_at + spare_minutes(job, plan.best) }
  best = ride(later, plan.best.order) catch _ { panic("the later start breaks a rule") }
  Schedule { job: later, plan: Plan { ..plan, best } }
}
