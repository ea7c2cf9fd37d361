// Turns the dispatcher's starting round into the round to ride.
import random
import ./builder
import ./job { Job, StopId }
import ./round { Fault, Round, is_round_of, is_valid, ride, round_trip_time }

// What the dispatcher's own round came to.
pub type Start = took(Int) | broke(Fault)

pub data Plan { best: Round, start: Start }

// Says what's wrong with the starting round too.
pub data NoValidRound { fault: Fault }

// Nothing that proposes an order is proved, so each one is checked before it can be printed.
fn checked(job: Job, order: [StopId]) -> Round {
  claim is_round_of(job, result)

  ride(job, order) catch _ { panic("a proposed round breaks a rule") }
}

pub fn plan(job: Job, start: [StopId], seed: u64) -> Plan {
  require job.has_stops(start)
  claim if succeeds { is_round_of(job, result.best) }
  claim if is_valid(job, start) {
    succeeds and round_trip_time(job, result.best.order) <= round_trip_time(job, start)
  }

  given = ride(job, start) catch fault {
    builder = builder.for_job(job) else fail NoValidRound { fault }
    var rng = random.new(seed)
    return Plan { best: checked(job, builder.random_order(edit rng)), start: :broke(fault) }
  }

  Plan { best: given, start: :took(given.time) }
}
