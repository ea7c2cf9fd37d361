// Turns the dispatcher's starting round into the round to ride.
import random
import ./builder { Builder }
import ./fast
import ./job { Job, StopId }
import ./plain
import ./round { Fault, Round, is_round_of, is_valid, ride, round_trip_time }

pub data Settings { seed: u64, tries: Size, is_plain: Bool = false }

// What the dispatcher's own round came to.
pub type Start = took(Int) | broke(Fault)

pub data Plan { best: Round, start: Start }

// Says what's wrong with the starting round too.
pub data NoValidRound { fault: Fault }

// Nothing that proposes an order is proved, so each one is checked before it can be printed.
fn checked(job: Job, order: [StopId]) -> Round {
  claim is_round_of(job, result)

  ride(job, order) catch _ { panic("a proposed round breaks a rule") }
}

fn search(job: Job, builder: Builder, start: [StopId], settings: Settings) -> Round {
  claim is_round_of(job, result)

  order = if settings.is_plain {
    plain.search(job, builder, start, settings.seed, settings.tries)
  } else {
    fast.search(job, builder, start, settings.seed, settings.tries)
  }

  checked(job, order)
}

pub fn plan(job: Job, start: [StopId], settings: Settings) -> Plan {
  require job.has_stops(start)
  claim if succeeds { is_round_of(job, result.best) }
  claim if is_valid(job, start) {
    succeeds and round_trip_time(job, result.best.order) <= round_trip_time(job, start)
  }

  maybe_builder = builder.for_job(job)
  given = ride(job, start) catch fault {
    builder = maybe_builder else fail NoValidRound { fault }
    var rng = random.new(settings.seed)
    best = search(job, builder, builder.random_order(edit rng), settings)
    return Plan { best, start: :broke(fault) }
  }

  found = search(job, maybe_builder else panic("the starting round is valid"), start, settings)
  Plan { best: if found.time < given.time { found } else { given }, start: :took(given.time) }
}
