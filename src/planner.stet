// Turns the dispatcher's starting round into the round to ride.
import random
import ./fast
import ./job { Job, StopId }
import ./model { is_settled, searched }
import ./plain
import ./progress { drawn_order }
import ./round { Fault, Round, has_fault, is_round_of, is_valid, ride, round_trip_time }

pub data Settings { seed: u64, tries: Size, is_plain: Bool = false }

// What the dispatcher's own round came to.
pub type Start = took(Int) | broke(Fault)

pub data Plan { best: Round, start: Start }

// Says what's wrong with the starting round too.
pub data NoValidRound { fault: Fault }

// Works out the loads and the time of an order that a search has given.
fn checked(job: Job, order: [StopId]) -> Round {
  proved require is_valid(job, order)
  claim result.order == order and is_round_of(job, result)

  ride(job, order) catch _ { panic("a proposed round breaks a rule") }
}

// What the search starts from, if the dispatcher's round isn't valid.
spec fn drawn_start(job: Job, seed: u64) -> [StopId] {
  drawn_order(job, random.new(seed), job.stops.size).order
}

fn first_order(job: Job, settings: Settings) -> List<StopId>? {
  claim if result is some(order) {
    is_valid(job, order) and order == drawn_start(job, settings.seed)
  } else {
    every order: List<StopId> { not is_valid(job, order) }
  }

  proof progress.valid_order_is_found(job)
  if settings.is_plain {
    plain.first_order(job, settings.seed)
  } else {
    fast.first_order(job, settings.seed)
  }
}

fn search(job: Job, start: [StopId], settings: Settings) -> Round {
  proved require is_valid(job, start)
  claim is_round_of(job, result)
  claim result.order == searched(job, start, settings.seed, settings.tries)
  claim is_settled(job, result.order)

  proof model.search_settles(job, start, settings.seed, settings.tries)
  order = if settings.is_plain {
    plain.search(job, start, settings.seed, settings.tries)
  } else {
    fast.search(job, start, settings.seed, settings.tries)
  }

  checked(job, order)
}

pub fn plan(job: Job, start: [StopId], settings: Settings) -> Plan {
  require job.has_stops(start)
  claim if succeeds { is_round_of(job, result.best) }
  claim if is_valid(job, start) {
    succeeds and round_trip_time(job, result.best.order) <= round_trip_time(job, start)
  }

  // What's said of the starting round is true.
  claim if succeeds {
    match result.start {
      :took(time) => is_valid(job, start) and time == round_trip_time(job, start)
      :broke(fault) => not is_valid(job, start) and has_fault(job, start, fault)
    }
  }

  // A job is refused only if no order at all is valid.
  claim if fails {
    every order: List<StopId> { not is_valid(job, order) }
  }

  claim if fails refusal { has_fault(job, start, refusal.fault) }

  // A valid starting round is kept unless the new one is quicker.
  claim if is_valid(job, start) and succeeds and result.best.order != start {
    result.best.time < round_trip_time(job, start)
  }

  // The dispatcher can't do better by reversing or relocating one run of stops.
  claim if succeeds { is_settled(job, result.best.order) }

  // The round is the one that this seed and number of tries give, by the search that was asked for.
  spec origin = if is_valid(job, start) { start } else { drawn_start(job, settings.seed) }
  claim if succeeds {
    result.best.order == searched(job, origin, settings.seed, settings.tries)
  }

  claim if settings.is_plain {
    fast.first_order never called and fast.search never called
  } else {
    plain.first_order never called and plain.search never called
  }

  // A job that has a valid round always gets one. The lazy builder recurses once for each stop.
  claim never panics except ["deep recursion"]
  claim terminates

  given = ride(job, start) catch fault {
    first = first_order(job, settings) else fail NoValidRound { fault }
    return Plan { best: search(job, first, settings), start: :broke(fault) }
  }

  found = search(job, start, settings)
  proof model.start_is_kept_or_beaten(job, start, settings.seed, settings.tries)
  Plan { best: if found.time < given.time { found } else { given }, start: :took(given.time) }
}

// The same seed gives the same plan, or the same refusal, from either search.
pub proof fn both_searches_agree(job: Job, start: [StopId], seed: u64, tries: Size) {
  require job.has_stops(start)

  spec fast_plan = plan(job, start, Settings { seed, tries, is_plain: false })
  spec plain_plan = plan(job, start, Settings { seed, tries, is_plain: true })
  claim if plain_plan succeeds { fast_plan == plain_plan }
  claim if plain_plan fails refusal { fast_plan fails refusal }
}
