// Turns the dispatcher's starting round into the round to ride.
import random
import ./effort
import ./fast
import ./job { Job, StopId }
import ./model { drawn_round, is_settled, searched }
import ./plain
import ./progress { drawn_order }
import ./round {
  Fault, Round, has_fault, is_quicker, is_rideable, is_round_of, is_valid, ride, round_trip_time,
  time_back,
}
import ./soonest
import ./timed_builder

pub data Settings { seed: u64, tries: Size, is_plain: Bool = false }

// What the dispatcher's own round came to.
pub type Start = took(time: Int, back_at: Int) | broke(Fault)

pub data Plan { best: Round, start: Start }

// Says what's wrong with the starting round too, and whether the job would have a round without its
// hours.
pub data NoValidRound { fault: Fault, is_due_to_hours: Bool }

// Works out the loads and the time of an order that a search has given.
fn checked(job: Job, order: [StopId]) -> Round {
  proved require is_valid(job, order)
  claim result.order == order and is_round_of(job, result)

  ride(job, order) catch _ { panic("a proposed round breaks a rule") }
}

// What the search starts from, if the dispatcher's round isn't valid.
spec fn drawn_start(job: Job, seed: u64) -> [StopId] { drawn_round(job, random.new(seed)).order }

fn rideable_order(job: Job, settings: Settings) -> List<StopId>? {
  claim if result is some(order) {
    is_rideable(job, order)
      and order == drawn_order(job, random.new(settings.seed), job.stops.size).order
  } else {
    every order: List<StopId> { not is_rideable(job, order) }
  }

  proof progress.rideable_order_is_found(job)
  if settings.is_plain {
    plain.rideable_order(job, settings.seed)
  } else {
    fast.rideable_order(job, settings.seed)
  }
}

// Returns a valid order to take the place of a starting round that has this fault.
fn valid_order(job: Job, settings: Settings, fault: Fault) -> List<StopId> {
  claim if succeeds {
    is_valid(job, result) and result == drawn_start(job, settings.seed)
  }

  claim if fails refusal {
    refusal.fault == fault
      and (every order: List<StopId> { not is_valid(job, order) })
      and refusal.is_due_to_hours == any order: List<StopId> { is_rideable(job, order) }
  }

  rideable = rideable_order(job, settings) else fail NoValidRound { fault, is_due_to_hours: false }
  if not job.has_clock() { return rideable }
  proof soonest.valid_order_is_found(job)
  builder = timed_builder.for_job(job) else fail NoValidRound { fault, is_due_to_hours: true }
  var rng = random.new(settings.seed)
  builder.random_order(edit rng)
}

fn search(job: Job, start: [StopId], settings: Settings) -> Round {
  proved require is_valid(job, start)
  claim is_round_of(job, result)
  claim result.order == searched(job, start, settings.seed, settings.tries)
  claim is_settled(job, result.order)
  claim if settings.tries >= effort.tries_for_quickest {
    if job.has_clock() {
      result.back_at <= soonest.soonest_back(job)
    } else {
      round.is_at_most_quickest(job, result.time)
    }
  }

  proof model.search_is_quickest(job, start, settings.seed, settings.tries)
  proof model.search_is_soonest(job, start, settings.seed, settings.tries)
  proof model.search_settles(job, start, settings.seed, settings.tries)
  order = if settings.is_plain {
    plain.search(job, start, settings.seed, settings.tries)
  } else {
    fast.search(job, start, settings.seed, settings.tries)
  }

  checked(job, order)
}

pub fn plan(job: Job, start: [StopId], settings: Settings) -> Plan {
  require job.has_stops(start)
  claim if succeeds { is_round_of(job, result.best) }
  claim if is_valid(job, start) { succeeds and not is_quicker(job, start, result.best.order) }

  // The rider never gets a later return, or with no clock a longer ride, than the dispatcher
  // planned.
  claim if is_valid(job, start) and succeeds {
    if job.has_clock() {
      result.best.back_at <= time_back(job, start)
    } else {
      result.best.time <= round_trip_time(job, start)
    }
  }

  // What's said of the starting round is true.
  claim if succeeds {
    match result.start {
      :took(time, back_at) => is_valid(job, start)
        and time == round_trip_time(job, start)
        and back_at == time_back(job, start)
      :broke(fault) => not is_valid(job, start) and has_fault(job, start, fault)
    }
  }

  // A job is refused only if no order at all is valid.
  claim if fails {
    every order: List<StopId> { not is_valid(job, order) }
  }

  claim if fails refusal { has_fault(job, start, refusal.fault) }

  // The hours are blamed just if there's a round without them.
  claim if fails refusal {
    refusal.is_due_to_hours == any order: List<StopId> { is_rideable(job, order) }
  }

  // A valid starting round is kept unless the new one is quicker.
  claim if is_valid(job, start) and succeeds and result.best.order != start {
    is_quicker(job, result.best.order, start)
  }

  // The dispatcher can't do better by reversing or relocating one run of stops.
  claim if succeeds { is_settled(job, result.best.order) }

  // With a clock, and 32 tries or more, no valid round is back sooner. This claim and the next give
  // the number that README.md promises, so that a change to effort.stet can't weaken them.
  claim if succeeds and job.has_clock() and settings.tries >= 32 {
    every order: List<StopId> {
      if is_valid(job, order) { result.best.back_at <= time_back(job, order) }
    }
  }

  // With no clock, and 32 tries or more, no valid round has less travel time.
  claim if succeeds and not job.has_clock() and settings.tries >= 32 {
    every order: List<StopId> {
      if is_valid(job, order) { result.best.time <= round_trip_time(job, order) }
    }
  }

  // The round is the one that this seed and number of tries give, by the search that was asked for.
  spec origin = if is_valid(job, start) { start } else { drawn_start(job, settings.seed) }
  claim if succeeds {
    result.best.order == searched(job, origin, settings.seed, settings.tries)
  }

  claim if settings.is_plain {
    fast.rideable_order never called and fast.search never called
  } else {
    plain.rideable_order never called and plain.search never called
  }

  // A job that has a valid round always gets one. The lazy builder recurses once for each stop.
  claim never panics except ["deep recursion"]
  claim terminates

  proof soonest.valid_order_is_found(job)
  given = ride(job, start) catch fault {
    first = valid_order(job, settings, fault)
    return Plan { best: search(job, first, settings), start: :broke(fault) }
  }

  found = search(job, start, settings)
  proof model.start_is_kept_or_beaten(job, start, settings.seed, settings.tries)
  Plan {
    best: if found.is_quicker_than(given) { found } else { given },
    start: :took(given.time, given.back_at),
  }
}

// The same seed gives the same plan, or the same refusal, from either search.
pub proof fn both_searches_agree(job: Job, start: [StopId], seed: u64, tries: Size) {
  require job.has_stops(start)

  spec fast_plan = plan(job, start, Settings { seed, tries, is_plain: false })
  spec plain_plan = plan(job, start, Settings { seed, tries, is_plain: true })
  claim if plain_plan succeeds { fast_plan == plain_plan }
  claim if plain_plan fails refusal { fast_plan fails refusal }
}
