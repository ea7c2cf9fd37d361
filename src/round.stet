// The rules that a round has to keep, and what it costs to ride.
import ./job { Job, StopId, max_amount, max_stops, place_of, workshop }

// Only `ride` makes one of these, so it has been checked against a job.
pub type Round {
  pub readonly order: List<StopId>,
  pub readonly loads: List<Int>,  // The load after each stop.
  pub readonly time: Int,
}

pub type Fault =
  | missing(StopId)
  | repeated(StopId)
  | too_early(delivery: StopId, pickup: StopId)
  | leaves_overloaded
  | overloaded(StopId)
  | runs_short(StopId)

pub spec fn visits_each_stop_once(job: Job, order: [StopId]) -> Bool {
  order.all(stop => stop < job.stops.size)
    and every stop in 0..job.stops.size { order.count(visited => visited == stop) == 1 }
}

pub spec fn pickups_come_first(job: Job, order: [StopId]) -> Bool {
  every at in 0..order.size {
    every pickup in job.stops[order[at]].after { order[..at].has(pickup) }
  }
}

pub spec fn load_after(job: Job, visited: [StopId]) -> Int {
  job.start_load
    + visited.sum(stop => if stop < job.stops.size { job.stops[stop].change } else { 0 })
}

pub spec fn load_always_fits(job: Job, order: [StopId]) -> Bool {
  every count in 0..=order.size { 0 <= load_after(job, order[..count]) <= job.capacity }
}

// The rules that don't depend on the time of day.
pub spec fn is_rideable(job: Job, order: [StopId]) -> Bool {
  visits_each_stop_once(job, order)
    and pickups_come_first(job, order)
    and load_always_fits(job, order)
}

pub spec fn is_valid(job: Job, order: [StopId]) -> Bool { is_rideable(job, order) }

// The travel time from the workshop to the last of the first `count` stops.
pub spec fn time_out(job: Job, order: [StopId], count: Int) -> Int {
  claim result >= 0

  if count <= 0 or count > order.size or not order.all(stop => stop < job.stops.size) { return 0 }
  from = if count == 1 { 0 } else { Int(order[count - 2]) + 1 }
  time_out(job, order, count - 1) + job.times[from][Int(order[count - 1]) + 1]
}

pub spec fn round_trip_time(job: Job, order: [StopId]) -> Int {
  claim result >= 0

  last = order.last() else return 0
  time_out(job, order, order.size)
    + if last < job.stops.size { job.times[Int(last) + 1][0] } else { 0 }
}

// No rideable round has less travel time than this.
pub spec fn is_at_most_quickest(job: Job, time: Int) -> Bool {
  every order: List<StopId> {
    if is_rideable(job, order) { time <= round_trip_time(job, order) }
  }
}

// The round keeps every rule, and its loads and its time are right.
pub spec fn is_round_of(job: Job, round: Round) -> Bool {
  is_valid(job, round.order)
    and round.time == round_trip_time(job, round.order)
    and round.loads.size == round.order.size
    and every at, load in round.loads { load == load_after(job, round.order[..at + 1]) }
}

// The order really has this fault.
pub spec fn has_fault(job: Job, order: [StopId], fault: Fault) -> Bool {
  match fault {
    :missing(stop) => stop < job.stops.size and not order.has(stop)
    :repeated(stop) => order.count(visited => visited == stop) > 1
    :too_early(delivery, pickup) => delivery < job.stops.size
      and job.stops[delivery].after.has(pickup)
      and any at in 0..order.size { order[at] == delivery and not order[..at].has(pickup) }
    :leaves_overloaded => job.start_load > job.capacity
    :overloaded(stop) => any at in 0..order.size {
      order[at] == stop and load_after(job, order[..at + 1]) > job.capacity
    }
    :runs_short(stop) => any at in 0..order.size {
      order[at] == stop and load_after(job, order[..at + 1]) < 0
    }
  }
}

fn check_visits(job: Job, order: [StopId]) {
  require job.has_stops(order)
  claim succeeds == visits_each_stop_once(job, order)
  claim if fails fault { has_fault(job, order, fault) }

  for stop in 0..job.stops.size {
    visits = order.count(visited => visited == stop)
    if visits == 0 { fail Fault.missing(u8(stop)) }
    if visits > 1 { fail Fault.repeated(u8(stop)) }
  }
}

fn check_pickups(job: Job, order: [StopId]) {
  require job.has_stops(order)
  claim succeeds == pickups_come_first(job, order)
  claim if fails fault { has_fault(job, order, fault) }

  for at, stop in order {
    for pickup in job.stops[stop].after {
      if not order[..at].has(pickup) { fail Fault.too_early(stop, pickup) }
    }
  }
}

fn checked_loads(job: Job, order: [StopId]) -> List<Int> {
  require job.has_stops(order)
  claim succeeds == load_always_fits(job, order)
  claim if fails fault { has_fault(job, order, fault) }
  claim if succeeds {
    result.size == order.size
      and every at, load in result { load == load_after(job, order[..at + 1]) }
  }

  if job.start_load > job.capacity { fail Fault.leaves_overloaded }
  var loads = List<Int>(), load: Int = job.start_load
  for stop in order {
    load += job.stops[stop].change
    if load > job.capacity { fail Fault.overloaded(stop) }
    if load < 0 { fail Fault.runs_short(stop) }
    loads.push(load)
  }

  loads
}

proof fn visits_are_limited(job: Job, order: [StopId]) {
  require visits_each_stop_once(job, order)
  claim order.size <= job.stops.size

  prove every j in 0..order.size {
    every i in 0..j { order[i] != order[j] }
  } by {
    stop = Int(order[j])
    count_join(order[..j], order[j..], visited => visited == stop)
  }

  pigeonhole_in_range(order, stop => Int(stop), 0, job.stops.size)
}

fn travel_time(job: Job, order: [StopId]) -> Int {
  require job.has_stops(order)
  proved require order.size <= max_stops
  claim result == round_trip_time(job, order)

  if order.is_empty() { return 0 }
  var time = 0, place = workshop
  for at, stop in order {
    invariant time == time_out(job, order, at) and time <= at * max_amount

    time += job.times[place][place_of(stop)]
    place = place_of(stop)
  }

  time + job.times[place][workshop]
}

// Visits the stops in this order, and fails with a Fault if that breaks a rule.
pub fn ride(job: Job, order: [StopId]) -> Round {
  require job.has_stops(order)
  claim succeeds == is_valid(job, order)
  claim if succeeds { result.order == order and is_round_of(job, result) }
  claim if fails fault { has_fault(job, order, fault) }
  claim never panics
  claim terminates

  check_visits(job, order)
  proof visits_are_limited(job, order)
  check_pickups(job, order)
  Round { order, loads: checked_loads(job, order), time: travel_time(job, order) }
}

pub fn keeps_rules(job: Job, order: [StopId]) -> Bool {
  claim result == is_valid(job, order)
  claim never panics
  claim terminates

  if not job.has_stops(order) { return false }
  _ = ride(job, order) catch _ { return false }
  true
}
