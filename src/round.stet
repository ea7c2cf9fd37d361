// The rules that a round has to keep, and what it costs to ride.
import ./job { Job, StopId, TimeOfDay, max_amount, max_stops, place_of, workshop }

// A round's times are in minutes from the midnight before it leaves.
pub data Visit { arrive: Int, wait: Int, leave: Int }

// Only `ride` makes one of these, so it has been checked against a job.
pub type Round {
  pub readonly order: List<StopId>,
  pub readonly loads: List<Int>,     // The load after each stop.
  pub readonly time: Int,            // The riding alone.
  pub readonly visits: List<Visit>,  // Empty if the job has no clock.
  pub readonly back_at: Int,         // 0 if the job has no clock.
}

pub type Fault =
  | missing(StopId)
  | repeated(StopId)
  | too_early(delivery: StopId, pickup: StopId)
  | leaves_overloaded
  | overloaded(StopId)
  | runs_short(StopId)
  | ends_late(stop: StopId, at: Int, closes: TimeOfDay)
  | back_late(at: Int, back_by: TimeOfDay)

pub spec fn visits_each_stop_once(job: Job, order: [StopId]) -> Bool {
  order.all(stop => stop < job.stops.size)
    and every stop in 0..job.stops.size { order.count(visited => visited == stop) == 1 }
}

pub spec fn pickups_come_first(job: Job, order: [StopId]) -> Bool {
  every at in 0..order.size {
    every pickup in job.stops[order[at]].after { order[..at].has(pickup) }
  }
}

pub spec fn load_after(job: Job, visited: [StopId]) -> Int {
  job.start_load
    + visited.sum(stop => if stop < job.stops.size { job.stops[stop].change } else { 0 })
}

pub spec fn load_always_fits(job: Job, order: [StopId]) -> Bool {
  every count in 0..=order.size { 0 <= load_after(job, order[..count]) <= job.capacity }
}

// The rules that don't depend on the time of day.
pub spec fn is_rideable(job: Job, order: [StopId]) -> Bool {
  visits_each_stop_once(job, order)
    and pickups_come_first(job, order)
    and load_always_fits(job, order)
}

// The travel time between two places. That from a place to itself never counts.
pub spec fn leg(job: Job, from: Int, to: Int) -> Int {
  claim 0 <= result <= max_amount

  are_places = 0 <= from <= job.stops.size and 0 <= to <= job.stops.size
  if are_places and from != to { job.times[from][to] } else { 0 }
}

pub spec fn place_after(visited: [StopId]) -> Int {
  if visited.last() is some(stop) { Int(stop) + 1 } else { 0 }
}

// The bike waits for the stop to open, and then stays.
pub spec fn visit_end(job: Job, stop: Int, arrival: Int) -> Int {
  if stop < 0 or stop >= job.stops.size { return arrival }
  max(arrival, job.stops[stop].opens) + job.stops[stop].stay
}

// When the bike leaves the last of these stops, or the workshop if there are none.
pub spec fn departure(job: Job, visited: [StopId]) -> Int {
  claim 0 <= result < 24 * 60 + visited.size * 2 * max_amount

  last = visited.last() else return job.leave_at else 0
  earlier = visited[..visited.size - 1]
  visit_end(job, last, departure(job, earlier) + leg(job, place_after(earlier), Int(last) + 1))
}

pub spec fn arrival(job: Job, visited: [StopId], place: Int) -> Int {
  departure(job, visited) + leg(job, place_after(visited), place)
}

// Without a clock this is the same for every round, so it settles nothing.
pub spec fn time_back(job: Job, order: [StopId]) -> Int {
  claim result >= 0

  if job.has_clock() { arrival(job, order, 0) } else { 0 }
}

pub spec fn is_by(time: Int, latest: TimeOfDay?) -> Bool {
  if latest is some(limit) { time <= limit } else { true }
}

pub spec fn visits_end_in_time(job: Job, order: [StopId]) -> Bool {
  every at in 0..order.size {
    order[at] < job.stops.size
      and is_by(departure(job, order[..at + 1]), job.stops[order[at]].closes)
  }
}

pub spec fn keeps_hours(job: Job, order: [StopId]) -> Bool {
  not job.has_clock()
    or (visits_end_in_time(job, order) and is_by(time_back(job, order), job.back_by))
}

pub spec fn is_valid(job: Job, order: [StopId]) -> Bool {
  is_rideable(job, order) and keeps_hours(job, order)
}

// The travel time from the workshop to the last of the first `count` stops.
pub spec fn time_out(job: Job, order: [StopId], count: Int) -> Int {
  claim result >= 0

  if count <= 0 or count > order.size or not order.all(stop => stop < job.stops.size) { return 0 }
  from = if count == 1 { 0 } else { Int(order[count - 2]) + 1 }
  time_out(job, order, count - 1) + job.times[from][Int(order[count - 1]) + 1]
}

pub spec fn round_trip_time(job: Job, order: [StopId]) -> Int {
  claim result >= 0

  last = order.last() else return 0
  time_out(job, order, order.size)
    + if last < job.stops.size { job.times[Int(last) + 1][0] } else { 0 }
}

// The quicker round is back sooner, or else as soon and with less travel time.
pub spec fn is_quicker(job: Job, order: [StopId], other: [StopId]) -> Bool {
  time_back(job, order) < time_back(job, other)
    or (time_back(job, order) == time_back(job, other)
      and round_trip_time(job, order) < round_trip_time(job, other))
}

// No rideable round has less travel time than this.
pub spec fn is_at_most_quickest(job: Job, time: Int) -> Bool {
  every order: List<StopId> {
    if is_rideable(job, order) { time <= round_trip_time(job, order) }
  }
}

// These are the times of the first visits, as many as there are.
spec fn are_visits_of(job: Job, order: [StopId], visits: [Visit]) -> Bool {
  visits.size <= order.size and every at, visit in visits {
    order[at] < job.stops.size
      and visit.arrive == arrival(job, order[..at], Int(order[at]) + 1)
      and visit.wait == max(job.stops[order[at]].opens - visit.arrive, 0)
      and visit.leave == departure(job, order[..at + 1])
  }
}

// The round keeps every rule, and its loads and its times are right.
pub spec fn is_round_of(job: Job, round: Round) -> Bool {
  is_valid(job, round.order)
    and round.time == round_trip_time(job, round.order)
    and round.back_at == time_back(job, round.order)
    and round.visits.size == (if job.has_clock() { round.order.size } else { 0 })
    and are_visits_of(job, round.order, round.visits)
    and round.loads.size == round.order.size
    and every at, load in round.loads { load == load_after(job, round.order[..at + 1]) }
}

// The printed times follow one from another, and nobody is visited while they're out. This goes by
// the job's own figures, and not by the functions above.
pub spec fn customers_are_in(job: Job, round: Round) -> Bool {
  leave_at = job.leave_at else return true
  (order, visits) = (round.order, round.visits)
  if visits.size != order.size or not order.all(stop => stop < job.stops.size) { return false }
  back_at = if order.last() is some(last) {
    visits[order.size - 1].leave + job.times[Int(last) + 1][0]
  } else {
    leave_at
  }

  round.back_at == back_at and back_at <= (job.back_by else back_at) and every at, visit in visits {
    stop = job.stops[order[at]]
    left = if at == 0 { leave_at } else { visits[at - 1].leave }
    from = if at == 0 { 0 } else { Int(order[at - 1]) + 1 }
    start = visit.arrive + visit.wait
    visit.arrive == left + job.times[from][Int(order[at]) + 1]
      and start == max(visit.arrive, stop.opens)
      and visit.leave == start + stop.stay
      and visit.leave <= (stop.closes else visit.leave)
  }
}

// The order really has this fault. Lateness only counts if nothing else is wrong before it.
pub spec fn has_fault(job: Job, order: [StopId], fault: Fault) -> Bool {
  match fault {
    :missing(stop) => stop < job.stops.size and not order.has(stop)
    :repeated(stop) => order.count(visited => visited == stop) > 1
    :too_early(delivery, pickup) => delivery < job.stops.size
      and job.stops[delivery].after.has(pickup)
      and any at in 0..order.size { order[at] == delivery and not order[..at].has(pickup) }
    :leaves_overloaded => job.start_load > job.capacity
    :overloaded(stop) => any at in 0..order.size {
      order[at] == stop and load_after(job, order[..at + 1]) > job.capacity
    }
    :runs_short(stop) => any at in 0..order.size {
      order[at] == stop and load_after(job, order[..at + 1]) < 0
    }
    :ends_late(stop, time, closes) => job.has_clock()
      and is_rideable(job, order)
      and any at in 0..order.size {
        order[at] == stop
          and visits_end_in_time(job, order[..at])
          and time == departure(job, order[..at + 1])
          and job.stops[stop].closes == closes
          and time > closes
      }
    :back_late(time, back_by) => job.has_clock()
      and is_rideable(job, order)
      and visits_end_in_time(job, order)
      and time == time_back(job, order)
      and job.back_by == back_by
      and time > back_by
  }
}

fn check_visits(job: Job, order: [StopId]) {
  require job.has_stops(order)
  claim succeeds == visits_each_stop_once(job, order)
  claim if fails fault { has_fault(job, order, fault) }

  for stop in 0..job.stops.size {
    visits = order.count(visited => visited == stop)
    if visits == 0 { fail Fault.missing(u8(stop)) }
    if visits > 1 { fail Fault.repeated(u8(stop)) }
  }
}

fn check_pickups(job: Job, order: [StopId]) {
  require job.has_stops(order)
  claim succeeds == pickups_come_first(job, order)
  claim if fails fault { has_fault(job, order, fault) }

  for at, stop in order {
    for pickup in job.stops[stop].after {
      if not order[..at].has(pickup) { fail Fault.too_early(stop, pickup) }
    }
  }
}

fn checked_loads(job: Job, order: [StopId]) -> List<Int> {
  require job.has_stops(order)
  claim succeeds == load_always_fits(job, order)
  claim if fails fault { has_fault(job, order, fault) }
  claim if succeeds {
    result.size == order.size
      and every at, load in result { load == load_after(job, order[..at + 1]) }
  }

  if job.start_load > job.capacity { fail Fault.leaves_overloaded }
  var loads = List<Int>(), load: Int = job.start_load
  for stop in order {
    load += job.stops[stop].change
    if load > job.capacity { fail Fault.overloaded(stop) }
    if load < 0 { fail Fault.runs_short(stop) }
    loads.push(load)
  }

  loads
}

proof fn visits_are_limited(job: Job, order: [StopId]) {
  require visits_each_stop_once(job, order)
  claim order.size <= job.stops.size
  claim every j in 0..order.size {
    every i in 0..j { order[i] != order[j] }
  }

  prove every j in 0..order.size {
    every i in 0..j { order[i] != order[j] }
  } by {
    stop = Int(order[j])
    count_join(order[..j], order[j..], visited => visited == stop)
  }

  pigeonhole_in_range(order, stop => Int(stop), 0, job.stops.size)
}

fn travel_time(job: Job, order: [StopId]) -> Int {
  require job.has_stops(order)
  proved require order.size <= max_stops
  claim result == round_trip_time(job, order)

  if order.is_empty() { return 0 }
  var time = 0, place = workshop
  for at, stop in order {
    invariant time == time_out(job, order, at) and time <= at * max_amount

    time += job.times[place][place_of(stop)]
    place = place_of(stop)
  }

  time + job.times[place][workshop]
}

pub proof fn one_more_visit(job: Job, earlier: [StopId], last: StopId) {
  require last < job.stops.size

  spec order = earlier + [last]
  claim departure(job, order) == visit_end(job, last, arrival(job, earlier, Int(last) + 1))
  claim visits_end_in_time(job, order)
    == (visits_end_in_time(job, earlier) and is_by(departure(job, order), job.stops[last].closes))
}

pub proof fn hours_are_kept(job: Job, round: Round) {
  require is_round_of(job, round)
  claim customers_are_in(job, round)

  order = round.order
  visits_are_limited(job, order)
}

data Timetable { visits: List<Visit>, back_at: Int }

fn checked_timetable(job: Job, order: [StopId]) -> Timetable {
  require job.has_stops(order)
  proved require is_rideable(job, order)
  claim succeeds == keeps_hours(job, order)
  claim if fails fault { has_fault(job, order, fault) }
  claim if succeeds {
    result.back_at == time_back(job, order)
      and result.visits.size == (if job.has_clock() { order.size } else { 0 })
      and are_visits_of(job, order, result.visits)
  }

  leave_at = job.leave_at else return Timetable { visits: [], back_at: 0 }
  proof visits_are_limited(job, order)
  var visits = List<Visit>(), now: Int = leave_at, place = workshop
  for at, id in order {
    invariant now == departure(job, order[..at]) and place == place_after(order[..at])
    invariant visits_end_in_time(job, order[..at])
    invariant visits.size == at and are_visits_of(job, order, visits)

    stop = job.stops[id]
    arrive = now + job.times[place][place_of(id)]
    wait = max(stop.opens - arrive, 0)
    now = arrive + wait + stop.stay
    if stop.closes is some(closes) and now > closes { fail Fault.ends_late(id, now, closes) }
    visits.push(Visit { arrive, wait, leave: now })
    place = place_of(id)
  }

  back_at = if order.is_empty() { now } else { now + job.times[place][workshop] }
  if job.back_by is some(back_by) and back_at > back_by { fail Fault.back_late(back_at, back_by) }
  Timetable { visits, back_at }
}

// Visits the stops in this order, and fails with a Fault if that breaks a rule.
pub fn ride(job: Job, order: [StopId]) -> Round {
  require job.has_stops(order)
  claim succeeds == is_valid(job, order)
  claim if succeeds { result.order == order and is_round_of(job, result) }
  claim if fails fault { has_fault(job, order, fault) }
  claim never panics
  claim terminates

  check_visits(job, order)
  proof visits_are_limited(job, order)
  check_pickups(job, order)
  loads = checked_loads(job, order)
  Timetable { visits, back_at } = checked_timetable(job, order)
  Round { order, loads, time: travel_time(job, order), visits, back_at }
}

pub fn Round.is_quicker_than(self, other: Round) -> Bool {
  @back_at < other.back_at or (@back_at == other.back_at and @time < other.time)
}

pub fn keeps_rules(job: Job, order: [StopId]) -> Bool {
  claim result == is_valid(job, order)
  claim never panics
  claim terminates

  if not job.has_stops(order) { return false }
  _ = ride(job, order) catch _ { return false }
  true
}
