// Builds the valid rounds that are back soonest, for both searches. A job with a clock draws each
// new round from here. One with no clock comes by way of quickest_round.stet, which gives it one.
//
// Leaving a stop sooner never hurts, since the bike can wait. So of all the ways to visit a set of
// stops and end at one of them, only the soonest matters, and a table of those says exactly how
// soon the bike can be back.
import random { Rng }
import ./builder { load_of_each_set, set_of }
import ./job { Job, StopId, no_way, place_of, workshop }
import ./progress { all_stops, load_fits }
import ./round { is_valid, time_back }
import ./sets { stops_in, without_stop }
import ./soonest {
  drawn_before, drawn_soonest, has_timely_round, last_stops, soonest_arrival, soonest_back,
  soonest_departure,
}

type Time = Int where 0 <= it <= no_way

pub type TimedBuilder {
  pub readonly job: Job,

  // For each set of stops, the soonest that the bike can leave each of them as the last.
  departures: List<[Time; 16]>,
}
  claim @departures.size <= all_stops(@job) + 1
  claim every set in 0..@departures.size {
    every last in 0..16 {
      @departures[set][last] == soonest_departure(@job, u16(set), last)
    }
  }

pub spec fn TimedBuilder.is_for(self, job: Job) -> Bool {
  @job == job
    and @departures.size == all_stops(job) + 1
    and job.has_clock()
    and has_timely_round(job)
}

spec fn can_go_to(job: Job, visited: u16, place: Int) -> Bool {
  place == workshop or (0 < place <= job.stops.size and not has_bit(visited, place - 1))
}

fn TimedBuilder.arrival(self, visited: u16, place: Int) -> Time {
  proved require visited < @departures.size and can_go_to(@job, visited, place)
  claim result == soonest_arrival(@job, visited, place, @job.stops.size)

  if visited == 0 {
    return (@job.leave_at else 0) + if place == workshop { 0 } else { @job.times[workshop][place] }
  }

  var least: Time = no_way
  for last in 0..@job.stops.size {
    least = min(least, @departures[visited][last] + @job.times[last + 1][place])
  }

  least
}

// The load has to fit once these stops have been visited. `pickups` are those that `last` waits
// for.
fn TimedBuilder.departure(self, visited: u16, last: StopId, pickups: u16) -> Time {
  proved require visited <= @departures.size and load_fits(@job, visited)
  proved require last < @job.stops.size and pickups == stops_in(@job.stops[last].after)
  claim result == soonest_departure(@job, visited, last)

  earlier = visited & ~(u16(1) << last)
  prove earlier == without_stop(visited, last)
  if earlier == visited or (pickups & ~earlier) != 0 { return no_way }
  stop = @job.stops[last]
  end = max(@arrival(earlier, place_of(last)), stop.opens) + stop.stay
  if end < no_way and end <= (stop.closes else end) { end } else { no_way }
}

// Returns none if the job has no clock, or no valid round.
pub fn for_job(job: Job) -> TimedBuilder? {
  claim if result is some(builder) {
    builder.is_for(job)
  } else {
    not (job.has_clock() and has_timely_round(job))
  }

  claim never panics
  claim terminates

  if not job.has_clock() or job.start_load > job.capacity { return none }
  loads = load_of_each_set(job)
  pickups = job.stops.map(stop => set_of(stop.after))
  var builder = TimedBuilder { job, departures: [] }
  builder.departures.reserve(loads.size)
  for visited, load in loads {
    var row: [Time; 16] = [no_way; 16]
    if 0 <= load <= job.capacity {
      for last, awaited in pickups {
        row[last] = builder.departure(u16(visited), u8(last), awaited)
      }
    }

    builder.departures.push(row)
  }

  back_at = builder.arrival(u16(loads.size - 1), workshop)
  if back_at < no_way and back_at <= (job.back_by else back_at) { builder } else { none }
}

// Returns a valid order that's back as soon as any is. Any of those can come up.
pub fn TimedBuilder.random_order(self, edit rng: Rng) -> List<StopId> {
  proved require @is_for(@job)
  spec drawn = drawn_soonest(@job, old rng)
  claim result == drawn.order and rng == drawn.rng
  claim is_valid(@job, result) and time_back(@job, result) <= soonest_back(@job)
  claim never panics
  claim terminates

  // The round grows from its end. The stops that are left have to get the bike to `place` by `due`.
  proof soonest.drawn_is_valid(@job, rng)
  var order = List<StopId>(), choices = List<StopId>()
  var left = u16(@departures.size - 1), place = workshop, due: Int = @arrival(left, workshop)
  while left != 0 {
    spec rest = drawn_before(@job, rng, left, place, due)

    invariant rest.order + order == drawn.order and rest.rng == drawn.rng
    invariant left < @departures.size and can_go_to(@job, left, place)
    invariant soonest_arrival(@job, left, place, @job.stops.size) <= due < no_way
    decreases left

    choices.clear()
    for last in 0..@job.stops.size {
      invariant choices == last_stops(@job, left, place, due, last)

      if @departures[left][last] + @job.times[last + 1][place] <= due { choices.push(u8(last)) }
    }

    proof soonest.some_stop_is_last(@job, left, place, due, @job.stops.size)
    last = rng.choice(choices) else panic("the table said that the bike could be here in time")
    proof soonest.step_back(@job, left, place, due, last)
    prove left & ~(u16(1) << last) == without_stop(left, last)
    stop = @job.stops[last]
    leave_by = due - @job.times[place_of(last)][place]
    due = min(leave_by, stop.closes else leave_by) - stop.stay
    place = place_of(last)
    left &= ~(u16(1) << last)
    order.insert(0, last)
  }

  order
}
