// Builds valid rounds for a job with a clock, for both searches. Leaving a stop sooner never hurts,
// since the bike can wait. So of all the ways to visit a set of stops and end at one of them, only
// the soonest matters, and a table of those says exactly how soon the bike can be back.
import random { Rng }
import ./builder { load_of_each_set, set_of }
import ./job { Job, StopId, no_way, place_of, workshop }
import ./round { is_valid }
import ./soonest { drawn_soonest }

type Time = Int where 0 <= it <= no_way

pub type TimedBuilder {
  pub readonly job: Job,

  // For each set of stops, the soonest that the bike can leave each of them as the last.
  departures: List<[Time; 16]>,
}

fn TimedBuilder.arrival(self, visited: u16, place: Int) -> Time {
  if visited == 0 {
    return (@job.leave_at else 0) + if place == workshop { 0 } else { @job.times[workshop][place] }
  }

  var soonest: Time = no_way
  for last in 0..@job.stops.size {
    soonest = min(soonest, @departures[visited][last] + @job.times[last + 1][place])
  }

  soonest
}

// The load has to fit once these stops have been visited. `pickups` are those that `last` waits
// for.
fn TimedBuilder.departure(self, visited: u16, last: StopId, pickups: u16) -> Time {
  earlier = visited & ~(u16(1) << last)
  if earlier == visited or (pickups & ~earlier) != 0 { return no_way }
  stop = @job.stops[last]
  end = max(@arrival(earlier, place_of(last)), stop.opens) + stop.stay
  if end < no_way and end <= (stop.closes else end) { end } else { no_way }
}

fn TimedBuilder.all_stops(self) -> u16 { u16(@departures.size - 1) }

// Returns none if the job has no clock, or no valid round.
pub fn for_job(job: Job) -> TimedBuilder? {
  if not job.has_clock() or job.start_load > job.capacity { return none }
  loads = load_of_each_set(job)
  pickups = job.stops.map(stop => set_of(stop.after))
  var builder = TimedBuilder { job, departures: [] }
  builder.departures.reserve(loads.size)
  for visited, load in loads {
    var row: [Time; 16] = [no_way; 16]
    if 0 <= load <= job.capacity {
      for last, awaited in pickups {
        row[last] = builder.departure(u16(visited), u8(last), awaited)
      }
    }

    builder.departures.push(row)
  }

  back_at = builder.arrival(builder.all_stops(), workshop)
  if back_at < no_way and back_at <= (job.back_by else back_at) { builder } else { none }
}

// Returns a valid order that's back as soon as any is. Any of those can come up.
pub fn TimedBuilder.random_order(self, edit rng: Rng) -> List<StopId> {
  spec drawn = drawn_soonest(@job, old rng)
  claim result == drawn.order and rng == drawn.rng
  claim is_valid(@job, result)

  // The round grows from its end. The stops that are left have to get the bike to `place` by `due`.
  var order = List<StopId>(), choices = List<StopId>()
  var left = @all_stops(), place = workshop, due: Int = @arrival(left, workshop)
  while left != 0 {
    choices.clear()
    for last in 0..@job.stops.size {
      if @departures[left][last] + @job.times[last + 1][place] <= due { choices.push(u8(last)) }
    }

    last = rng.choice(choices) else panic("the table said that the bike could be here in time")
    stop = @job.stops[last]
    leave_by = due - @job.times[place_of(last)][place]
    due = min(leave_by, stop.closes else leave_by) - stop.stay
    place = place_of(last)
    left &= ~(u16(1) << last)
    order.insert(0, last)
  }

  order
}
