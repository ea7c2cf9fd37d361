// A job's hours in fixed arrays, with a lane for each stop, for timing a round that's in a vector.
import ./job { Amount, Job, TimeOfDay, no_way, place_of, workshop }
import ./moves { Cut, Row }

// A limit that isn't given is `no_way`, which no round reaches.
pub type Hours {
  size: Cut,
  leave_at: TimeOfDay,
  back_by: Int,
  opens: [TimeOfDay; 16],
  closes: [Int; 16],
  stays: [Amount; 16],
}

// Returns none if the job has no clock.
pub fn for_job(job: Job) -> Hours? {
  var hours = Hours {
    size: u8(job.stops.size),
    leave_at: try job.leave_at,
    back_by: job.back_by else no_way,
    opens: [0; 16],
    closes: [no_way; 16],
    stays: [0; 16],
  }

  for id, stop in job.stops {
    hours.opens[id] = stop.opens
    hours.closes[id] = stop.closes else no_way
    hours.stays[id] = stop.stay
  }

  hours
}

// Returns when the bike is back, or none if it's late anywhere. The round has to have a stop.
pub inline fn Hours.back_at(self, times: [[Amount; 17]; 17], stops: Row) -> Int? {
  var now: Int = @leave_at, place = workshop
  for stop in stops[..@size] {
    now = max(now + times[place][place_of(stop)], @opens[stop]) + @stays[stop]
    if now > @closes[stop] { return none }
    place = place_of(stop)
  }

  now += times[place][workshop]
  if now <= @back_by { now } else { none }
}
