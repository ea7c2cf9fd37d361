// Generated jobs, and slow ways to solve them, for the other tests.
import random { Rng }
import ./builder
import ./job { Amount, Job, Stop, StopId, TimeOfDay, place_of, workshop }
import ./round

pub table Scale | largest: Amount {
  tiny          | 3  // Ties, and loads that only just fit, are common.
  kilograms     | 120
  grams         | 120_000
  huge          | 100_000_000_000_000_000
}

// Returns a job that has a valid round. Its capacity is just enough for one random order, or a
// little more, and its deliveries wait for some of the pickups that precede them in that order.
pub fn feasible_job(edit rng: Rng, size: Size, scale: Scale) -> Job {
  var stops = List.filled_by(size, id => Stop { name: "stop {id}", change: 0 })
  var order: List<StopId> = List.filled_by(size, id => u8(id))
  rng.shuffle(edit order)

  start_load = rng.between(0, scale.largest)
  pair_chance = [0.0, 0.1, 0.3, 1.0][rng.below(4)]
  var load = start_load, peak = start_load, pickups = List<StopId>()
  for id in order {
    next_load = rng.between(0, scale.largest)
    stops[id].change = next_load - load
    if next_load >= load {
      pickups.push(id)
    } else {
      for pickup in pickups {
        if rng.chance(pair_chance) { stops[id].after.push(pickup) }
      }
    }

    load = next_load
    peak = max(peak, load)
  }

  longest = Scale.all[rng.below(Scale.all.size)].largest
  times: List<List<Amount>> =
    List.filled_by(size + 1, _ => List.filled_by(size + 1, _ => rng.between(0, longest)))
  capacity = if rng.chance(0.5) { peak } else { rng.between(peak, scale.largest) }
  Job { capacity, start_load, stops, times }
}

// Returns a job whose capacity and starting load may leave it no valid round.
pub fn any_job(edit rng: Rng, size: Size, scale: Scale) -> Job {
  job = feasible_job(edit rng, size, scale)
  Job {
    ..job,
    capacity: rng.between(job.capacity * 3 / 4, job.capacity),
    start_load: rng.between(job.start_load * 3 / 4, job.start_load),
  }
}

// Returns a job like a workshop's own: repairs to return, to collect and to carry between two
// stops, on a bike with little room to spare, with times that follow a map. `kilogram` and `second`
// are those in the job's units.
pub fn workshop_job(edit rng: Rng, size: Size, kilogram: Int = 1, second: Int = 1) -> Job {
  var stops = List<Stop>(), start_load = 0, end_load = 0, largest = 0
  pairs = rng.between(0, size / 2)
  while stops.size < size {
    change = rng.between(3 * kilogram, 22 * kilogram)
    if stops.size < 2 * pairs {
      stops.push(Stop { name: "pickup", change })
      stops.push(Stop { name: "drop", change: -change, after: [u8(stops.size - 1)] })
      largest = max(largest, change)
    } else if rng.chance(0.5) {
      stops.push(Stop { name: "return", change: -change })
      start_load += change
    } else {
      stops.push(Stop { name: "collect", change })
      end_load += change
    }
  }

  places = List.filled_by(size + 1, _ => (rng.below(850 * second), rng.below(850 * second)))
  times: List<List<Amount>> = places.map(from => {
    places.map(to => (from.0 - to.0).abs() + (from.1 - to.1).abs() + rng.below(100 * second))
  })

  capacity = max(max(start_load, end_load), largest) + rng.between(0, 20 * kilogram)
  Job { capacity, start_load, stops, times }
}

// Closes about half of the roads, both ways, by giving them this time.
pub fn with_closed_roads(edit rng: Rng, job: Job, time: Amount) -> Job {
  var times = job.times
  for from in 0..times.size {
    for to in 0..from {
      if rng.chance(0.5) { (times[from][to], times[to][from]) = (time, time) }
    }
  }

  Job { ..job, times }
}

// Draws one of the job's rideable orders, which is valid too if the job has no clock.
pub fn rideable_order(edit rng: Rng, job: Job) -> List<StopId> {
  builder = builder.for_job(job) else panic("the job has a rideable round")
  builder.random_order(edit rng)
}

pub data Case { job: Job, start: List<StopId> }

// Returns a job with no clock, and one of its valid rounds.
pub fn feasible_case(edit rng: Rng, size: Size, scale: Scale) -> Case {
  job = feasible_job(edit rng, size, scale)
  Case { start: rideable_order(edit rng, job), job }
}

// Returns a job with a clock, and one of its valid rounds. The hours are set around that round's
// visits, often to the minute. Some rounds are far too long for a day, and have few hours.
pub fn timed_case(edit rng: Rng, size: Size, scale: Scale) -> Case {
  var job = feasible_job(edit rng, size, scale)
  start = rideable_order(edit rng, job)
  longest = [3, 3, 30, 30, Scale.huge.largest][rng.below(5)]
  times: List<List<Amount>> =
    List.filled_by(size + 1, _ => List.filled_by(size + 1, _ => rng.between(0, longest)))
  job = Job { ..job, times, leave_at: rng.below(720) }

  (hours_chance, slack) = ([0.1, 0.4, 1.0][rng.below(3)], [0, 5, 120][rng.below(3)])
  var stops = job.stops
  for at, id in start {
    arrive = round.ride(Job { ..job, stops }, start).visits[at].arrive
    if rng.chance(0.5) { stops[id].stay = rng.between(0, longest) }
    if rng.chance(hours_chance) {
      stops[id].opens = TimeOfDay.of(arrive + rng.between(-slack, 40)) else 0
    }

    if rng.chance(hours_chance) {
      leave = max(arrive, stops[id].opens) + stops[id].stay
      stops[id].closes = TimeOfDay.of(leave + rng.between(0, slack))
    }
  }

  back_at = round.ride(Job { ..job, stops }, start).back_at
  back_by = if rng.chance(0.5) { TimeOfDay.of(back_at + rng.between(0, slack)) } else { none }
  Case { job: Job { ..job, stops, back_by }, start }
}

// Returns a job with a clock, whose hours or capacity may leave it no valid round.
pub fn any_timed_job(edit rng: Rng, size: Size, scale: Scale) -> Job {
  job = timed_case(edit rng, size, scale).job
  capacity = if rng.chance(0.7) { job.capacity } else { job.capacity * 3 / 4 }
  Job { ..job, capacity, leave_at: (job.leave_at else 0) + [0, 1, 10, 60][rng.below(4)] }
}

// Tries every order, so the job has to be small.
pub fn valid_orders(job: Job) -> List<List<StopId>> {
  var orders: List<List<StopId>> = [[]]
  for _ in job.stops {
    orders = orders.flat_map(order => {
      job.listed_order().filter(stop => not order.has(stop)).map(stop => order + [stop])
    })
  }

  orders.filter(order => round.keeps_rules(job, order))
}

// Keeps the quickest way to end at each place of each set of stops, and drops nothing.
pub fn plain_quickest_time(job: Job) -> Int {
  var layer = Map.of_pairs([((u16(0), workshop), (Int(job.start_load), 0))])
  for _ in job.stops {
    var next = Map<(u16, Int), (Int, Int)>()
    for (visited, place), (load, time) in layer {
      for id, stop in job.stops {
        is_ready = stop.after.all(pickup => ((visited >> pickup) & 1) == 1)
        next_load = load + stop.change
        if ((visited >> id) & 1) == 1 or not is_ready or not (0 <= next_load <= job.capacity) {
          continue
        }

        next_place = place_of(u8(id))
        arrival = (next_load, time + job.times[place][next_place])
        edit best = next.get_or_insert((visited | (u16(1) << id), next_place), arrival)
        best = min(best, arrival)
      }
    }

    layer = next
  }

  layer.map((end, arrival) => arrival.1 + job.times[end.1][workshop]).min()
    else panic("a round is valid")
}
