// Builds a round with the least travel time, for both searches, when the job has no clock. A bike
// that leaves at midnight, and never waits or stays, is back after just its travel time. So the
// timed builder's table does the work, for times of any size.
part proofs/quickest_round

import random
import ./job { Job, Stop, StopId }
import ./progress
import ./round { is_at_most_quickest, is_rideable, round_trip_time }
import ./soonest { drawn_soonest }
import ./timed_builder

fn nonstop_from_midnight(job: Job) -> Job {
  stops = job.stops.map(stop => Stop { name: stop.name, change: stop.change, after: stop.after })
  Job { ..job, stops, leave_at: 0, back_by: none }
}

pub spec fn drawn_quickest(job: Job, seed: u64) -> [StopId] {
  drawn_soonest(nonstop_from_midnight(job), random.new(seed)).order
}

// The seed picks among the rounds that are quickest. Sixteen stops need a table of 8 MB.
pub fn draw(job: Job, seed: u64) -> List<StopId> {
  proved require progress.has_rideable_round(job)
  claim result == drawn_quickest(job, seed)
  claim is_rideable(job, result) and is_at_most_quickest(job, round_trip_time(job, result))
  claim never panics
  claim terminates

  proof drawn_is_quickest(job, seed)
  builder = timed_builder.for_job(nonstop_from_midnight(job)) else panic("the job has a round")
  var rng = random.new(seed)
  builder.random_order(edit rng)
}
