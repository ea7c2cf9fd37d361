// A job's travel times in a fixed array, where the vector search can look them up with no guard.
import ./job { Amount, Job }

// As in the job, `times[from][to]` is the time of a leg, and the workshop is the first place.
pub type TravelTimes = [[Amount; 17]; 17]

pub spec fn has_times_of(times: TravelTimes, job: Job) -> Bool {
  every from in 0..job.stops.size + 1 {
    every to in 0..job.stops.size + 1 { times[from][to] == job.times[from][to] }
  }
}

pub inline fn for_job(job: Job) -> TravelTimes {
  claim has_times_of(result, job)

  var times: TravelTimes = [[0; 17]; 17]
  for from, row in job.times { times[from][..row.size].copy_from(row) }
  times
}
