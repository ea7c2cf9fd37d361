import random
import ./job { Stop }
import ./moves { row_of, shuffled }
import ./round { ride }
import ./samples { Case, Scale }

test "the runs say when the bike is back after any move" (seed: u32, size: u8, scale: Scale) {
  var rng = random.new(seed)
  Case { job, start, .. } = samples.timed_case(edit rng, 2 + size % 11, scale)
  hours = for_job(job) else panic("the job has a clock")
  runs = hours.runs(row_of(start))

  // Any order of this job is valid, and has the same times.
  stops = job.stops.map(stop => Stop { ..stop, change: 0, after: [], closes: none })
  lenient = Job { ..job, stops, back_by: none }
  for move in moves.all_moves(u8(start.size)) {
    after = shuffled(row_of(start), move.shuffle())
    expect hours.back_after(runs, move) == ride(lenient, after[..start.size]).back_at
  }
}
