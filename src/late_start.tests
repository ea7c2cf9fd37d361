import random
import ./job { Stop, StopId }
import ./samples { Scale }

fn postponed(job: Job, order: [StopId]) -> Schedule {
  postpone(job, Plan { best: ride(job, order), start: :took(1, 2) })
}

// The bike leaves at 9:00, and each leg takes ten minutes. Returns how much later it sets off, and
// what's still waited at each stop.
fn delay_and_waits(stops: List<Stop>) -> (Int, List<Int>) {
  times: List<List<job.Amount>> = List.filled(stops.size + 1, List.filled(stops.size + 1, 10))
  job = Job { capacity: 0, start_load: 0, stops, times, leave_at: 540 }
  late = postponed(job, job.listed_order())
  leave_at = late.job.leave_at else panic("the job has a clock")
  (leave_at - 540, late.plan.best.visits.map(visit => visit.wait))
}

fn customer(opens: TimeOfDay = 0, closes: TimeOfDay? = none) -> Stop {
  Stop { name: "A", change: 0, opens, closes }
}

test "the waits are added up, and spent at the workshop" {
  expect delay_and_waits([customer(555), customer(), customer(600)]) == (30, [0, 0, 0])
  expect delay_and_waits([customer(550), customer()]) == (0, [0, 0])
  expect delay_and_waits([]) == (0, [])
}

test "a customer who closes before the waiting limits the delay, to the minute" {
  (closes, delay) = each((550, 0), (551, 1), (589, 39), (590, 40), (591, 40))
  expect delay_and_waits([customer(closes: closes), customer(600)]) == (delay, [0, 40 - delay])
}

test "a wait at or before a closing customer's door still moves to the workshop" {
  expect delay_and_waits([customer(560, 560), customer(600)]) == (10, [0, 30])
  expect delay_and_waits([customer(560), customer(closes: 573), customer(600)]) == (13, [0, 0, 17])
  expect delay_and_waits([customer(600), customer(closes: 610)]) == (50, [0, 0])
}

test "the tightest customer counts, wherever they come" {
  (first, second) = each((553, 569), (559, 563))
  expect delay_and_waits([customer(closes: first), customer(closes: second), customer(600)])
    == (3, [0, 0, 27])
}

test "the bike may set off in the day's last minute" {
  stops: List<Stop> = [customer(1439)]
  job = Job { capacity: 0, start_load: 0, stops, times: [[0, 0], [0, 0]], leave_at: 0 }
  expect postponed(job, [0]).job.leave_at == 1439
}

// Puts off the start a minute at a time, while the rider still waits and the round stays valid.
fn latest_start(job: Job, order: [StopId]) -> Job {
  var latest = job
  while ride(latest, order).visits.any(visit => visit.wait > 0) {
    next = Job { ..job, leave_at: (latest.leave_at else panic("only a clock has waits")) + 1 }
    if not round.keeps_rules(next, order) { break }
    latest = next
  }

  latest
}

test "the start is the one that's found a minute at a time" (seed: u32, size: u8, scale: Scale) {
  var rng = random.new(seed)
  case = samples.timed_case(edit rng, size % 17, scale)
  (early, late) = (ride(case.job, case.start), postponed(case.job, case.start))
  expect late.job == latest_start(case.job, case.start)
  expect late.plan == Plan { best: ride(late.job, case.start), start: :took(1, 2) }

  best = late.plan.best
  expect (best.loads, best.time, best.back_at) == (early.loads, early.time, early.back_at)
}
