import ./job { Stop }

// A tandem goes from Ann to Bo, a wheel is returned to Cy, and a frame is collected from Di.
fn errands(capacity: job.Amount = 50, start_load: job.Amount = 10) -> Job {
  Job {
    capacity,
    start_load,
    stops: [
      Stop { name: "Ann", change: 40 },
      Stop { name: "Bo", change: -40, after: [0] },
      Stop { name: "Cy", change: -10 },
      Stop { name: "Di", change: 15 },
    ],
    times: [
      [0, 1, 2, 3, 4],
      [10, 0, 20, 30, 40],
      [100, 200, 0, 300, 400],
      [1000, 2000, 3000, 0, 4000],
      [10_000, 20_000, 30_000, 40_000, 0],
    ],
  }
}

test "a round has the load after each stop, and the time there and back" {
  expect ride(errands(), [0, 1, 2, 3])
    == Round { order: [0, 1, 2, 3], loads: [50, 10, 0, 15], time: 14_321, visits: [], back_at: 0 }
  expect ride(errands(), [2, 0, 1, 3]).time == 12_423
}

test "every stop has to appear once" {
  expect ride(errands(), [0, 1, 3]) fails :missing(2)
  expect ride(errands(), [0, 1, 2, 3, 3]) fails :repeated(3)
  expect ride(errands(), []) fails :missing(0)
}

test "a delivery waits for its pickup, even if the bike carries enough" {
  expect ride(errands(100, 50), [1, 0, 2, 3]) fails :too_early(1, 0)
}

test "the load stays between nothing and the capacity" {
  expect ride(errands(capacity: 49), [0, 1, 2, 3]) fails :overloaded(0)
  expect ride(errands(start_load: 9), [0, 1, 2, 3]) fails :runs_short(2)
  expect ride(errands(start_load: 51), [2, 0, 1, 3]) fails :leaves_overloaded
}

test "a round with no stops takes no time" {
  expect ride(Job { capacity: 0, start_load: 0, stops: [], times: [[7]] }, []).time == 0
}

// The bike leaves at 9:00. Ann opens at 10:00, and Bo is in all day.
fn appointments(closes: TimeOfDay? = none, back_by: TimeOfDay? = none) -> Job {
  Job {
    capacity: 50,
    start_load: 0,
    stops: [
      Stop { name: "Ann", change: 10, opens: 600, closes, stay: 5 },
      Stop { name: "Bo", change: 20, closes, stay: 10 },
    ],
    times: [[0, 5, 12], [12, 0, 5], [5, 12, 0]],
    leave_at: 540,
    back_by,
  }
}

test "the bike waits if it's early, stays, and rides on" {
  expect ride(appointments(), [1, 0]) == Round {
    order: [1, 0],
    loads: [20, 30],
    time: 36,
    visits: [
      Visit { arrive: 552, wait: 0, leave: 562 },
      Visit { arrive: 574, wait: 26, leave: 605 },
    ],
    back_at: 617,
  }
}

test "exactly on time is fine, and a minute more isn't" {
  expect ride(appointments(closes: 605, back_by: 617), [1, 0]).back_at == 617
  expect ride(appointments(closes: 604), [1, 0]) fails :ends_late(0, 605, 604)
  expect ride(appointments(back_by: 616), [1, 0]) fails :back_late(617, 616)
}

test "an old fault is named before the first late visit, and that before a late return" {
  late = appointments(closes: 600, back_by: 600)
  expect ride(late, [0, 1]) fails :ends_late(0, 605, 600)
  expect ride(late, [0]) fails :missing(1)
  expect ride(Job { ..late, capacity: 29 }, [0, 1]) fails :overloaded(1)
}

test "with no stops, the bike is back as it leaves" {
  job = Job { capacity: 0, start_load: 0, stops: [], times: [[7]], leave_at: 540, back_by: 540 }
  expect ride(job, []).back_at == 540
}

test "the quicker round is back sooner, or else as soon with less travel time" {
  (short, early) = (ride(appointments(), [0, 1]), ride(appointments(), [1, 0]))
  expect short.time < early.time and early.is_quicker_than(short)
  expect not short.is_quicker_than(early) and not early.is_quicker_than(early)

  tied = Job { ..appointments(), times: [[0, 5, 12], [20, 0, 5], [5, 12, 0]] }
  (near, far) = (ride(tied, [0, 1]), ride(tied, [1, 0]))
  expect near.back_at == far.back_at and near.is_quicker_than(far) and not far.is_quicker_than(near)
}
