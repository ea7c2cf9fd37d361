// What's really on the bike, for the proofs. A return is a delivery that waits for no pickup, so it
// rides out from the workshop, whatever the start load says.
import ./job { Job, Stop, StopId }
import ./round { is_rideable, load_after }

spec fn is_return(stop: Stop) -> Bool { stop.change < 0 and stop.after.is_empty() }

pub spec fn total_returns(job: Job) -> Int {
  job.stops.sum(stop => if is_return(stop) { -stop.change } else { 0 })
}

// A return is on the bike until its stop is visited, and any other stop counts from then on.
spec fn share_of_load(stop: Stop, is_visited: Bool) -> Int {
  if is_return(stop) {
    if is_visited { 0 } else { -stop.change }
  } else if is_visited {
    stop.change
  } else {
    0
  }
}

spec fn goods_on_board(job: Job, visited: [StopId]) -> Int {
  range_list(0, job.stops.size).sum(id => share_of_load(job.stops[id], visited.has(u8(id))))
}

pub spec fn goods_always_fit(job: Job, order: [StopId]) -> Bool {
  every count in 0..=order.size { goods_on_board(job, order[..count]) <= job.capacity }
}

// The goods differ from the printed load by just what the start load has to spare.
proof fn goods_by_load(job: Job, order: [StopId], count: Int) {
  require is_rideable(job, order), 0 <= count <= order.size
  claim goods_on_board(job, order[..count])
    == load_after(job, order[..count]) - job.start_load + total_returns(job)

  if count > 0 {
    goods_by_load(job, order, count - 1)
    stop = Int(order[count - 1])
    count_join(order[..count - 1], order[count - 1..], visited => visited == stop)
    sum_differs_at(
      range_list(0, job.stops.size),
      stop,
      id => share_of_load(job.stops[id], order[..count].has(u8(id))),
      id => share_of_load(job.stops[id], order[..count - 1].has(u8(id))),
    )
  }
}

pub proof fn covered_returns_fit(job: Job, order: [StopId]) {
  require is_rideable(job, order)
  claim if total_returns(job) <= job.start_load { goods_always_fit(job, order) }

  prove every count in 0..=order.size {
    goods_on_board(job, order[..count])
      == load_after(job, order[..count]) - job.start_load + total_returns(job)
  } by {
    goods_by_load(job, order, count)
  }
}
