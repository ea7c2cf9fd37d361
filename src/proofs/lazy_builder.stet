part of lazy_builder

// Each stop in the set has its pickups there too.
spec fn is_closed(job: Job, set: u16) -> Bool {
  every stop in 0..16 {
    if has_bit(set, stop) { is_within(awaited_by(job, stop), set) }
  }
}

spec fn is_reached(job: Job, visited: u16) -> Bool {
  is_within(visited, all_stops(job)) and is_closed(job, visited) and load_fits(job, visited)
}

proof fn step_is_reached(job: Job, visited: u16, stop: Int) {
  require is_reached(job, visited), can_step(job, visited, stop)
  claim is_reached(job, with_stop(visited, stop))
  claim load_with(job, with_stop(visited, stop)) == load_with(job, visited) + change_at(job, stop)
  claim visited | (u16(1) << stop) == with_stop(visited, stop)

  progress.load_after_step(job, visited, stop)
}

// The bike can't run short, as long as the pickups come first.
spec fn has_enough(job: Job) -> Bool {
  opaque

  every set: u16 {
    if is_closed(job, set) { load_with(job, set) >= 0 }
  }
}

// The short cut. If the round can be finished at all, it can be finished after any delivery that's
// allowed now: moving that delivery forward only lightens the bike.
proof fn delivery_can_go_first(job: Job, visited: u16, delivery: Int) {
  require has_enough(job), is_reached(job, visited), is_open(job, visited)
  require can_step(job, visited, delivery), change_at(job, delivery) < 0
  claim is_open(job, with_stop(visited, delivery))
  decreases 65_535 - visited

  if range_list(0, 16).first_where(stop => leads_on(job, visited, stop)) is some(stop)
      and stop != delivery {
    (other, delivered) = (with_stop(visited, stop), with_stop(visited, delivery))
    both = with_stop(other, delivery)
    step_is_reached(job, visited, stop)
    progress.load_after_step(job, other, delivery)

    // Each stop in `both` has its pickups there too.
    prove is_closed(job, both)

    // So after the other stop, the bike still has enough for the delivery.
    prove load_with(job, both) >= 0
    delivery_can_go_first(job, other, delivery)
    prove leads_on(job, delivered, stop)
  }
}

// Each bit is a stop that's allowed next, in either half. If any stop leads on, one of these does.
spec fn are_worth_trying(job: Job, visited: u16, untried: u64) -> Bool {
  (every k in 0..64 {
    if has_bit(untried, k) { can_step(job, visited, k % 16) }
  })
    and if is_open(job, visited) {
      any k in 0..64 { has_bit(untried, k) and leads_on(job, visited, k % 16) }
    } else {
      true
    }
}

spec fn deliveries_first(allowed: u16, deliveries: u16) -> u64 {
  claim every k in 0..64 {
    has_bit(result, k)
      == (k < 32 and has_bit(allowed, k % 16) and has_bit(deliveries, k % 16) == (k < 16))
  } by bits

  u64(allowed & deliveries) | (u64(allowed & ~deliveries) << 16)
}

proof fn all_are_tried(job: Job, visited: u16, allowed: u16, deliveries: u16) {
  require visited != all_stops(job)
  require every stop in 0..16 { has_bit(allowed, stop) == can_step(job, visited, stop) }

  spec untried = deliveries_first(allowed, deliveries)
  claim are_worth_trying(job, visited, untried)

  if range_list(0, 16).first_where(stop => leads_on(job, visited, stop)) is some(stop) {
    k = if has_bit(deliveries, stop) { stop } else { stop + 16 }
    prove has_bit(untried, k) and leads_on(job, visited, k % 16)
  }
}

proof fn one_delivery_is_tried(job: Job, visited: u16, allowed: u16, deliveries: u16) {
  require has_enough(job), is_reached(job, visited), (allowed & deliveries) != 0
  require every stop in 0..16 { has_bit(allowed, stop) == can_step(job, visited, stop) }
  require every stop in 0..16 { has_bit(deliveries, stop) == (change_at(job, stop) < 0) }

  spec first = masks.first_set_bit(deliveries_first(allowed, deliveries))
  claim first < 16 and are_worth_trying(job, visited, u64(1) << first)

  prove first < 16 and has_bit(allowed, first) and has_bit(deliveries, first) by bits
  if is_open(job, visited) { delivery_can_go_first(job, visited, first) }
}

proof fn next_try(job: Job, visited: u16, untried: u64) {
  require untried != 0, are_worth_trying(job, visited, untried)

  spec stop = masks.first_set_bit(untried) % 16
  claim can_step(job, visited, stop)
  claim leads_on(job, visited, stop)
    or are_worth_trying(job, visited, masks.clear_first_set_bit(untried))
}

spec fn are_dead_ends(job: Job, words: [u64]) -> Bool {
  (words.is_empty() or words.size == Int(all_stops(job)) / 64 + 1)
    and every set in 0..min(64 * words.size, 65_536) {
      if has_bit(words[set / 64], set % 64) { not is_open(job, u16(set)) }
    }
}

proof fn new_dead_end(job: Job, words: [u64], set: u16) {
  require are_dead_ends(job, words), set / 64 < words.size, not is_open(job, set)

  spec word = words[set / 64] | (u64(1) << (set % 64))
  claim are_dead_ends(job, words.with_item_at(set / 64, word))
}

// However a round begins, the stops that have been counted leave the bike with at least `spare`.
spec fn is_covered(job: Job, counted: u16, spare: Int) -> Bool {
  every set: u16 {
    if is_closed(job, set) { load_with(job, set & counted) >= spare }
  }
}

proof fn count_stop(job: Job, set: u16, counted: u16, stop: Int) {
  require 0 <= stop < job.stops.size, not has_bit(counted, stop)
  claim load_with(job, set & with_stop(counted, stop))
    == load_with(job, set & counted) + if has_bit(set, stop) { change_at(job, stop) } else { 0 }

  progress.load_after_step(job, set & counted, stop)
  prove set & (counted | (u16(1) << stop))
    == if has_bit(set, stop) { (set & counted) | (u16(1) << stop) } else { set & counted } by bits
}

proof fn count_delivery(job: Job, counted: u16, spare: Int, stop: Int) {
  require is_covered(job, counted, spare), change_at(job, stop) < 0, not has_bit(counted, stop)

  spec more = with_stop(counted, stop)
  claim is_covered(job, more, spare + change_at(job, stop))

  prove every set: u16 {
    if is_closed(job, set) { load_with(job, set & more) >= spare + change_at(job, stop) }
  } by {
    count_stop(job, set, counted, stop)
  }
}

proof fn count_pair(job: Job, counted: u16, spare: Int, stop: Int, pickup: Int) {
  require is_covered(job, counted, spare), 0 < -change_at(job, stop) <= change_at(job, pickup)
  require has_bit(awaited_by(job, stop), pickup),
    not has_bit(counted, stop),
    not has_bit(counted, pickup)

  spec more = with_stop(with_stop(counted, pickup), stop)
  claim is_covered(job, more, spare)

  prove every set: u16 {
    if is_closed(job, set) { load_with(job, set & more) >= spare }
  } by {
    count_stop(job, set, counted, pickup)
    count_stop(job, set, with_stop(counted, pickup), stop)
  }
}

proof fn all_counted(job: Job, counted: u16, spare: Int) {
  require is_covered(job, counted, spare)
  require every stop in 0..16 { has_bit(counted, stop) or change_at(job, stop) >= 0 }
  claim if spare >= 0 { has_enough(job) }
}
