part of quickest_time

import ../row_rules

// A rideable round that's under the budget, as any is that beats the known one.
spec fn is_quick(job: Job, bound: Bound, stops: Row) -> Bool {
  is_rideable_row(job, stops) and bound.excess_of(job, stops) < bound.budget
}

// A set of `count` stops that the bike can have visited.
spec fn is_set_of(job: Job, set: u16, count: Int) -> Bool {
  set <= all_stops(job) and load_fits(job, set) and set.count_ones() == count
}

spec fn Layer.has_sets_of(self, job: Job, count: Int) -> Bool {
  @visited.size == @onward.size
    and @visited.size <= 1 << 15
    and every set in @visited { is_set_of(job, set, count) }
}

// The layer has the round's first `count` stops, and hasn't overstated its excess to the next.
spec fn Layer.has_round(self, bound: Bound, stops: Row, count: Int) -> Bool {
  require 0 <= count < 16

  any at in 0..min(@visited.size, @onward.size) {
    @visited[at] == visited_by(stops, count)
      and @onward[at][stops[count]] <= bound.excess_to(stops, count + 1)
  }
}

spec fn Layer.has_quick_rounds(self, job: Job, bound: Bound, count: Int) -> Bool {
  opaque

  not (0 <= count < job.stops.size) or every stops: Row {
    if is_quick(job, bound, stops) { @has_round(bound, stops, count) }
  }
}

spec fn has_arrival(arrivals: [Arrival], set: u16, stop: Int, excess: Int) -> Bool {
  any arrival in arrivals {
    arrival.set == set and arrival.stop == stop and arrival.excess <= excess
  }
}

// Each quick round has arrived at its stop at position `at`.
spec fn have_quick_rounds(arrivals: [Arrival], job: Job, bound: Bound, at: Int) -> Bool {
  opaque

  require 0 <= at < 16

  every stops: Row {
    if is_quick(job, bound, stops) {
      has_arrival(arrivals, visited_by(stops, at + 1), stops[at], bound.excess_to(stops, at + 1))
    }
  }
}

// What a choice of stops from a quarter does to the load.
spec fn change_of(job: Job, quarter: Int, choice: Int) -> Int {
  opaque

  require 0 <= choice < 16
  claim -4 * max_amount <= result <= 4 * max_amount

  (if choice % 2 == 1 { change_at(job, 4 * quarter) } else { 0 })
    + (if choice / 2 % 2 == 1 { change_at(job, 4 * quarter + 1) } else { 0 })
    + (if choice / 4 % 2 == 1 { change_at(job, 4 * quarter + 2) } else { 0 })
    + if choice / 8 == 1 { change_at(job, 4 * quarter + 3) } else { 0 }
}

// The table is right for the first `count` stops.
spec fn has_changes(job: Job, changes: Quarters<Int>, count: Int) -> Bool {
  every quarter in 0..4 {
    every choice in 0..16 {
      if choice < choices_in(quarter, count) {
        changes[quarter][choice] == change_of(job, quarter, choice)
      }
    }
  }
}

proof fn no_change(job: Job) {
  claim every quarter in 0..4 { change_of(job, quarter, 0) == 0 }
}

proof fn next_change(job: Job, stop: Int) {
  require 0 <= stop < 16

  spec (quarter, bit) = (stop / 4, 1 << (stop % 4))
  claim every choice in bit..2 * bit {
    change_of(job, quarter, choice) == change_of(job, quarter, choice - bit) + change_at(job, stop)
  }
}

proof fn load_of_quarter(job: Job, set: u16, quarter: Int) {
  require 0 <= quarter < 4

  spec (size, choice) = (job.stops.size, quarter_of(set, quarter))
  claim total_of(set, changes_of(job), min(4 * quarter + 4, size))
    == total_of(set, changes_of(job), min(4 * quarter, size)) + change_of(job, quarter, choice)

  first = 4 * quarter
  prove has_bit(set, first) == (choice % 2 == 1)
    and has_bit(set, first + 1) == (choice / 2 % 2 == 1)
    and has_bit(set, first + 2) == (choice / 4 % 2 == 1)
    and has_bit(set, first + 3) == (choice / 8 == 1)

  prove every stop in 0..16 {
    total_of(set, changes_of(job), min(stop + 1, size))
      == total_of(set, changes_of(job), min(stop, size))
        + if has_bit(set, stop) { change_at(job, stop) } else { 0 }
  }
}

proof fn load_by_quarters(job: Job, changes: Quarters<Int>, set: u16) {
  require has_changes(job, changes, job.stops.size), set <= all_stops(job)
  claim every quarter in 0..4 {
    changes[quarter][quarter_of(set, quarter)] == change_of(job, quarter, quarter_of(set, quarter))
  }

  claim load_with(job, set)
    == job.start_load
      + changes[0][quarter_of(set, 0)]
      + changes[1][quarter_of(set, 1)]
      + changes[2][quarter_of(set, 2)]
      + changes[3][quarter_of(set, 3)]

  size = job.stops.size
  prove every quarter in 0..4 { quarter_of(set, quarter) < choices_in(quarter, size) }

  load_of_quarter(job, set, 0)
  load_of_quarter(job, set, 1)
  load_of_quarter(job, set, 2)
  load_of_quarter(job, set, 3)
}

// The stop may follow the layer's set, and a round that does so may be under the budget.
spec fn Layer.goes_on(self, job: Job, bound: Bound, at: Int, stop: Int) -> Bool {
  0 <= at < min(@visited.size, @onward.size)
    and can_step(job, @visited[at], stop)
    and @onward[at][stop] + bound.least_after(all_stops(job) & ~@visited[at], stop) < bound.budget
}

spec fn Layer.has_next_stops(self, job: Job, bound: Bound, next_stops: [u16], count: Int) -> Bool {
  every at in 0..next_stops.size {
    if at < count {
      every stop in 0..16 {
        has_bit(next_stops[at], stop) == @goes_on(job, bound, at, stop)
      }
    } else {
      next_stops[at] == 0
    }
  }
}

// How many stops the first `count` sets have in all.
spec fn stops_before(sets: [u16], count: Int) -> Int {
  claim 0 <= result <= 16 * max(count, 0)

  if 0 < count <= sets.size {
    stops_before(sets, count - 1) + sets[count - 1].count_ones()
  } else {
    0
  }
}

proof fn stops_only_add(sets: [u16], count: Int, later: Int) {
  require 0 <= count <= later <= sets.size
  claim stops_before(sets, count) <= stops_before(sets, later)
  claim (stops_before(sets, count) == stops_before(sets, later))
    == every at in count..later { sets[at] == 0 }

  if count < later { stops_only_add(sets, count, later - 1) }
}

spec fn four_sets(a: u16, b: u16, c: u16, d: u16) -> u64 {
  u64(a) | (u64(b) << 16) | (u64(c) << 32) | (u64(d) << 48)
}

proof fn four_sets_are_joined(a: u16, b: u16, c: u16, d: u16) {
  claim four_sets(a, b, c, d).count_ones()
    == Int(a.count_ones()) + b.count_ones() + c.count_ones() + d.count_ones()
  claim every k in 0..64 {
    has_bit(four_sets(a, b, c, d), k) == has_bit([a, b, c, d][k / 16], k % 16)
  }
}

proof fn one_bit_fewer(mask: u64) {
  require mask != 0
  claim masks.clear_first_set_bit(mask).count_ones() == mask.count_ones() - 1
}

spec fn Layer.has_arrived(self, arrivals: [Arrival], at: Int, stop: Int) -> Bool {
  0 <= at < min(@visited.size, @onward.size)
    and 0 <= stop < 16
    and has_arrival(arrivals, with_stop(@visited[at], stop), stop, @onward[at][stop])
}

spec fn Layer.leads_to(self, next_stops: [u16], arrival: Arrival) -> Bool {
  any at in 0..min(@visited.size, next_stops.size) {
    has_bit(next_stops[at], arrival.stop) and arrival.set == with_stop(@visited[at], arrival.stop)
  }
}

// The arrivals are those of the next stops up to this one, counting sixteen to a set.
spec fn Layer.has_arrivals(self, next_stops: [u16], arrivals: [Arrival], count: Int) -> Bool {
  opaque

  (every arrival in arrivals { @leads_to(next_stops, arrival) })
    and every at in 0..next_stops.size {
      every stop in 0..16 {
        if 16 * at + stop < count and has_bit(next_stops[at], stop) {
          @has_arrived(arrivals, at, stop)
        }
      }
    }
}

proof fn none_between(layer: Layer, next_stops: [u16], arrivals: [Arrival], from: Int, to: Int) {
  require layer.has_arrivals(next_stops, arrivals, from), 0 <= from, to <= 16 * next_stops.size
  require every k in from..to { not has_bit(next_stops[k / 16], k % 16) }
  claim layer.has_arrivals(next_stops, arrivals, to)
}

proof fn one_more_arrival(
  layer: Layer,
  next_stops: [u16],
  arrivals: [Arrival],
  at: Int,
  arrival: Arrival,
) {
  require 0 <= at < min(next_stops.size, min(layer.visited.size, layer.onward.size)),
    has_bit(next_stops[at], arrival.stop)
  require layer.has_arrivals(next_stops, arrivals, 16 * at + arrival.stop)
  require arrival.set == with_stop(layer.visited[at], arrival.stop),
    arrival.excess == layer.onward[at][arrival.stop]
  claim layer.has_arrivals(next_stops, arrivals + [arrival], 16 * at + arrival.stop + 1)
}

proof fn quick_round_goes_on(job: Job, bound: Bound, layer: Layer, stops: Row, count: Int) {
  require bound.is_low(job),
    is_quick(job, bound, stops),
    0 <= count < job.stops.size,
    layer.has_quick_rounds(job, bound, count)
  claim any at in 0..layer.visited.size {
    layer.goes_on(job, bound, at, stops[count])
      and with_stop(layer.visited[at], stops[count]) == visited_by(stops, count + 1)
      and layer.onward[at][stops[count]] <= bound.excess_to(stops, count + 1)
  }

  prove layer.has_round(bound, stops, count)

  bound_is_safe(bound, job, stops, count)
  progress.rideable_by_steps(job, stops[..job.stops.size])
  progress.each_step_is_allowed(job, stops[..job.stops.size], count)
}

proof fn no_quick_round(
  job: Job,
  bound: Bound,
  layer: Layer,
  next_stops: [u16],
  count: Int,
  known: Int,
) {
  require bound.is_low(job),
    bound.is_fair(job, known),
    0 <= count < job.stops.size,
    layer.has_quick_rounds(job, bound, count)
  require layer.has_next_stops(job, bound, next_stops, layer.visited.size),
    layer.visited.size <= next_stops.size
  require stops_before(next_stops, next_stops.size) == 0
  claim is_at_most_quickest(job, known)

  stops_only_add(next_stops, 0, next_stops.size)

  prove every stops: Row { not is_quick(job, bound, stops) } by {
    quick_round_goes_on(job, bound, layer, stops, count)
  }

  least_excess(job, bound, known, bound.budget)
}

spec fn padded(order: [StopId]) -> Row {
  opaque

  claim every at in 0..16 {
    result[at] == if at < order.size { order[at] } else { u8(at) }
  }

  var row = moves.unmoved
  for at in 0..min(order.size, 16) { row[at] = order[at] }
  row
}

proof fn least_excess(job: Job, bound: Bound, known: Int, least: Int) {
  require bound.is_fair(job, known),
    every stops: Row {
      if is_rideable_row(job, stops) { least <= bound.excess_of(job, stops) }
    }

  claim is_at_most_quickest(job, known - (bound.budget - least))

  prove every order: List<StopId> {
    if is_rideable(job, order) {
      known - (bound.budget - least) <= round_trip_time(job, order)
    }
  } by {
    progress.rideable_is_distinct(job, order)
    prove padded(order)[..job.stops.size] == order
  }
}

proof fn quick_rounds_start(job: Job, bound: Bound, layer: Layer) {
  require layer.visited == [u16(0)], layer.onward.size == 1, layer.onward[0] == bound.legs[depot]
  claim layer.has_quick_rounds(job, bound, 0)
}

proof fn quick_rounds_arrive(
  job: Job,
  bound: Bound,
  layer: Layer,
  next_stops: [u16],
  arrivals: [Arrival],
  count: Int,
) {
  require bound.is_low(job),
    0 <= count < job.stops.size,
    layer.has_quick_rounds(job, bound, count),
    layer.has_sets_of(job, count)
  require layer.has_next_stops(job, bound, next_stops, layer.visited.size),
    layer.visited.size <= next_stops.size
  require layer.has_arrivals(next_stops, arrivals, 16 * next_stops.size)
  claim have_quick_rounds(arrivals, job, bound, count)
  claim every arrival in arrivals { is_set_of(job, arrival.set, count + 1) }

  prove every stops: Row {
    if is_quick(job, bound, stops) {
      has_arrival(
        arrivals,
        visited_by(stops, count + 1),
        stops[count],
        bound.excess_to(stops, count + 1),
      )
    }
  } by {
    quick_round_goes_on(job, bound, layer, stops, count)
  }

  prove every at in 0..layer.visited.size {
    every stop in 0..16 {
      if has_bit(next_stops[at], stop) {
        is_set_of(job, with_stop(layer.visited[at], stop), count + 1)
      }
    }
  } by {
    one_stop_more(job, layer.visited[at], stop, count)
  }
}

proof fn one_stop_more(job: Job, set: u16, stop: Int, count: Int) {
  require is_set_of(job, set, count), can_step(job, set, stop)
  claim is_set_of(job, with_stop(set, stop), count + 1)

  sets.within_by_size(set, job.stops.size)
  sets.within_by_size(with_stop(set, stop), job.stops.size)
}

// The layer has the arrival's set, with no more excess to each next stop than the arrival would
// have.
spec fn Layer.has_taken(self, bound: Bound, arrival: Arrival) -> Bool {
  arrival.position < min(@visited.size, @onward.size)
    and @visited[arrival.position] == arrival.set
    and every to in 0..16 {
      @onward[arrival.position][to] <= arrival.excess + bound.legs[arrival.stop][to]
    }
}

spec fn are_same_arrivals(a: [Arrival], b: [Arrival]) -> Bool {
  a.size == b.size and every i in 0..a.size {
    a[i].set == b[i].set and a[i].stop == b[i].stop and a[i].excess == b[i].excess
  }
}

proof fn quick_rounds_advance(
  job: Job,
  bound: Bound,
  layer: Layer,
  was: [Arrival],
  arrivals: [Arrival],
  count: Int,
) {
  require 0 <= count < job.stops.size,
    have_quick_rounds(was, job, bound, count),
    are_same_arrivals(arrivals, was)
  require every arrival in arrivals { layer.has_taken(bound, arrival) }
  claim have_quick_rounds(arrivals, job, bound, count)
    and layer.has_quick_rounds(job, bound, count + 1)
}

proof fn quick_rounds_end(job: Job, bound: Bound, arrivals: [Arrival], known: Int, least: Int) {
  require job.stops.size > 0,
    bound.is_fair(job, known),
    have_quick_rounds(arrivals, job, bound, job.stops.size - 1)
  require least <= bound.budget,
    every last in arrivals { least <= last.excess + bound.legs_home[last.stop] }
  claim is_at_most_quickest(job, known - (bound.budget - least))

  least_excess(job, bound, known, least)
}

// Each slot that's in use names one of the sets that have been found, by its position.
spec fn name_sets(slots: [u32], found: [u16]) -> Bool {
  every entry in slots {
    entry == 0 or (u16.wrap(entry) < found.size and found[u16.wrap(entry)] == entry >> 16)
  }
}

proof fn slot_is_packed(key: u32, position: u32) {
  require 0 < key < 1 << 16, position < 1 << 16

  spec entry = (key << 16) | position
  claim entry != 0 and entry >> 16 == key and u16.wrap(entry) == position
}

// Each arrival has its set's position, and each position is some arrival's.
spec fn are_numbered(arrivals: [Arrival], count: Int, found: [u16]) -> Bool {
  0 <= count <= arrivals.size
    and (every i in 0..count {
      arrivals[i].position < found.size and found[arrivals[i].position] == arrivals[i].set
    })
    and every position in 0..found.size {
      any i in 0..count { arrivals[i].position == position }
    }
}

proof fn one_more_numbered(
  was: [Arrival],
  arrivals: [Arrival],
  done: Int,
  was_found: [u16],
  found: [u16],
) {
  require are_numbered(was, done, was_found), done < was.size, arrivals.size == was.size
  require every i in 0..done { arrivals[i] == was[i] }

  spec (set, position) = (arrivals[done].set, Int(arrivals[done].position))

  require (found == was_found + [set] and position == was_found.size)
    or (found == was_found and position < found.size and found[position] == set)

  claim are_numbered(arrivals, done + 1, found)
}

spec fn first_set(arrivals: [Arrival]) -> u16 {
  if arrivals.is_empty() { 0 } else { arrivals[0].set }
}

// The arrivals' sets all have the same number of stops, and aren't empty.
spec fn are_of_one_size(arrivals: [Arrival]) -> Bool {
  every arrival in arrivals {
    arrival.set != 0 and arrival.set.count_ones() == first_set(arrivals).count_ones()
  }
}

spec fn home_slot(key: u32, slot_bits: Int) -> Int {
  opaque

  require 1 <= slot_bits <= 15
  claim 0 <= result < 1 << slot_bits

  Int((key *% 0x9e37_79b1) >> (32 - slot_bits))
}

// Another set has this slot.
spec fn is_taken(entry: u32, key: u32) -> Bool { entry != 0 and entry >> 16 != key }

// A probe from `home` gets as far as `slot`, going round the end of the table if need be.
spec fn has_passed(slots: [u32], key: u32, home: Int, slot: Int) -> Bool {
  every at in 0..slots.size {
    is_passed = if home <= slot { home <= at < slot } else { home <= at or at < slot }
    not is_passed or is_taken(slots[at], key)
  }
}

// Each set in the table is as large as `like`, and is where a probe for it ends.
spec fn are_probed(slots: [u32], slot_bits: Int, like: u16) -> Bool {
  1 <= slot_bits <= 15 and slots.size == 1 << slot_bits and every at, entry in slots {
    entry == 0
      or ((entry >> 16).count_ones() == like.count_ones()
        and has_passed(slots, entry >> 16, home_slot(entry >> 16, slot_bits), at))
  }
}

proof fn slot_is_filled(slots: [u32], slot_bits: Int, like: u16, slot: Int, entry: u32) {
  require are_probed(slots, slot_bits, like), 0 <= slot < slots.size, slots[slot] == 0, entry != 0
  require (entry >> 16).count_ones() == like.count_ones()
  require has_passed(slots, entry >> 16, home_slot(entry >> 16, slot_bits), slot)
  claim are_probed(slots.with_item_at(slot, entry), slot_bits, like)
}

// Some slot that would end a probe for this key.
spec fn end_of_probe(slots: [u32], key: u32) -> Int {
  slots.find_where(entry => not is_taken(entry, key)) else slots.size
}

proof fn last_bit_is_known(a: u32, b: u32) {
  claim if a < 1 << 16 and b < 1 << 16 and a.count_ones() == b.count_ones() and a / 2 == b / 2 {
    a == b
  }
}

// The table never fills up. Sets of one size differ in more than their last bit, so there are at
// most 2^15 of them, and none has two slots.
proof fn probe_has_end(slots: [u32], slot_bits: Int, like: u16, set: u16) {
  require are_probed(slots, slot_bits, like), set.count_ones() == like.count_ones()
  require slot_bits == 15 or slots.count(entry => entry != 0) < slots.size

  spec end = end_of_probe(slots, set)
  claim 0 <= end < slots.size and not is_taken(slots[end], set)

  if not slots.all(entry => is_taken(entry, set)) { return }
  prove every j in 0..slots.size {
    every i in 0..j { (slots[i] >> 16) / 2 != (slots[j] >> 16) / 2 }
  } by {
    last_bit_is_known(slots[i] >> 16, slots[j] >> 16)
  }

  pigeonhole_in_range(slots, entry => Int((entry >> 16) / 2), 0, 1 << 15)

  // So a full table would have a set that differs from this one in just its last bit, if that.
  prove any entry in slots { (entry >> 16) / 2 == set / 2 }
  prove every entry in slots { (entry >> 16) / 2 != set / 2 } by {
    last_bit_is_known(entry >> 16, set)
  }
}
