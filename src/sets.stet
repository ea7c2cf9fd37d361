// The words that proofs use for sets of stops. A set has a bit for each.
import masks
import ./job { StopId }

pub spec fn with_stop(set: u16, stop: Int) -> u16 {
  opaque

  require 0 <= stop < 16
  claim every k in 0..16 { has_bit(result, k) == (has_bit(set, k) or k == stop) }
  claim if has_bit(set, stop) {
    result == set
  } else {
    result == set + (1 << stop) and result > set
  }

  set | (u16(1) << stop)
}

pub spec fn without_stop(set: u16, stop: Int) -> u16 {
  opaque

  require 0 <= stop < 16
  claim every k in 0..16 { has_bit(result, k) == (has_bit(set, k) and k != stop) }
  claim if has_bit(set, stop) {
    result < set and with_stop(result, stop) == set
  } else {
    result == set
  }

  set & ~(u16(1) << stop)
}

pub spec fn stops_in(order: [StopId]) -> u16 {
  claim every k in 0..16 { has_bit(result, k) == order.has(u8(k)) }

  last = order.last() else return 0
  with_stop(stops_in(order[..order.size - 1]), last)
}

// The first `count` stops.
pub spec fn first_stops(count: Int) -> u16 {
  opaque

  require 0 <= count <= 16
  claim every k in 0..16 { has_bit(result, k) == (k < count) }

  u16((1 << count) - 1)
}

pub spec fn is_within(part: u16, whole: u16) -> Bool {
  every k in 0..16 {
    if has_bit(part, k) { has_bit(whole, k) }
  }
}

// Adds up the values of the stops below `count` that are in the set.
pub spec fn total_of(set: u16, values: [Int], count: Int) -> Int {
  if count <= 0 or count > values.size { return 0 }
  total_of(set, values, count - 1) + if has_bit(set, count - 1) { values[count - 1] } else { 0 }
}

pub proof fn empty_total(values: [Int], count: Int) { claim total_of(0, values, count) == 0 }

pub proof fn total_with_stop(set: u16, stop: Int, values: [Int], count: Int) {
  require 0 <= stop < 16, not has_bit(set, stop), 0 <= count <= values.size, count <= 16
  claim total_of(with_stop(set, stop), values, count)
    == total_of(set, values, count) + if stop < count { values[stop] } else { 0 }
}

pub proof fn same_stops(a: u16, b: u16) {
  claim if is_within(a, b) and is_within(b, a) { a == b } by bits
}

pub proof fn within_by_size(set: u16, count: Int) {
  require 0 <= count <= 16
  claim is_within(set, first_stops(count)) == (set <= first_stops(count)) by bits
}

pub proof fn stop_by_mask(set: u16, stop: Int) {
  require 0 <= stop < 16
  claim ((set & (u16(1) << stop)) != 0) == has_bit(set, stop)
  claim set | (u16(1) << stop) == with_stop(set, stop)
}

// What a loop over a mask's bits knows of the one that it takes.
pub proof fn lowest_bit(mask: u64) {
  require mask != 0

  spec lowest = masks.first_set_bit(mask)
  claim has_bit(mask, lowest)
  claim every k in 0..lowest { not has_bit(mask, k) }
  claim every k in 0..64 {
    has_bit(masks.clear_first_set_bit(mask), k) == (has_bit(mask, k) and k > lowest)
  }
}
