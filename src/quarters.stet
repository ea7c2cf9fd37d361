// A table that gives a figure for any set of stops, such as a sum or a least, in four lookups. It
// has a figure for each choice of stops from each quarter of a set, so 64 stand in for 65,536.

pub type Quarters<T> = [[T; 16]; 4]

// The choice of stops that a set has from one of its quarters.
pub spec fn quarter_of(set: u16, quarter: Int) -> Int {
  require 0 <= quarter < 4
  claim 0 <= result < 16

  [set % 16, set / 16 % 16, set / 256 % 16, set / 4096][quarter]
}

// How many choices of stops a quarter has, among the first `count` stops.
pub spec fn choices_in(quarter: Int, count: Int) -> Int {
  claim 1 <= result <= 16

  1 << (count - 4 * quarter).clamp(0, 4)
}

// Returns the figures for the set's four quarters.
pub inline fn look_up<T: Plain>(table: Quarters<T>, set: u16) -> (T, T, T, T) {
  (table[0][set % 16], table[1][set / 16 % 16], table[2][set / 256 % 16], table[3][set / 4096])
}

// Fills in each choice whose last stop is this one, from the same choice without it. So the stops
// have to be added in order.
pub inline fn add_stop<T: Plain>(edit table: Quarters<T>, stop: Int, with_stop: fn(T) -> T) {
  require 0 <= stop < 16
  claim has_added(table, old table, stop, 1 << (stop % 4), with_stop)

  (quarter, bit) = (stop / 4, 1 << (stop % 4))
  for others in 0..bit {
    invariant has_added(table, old table, stop, others, with_stop)

    table[quarter][others + bit] = with_stop(table[quarter][others])
  }
}

// The first `count` choices that end with the stop are filled in, and nothing else has changed.
pub spec fn has_added<T: Plain>(
  table: Quarters<T>,
  was: Quarters<T>,
  stop: Int,
  count: Int,
  with_stop: fn(T) -> T,
) -> Bool {
  require 0 <= stop < 16

  bit = 1 << (stop % 4)
  every quarter in 0..4 {
    every choice in 0..16 {
      if quarter == stop / 4 and bit <= choice < bit + count {
        identical(table[quarter][choice], with_stop(was[quarter][choice - bit]))
      } else {
        identical(table[quarter][choice], was[quarter][choice])
      }
    }
  }
}
