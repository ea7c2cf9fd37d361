// Every reversal and relocation of a round's stops, as a sixteen-byte shuffle.
import ./job { StopId, max_stops }

pub type Lane = StopId

// A round's stops, or the positions that a shuffle takes them from. The lanes past the end of a
// shorter round hold their own numbers, and no move disturbs them.
pub type Row = [Lane; 16]

pub const unmoved: Row = [0, 1, 2, 3, 4, 5, 6, 7, 8, 9, 10, 11, 12, 13, 14, 15]

// A cut is just before the stop at that position, or after the last.
pub type Cut = u8 where it <= max_stops

// A reversal turns first..end around, and has no use for `middle`. A relocation puts first..middle
// after middle..end.
pub data Move { shuffle: Row, first: Cut, middle: Cut, end: Cut }

// In a `simd fn`, this is a single instruction.
pub inline fn shuffled<T: Plain>(row: [T; 16], shuffle: Row) -> [T; 16] {
  var result = row
  for lane in 0..16 { result[lane] = row[shuffle[lane]] }
  result
}

// Returns the lane that holds each number. `row` has to hold each of them once.
pub inline fn inverse(row: Row) -> Row {
  var lanes = unmoved
  for lane in 0..16 { lanes[row[lane]] = u8(lane) }
  lanes
}

pub fn row_of(order: [Lane]) -> Row {
  var row = unmoved
  row[..order.size].copy_from(order)
  row
}

// Both lists are in the plain search's order, which settles ties and what a seed draws.
pub fn reversals(size: Cut) -> List<Move> {
  var moves = List<Move>()
  for first in 0..Int(size) {
    for end in first + 2..=Int(size) {
      var shuffle = unmoved
      for at in first..end { shuffle[at] = u8(first + end - 1 - at) }
      moves.push(Move { shuffle, first: u8(first), middle: u8(first), end: u8(end) })
    }
  }

  moves
}

pub fn relocations(size: Cut) -> List<Move> {
  var moves = List<Move>()
  for first in 0..Int(size) {
    for middle in first + 1..Int(size) {
      for end in middle + 1..=Int(size) {
        var shuffle = unmoved
        for at in first..end {
          shuffle[at] = u8(first + (at - first + middle - first) % (end - first))
        }

        moves.push(Move { shuffle, first: u8(first), middle: u8(middle), end: u8(end) })
      }
    }
  }

  moves
}
