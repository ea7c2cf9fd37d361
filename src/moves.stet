// Every reversal and relocation of a round's stops, as a sixteen-byte shuffle.
part proofs/moves

import ./job { StopId, max_stops }

pub type Lane = StopId

// A round's stops, or the positions that a shuffle takes them from. The lanes past the end of a
// shorter round hold their own numbers, and no move disturbs them.
pub type Row = [Lane; 16]

pub const unmoved: Row = [0, 1, 2, 3, 4, 5, 6, 7, 8, 9, 10, 11, 12, 13, 14, 15]

pub fn each_lane<T: Plain>(value: fn(Lane) -> T) -> [T; 16] {
  var row = [value(0); 16]
  for lane in unmoved { row[lane] = value(lane) }
  row
}

// A cut is just before the stop at that position, or after the last.
pub type Cut = u8 where it <= max_stops

// A relocation puts first..middle after middle..end. If `middle` is `first`, the move is a
// reversal, which turns first..end around.
pub data Move { first: Cut, middle: Cut, end: Cut } where first <= middle <= end

pub fn Move.is_reversal(self) -> Bool { @middle == @first }

pub inline fn Move.shuffle(self) -> Row {
  claim every at in 0..16 { result[at] == source(self, at) }

  var shuffle = unmoved
  for lane in 0..16 {
    at = unmoved[lane]
    ahead = at + (@middle - @first)
    relocated = if ahead < @end { ahead } else { ahead - (@end - @first) }
    reversed = (@first + @end).saturating_sub(at + 1)
    moved = if @is_reversal() { reversed } else { relocated }
    shuffle[lane] = if (@first <= at) & (at < @end) { moved } else { at }
  }

  shuffle
}

// In a `simd fn`, this is a single instruction.
pub inline fn shuffled<T: Plain>(row: [T; 16], shuffle: Row) -> [T; 16] {
  claim every lane in 0..16 { identical(result[lane], row[shuffle[lane]]) }

  var result = row
  for lane in 0..16 { result[lane] = row[shuffle[lane]] }
  result
}

pub fn row_of(order: [Lane]) -> Row {
  require order.size <= 16
  claim result[..order.size] == order and every at in order.size..16 { result[at] == at }

  var row = unmoved
  row[..order.size].copy_from(order)
  row
}

// In the plain search's order, which settles what a seed draws.
pub fn all_moves(size: Cut) -> List<Move> {
  claim result == moves_for(size)

  var moves = List<Move>()
  moves.reserve(800)
  for first in 0..Int(size) {
    invariant is_listed_below(moves, size, rank_of(false, first, 0, 0))

    for end in first + 2..Int(size) + 1 {
      moves.push(Move { first: u8(first), middle: u8(first), end: u8(end) })
    }
  }

  for first in 0..Int(size) {
    for middle in first + 1..Int(size) {
      invariant is_listed_below(moves, size, rank_of(true, first, middle, 0))

      for end in middle + 1..Int(size) + 1 {
        moves.push(Move { first: u8(first), middle: u8(middle), end: u8(end) })
      }
    }
  }

  proof only_one_list(moves, size, rank_limit)
  moves
}
