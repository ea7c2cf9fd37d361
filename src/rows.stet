// Running totals along a vector that has a lane for each position of a round.
import ./moves

pub const positions: [i16; 16] = moves.each_lane(lane => i16(lane))

// Moves each lane up by `distance`, and fills in with zeros.
pub inline fn shifted<T: Addable>(row: [T; 16], distance: Int) -> [T; 16] {
  var result = row
  for lane in 0..16 {
    result[lane] = if lane >= distance { row[(lane - distance) & 15] } else { 0 }
  }

  result
}

inline fn joined<T: Addable>(row: [T; 16], distance: Int, join: fn(T, T) -> T) -> [T; 16] {
  var result = shifted(row, distance)
  for lane in 0..16 { result[lane] = join(result[lane], row[lane]) }
  result
}

// Joins each lane with all those before it, in four shuffles.
inline fn accumulated<T: Addable>(row: [T; 16], join: fn(T, T) -> T) -> [T; 16] {
  joined(joined(joined(joined(row, 1, join), 2, join), 4, join), 8, join)
}

// The totals are modulo 2^16, so each one that fits is right.
pub inline fn running_totals(row: [i16; 16]) -> [i16; 16] {
  claim result[0] == row[0]
    and every lane in 1..16 { result[lane] == result[lane - 1] +% row[lane] }

  accumulated(row, (a, b) => a +% b)
}

pub inline fn running_unions(row: [u16; 16]) -> [u16; 16] {
  claim result[0] == row[0] and every lane in 1..16 { result[lane] == result[lane - 1] | row[lane] }

  accumulated(row, (earlier, set) => earlier | set)
}

expect running_totals(positions)[15] == 120
