const stops: Row = [7, 3, 15, 0, 9, 12, 1, 5, 14, 2, 11, 6, 13, 4, 10, 8]

test "each reversal's shuffle turns its stops around, and leaves the rest" {
  size = each(0..=16)
  moves = all_moves(u8(size)).filter(move => move.is_reversal())
  expect moves.size == size * (size - 1) / 2
  for move in moves {
    expect move.end <= size
    expect shuffled(stops, move.shuffle())[..]
      == stops[..move.first] + stops[move.first..move.end].reversed() + stops[move.end..]
  }
}

test "each relocation's shuffle swaps two runs of stops, and leaves the rest" {
  size = each(0..=16)
  moves = all_moves(u8(size)).filter(move => not move.is_reversal())
  expect moves.size == (size + 1) * size * (size - 1) / 6
  for move in moves {
    expect move.end <= size
    swapped = stops[move.middle..move.end] + stops[move.first..move.middle]
    expect shuffled(stops, move.shuffle())[..] == stops[..move.first] + swapped + stops[move.end..]
  }
}

test "a short round is padded with lanes that stay in place" {
  expect row_of([2, 0, 1]) == [2, 0, 1, 3, 4, 5, 6, 7, 8, 9, 10, 11, 12, 13, 14, 15]
}
