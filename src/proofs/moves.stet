part of moves

// A round of `size` stops has this move.
pub spec fn is_move(move: Move, size: Int) -> Bool {
  move.end <= size
    and if move.middle == move.first { move.first + 2 <= move.end } else { move.middle < move.end }
}

// The position that a move takes the stop at `at` from.
pub spec fn source(move: Move, at: Int) -> Int {
  if at < move.first or at >= move.end { return at }
  if move.middle == move.first { return move.first + move.end - 1 - at }
  ahead = at + move.middle - move.first
  if ahead < move.end { ahead } else { ahead - (move.end - move.first) }
}

pub spec fn moved(order: [StopId], move: Move) -> [StopId] {
  opaque

  claim result.size == order.size and is_permutation(result, order)
  claim if move.end <= order.size {
    every at in 0..order.size { result[at] == order[source(move, at)] }
  }

  (first, middle, end) = (Int(move.first), Int(move.middle), Int(move.end))
  if end > order.size { return order }
  prove order == order[..first] + order[first..end] + order[end..]
  prove order[first..end] == order[first..middle] + order[middle..end]
  inside = if middle == first {
    order[first..end].reversed()
  } else {
    order[middle..end] + order[first..middle]
  }

  prove is_permutation(inside, order[first..end])
  order[..first] + inside + order[end..]
}

// The moves are tried in the order of this number: the reversals first, and then by their cuts.
pub spec fn rank_of(is_relocation: Bool, first: Int, middle: Int, end: Int) -> Int {
  (if is_relocation { 32_768 } else { 0 }) + 1024 * first + 32 * middle + end
}

pub spec fn rank(move: Move) -> Int {
  rank_of(move.middle != move.first, move.first, move.middle, move.end)
}

spec fn move_ranked(number: Int, size: Int) -> Move? {
  opaque

  claim if result is some(move) { is_move(move, size) and rank(move) == number }
  claim every move: Move {
    if is_move(move, size) and rank(move) == number { result == move }
  }

  (first, middle, end) = (number / 1024 % 32, number / 32 % 32, number % 32)
  if not (0 <= first <= middle <= end <= 16) { return none }
  move = Move { first: u8(first), middle: u8(middle), end: u8(end) }
  if is_move(move, size) and rank(move) == number { move } else { none }
}

pub spec fn moves_below(size: Int, limit: Int) -> [Move] {
  claim result.size <= max(limit, 0)
  claim every move in result { is_move(move, size) and rank(move) < limit }

  if limit <= 0 { return [] }
  earlier = moves_below(size, limit - 1)
  if move_ranked(limit - 1, size) is some(move) { earlier + [move] } else { earlier }
}

pub const rank_limit = 65_536

pub spec fn moves_for(size: Int) -> [Move] { moves_below(size, rank_limit) }

// The list has each move whose rank is below the limit, in order, and nothing else.
pub spec fn is_listed_below(listed: [Move], size: Int, limit: Int) -> Bool {
  (every move in listed { is_move(move, size) and rank(move) < limit })
    and (every move: Move {
      if is_move(move, size) and rank(move) < limit { listed.has(move) }
    })
    and every j in 0..listed.size {
      every i in 0..j { rank(listed[i]) < rank(listed[j]) }
    }
}

pub proof fn moves_are_listed(size: Int, limit: Int) {
  claim is_listed_below(moves_below(size, limit), size, limit)

  if limit > 0 { moves_are_listed(size, limit - 1) }
}

pub proof fn only_one_list(listed: [Move], size: Int, limit: Int) {
  require is_listed_below(listed, size, limit)
  claim listed == moves_below(size, limit)
  decreases limit

  if limit <= 0 {} else if move_ranked(limit - 1, size) is some(move) {
    only_one_list(listed[..listed.size - 1], size, limit - 1)
  } else {
    only_one_list(listed, size, limit - 1)
  }
}

pub proof fn has_moves(size: Int) {
  claim moves_for(size).is_empty() == (size < 2)

  moves_are_listed(size, rank_limit)
  prove if size >= 2 { moves_for(size).has(Move { first: 0, middle: 0, end: 2 }) }
}
