part of batches

pub const run_count = chunk_count * batch_size
pub const first_run = 8

pub spec fn run_of(start: Int, last: Int) -> Int {
  require 0 <= start < 16

  run_offsets[start] + last
}

pub proof fn run_is_listed(run: Int) {
  require 0 <= run < run_count

  spec (before, last) = (Int(before_run[run]), Int(last_of_run[run]))
  claim if run < first_run {
    before == 0 and last == 0
  } else {
    before < last and run == run_of(before + 1, last)
  }

  claim before < latest_start[run / batch_size]
}

pub proof fn run_is_found(start: Int, last: Int) {
  require 1 <= start <= last < 16

  spec run = run_of(start, last)
  claim first_run <= run < run_count and before_run[run] == start - 1 and last_of_run[run] == last
}

pub const lane_count = batch_count * batch_size

// Where a move's estimate is kept.
pub spec fn lane_of(move: Move) -> Int {
  opaque

  require moves.is_move(move, 16)

  if move.middle == move.first { return run_of(move.first + 1, move.end - 1) }
  (last_batch[move.first] - 3) * batch_size + run_of(move.middle, move.end - 1)
}

// The run that a lane is for.
pub spec fn run_at(lane: Int) -> Int {
  require 0 <= lane < lane_count
  claim 0 <= result < run_count

  batches[lane / batch_size].chunk * batch_size + lane % batch_size
}

pub spec fn move_in(lane: Int) -> Move? {
  opaque

  require 0 <= lane < lane_count

  run = run_at(lane)
  (before, end) = (before_run[run], u8(last_of_run[run] + 1))
  if before + 2 > end { return none }
  first = batches[lane / batch_size].first else return Move { first: before, middle: before, end }
  if first <= before { Move { first, middle: u8(before + 1), end } } else { none }
}

pub proof fn batch_is_listed(batch: Int) {
  require 0 <= batch < batch_count

  spec chunk = Int(batches[batch].chunk)
  claim if batches[batch].first is some(first) {
    batch >= chunk_count and first < latest_start[chunk] and batch == last_batch[first] - 3 + chunk
  } else {
    batch == chunk
  }
}

pub proof fn batch_is_found(first: Int, chunk: Int) {
  require 0 <= chunk < chunk_count, 0 <= first < latest_start[chunk]

  spec batch = relocation_batch(first, chunk)
  claim chunk_count <= batch < batch_count
  claim batches[batch].first == u8(first) and batches[batch].chunk == chunk
}

pub proof fn lane_has_move(lane: Int) {
  require 0 <= lane < lane_count
  claim if move_in(lane) is some(move) { moves.is_move(move, 16) and lane_of(move) == lane }

  run_is_listed(run_at(lane))
}

pub proof fn move_has_lane(move: Move, size: Cut) {
  require moves.is_move(move, size)
  claim 0 <= lane_of(move) < batches_for(size) * batch_size <= lane_count
  claim move_in(lane_of(move)) == move

  start = if move.middle == move.first { move.first + 1 } else { Int(move.middle) }
  run = run_of(start, move.end - 1)
  run_is_found(start, move.end - 1)
  if move.middle == move.first {} else { batch_is_found(move.first, run / batch_size) }
}

// The lanes are in the order that the plain search tries the moves in, so ties go the same way.
pub proof fn lanes_follow_ranks(a: Move, b: Move) {
  require moves.is_move(a, 16), moves.is_move(b, 16), moves.rank(a) < moves.rank(b)
  claim lane_of(a) < lane_of(b)
}
