// Lays out a full round's 800 moves in batches, with a lane for each move.
//
// A relocation swaps two runs of stops. The second can be any of the 120 runs that don't start the
// round, so those are listed once, in four chunks. A batch is one chunk with one start for the
// first run. The reversals use the same list, with the stop before the run as their first.
part proofs/batches

import ./moves { Cut, Lane, Move }

pub const batch_size = 32
pub const chunk_count = 4

// The runs go by where they start and then by where they end, after eight lanes that are unused.
pub type Runs<T> = [T; chunk_count * batch_size]

type RowOffset = u8 where it <= 112

// Where a row of the runs that start at each position begins. No run starts at 0.
const run_offsets: [RowOffset; 16] = [
  0, 7, 21, 34, 46, 57, 67, 76, 84, 91, 97, 102, 106, 109, 111, 112,
]

// Stores the runs that start at `start`, from a row with a lane for each last stop. The row's
// earlier lanes spill onto earlier runs, so store the latest start first.
pub inline fn store_runs<T: Plain>(edit runs: Runs<T>, start: Int, row: [T; 16]) {
  require 1 <= start < 16
  claim every run in 0..run_count {
    is_stored = run >= first_run - 1 and before_run[run] == start - 1
    is_kept = before_run[run] >= start or run < first_run
    if is_stored {
      identical(runs[run], row[last_of_run[run]])
    } else {
      not is_kept or identical(runs[run], (old runs)[run])
    }
  } by {
    run_is_listed(run)
  }

  at = Int(run_offsets[start])
  for lane in 0..16 { runs[at + lane] = row[lane] }
}

fn for_each_run(value: fn(Int, Int) -> Int) -> Runs<Lane> {
  var runs: Runs<Lane> = [0; chunk_count * batch_size]
  for start in 1..16 {
    for last in start..16 { runs[run_offsets[start] + last] = u8(value(start, last)) }
  }

  runs
}

// The positions of the stop before each run, and of its last.
pub const before_run: Runs<Lane> = for_each_run((start, _) => start - 1)
pub const last_of_run: Runs<Lane> = for_each_run((_, last) => last)

inline fn spread<T: Plain>(row: [T; 16], lanes: Runs<Lane>, chunk: Int) -> [T; batch_size] {
  require 0 <= chunk < chunk_count
  claim every k in 0..batch_size { identical(result[k], row[lanes[chunk * batch_size + k]]) }

  var result = [row[0]; batch_size]
  for k in 0..batch_size { result[k] = row[lanes[chunk * batch_size + k]] }
  result
}

// These shuffle a row with a lane for each position into one with a lane for each run of a chunk.
pub inline fn by_stop_before<T: Plain>(row: [T; 16], chunk: Int) -> [T; batch_size] {
  spread(row, before_run, chunk)
}

pub inline fn by_last_stop<T: Plain>(row: [T; 16], chunk: Int) -> [T; batch_size] {
  spread(row, last_of_run, chunk)
}

// The position that each chunk's last run starts at.
pub const latest_start: [Lane; chunk_count] = [2, 5, 8, 15]

// The reversals come first, so that the lanes are in the plain search's order, which settles ties.
pub const batch_count = 34

pub data Batch { first: Lane?, chunk: u8 where it < chunk_count }

fn all_batches() -> [Batch; batch_count] {
  var listed = [Batch { first: none, chunk: 0 }; batch_count], count = chunk_count
  for chunk in 0..chunk_count { listed[chunk].chunk = u8(chunk) }
  for first in 0..15 {
    for chunk in 0..chunk_count {
      if first >= latest_start[chunk] { continue }
      listed[count] = Batch { first: u8(first), chunk: u8(chunk) }
      count += 1
    }
  }

  listed
}

pub const batches: [Batch; batch_count] = all_batches()

type BatchNumber = u8 where chunk_count - 1 <= it < batch_count

// The number of the batch that relocates the last chunk to each position. The other chunks are just
// before it.
const last_batch: [BatchNumber; 16] = [
  7, 11, 14, 17, 20, 22, 24, 26, 27, 28, 29, 30, 31, 32, 33, 33,
]

pub inline fn relocation_batch(first: Int, chunk: Int) -> Int {
  last_batch[first] - (chunk_count - 1 - chunk)
}

// Later batches have no move for a round of this many stops.
pub inline fn batches_for(size: Cut) -> Int {
  claim 0 < result <= batch_count

  Int(last_batch[max(Int(size) - 2, 0)]) + 1
}

// The lane has to hold a move.
pub inline fn move_at(batch: Int, lane: Int) -> Move {
  require 0 <= batch < batch_count, 0 <= lane < batch_size
  proved require move_in(batch * batch_size + lane) is not none
  claim move_in(batch * batch_size + lane) == result
  claim never panics

  run = Int(batches[batch].chunk) * batch_size + lane
  (before, end) = (before_run[run], last_of_run[run] + 1)
  is_reversal = batch < chunk_count
  Move { first: batches[batch].first else before, middle: before + u8(not is_reversal), end }
}
