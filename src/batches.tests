test "the lanes hold every move once, in the plain search's order" {
  var laid_out = List<Move>()
  for number, batch in batches {
    for lane in 0..batch_size {
      run = batch.chunk * batch_size + lane
      if run >= 8 and before_run[run] >= (batch.first else 0) {
        laid_out.push(move_at(number, lane))
      }
    }
  }

  expect laid_out == moves.all_moves(16)
}

test "rows that are stored latest first leave each run in its lane" {
  var runs: Runs<(Int, Int)> = [(0, 0); chunk_count * batch_size]
  for start in reverse 1..16 {
    store_runs(edit runs, start, moves.each_lane(last => (start, Int(last))))
  }

  for run in 8..runs.size {
    expect runs[run] == (Int(before_run[run]) + 1, Int(last_of_run[run]))
  }
}
