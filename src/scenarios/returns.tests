// The start load has to cover the deliveries that wait for no pickup.
import server/scenarios { CommandResult, run_command }
import ../main { expect_result, with_tool }
import ./jobs { ann_and_bo, ann_and_bo_table, morning, two_stop_job, uncovered }

fn two_returns_job(start_load: Int, more: Str = "") -> Text {
  stops = `[{"name": "Ann", "delivery": 10}, {"name": "Bo", "delivery": 15, "after": []}, `
    + `{"name": "Cy", "pickup": 20}]`
  "\{\"capacity\": 50, \"start_load\": {start_load}, \"stops\": {stops}, "
    + "\"times\": [[0, 8, 9, 2], [3, 0, 7, 8], [9, 2, 0, 7], [6, 9, 3, 0]]{more}}"
}

test "a job whose returns add up to more than its start load is refused" with scenarios {
  options = each("", "--plain --seed 7", "--tries 0")
  most = 100_000_000_000_000_000
  largest_returns = ann_and_bo.replace("pickup", "delivery").replace("40", "{most}")
  with_tool(() => {
    expect run_command(options, input: two_stop_job(ann_and_bo, 0)) == uncovered(0, 40)
    expect run_command(options, input: two_returns_job(24, `, "round": ["Cy", "Bo", "Ann"]`))
      == uncovered(24, 25)

    // These have no valid round either.
    expect run_command(options, input: morning.replace(`"delivery": 10`, `"delivery": 26`))
      == uncovered(10, 26)
    expect run_command(options, input: two_stop_job(largest_returns, most, capacity: 5))
      == uncovered(most, 2 * most)
  })
}

test "a start load may equal the returns, or be larger" with scenarios {
  larger = """
    #  Stop        Change  Load
    0  (workshop)            30
    1  Cy             +20    50
    2  Bo             -15    35
    3  Ann            -10    25

    Travel time: 10
    Starting round: 28

    """
  with_tool(() => {
    expect run_command("", input: two_stop_job(ann_and_bo, 40))
      == CommandResult { stdout: ann_and_bo_table }
    expect run_command("", input: two_returns_job(30)) == CommandResult { stdout: larger }
  })
}

test "returns that are covered but don't fit on the bike exit with 1" with scenarios {
  input = """
    \{"capacity": 30, "start_load": 31, "stops": [
      \{"name": "Ann", "delivery": 20},
      \{"name": "Bo", "delivery": 11}
    ], "times": [[0, 4, 9], [9, 0, 4], [4, 9, 0]]}
    """
  stderr = "shuffler: no round is valid. "
    + "In the starting one, the bike is overloaded as it leaves the workshop\n"
  expect_result("", input, CommandResult { exit_code: 1, stderr })
}

test "a delivery that waits for a pickup isn't a return, whatever its size" with scenarios {
  matched = `[{"name": "Ann", "delivery": 40, "after": ["Bo"]}, {"name": "Bo", "pickup": 40}]`
  too_large = `[{"name": "Bo", "pickup": 10}, {"name": "Ann", "delivery": 40, "after": ["Bo"]}]`
  stdout = """
    #  Stop        Change  Load
    0  (workshop)             0
    1  Bo             +40    40
    2  Ann            -40     0

    Travel time: 15
    Starting round: not valid, as "Ann" comes before "Bo"

    """
  stderr = "shuffler: no round is valid. In the starting one, "
    + "the bike carries too little for \"Ann\"\n"
  with_tool(() => {
    expect run_command("", input: two_stop_job(matched, 0)) == CommandResult { stdout }
    expect run_command("", input: two_stop_job(too_large, 0))
      == CommandResult { exit_code: 1, stderr }
  })
}

test "an `after` that's null counts as left out" with scenarios {
  stops = `[{"name": "Ann", "delivery": 40, "after": null}, `
    + `{"name": "Bo", "pickup": 40, "after": null}]`
  expect_result("", two_stop_job(stops, 40), CommandResult { stdout: ann_and_bo_table })
  expect_result("", two_stop_job(stops, 39), uncovered(39, 40))
}

test "any other mistake in a job is reported before its start load" with scenarios {
  input = two_stop_job(ann_and_bo, 0, more: `, "round": ["Ann", "Ed"]`)
  stderr = "shuffler: `round` names \"Ed\", which isn't a stop\n"
  with_tool(() => {
    expect run_command("", input: input) == CommandResult { exit_code: 2, stderr }
  })
}
