// These tests run the real main on a simulated machine.
import server/scenarios { CommandResult, run_command }

const morning: Str = embed "../examples/morning.json"
const appointments: Str = embed "../examples/appointments.json"

fn with_tool(scene: fn()) {
  scenarios.run(main, autostart: false, files: [("morning.json", morning)], scene)
}

// The morning's job, with a starting round of its own.
fn starting_with(names: Str) -> Text {
  morning.replace(`"stops"`, "\"round\": [{names}], \"stops\"")
}

test "prints the best round and its loads, from a file or standard input" with scenarios {
  stdout = """
    #  Stop        Change  Load
    0  (workshop)            10
    1  Cy             -10     0
    2  Ann            +40    40
    3  Bo             -40     0
    4  Di             +15    15

    Travel time: 31
    Starting round: 41

    """
  with_tool(() => {
    expect run_command("morning.json") == CommandResult { stdout }
    expect run_command("", input: morning) == CommandResult { stdout }
  })
}

test "replaces a starting round that isn't valid, and says why" with scenarios {
  (names, reason) = each(
    (`"Ann", "Bo", "Cy"`, `"Di" is missing`),
    (`"Ann", "Ann", "Bo", "Cy", "Di"`, `"Ann" appears more than once`),
    (`"Bo", "Ann", "Cy", "Di"`, `"Bo" comes before "Ann"`),
    (`"Di", "Ann", "Bo", "Cy"`, `the bike is overloaded at "Ann"`),
  )
  with_tool(() => {
    run = run_command("", input: starting_with(names))
    expect run.exit_code == 0 and run.stdout.ends_with("Starting round: not valid, as {reason}\n")
  })
}

test "exits with 1 if no round is valid" with scenarios {
  (given, changed, reason) = each(
    (`"capacity": 50`, `"capacity": 39`, `the bike is overloaded at "Ann"`),
    (`"capacity": 50`, `"capacity": 9`, "the bike is overloaded as it leaves the workshop"),
    (`"delivery": 10`, `"delivery": 26, "after": ["Ann"]`, `the bike carries too little for "Cy"`),
  )
  stderr = "shuffler: no round is valid. In the starting one, {reason}\n"
  with_tool(() => {
    expect run_command("", input: morning.replace(given, changed))
      == CommandResult { exit_code: 1, stderr }
  })
}

test "a name can't put control characters on the terminal" with scenarios {
  with_tool(() => {
    run = run_command("", input: morning.replace("Di", `D\u001b\ni`))
    expect run.stdout.contains("D\u{fffd}\u{fffd}i")
    faulty = run_command("", input: starting_with("").replace("Ann", `A\u009b\u202en`))
    expect faulty.stdout.ends_with("as \"A\u{fffd}\u{fffd}n\" is missing\n")
  })
}

test "a direction mark doesn't make one stop print as another" with scenarios {
  with_tool(() => {
    run = run_command("", input: starting_with(`"Ann"`).replace("Bo", `Ann\u200e`))
    expect run.stdout.contains(
      "\n2  Ann            +40    40\n3  Ann\u{fffd}           -40     0\n"
    )
    expect run.stdout.ends_with("as \"Ann\u{fffd}\" is missing\n")
  })
}

test "input that can't be read exits with 2" with scenarios {
  with_tool(() => {
    expect run_command("x")
      == CommandResult { exit_code: 2, stderr: "shuffler: \"x\": no such file or folder\n" }
    expect run_command("", input: starting_with(`"Ed"`)) == CommandResult {
      exit_code: 2,
      stderr: "shuffler: `round` names \"Ed\", which isn't a stop\n",
    }
  })
}

// Ann's repair goes back to her, and Bo's is collected.
const ann_and_bo = `[{"name": "Ann", "delivery": 40}, {"name": "Bo", "pickup": 40}]`

// What's printed for those two stops, with a start load of 40.
const ann_and_bo_table = """
  #  Stop        Change  Load
  0  (workshop)            40
  1  Ann            -40     0
  2  Bo             +40    40

  Travel time: 27
  Starting round: 27

  """

fn two_stop_job(stops: Str, start_load: Int, capacity: Int = 50, more: Str = "") -> Text {
  "\{\"capacity\": {capacity}, \"start_load\": {start_load}, \"stops\": {stops}, "
    + "\"times\": [[0, 9, 5], [5, 0, 9], [9, 5, 0]]{more}}"
}

fn two_returns_job(start_load: Int, more: Str = "") -> Text {
  stops = `[{"name": "Ann", "delivery": 10}, {"name": "Bo", "delivery": 15, "after": []}, `
    + `{"name": "Cy", "pickup": 20}]`
  "\{\"capacity\": 50, \"start_load\": {start_load}, \"stops\": {stops}, "
    + "\"times\": [[0, 8, 9, 2], [3, 0, 7, 8], [9, 2, 0, 7], [6, 9, 3, 0]]{more}}"
}

fn uncovered(start_load: Int, returns: Int) -> CommandResult {
  stderr = "shuffler: `start_load` is {start_load}, "
    + "but the deliveries with no `after` add up to {returns}\n"
  CommandResult { exit_code: 2, stderr }
}

test "a job whose returns add up to more than its start load is refused" with scenarios {
  options = each("", "--plain --seed 7", "--tries 0")
  most = 100_000_000_000_000_000
  largest_returns = ann_and_bo.replace("pickup", "delivery").replace("40", "{most}")
  with_tool(() => {
    expect run_command(options, input: two_stop_job(ann_and_bo, 0)) == uncovered(0, 40)
    expect run_command(options, input: two_returns_job(24, `, "round": ["Cy", "Bo", "Ann"]`))
      == uncovered(24, 25)

    // These have no valid round either.
    expect run_command(options, input: morning.replace(`"delivery": 10`, `"delivery": 26`))
      == uncovered(10, 26)
    expect run_command(options, input: two_stop_job(largest_returns, most, capacity: 5))
      == uncovered(most, 2 * most)
  })
}

test "a start load may equal the returns, or be larger" with scenarios {
  larger = """
    #  Stop        Change  Load
    0  (workshop)            30
    1  Cy             +20    50
    2  Bo             -15    35
    3  Ann            -10    25

    Travel time: 10
    Starting round: 28

    """
  with_tool(() => {
    expect run_command("", input: two_stop_job(ann_and_bo, 40))
      == CommandResult { stdout: ann_and_bo_table }
    expect run_command("", input: two_returns_job(30)) == CommandResult { stdout: larger }
  })
}

test "a delivery that waits for a pickup isn't a return, whatever its size" with scenarios {
  matched = `[{"name": "Ann", "delivery": 40, "after": ["Bo"]}, {"name": "Bo", "pickup": 40}]`
  too_large = `[{"name": "Bo", "pickup": 10}, {"name": "Ann", "delivery": 40, "after": ["Bo"]}]`
  stdout = """
    #  Stop        Change  Load
    0  (workshop)             0
    1  Bo             +40    40
    2  Ann            -40     0

    Travel time: 15
    Starting round: not valid, as "Ann" comes before "Bo"

    """
  stderr = "shuffler: no round is valid. In the starting one, "
    + "the bike carries too little for \"Ann\"\n"
  with_tool(() => {
    expect run_command("", input: two_stop_job(matched, 0)) == CommandResult { stdout }
    expect run_command("", input: two_stop_job(too_large, 0))
      == CommandResult { exit_code: 1, stderr }
  })
}

test "any other mistake in a job is reported before its start load" with scenarios {
  input = two_stop_job(ann_and_bo, 0, more: `, "round": ["Ann", "Ed"]`)
  stderr = "shuffler: `round` names \"Ed\", which isn't a stop\n"
  with_tool(() => {
    expect run_command("", input: input) == CommandResult { exit_code: 2, stderr }
  })
}

// Both searches have to give this result.
fn expect_result(options: Str, input: Str, expected: CommandResult) {
  with_tool(() => {
    expect run_command(options, input: input) == expected
    expect run_command("{options} --plain".trim(), input: input) == expected
  })
}

test "a round is planned around the customers' hours" with scenarios {
  input = """
    \{"capacity": 50, "start_load": 10, "leave_at": "09:00", "stops": [
      \{"name": "Ann", "pickup": 40, "stay": 5, "opens": "09:30"},
      \{"name": "Bo", "delivery": 40, "after": ["Ann"], "stay": 5},
      \{"name": "Cy", "delivery": 10, "stay": 3},
      \{"name": "Di", "pickup": 10, "stay": 4, "closes": "09:20"}
    ], "times": [[0, 9, 14, 4, 6], [9, 0, 7, 6, 11], [13, 7, 0, 12, 9],
      [4, 6, 12, 0, 8], [5, 11, 9, 8, 0]]}
    """
  stdout = """
    #  Stop        Change  Load  Arrive  Wait  Leave
    0  (workshop)            10                09:00
    1  Di             +10    20   09:06     0  09:10
    2  Cy             -10    10   09:18     0  09:21
    3  Ann            +40    50   09:27     3  09:35
    4  Bo             -40    10   09:42     0  09:47

    Travel time: 40
    Back at: 10:00
    Starting round: not valid, as the visit to "Di" ends at 10:14, after 09:20

    """
  expect_result("", input, CommandResult { stdout })
}

test "a longer ride wins if it's back sooner" with scenarios {
  stdout = """
    #  Stop        Change  Load  Arrive  Wait  Leave
    0  (workshop)             0                09:00
    1  Bo             +20    20   09:12     0  09:22
    2  Ann            +10    30   09:34    26  10:05

    Travel time: 36
    Back at: 10:17
    Starting round: 15, back at 10:25

    """
  expect_result("", appointments, CommandResult { stdout })
}

test "of two rounds that are back together, the shorter ride wins" with scenarios {
  input = """
    \{"capacity": 50, "start_load": 0, "leave_at": "09:00", "stops": [
      \{"name": "Ann", "pickup": 10},
      \{"name": "Bo", "pickup": 20},
      \{"name": "Cy", "pickup": 5, "opens": "11:00", "stay": 2}
    ], "times": [[0, 9, 4, 7], [9, 0, 6, 3], [8, 5, 0, 10], [7, 3, 10, 0]]}
    """
  stdout = """
    #  Stop        Change  Load  Arrive  Wait  Leave
    0  (workshop)             0                09:00
    1  Bo             +20    20   09:04     0  09:04
    2  Ann            +10    30   09:09     0  09:09
    3  Cy              +5    35   09:12   108  11:02

    Travel time: 19
    Back at: 11:09
    Starting round: 32, back at 11:09

    """
  expect_result("--seed 7", input, CommandResult { stdout })
}

test "exactly on time is fine" with scenarios {
  input = """
    \{"capacity": 50, "start_load": 30, "leave_at": "09:00", "back_by": "09:34", "stops": [
      \{"name": "Ann", "delivery": 10, "stay": 2},
      \{"name": "Bo", "delivery": 20, "stay": 5, "closes": "09:14"}
    ], "times": [[0, 4, 9], [9, 0, 4], [4, 9, 0]]}
    """
  stdout = """
    #  Stop        Change  Load  Arrive  Wait  Leave
    0  (workshop)            30                09:00
    1  Bo             -20    10   09:09     0  09:14
    2  Ann            -10     0   09:23     0  09:25

    Travel time: 27
    Back at: 09:34
    Starting round: not valid, as the visit to "Bo" ends at 09:15, after 09:14

    """
  expect_result("--tries 0", input, CommandResult { stdout })
}

test "exits with 1 if no round keeps the hours" with scenarios {
  input = """
    \{"capacity": 50, "start_load": 30, "leave_at": "09:00", "back_by": "09:33", "round": ["Bo", "Ann"], "stops": [
      \{"name": "Ann", "delivery": 10, "stay": 2},
      \{"name": "Bo", "delivery": 20, "stay": 5, "closes": "09:14"}
    ], "times": [[0, 4, 9], [9, 0, 4], [4, 9, 0]]}
    """
  stderr = "shuffler: no round keeps the hours. "
    + "In the starting one, the bike is back at 09:34, after 09:33\n"
  expect_result("", input, CommandResult { exit_code: 1, stderr })
}

test "the hours count on past midnight" with scenarios {
  input = """
    \{"capacity": 50, "start_load": 0, "leave_at": "23:30", "round": ["Bo", "Ann"], "stops": [
      \{"name": "Ann", "pickup": 10, "stay": 10},
      \{"name": "Bo", "pickup": 20, "stay": 10}
    ], "times": [[0, 15, 15], [15, 0, 8], [15, 8, 0]]}
    """
  stdout = """
    #  Stop        Change  Load  Arrive  Wait  Leave
    0  (workshop)             0                23:30
    1  Bo             +20    20   23:45     0  23:55
    2  Ann            +10    30   24:03     0  24:13

    Travel time: 38
    Back at: 24:28
    Starting round: 38, back at 24:28

    """
  expect_result("", input, CommandResult { stdout })
}

test "the hours aren't blamed if no round is valid without them" with scenarios {
  input = """
    \{"capacity": 25, "start_load": 0, "leave_at": "09:00", "stops": [
      \{"name": "Ann", "pickup": 10, "closes": "09:01"},
      \{"name": "Bo", "pickup": 20}
    ], "times": [[0, 4, 9], [9, 0, 4], [4, 9, 0]]}
    """
  stderr = "shuffler: no round is valid. In the starting one, the bike is overloaded at \"Bo\"\n"
  expect_result("", input, CommandResult { exit_code: 1, stderr })
}

test "hours without `leave_at` exit with 2" with scenarios {
  input = """
    \{"capacity": 50, "start_load": 0, "stops": [
      \{"name": "Ann", "pickup": 10, "closes": "12:00"}
    ], "times": [[0, 4], [4, 0]]}
    """
  stderr = "shuffler: `closes` in \"Ann\" needs the job's `leave_at`\n"
  expect_result("", input, CommandResult { exit_code: 2, stderr })
}

test "with no stops, the bike is back at `leave_at`" with scenarios {
  input = `{"capacity": 0, "start_load": 0, "leave_at": "9:05", "stops": [], "times": [[7]]}`
  stdout = """
    #  Stop        Change  Load  Arrive  Wait  Leave
    0  (workshop)             0                09:05

    Travel time: 0
    Back at: 09:05
    Starting round: 0, back at 09:05

    """
  expect_result("", input, CommandResult { stdout })
}

test "--leave-late spends the wait at the workshop" with scenarios {
  stdout = """
    #  Stop        Change  Load  Arrive  Wait  Leave
    0  (workshop)             0                09:26
    1  Bo             +20    20   09:38     0  09:48
    2  Ann            +10    30   10:00     0  10:05

    Travel time: 36
    Back at: 10:17
    Starting round: 15, back at 10:25

    """
  expect_result("--leave-late", appointments, CommandResult { stdout })
}

test "--leave-late adds up the waits along the round" with scenarios {
  input = """
    \{"capacity": 50, "start_load": 10, "leave_at": "09:00", "stops": [
      \{"name": "Cy", "delivery": 10, "stay": 3},
      \{"name": "Ann", "pickup": 40, "opens": "09:30", "stay": 5},
      \{"name": "Di", "pickup": 10, "opens": "10:00", "stay": 4},
      \{"name": "Bo", "delivery": 40, "after": ["Ann"], "stay": 5}
    ], "times": [[0, 4, 9, 15, 14], [5, 0, 6, 16, 12], [9, 7, 0, 8, 20],
      [15, 16, 9, 0, 6], [7, 12, 20, 19, 0]]}
    """
  stdout = """
    #  Stop        Change  Load  Arrive  Wait  Leave
    0  (workshop)            10                09:34
    1  Cy             -10     0   09:38     0  09:41
    2  Ann            +40    40   09:47     0  09:52
    3  Di             +10    50   10:00     0  10:04
    4  Bo             -40    10   10:10     0  10:15

    Travel time: 31
    Back at: 10:22
    Starting round: 31, back at 10:22

    """
  expect_result("--leave-late", input, CommandResult { stdout })
}

test "--leave-late leaves the starting round's fault as it was" with scenarios {
  input = """
    \{"capacity": 50, "start_load": 0, "leave_at": "09:00", "back_by": "10:31", "stops": [
      \{"name": "Ann", "pickup": 10, "opens": "10:10", "closes": "11:00", "stay": 10},
      \{"name": "Bo", "pickup": 20, "opens": "10:00", "stay": 5}
    ], "times": [[0, 6, 8], [7, 0, 9], [8, 9, 0]]}
    """
  stdout = """
    #  Stop        Change  Load  Arrive  Wait  Leave
    0  (workshop)             0                09:52
    1  Bo             +20    20   10:00     0  10:05
    2  Ann            +10    30   10:14     0  10:24

    Travel time: 24
    Back at: 10:31
    Starting round: not valid, as the bike is back at 10:42, after 10:31

    """
  expect_result("--leave-late --seed 7", input, CommandResult { stdout })
}

test "--leave-late counts on past midnight" with scenarios {
  input = """
    \{"capacity": 50, "start_load": 0, "leave_at": "22:00", "stops": [
      \{"name": "Ann", "pickup": 10, "opens": "23:50", "stay": 10},
      \{"name": "Bo", "delivery": 10, "after": ["Ann"], "stay": 10}
    ], "times": [[0, 15, 15], [15, 0, 8], [15, 8, 0]]}
    """
  stdout = """
    #  Stop        Change  Load  Arrive  Wait  Leave
    0  (workshop)             0                23:35
    1  Ann            +10    10   23:50     0  24:00
    2  Bo             -10     0   24:08     0  24:18

    Travel time: 38
    Back at: 24:33
    Starting round: 38, back at 24:33

    """
  expect_result("--leave-late --tries 0", input, CommandResult { stdout })
}

test "--leave-late changes nothing for a round with no waiting" with scenarios {
  input = """
    \{"capacity": 50, "start_load": 0, "leave_at": "09:00", "stops": [
      \{"name": "Ann", "pickup": 10, "opens": "09:04", "stay": 2},
      \{"name": "Bo", "pickup": 20, "stay": 5}
    ], "times": [[0, 4, 9], [9, 0, 4], [4, 9, 0]]}
    """
  stdout = """
    #  Stop        Change  Load  Arrive  Wait  Leave
    0  (workshop)             0                09:00
    1  Ann            +10    10   09:04     0  09:06
    2  Bo             +20    30   09:10     0  09:15

    Travel time: 12
    Back at: 09:19
    Starting round: 12, back at 09:19

    """
  expect_result("--leave-late", input, CommandResult { stdout })
}

test "--leave-late changes nothing for a job with no clock" with scenarios {
  input = two_stop_job(ann_and_bo, 40)
  expect_result("--leave-late", input, CommandResult { stdout: ann_and_bo_table })
}

test "--leave-late changes nothing for a job with no stops" with scenarios {
  input = """
    \{"capacity": 50, "start_load": 5, "leave_at": "09:00", "back_by": "17:00", "stops": [], "times": [[0]]}
    """
  stdout = """
    #  Stop        Change  Load  Arrive  Wait  Leave
    0  (workshop)             5                09:00

    Travel time: 0
    Back at: 09:00
    Starting round: 0, back at 09:00

    """
  expect_result("--leave-late", input, CommandResult { stdout })
}

test "--leave-late changes nothing for a job that's refused" with scenarios {
  input = """
    \{"capacity": 50, "start_load": 0, "leave_at": "09:00", "back_by": "10:10", "stops": [
      \{"name": "Ann", "pickup": 10, "opens": "10:00", "stay": 5}
    ], "times": [[0, 4], [6, 0]]}
    """
  stderr = "shuffler: no round keeps the hours. "
    + "In the starting one, the bike is back at 10:11, after 10:10\n"
  expect_result("--leave-late", input, CommandResult { exit_code: 1, stderr })
  expect_result("--leave-late", two_stop_job(ann_and_bo, 0), uncovered(0, 40))
}

test "--leave-late never makes a visit end after its `closes`" with scenarios {
  input = appointments.replace(`"stay": 10`, `"stay": 10, "closes": "9:30"`)
  stdout = """
    #  Stop        Change  Load  Arrive  Wait  Leave
    0  (workshop)             0                09:08
    1  Bo             +20    20   09:20     0  09:30
    2  Ann            +10    30   09:42    18  10:05

    Travel time: 36
    Back at: 10:17
    Starting round: not valid, as the visit to "Bo" ends at 10:20, after 09:30

    """
  expect_result("--leave-late", input, CommandResult { stdout })
}

test "a closed road isn't ridden if there's a round without one" with scenarios {
  input = """
    \{"capacity": 66, "start_load": 36, "stops": [
      \{"name": "A", "delivery": 21, "after": ["L"]}, \{"name": "B", "delivery": 17, "after": ["P"]},
      \{"name": "C", "delivery": 13, "after": ["I"]}, \{"name": "D", "pickup": 14},
      \{"name": "E", "pickup": 4}, \{"name": "F", "pickup": 6},
      \{"name": "G", "pickup": 14}, \{"name": "H", "pickup": 13},
      \{"name": "I", "pickup": 13}, \{"name": "J", "delivery": 10},
      \{"name": "K", "delivery": 21}, \{"name": "L", "pickup": 21},
      \{"name": "M", "pickup": 11}, \{"name": "N", "delivery": 14, "after": ["D"]},
      \{"name": "O", "delivery": 5}, \{"name": "P", "pickup": 17}
    ], "round": [
      "M", "G", "E", "B", "O", "P", "L", "K", "N", "C", "D", "I", "A", "J", "F", "H"
    ], "times": [
      [0, 20, 15, 999, 18, 17, 999, 8, 23, 999, 15, 6, 3, 6, 7, 999, 999],
      [21, 0, 999, 999, 999, 999, 999, 999, 999, 999, 6, 19, 999, 999, 999, 999, 14],
      [16, 999, 0, 4, 13, 2, 999, 999, 10, 9, 2, 999, 999, 999, 10, 999, 999],
      [999, 999, 5, 0, 9, 4, 999, 999, 999, 11, 6, 15, 16, 999, 999, 999, 999],
      [18, 999, 13, 9, 0, 999, 10, 999, 12, 999, 14, 999, 999, 999, 999, 4, 999],
      [18, 999, 3, 4, 999, 0, 999, 999, 999, 12, 2, 999, 18, 17, 999, 16, 999],
      [999, 999, 999, 999, 10, 999, 0, 8, 10, 999, 6, 999, 999, 999, 999, 999, 999],
      [7, 999, 999, 999, 999, 999, 8, 0, 16, 999, 12, 999, 999, 5, 4, 999, 999],
      [22, 999, 10, 999, 11, 999, 9, 17, 0, 999, 9, 999, 999, 999, 999, 999, 16],
      [999, 999, 9, 11, 999, 11, 999, 999, 999, 0, 999, 999, 9, 999, 999, 17, 10],
      [16, 6, 2, 6, 14, 2, 6, 12, 10, 999, 0, 999, 999, 999, 999, 999, 8],
      [6, 19, 999, 15, 999, 999, 999, 999, 999, 999, 999, 0, 999, 999, 999, 999, 999],
      [3, 999, 999, 16, 999, 17, 999, 999, 999, 8, 999, 999, 0, 999, 999, 999, 999],
      [6, 999, 999, 999, 999, 17, 999, 4, 999, 999, 999, 999, 999, 0, 999, 999, 19],
      [6, 999, 10, 999, 999, 999, 999, 5, 999, 999, 999, 999, 999, 999, 0, 999, 999],
      [999, 999, 999, 999, 3, 15, 999, 999, 999, 17, 999, 999, 999, 999, 999, 0, 999],
      [999, 12, 999, 999, 999, 999, 999, 999, 16, 11, 8, 999, 999, 19, 999, 999, 0]
    ]}
    """
  stdout = """
     #  Stop        Change  Load
     0  (workshop)            36
     1  J              -10    26
     2  E               +4    30
     3  O               -5    25
     4  I              +13    38
     5  L              +21    59
     6  C              -13    46
     7  K              -21    25
     8  A              -21     4
     9  P              +17    21
    10  H              +13    34
    11  F               +6    40
    12  D              +14    54
    13  B              -17    37
    14  N              -14    23
    15  G              +14    37
    16  M              +11    48

    Travel time: 197
    Starting round: not valid, as "B" comes before "P"

    """
  with_tool(() => {
    expect run_command("", input: input) == CommandResult { stdout }
  })

  expect_result("--tries 32", input, CommandResult { stdout })
}

test "32 tries give the quickest round, even if a closed road takes 10^17" with scenarios {
  shut = 100_000_000_000_000_000
  input = """
    \{"capacity": 22000, "start_load": 0, "stops": [
      \{"name": "p2", "pickup": 7812}, \{"name": "d4", "delivery": 7610, "after": ["p4"]},
      \{"name": "p0", "pickup": 21754}, \{"name": "p4", "pickup": 7610},
      \{"name": "d3", "delivery": 9310, "after": ["p3"]}, \{"name": "d0", "delivery": 21754, "after": ["p0"]},
      \{"name": "p3", "pickup": 9310}, \{"name": "d1", "delivery": 13176, "after": ["p1"]},
      \{"name": "p1", "pickup": 13176}, \{"name": "d2", "delivery": 7812, "after": ["p2"]}
    ], "times": [
      [0, 7, {shut}, 13, 3, 9, 12, {shut}, 4, 15, {shut}],
      [7, 0, 19, 6, {shut}, 14, {shut}, {shut}, 4, 19, {shut}],
      [{shut}, 20, 0, 18, {shut}, {shut}, {shut}, 5, {shut}, {shut}, 13],
      [12, 6, 21, 0, 10, 15, 19, 18, 8, {shut}, 19],
      [3, {shut}, {shut}, 10, 0, 9, 11, 11, 1, 14, 20],
      [11, 15, {shut}, 16, 10, 0, {shut}, {shut}, 11, {shut}, 17],
      [12, {shut}, {shut}, 16, 11, {shut}, 0, 4, 10, 6, 15],
      [{shut}, {shut}, 5, 15, 12, {shut}, 4, 0, 12, {shut}, {shut}],
      [4, 5, {shut}, 9, 1, 10, 10, 11, 0, {shut}, 22],
      [13, 18, {shut}, {shut}, 13, {shut}, 6, {shut}, {shut}, 0, 17],
      [{shut}, {shut}, 11, 22, 19, 17, 16, {shut}, 22, 19, 0]
    ]}
    """
  stdout = """
     #  Stop        Change   Load
     0  (workshop)              0
     1  p1          +13176  13176
     2  p4           +7610  20786
     3  d1          -13176   7610
     4  p3           +9310  16920
     5  d4           -7610   9310
     6  p2           +7812  17122
     7  d3           -9310   7812
     8  d2           -7812      0
     9  p0          +21754  21754
    10  d0          -21754      0

    Travel time: 149
    Starting round: not valid, as "d4" comes before "p4"

    """
  expect_result("--tries 32 --seed 97", input, CommandResult { stdout })
}

test "an `opens` that may mean the afternoon exits with 2" with scenarios {
  input = """
    \{"capacity": 50, "start_load": 0, "leave_at": "9:00", "stops": [
      \{"name": "Ann", "pickup": 5, "opens": "2:00"}
    ], "times": [[0, 10], [10, 0]]}
    """
  stderr = "shuffler: `opens` in \"Ann\" is \"2:00\", so write \"02:00\" or \"14:00\"\n"
  expect_result("", input, CommandResult { exit_code: 2, stderr })
}

test "any other `opens` before `leave_at` is already open" with scenarios {
  input = """
    \{"capacity": 50, "start_load": 0, "leave_at": "9:00", "stops": [
      \{"name": "Ann", "pickup": 5, "opens": "0:59"},
      \{"name": "Bo", "pickup": 5, "opens": "02:00"},
      \{"name": "Cy", "pickup": 5, "opens": "7:00"},
      \{"name": "Di", "pickup": 5, "opens": "06:59"}
    ], "times": [[0, 3, 9, 9, 9], [9, 0, 3, 9, 9], [9, 9, 0, 3, 9], [9, 9, 9, 0, 3], [3, 9, 9, 9, 0]]}
    """
  stdout = """
    #  Stop        Change  Load  Arrive  Wait  Leave
    0  (workshop)             0                09:00
    1  Ann             +5     5   09:03     0  09:03
    2  Bo              +5    10   09:06     0  09:06
    3  Cy              +5    15   09:09     0  09:09
    4  Di              +5    20   09:12     0  09:12

    Travel time: 15
    Back at: 09:15
    Starting round: 15, back at 09:15

    """
  expect_result("", input, CommandResult { stdout })
}

test "an early `opens` is clear if the bike leaves by then" with scenarios {
  input = """
    \{"capacity": 50, "start_load": 0, "leave_at": "5:30", "stops": [
      \{"name": "Ann", "pickup": 5, "opens": "5:30"},
      \{"name": "Bo", "pickup": 5, "opens": "6:15"}
    ], "times": [[0, 9, 5], [5, 0, 9], [9, 5, 0]]}
    """
  stdout = """
    #  Stop        Change  Load  Arrive  Wait  Leave
    0  (workshop)             0                05:30
    1  Ann             +5     5   05:39     0  05:39
    2  Bo              +5    10   05:48    27  06:15

    Travel time: 27
    Back at: 06:24
    Starting round: 27, back at 06:24

    """
  expect_result("", input, CommandResult { stdout })
}

test "an `after` that's null counts as left out" with scenarios {
  stops = `[{"name": "Ann", "delivery": 40, "after": null}, `
    + `{"name": "Bo", "pickup": 40, "after": null}]`
  expect_result("", two_stop_job(stops, 40), CommandResult { stdout: ann_and_bo_table })
  expect_result("", two_stop_job(stops, 39), uncovered(39, 40))
}

test "names in any script line up, and are quoted as they're written" with scenarios {
  input = """
    \{"capacity": 30, "start_load": 12, "stops": [
      \{"name": "自転車店", "pickup": 25},
      \{"name": "Zoë", "delivery": 12}
    ], "times": [[0, 3, 8], [4, 0, 6], [7, 5, 0]]}
    """
  stdout = """
    #  Stop        Change  Load
    0  (workshop)            12
    1  Zoë            -12     0
    2  自転車店       +25    25

    Travel time: 17
    Starting round: not valid, as the bike is overloaded at "自転車店"

    """
  with_tool(() => {
    scenarios.write_file("today.json", input)
    expect run_command("today.json") == CommandResult { stdout }
  })
}

test "a starting round that repeats a stop is replaced by the quickest" with scenarios {
  input = """
    \{"capacity": 25, "start_load": 0, "round": ["Ann", "Bo", "Cy", "Ann"], "stops": [
      \{"name": "Ann", "pickup": 10},
      \{"name": "Bo", "pickup": 15},
      \{"name": "Cy", "delivery": 25, "after": ["Ann", "Bo"]}
    ], "times": [[0, 5, 6, 9], [2, 0, 9, 1], [1, 4, 0, 3], [8, 1, 1, 0]]}
    """
  stdout = """
    #  Stop        Change  Load
    0  (workshop)             0
    1  Bo             +15    15
    2  Ann            +10    25
    3  Cy             -25     0

    Travel time: 19
    Starting round: not valid, as "Ann" appears more than once

    """
  expect_result("", input, CommandResult { stdout })
}

test "the starting round is kept if all are as quick, however long they take" with scenarios {
  far = 100_000_000_000_000_000
  input = """
    \{"capacity": 6, "start_load": 0, "round": ["Cy", "Ann", "Bo"], "stops": [
      \{"name": "Ann", "pickup": 1},
      \{"name": "Bo", "pickup": 2},
      \{"name": "Cy", "pickup": 3}
    ], "times": [[0, {far}, {far}, {far}], [{far}, 0, {far}, {far}],
      [{far}, {far}, 0, {far}], [{far}, {far}, {far}, 0]]}
    """
  stdout = """
    #  Stop        Change  Load
    0  (workshop)             0
    1  Cy              +3     3
    2  Ann             +1     4
    3  Bo              +2     6

    Travel time: 400000000000000000
    Starting round: 400000000000000000

    """
  expect_result("--seed 5 --tries 32", input, CommandResult { stdout })
}

test "a job with no stops takes no time" with scenarios {
  input = `{"capacity": 10, "start_load": 4, "stops": [], "times": [[7]]}`
  stdout = """
    #  Stop        Change  Load
    0  (workshop)             4

    Travel time: 0
    Starting round: 0

    """
  expect_result("", input, CommandResult { stdout })
}

test "the first unclear `opens` is named, even if the returns aren't covered" with scenarios {
  input = """
    \{"capacity": 50, "start_load": 0, "leave_at": "9:00", "round": ["Bo", "Ann"], "stops": [
      \{"name": "Ann", "delivery": 5, "opens": "6:59"},
      \{"name": "Bo", "pickup": 5, "opens": "1:00"}
    ], "times": [[0, 4, 9], [9, 0, 4], [4, 9, 0]]}
    """
  stderr = "shuffler: `opens` in \"Ann\" is \"6:59\", so write \"06:59\" or \"18:59\"\n"
  expect_result("", input, CommandResult { exit_code: 2, stderr })
}

test "a later stop's mistake is reported before an unclear `opens`" with scenarios {
  input = """
    \{"capacity": 50, "start_load": 0, "leave_at": "9:00", "stops": [
      \{"name": "Ann", "pickup": 5, "opens": "2:00"},
      \{"name": "Bo", "pickup": 5, "opens": "11:00", "closes": "10:30"}
    ], "times": [[0, 4, 9], [9, 0, 4], [4, 9, 0]]}
    """
  stderr = "shuffler: `opens` in \"Bo\" is after its `closes`\n"
  expect_result("", input, CommandResult { exit_code: 2, stderr })
}

test "returns that are covered but don't fit on the bike exit with 1" with scenarios {
  input = """
    \{"capacity": 30, "start_load": 31, "stops": [
      \{"name": "Ann", "delivery": 20},
      \{"name": "Bo", "delivery": 11}
    ], "times": [[0, 4, 9], [9, 0, 4], [4, 9, 0]]}
    """
  stderr = "shuffler: no round is valid. "
    + "In the starting one, the bike is overloaded as it leaves the workshop\n"
  expect_result("", input, CommandResult { exit_code: 1, stderr })
}

test "a stay that's longer than its slot exits with 1" with scenarios {
  input = """
    \{"capacity": 50, "start_load": 0, "leave_at": "9:00", "stops": [
      \{"name": "Ann", "pickup": 5, "opens": "10:00", "closes": "10:15", "stay": 16}
    ], "times": [[0, 10], [10, 0]]}
    """
  stderr = "shuffler: no round keeps the hours. "
    + "In the starting one, the visit to \"Ann\" ends at 10:16, after 10:15\n"
  expect_result("", input, CommandResult { exit_code: 1, stderr })
}
