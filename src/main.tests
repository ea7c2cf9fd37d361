// These tests run the real main on a simulated machine. They cover what it reads and writes, and
// those in scenarios/ cover the rest by topic.
import server/scenarios { CommandResult, run_command }
import ./scenarios/jobs { morning, starting_with }

pub fn with_tool(scene: fn()) {
  scenarios.run(main, autostart: false, files: [("morning.json", morning)], scene)
}

// Both searches have to give this result.
pub fn expect_result(options: Str, input: Str, expected: CommandResult) {
  with_tool(() => {
    expect run_command(options, input: input) == expected
    expect run_command("{options} --plain".trim(), input: input) == expected
  })
}

test "prints the best round and its loads, from a file or standard input" with scenarios {
  stdout = """
    #  Stop        Change  Load
    0  (workshop)            10
    1  Cy             -10     0
    2  Ann            +40    40
    3  Bo             -40     0
    4  Di             +15    15

    Travel time: 31
    Starting round: 41

    """
  with_tool(() => {
    expect run_command("morning.json") == CommandResult { stdout }
    expect run_command("", input: morning) == CommandResult { stdout }
  })
}

test "input that can't be read exits with 2" with scenarios {
  with_tool(() => {
    expect run_command("x")
      == CommandResult { exit_code: 2, stderr: "shuffler: \"x\": no such file or folder\n" }
    expect run_command("", input: starting_with(`"Ed"`)) == CommandResult {
      exit_code: 2,
      stderr: "shuffler: `round` names \"Ed\", which isn't a stop\n",
    }
  })
}

test "names in any script line up, and are quoted as they're written" with scenarios {
  input = """
    \{"capacity": 30, "start_load": 12, "stops": [
      \{"name": "自転車店", "pickup": 25},
      \{"name": "Zoë", "delivery": 12}
    ], "times": [[0, 3, 8], [4, 0, 6], [7, 5, 0]]}
    """
  stdout = """
    #  Stop        Change  Load
    0  (workshop)            12
    1  Zoë            -12     0
    2  自転車店       +25    25

    Travel time: 17
    Starting round: not valid, as the bike is overloaded at "自転車店"

    """
  with_tool(() => {
    scenarios.write_file("today.json", input)
    expect run_command("today.json") == CommandResult { stdout }
  })
}

test "a name can't put control characters on the terminal" with scenarios {
  with_tool(() => {
    run = run_command("", input: morning.replace("Di", `D\u001b\ni`))
    expect run.stdout.contains("D\u{fffd}\u{fffd}i")
    faulty = run_command("", input: starting_with("").replace("Ann", `A\u009b\u202en`))
    expect faulty.stdout.ends_with("as \"A\u{fffd}\u{fffd}n\" is missing\n")
  })
}

test "a direction mark doesn't make one stop print as another" with scenarios {
  with_tool(() => {
    run = run_command("", input: starting_with(`"Ann"`).replace("Bo", `Ann\u200e`))
    expect run.stdout.contains(
      "\n2  Ann            +40    40\n3  Ann\u{fffd}           -40     0\n"
    )
    expect run.stdout.ends_with("as \"Ann\u{fffd}\" is missing\n")
  })
}
