// These tests run the real main on a simulated machine.
import server/scenarios { CommandResult, run_command }

const morning: Str = embed "../examples/morning.json"

fn with_tool(scene: fn()) {
  scenarios.run(main, autostart: false, files: [("morning.json", morning)], scene)
}

// The morning's job, with a starting round of its own.
fn starting_with(names: Str) -> Text {
  morning.replace(`"stops"`, "\"round\": [{names}], \"stops\"")
}

test "prints the best round and its loads, from a file or standard input" with scenarios {
  stdout = """
    #  Stop        Change  Load
    0  (workshop)            10
    1  Cy             -10     0
    2  Ann            +40    40
    3  Bo             -40     0
    4  Di             +15    15

    Travel time: 31
    Starting round: 41

    """
  with_tool(() => {
    expect run_command("morning.json") == CommandResult { stdout }
    expect run_command("", input: morning) == CommandResult { stdout }
  })
}

test "replaces a starting round that isn't valid, and says why" with scenarios {
  (names, reason) = each(
    (`"Ann", "Bo", "Cy"`, `"Di" is missing`),
    (`"Ann", "Ann", "Bo", "Cy", "Di"`, `"Ann" appears more than once`),
    (`"Bo", "Ann", "Cy", "Di"`, `"Bo" comes before "Ann"`),
    (`"Di", "Ann", "Bo", "Cy"`, `the bike is overloaded at "Ann"`),
  )
  with_tool(() => {
    run = run_command("", input: starting_with(names))
    expect run.exit_code == 0 and run.stdout.ends_with("Starting round: not valid, as {reason}\n")
  })
}

test "exits with 1 if no round is valid" with scenarios {
  (given, changed, reason) = each(
    (`"capacity": 50`, `"capacity": 39`, `the bike is overloaded at "Ann"`),
    (`"capacity": 50`, `"capacity": 9`, "the bike is overloaded as it leaves the workshop"),
    (`"delivery": 10`, `"delivery": 26, "after": ["Ann"]`, `the bike carries too little for "Cy"`),
  )
  stderr = "shuffler: no round is valid. In the starting one, {reason}\n"
  with_tool(() => {
    expect run_command("", input: morning.replace(given, changed))
      == CommandResult { exit_code: 1, stderr }
  })
}

test "a name can't put control characters on the terminal" with scenarios {
  with_tool(() => {
    run = run_command("", input: morning.replace("Di", `D\u001b\ni`))
    expect run.stdout.contains("D\u{fffd}\u{fffd}i")
    faulty = run_command("", input: starting_with("").replace("Ann", `A\u009b\u202en`))
    expect faulty.stdout.ends_with("as \"A\u{fffd}\u{fffd}n\" is missing\n")
  })
}

test "a direction mark doesn't make one stop print as another" with scenarios {
  with_tool(() => {
    run = run_command("", input: starting_with(`"Ann"`).replace("Bo", `Ann\u200e`))
    expect run.stdout.contains(
      "\n2  Ann            +40    40\n3  Ann\u{fffd}           -40     0\n"
    )
    expect run.stdout.ends_with("as \"Ann\u{fffd}\" is missing\n")
  })
}

test "input that can't be read exits with 2" with scenarios {
  with_tool(() => {
    expect run_command("x")
      == CommandResult { exit_code: 2, stderr: "shuffler: \"x\": no such file or folder\n" }
    expect run_command("", input: starting_with(`"Ed"`)) == CommandResult {
      exit_code: 2,
      stderr: "shuffler: `round` names \"Ed\", which isn't a stop\n",
    }
  })
}
