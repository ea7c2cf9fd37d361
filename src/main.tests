// These tests run the real main on a simulated machine.
import server/scenarios { CommandResult, run_command }

const morning: Str = embed "../examples/morning.json"

fn with_tool(scene: fn()) {
  scenarios.run(main, autostart: false, files: [("morning.json", morning)], scene)
}

// The morning's job, with a starting round of its own.
fn starting_with(names: Str) -> Text {
  morning.replace(`"stops"`, "\"round\": [{names}], \"stops\"")
}

test "prints the load after every stop, from a file or standard input" with scenarios {
  stdout = """
    #  Stop        Change  Load
    0  (workshop)            10
    1  Ann            +40    50
    2  Bo             -40    10
    3  Cy             -10     0
    4  Di             +15    15
    Travel time: 41

    """
  with_tool(() => {
    expect run_command("morning.json") == CommandResult { stdout }
    expect run_command("", input: morning) == CommandResult { stdout }
  })
}

test "says what's wrong with a starting round" with scenarios {
  (names, reason) = each(
    (`"Ann", "Bo", "Cy"`, `"Di" is missing`),
    (`"Ann", "Ann", "Bo", "Cy", "Di"`, `"Ann" appears more than once`),
    (`"Bo", "Ann", "Cy", "Di"`, `"Bo" comes before "Ann"`),
    (`"Di", "Ann", "Bo", "Cy"`, `the bike is overloaded at "Ann"`),
  )
  with_tool(() => {
    expect run_command("", input: starting_with(names))
      == CommandResult { exit_code: 1, stderr: "shuffler: {reason}\n" }
  })
}

test "a name can't put control characters on the terminal" with scenarios {
  with_tool(() => {
    run = run_command("", input: morning.replace("Di", `D\u001b\ni`))
    expect run.stdout.contains("D\u{fffd}\u{fffd}i")
  })
}

test "input that can't be read exits with 2" with scenarios {
  with_tool(() => {
    expect run_command("x")
      == CommandResult { exit_code: 2, stderr: "shuffler: \"x\": no such file or folder\n" }
    expect run_command("", input: starting_with(`"Ed"`)) == CommandResult {
      exit_code: 2,
      stderr: "shuffler: `round` names \"Ed\", which isn't a stop\n",
    }
  })
}
