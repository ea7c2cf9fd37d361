// Which round is printed for a job with no clock, and what happens if it has none.
import server/scenarios { CommandResult, run_command }
import ../main { expect_result, with_tool }
import ./jobs { morning, starting_with }

test "a job with no stops takes no time" with scenarios {
  input = `{"capacity": 10, "start_load": 4, "stops": [], "times": [[7]]}`
  stdout = """
    #  Stop        Change  Load
    0  (workshop)             4

    Travel time: 0
    Starting round: 0

    """
  expect_result("", input, CommandResult { stdout })
}

test "replaces a starting round that isn't valid, and says why" with scenarios {
  (names, reason) = each(
    (`"Ann", "Bo", "Cy"`, `"Di" is missing`),
    (`"Ann", "Ann", "Bo", "Cy", "Di"`, `"Ann" appears more than once`),
    (`"Bo", "Ann", "Cy", "Di"`, `"Bo" comes before "Ann"`),
    (`"Di", "Ann", "Bo", "Cy"`, `the bike is overloaded at "Ann"`),
  )
  with_tool(() => {
    run = run_command("", input: starting_with(names))
    expect run.exit_code == 0 and run.stdout.ends_with("Starting round: not valid, as {reason}\n")
  })
}

test "a starting round that repeats a stop is replaced by the quickest" with scenarios {
  input = """
    \{"capacity": 25, "start_load": 0, "round": ["Ann", "Bo", "Cy", "Ann"], "stops": [
      \{"name": "Ann", "pickup": 10},
      \{"name": "Bo", "pickup": 15},
      \{"name": "Cy", "delivery": 25, "after": ["Ann", "Bo"]}
    ], "times": [[0, 5, 6, 9], [2, 0, 9, 1], [1, 4, 0, 3], [8, 1, 1, 0]]}
    """
  stdout = """
    #  Stop        Change  Load
    0  (workshop)             0
    1  Bo             +15    15
    2  Ann            +10    25
    3  Cy             -25     0

    Travel time: 19
    Starting round: not valid, as "Ann" appears more than once

    """
  expect_result("", input, CommandResult { stdout })
}

test "the starting round is kept if all are as quick, however long they take" with scenarios {
  far = 100_000_000_000_000_000
  input = """
    \{"capacity": 6, "start_load": 0, "round": ["Cy", "Ann", "Bo"], "stops": [
      \{"name": "Ann", "pickup": 1},
      \{"name": "Bo", "pickup": 2},
      \{"name": "Cy", "pickup": 3}
    ], "times": [[0, {far}, {far}, {far}], [{far}, 0, {far}, {far}],
      [{far}, {far}, 0, {far}], [{far}, {far}, {far}, 0]]}
    """
  stdout = """
    #  Stop        Change  Load
    0  (workshop)             0
    1  Cy              +3     3
    2  Ann             +1     4
    3  Bo              +2     6

    Travel time: 400000000000000000
    Starting round: 400000000000000000

    """
  expect_result("--seed 5 --tries 32", input, CommandResult { stdout })
}

test "exits with 1 if no round is valid" with scenarios {
  (given, changed, reason) = each(
    (`"capacity": 50`, `"capacity": 39`, `the bike is overloaded at "Ann"`),
    (`"capacity": 50`, `"capacity": 9`, "the bike is overloaded as it leaves the workshop"),
    (`"delivery": 10`, `"delivery": 26, "after": ["Ann"]`, `the bike carries too little for "Cy"`),
  )
  stderr = "shuffler: no round is valid. In the starting one, {reason}\n"
  with_tool(() => {
    expect run_command("", input: morning.replace(given, changed))
      == CommandResult { exit_code: 1, stderr }
  })
}

test "a closed road isn't ridden if there's a round without one" with scenarios {
  input = """
    \{"capacity": 66, "start_load": 36, "stops": [
      \{"name": "A", "delivery": 21, "after": ["L"]}, \{"name": "B", "delivery": 17, "after": ["P"]},
      \{"name": "C", "delivery": 13, "after": ["I"]}, \{"name": "D", "pickup": 14},
      \{"name": "E", "pickup": 4}, \{"name": "F", "pickup": 6},
      \{"name": "G", "pickup": 14}, \{"name": "H", "pickup": 13},
      \{"name": "I", "pickup": 13}, \{"name": "J", "delivery": 10},
      \{"name": "K", "delivery": 21}, \{"name": "L", "pickup": 21},
      \{"name": "M", "pickup": 11}, \{"name": "N", "delivery": 14, "after": ["D"]},
      \{"name": "O", "delivery": 5}, \{"name": "P", "pickup": 17}
    ], "round": [
      "M", "G", "E", "B", "O", "P", "L", "K", "N", "C", "D", "I", "A", "J", "F", "H"
    ], "times": [
      [0, 20, 15, 999, 18, 17, 999, 8, 23, 999, 15, 6, 3, 6, 7, 999, 999],
      [21, 0, 999, 999, 999, 999, 999, 999, 999, 999, 6, 19, 999, 999, 999, 999, 14],
      [16, 999, 0, 4, 13, 2, 999, 999, 10, 9, 2, 999, 999, 999, 10, 999, 999],
      [999, 999, 5, 0, 9, 4, 999, 999, 999, 11, 6, 15, 16, 999, 999, 999, 999],
      [18, 999, 13, 9, 0, 999, 10, 999, 12, 999, 14, 999, 999, 999, 999, 4, 999],
      [18, 999, 3, 4, 999, 0, 999, 999, 999, 12, 2, 999, 18, 17, 999, 16, 999],
      [999, 999, 999, 999, 10, 999, 0, 8, 10, 999, 6, 999, 999, 999, 999, 999, 999],
      [7, 999, 999, 999, 999, 999, 8, 0, 16, 999, 12, 999, 999, 5, 4, 999, 999],
      [22, 999, 10, 999, 11, 999, 9, 17, 0, 999, 9, 999, 999, 999, 999, 999, 16],
      [999, 999, 9, 11, 999, 11, 999, 999, 999, 0, 999, 999, 9, 999, 999, 17, 10],
      [16, 6, 2, 6, 14, 2, 6, 12, 10, 999, 0, 999, 999, 999, 999, 999, 8],
      [6, 19, 999, 15, 999, 999, 999, 999, 999, 999, 999, 0, 999, 999, 999, 999, 999],
      [3, 999, 999, 16, 999, 17, 999, 999, 999, 8, 999, 999, 0, 999, 999, 999, 999],
      [6, 999, 999, 999, 999, 17, 999, 4, 999, 999, 999, 999, 999, 0, 999, 999, 19],
      [6, 999, 10, 999, 999, 999, 999, 5, 999, 999, 999, 999, 999, 999, 0, 999, 999],
      [999, 999, 999, 999, 3, 15, 999, 999, 999, 17, 999, 999, 999, 999, 999, 0, 999],
      [999, 12, 999, 999, 999, 999, 999, 999, 16, 11, 8, 999, 999, 19, 999, 999, 0]
    ]}
    """
  stdout = """
     #  Stop        Change  Load
     0  (workshop)            36
     1  J              -10    26
     2  E               +4    30
     3  O               -5    25
     4  I              +13    38
     5  L              +21    59
     6  C              -13    46
     7  K              -21    25
     8  A              -21     4
     9  P              +17    21
    10  H              +13    34
    11  F               +6    40
    12  D              +14    54
    13  B              -17    37
    14  N              -14    23
    15  G              +14    37
    16  M              +11    48

    Travel time: 197
    Starting round: not valid, as "B" comes before "P"

    """
  with_tool(() => {
    expect run_command("", input: input) == CommandResult { stdout }
  })

  expect_result("--tries 32", input, CommandResult { stdout })
}

test "32 tries give the quickest round, even if a closed road takes 10^17" with scenarios {
  shut = 100_000_000_000_000_000
  input = """
    \{"capacity": 22000, "start_load": 0, "stops": [
      \{"name": "p2", "pickup": 7812}, \{"name": "d4", "delivery": 7610, "after": ["p4"]},
      \{"name": "p0", "pickup": 21754}, \{"name": "p4", "pickup": 7610},
      \{"name": "d3", "delivery": 9310, "after": ["p3"]}, \{"name": "d0", "delivery": 21754, "after": ["p0"]},
      \{"name": "p3", "pickup": 9310}, \{"name": "d1", "delivery": 13176, "after": ["p1"]},
      \{"name": "p1", "pickup": 13176}, \{"name": "d2", "delivery": 7812, "after": ["p2"]}
    ], "times": [
      [0, 7, {shut}, 13, 3, 9, 12, {shut}, 4, 15, {shut}],
      [7, 0, 19, 6, {shut}, 14, {shut}, {shut}, 4, 19, {shut}],
      [{shut}, 20, 0, 18, {shut}, {shut}, {shut}, 5, {shut}, {shut}, 13],
      [12, 6, 21, 0, 10, 15, 19, 18, 8, {shut}, 19],
      [3, {shut}, {shut}, 10, 0, 9, 11, 11, 1, 14, 20],
      [11, 15, {shut}, 16, 10, 0, {shut}, {shut}, 11, {shut}, 17],
      [12, {shut}, {shut}, 16, 11, {shut}, 0, 4, 10, 6, 15],
      [{shut}, {shut}, 5, 15, 12, {shut}, 4, 0, 12, {shut}, {shut}],
      [4, 5, {shut}, 9, 1, 10, 10, 11, 0, {shut}, 22],
      [13, 18, {shut}, {shut}, 13, {shut}, 6, {shut}, {shut}, 0, 17],
      [{shut}, {shut}, 11, 22, 19, 17, 16, {shut}, 22, 19, 0]
    ]}
    """
  stdout = """
     #  Stop        Change   Load
     0  (workshop)              0
     1  p1          +13176  13176
     2  p4           +7610  20786
     3  d1          -13176   7610
     4  p3           +9310  16920
     5  d4           -7610   9310
     6  p2           +7812  17122
     7  d3           -9310   7812
     8  d2           -7812      0
     9  p0          +21754  21754
    10  d0          -21754      0

    Travel time: 149
    Starting round: not valid, as "d4" comes before "p4"

    """
  expect_result("--tries 32 --seed 97", input, CommandResult { stdout })
}
