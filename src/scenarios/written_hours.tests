// Which hours are bad input, and which error is given for them.
import server/scenarios { CommandResult }
import ../main { expect_result }

test "hours without `leave_at` exit with 2" with scenarios {
  input = """
    \{"capacity": 50, "start_load": 0, "stops": [
      \{"name": "Ann", "pickup": 10, "closes": "12:00"}
    ], "times": [[0, 4], [4, 0]]}
    """
  stderr = "shuffler: `closes` in \"Ann\" needs the job's `leave_at`\n"
  expect_result("", input, CommandResult { exit_code: 2, stderr })
}

test "an `opens` that may mean the afternoon exits with 2" with scenarios {
  input = """
    \{"capacity": 50, "start_load": 0, "leave_at": "9:00", "stops": [
      \{"name": "Ann", "pickup": 5, "opens": "2:00"}
    ], "times": [[0, 10], [10, 0]]}
    """
  stderr = "shuffler: `opens` in \"Ann\" is \"2:00\", so write \"02:00\" or \"14:00\"\n"
  expect_result("", input, CommandResult { exit_code: 2, stderr })
}

test "any other `opens` before `leave_at` is already open" with scenarios {
  input = """
    \{"capacity": 50, "start_load": 0, "leave_at": "9:00", "stops": [
      \{"name": "Ann", "pickup": 5, "opens": "0:59"},
      \{"name": "Bo", "pickup": 5, "opens": "02:00"},
      \{"name": "Cy", "pickup": 5, "opens": "7:00"},
      \{"name": "Di", "pickup": 5, "opens": "06:59"}
    ], "times": [[0, 3, 9, 9, 9], [9, 0, 3, 9, 9], [9, 9, 0, 3, 9], [9, 9, 9, 0, 3], [3, 9, 9, 9, 0]]}
    """
  stdout = """
    #  Stop        Change  Load  Arrive  Wait  Leave
    0  (workshop)             0                09:00
    1  Ann             +5     5   09:03     0  09:03
    2  Bo              +5    10   09:06     0  09:06
    3  Cy              +5    15   09:09     0  09:09
    4  Di              +5    20   09:12     0  09:12

    Travel time: 15
    Back at: 09:15
    Starting round: 15, back at 09:15

    """
  expect_result("", input, CommandResult { stdout })
}

test "an early `opens` is clear if the bike leaves by then" with scenarios {
  input = """
    \{"capacity": 50, "start_load": 0, "leave_at": "5:30", "stops": [
      \{"name": "Ann", "pickup": 5, "opens": "5:30"},
      \{"name": "Bo", "pickup": 5, "opens": "6:15"}
    ], "times": [[0, 9, 5], [5, 0, 9], [9, 5, 0]]}
    """
  stdout = """
    #  Stop        Change  Load  Arrive  Wait  Leave
    0  (workshop)             0                05:30
    1  Ann             +5     5   05:39     0  05:39
    2  Bo              +5    10   05:48    27  06:15

    Travel time: 27
    Back at: 06:24
    Starting round: 27, back at 06:24

    """
  expect_result("", input, CommandResult { stdout })
}

test "the first unclear `opens` is named, even if the returns aren't covered" with scenarios {
  input = """
    \{"capacity": 50, "start_load": 0, "leave_at": "9:00", "round": ["Bo", "Ann"], "stops": [
      \{"name": "Ann", "delivery": 5, "opens": "6:59"},
      \{"name": "Bo", "pickup": 5, "opens": "1:00"}
    ], "times": [[0, 4, 9], [9, 0, 4], [4, 9, 0]]}
    """
  stderr = "shuffler: `opens` in \"Ann\" is \"6:59\", so write \"06:59\" or \"18:59\"\n"
  expect_result("", input, CommandResult { exit_code: 2, stderr })
}

test "a later stop's mistake is reported before an unclear `opens`" with scenarios {
  input = """
    \{"capacity": 50, "start_load": 0, "leave_at": "9:00", "stops": [
      \{"name": "Ann", "pickup": 5, "opens": "2:00"},
      \{"name": "Bo", "pickup": 5, "opens": "11:00", "closes": "10:30"}
    ], "times": [[0, 4, 9], [9, 0, 4], [4, 9, 0]]}
    """
  stderr = "shuffler: `opens` in \"Bo\" is after its `closes`\n"
  expect_result("", input, CommandResult { exit_code: 2, stderr })
}
