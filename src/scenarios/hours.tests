// Planning around the customers' hours.
import server/scenarios { CommandResult }
import ../main { expect_result }
import ./jobs { appointments }

test "a round is planned around the customers' hours" with scenarios {
  input = """
    \{"capacity": 50, "start_load": 10, "leave_at": "09:00", "stops": [
      \{"name": "Ann", "pickup": 40, "stay": 5, "opens": "09:30"},
      \{"name": "Bo", "delivery": 40, "after": ["Ann"], "stay": 5},
      \{"name": "Cy", "delivery": 10, "stay": 3},
      \{"name": "Di", "pickup": 10, "stay": 4, "closes": "09:20"}
    ], "times": [[0, 9, 14, 4, 6], [9, 0, 7, 6, 11], [13, 7, 0, 12, 9],
      [4, 6, 12, 0, 8], [5, 11, 9, 8, 0]]}
    """
  stdout = """
    #  Stop        Change  Load  Arrive  Wait  Leave
    0  (workshop)            10                09:00
    1  Di             +10    20   09:06     0  09:10
    2  Cy             -10    10   09:18     0  09:21
    3  Ann            +40    50   09:27     3  09:35
    4  Bo             -40    10   09:42     0  09:47

    Travel time: 40
    Back at: 10:00
    Starting round: not valid, as the visit to "Di" ends at 10:14, after 09:20

    """
  expect_result("", input, CommandResult { stdout })
}

test "a longer ride wins if it's back sooner" with scenarios {
  stdout = """
    #  Stop        Change  Load  Arrive  Wait  Leave
    0  (workshop)             0                09:00
    1  Bo             +20    20   09:12     0  09:22
    2  Ann            +10    30   09:34    26  10:05

    Travel time: 36
    Back at: 10:17
    Starting round: 15, back at 10:25

    """
  expect_result("", appointments, CommandResult { stdout })
}

test "of two rounds that are back together, the shorter ride wins" with scenarios {
  input = """
    \{"capacity": 50, "start_load": 0, "leave_at": "09:00", "stops": [
      \{"name": "Ann", "pickup": 10},
      \{"name": "Bo", "pickup": 20},
      \{"name": "Cy", "pickup": 5, "opens": "11:00", "stay": 2}
    ], "times": [[0, 9, 4, 7], [9, 0, 6, 3], [8, 5, 0, 10], [7, 3, 10, 0]]}
    """
  stdout = """
    #  Stop        Change  Load  Arrive  Wait  Leave
    0  (workshop)             0                09:00
    1  Bo             +20    20   09:04     0  09:04
    2  Ann            +10    30   09:09     0  09:09
    3  Cy              +5    35   09:12   108  11:02

    Travel time: 19
    Back at: 11:09
    Starting round: 32, back at 11:09

    """
  expect_result("--seed 7", input, CommandResult { stdout })
}

test "exactly on time is fine" with scenarios {
  input = """
    \{"capacity": 50, "start_load": 30, "leave_at": "09:00", "back_by": "09:34", "stops": [
      \{"name": "Ann", "delivery": 10, "stay": 2},
      \{"name": "Bo", "delivery": 20, "stay": 5, "closes": "09:14"}
    ], "times": [[0, 4, 9], [9, 0, 4], [4, 9, 0]]}
    """
  stdout = """
    #  Stop        Change  Load  Arrive  Wait  Leave
    0  (workshop)            30                09:00
    1  Bo             -20    10   09:09     0  09:14
    2  Ann            -10     0   09:23     0  09:25

    Travel time: 27
    Back at: 09:34
    Starting round: not valid, as the visit to "Bo" ends at 09:15, after 09:14

    """
  expect_result("--tries 0", input, CommandResult { stdout })
}

test "the hours count on past midnight" with scenarios {
  input = """
    \{"capacity": 50, "start_load": 0, "leave_at": "23:30", "round": ["Bo", "Ann"], "stops": [
      \{"name": "Ann", "pickup": 10, "stay": 10},
      \{"name": "Bo", "pickup": 20, "stay": 10}
    ], "times": [[0, 15, 15], [15, 0, 8], [15, 8, 0]]}
    """
  stdout = """
    #  Stop        Change  Load  Arrive  Wait  Leave
    0  (workshop)             0                23:30
    1  Bo             +20    20   23:45     0  23:55
    2  Ann            +10    30   24:03     0  24:13

    Travel time: 38
    Back at: 24:28
    Starting round: 38, back at 24:28

    """
  expect_result("", input, CommandResult { stdout })
}

test "with no stops, the bike is back at `leave_at`" with scenarios {
  input = `{"capacity": 0, "start_load": 0, "leave_at": "9:05", "stops": [], "times": [[7]]}`
  stdout = """
    #  Stop        Change  Load  Arrive  Wait  Leave
    0  (workshop)             0                09:05

    Travel time: 0
    Back at: 09:05
    Starting round: 0, back at 09:05

    """
  expect_result("", input, CommandResult { stdout })
}

test "exits with 1 if no round keeps the hours" with scenarios {
  input = """
    \{"capacity": 50, "start_load": 30, "leave_at": "09:00", "back_by": "09:33", "round": ["Bo", "Ann"], "stops": [
      \{"name": "Ann", "delivery": 10, "stay": 2},
      \{"name": "Bo", "delivery": 20, "stay": 5, "closes": "09:14"}
    ], "times": [[0, 4, 9], [9, 0, 4], [4, 9, 0]]}
    """
  stderr = "shuffler: no round keeps the hours. "
    + "In the starting one, the bike is back at 09:34, after 09:33\n"
  expect_result("", input, CommandResult { exit_code: 1, stderr })
}

test "a stay that's longer than its slot exits with 1" with scenarios {
  input = """
    \{"capacity": 50, "start_load": 0, "leave_at": "9:00", "stops": [
      \{"name": "Ann", "pickup": 5, "opens": "10:00", "closes": "10:15", "stay": 16}
    ], "times": [[0, 10], [10, 0]]}
    """
  stderr = "shuffler: no round keeps the hours. "
    + "In the starting one, the visit to \"Ann\" ends at 10:16, after 10:15\n"
  expect_result("", input, CommandResult { exit_code: 1, stderr })
}

test "the hours aren't blamed if no round is valid without them" with scenarios {
  input = """
    \{"capacity": 25, "start_load": 0, "leave_at": "09:00", "stops": [
      \{"name": "Ann", "pickup": 10, "closes": "09:01"},
      \{"name": "Bo", "pickup": 20}
    ], "times": [[0, 4, 9], [9, 0, 4], [4, 9, 0]]}
    """
  stderr = "shuffler: no round is valid. In the starting one, the bike is overloaded at \"Bo\"\n"
  expect_result("", input, CommandResult { exit_code: 1, stderr })
}
