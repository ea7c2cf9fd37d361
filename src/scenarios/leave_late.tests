// Setting off later, with --leave-late.
import server/scenarios { CommandResult }
import ../main { expect_result }
import ./jobs { ann_and_bo, ann_and_bo_table, appointments, two_stop_job, uncovered }

test "--leave-late spends the wait at the workshop" with scenarios {
  stdout = """
    #  Stop        Change  Load  Arrive  Wait  Leave
    0  (workshop)             0                09:26
    1  Bo             +20    20   09:38     0  09:48
    2  Ann            +10    30   10:00     0  10:05

    Travel time: 36
    Back at: 10:17
    Starting round: 15, back at 10:25

    """
  expect_result("--leave-late", appointments, CommandResult { stdout })
}

test "--leave-late adds up the waits along the round" with scenarios {
  input = """
    \{"capacity": 50, "start_load": 10, "leave_at": "09:00", "stops": [
      \{"name": "Cy", "delivery": 10, "stay": 3},
      \{"name": "Ann", "pickup": 40, "opens": "09:30", "stay": 5},
      \{"name": "Di", "pickup": 10, "opens": "10:00", "stay": 4},
      \{"name": "Bo", "delivery": 40, "after": ["Ann"], "stay": 5}
    ], "times": [[0, 4, 9, 15, 14], [5, 0, 6, 16, 12], [9, 7, 0, 8, 20],
      [15, 16, 9, 0, 6], [7, 12, 20, 19, 0]]}
    """
  stdout = """
    #  Stop        Change  Load  Arrive  Wait  Leave
    0  (workshop)            10                09:34
    1  Cy             -10     0   09:38     0  09:41
    2  Ann            +40    40   09:47     0  09:52
    3  Di             +10    50   10:00     0  10:04
    4  Bo             -40    10   10:10     0  10:15

    Travel time: 31
    Back at: 10:22
    Starting round: 31, back at 10:22

    """
  expect_result("--leave-late", input, CommandResult { stdout })
}

test "--leave-late never makes a visit end after its `closes`" with scenarios {
  input = appointments.replace(`"stay": 10`, `"stay": 10, "closes": "9:30"`)
  stdout = """
    #  Stop        Change  Load  Arrive  Wait  Leave
    0  (workshop)             0                09:08
    1  Bo             +20    20   09:20     0  09:30
    2  Ann            +10    30   09:42    18  10:05

    Travel time: 36
    Back at: 10:17
    Starting round: not valid, as the visit to "Bo" ends at 10:20, after 09:30

    """
  expect_result("--leave-late", input, CommandResult { stdout })
}

test "--leave-late leaves the starting round's fault as it was" with scenarios {
  input = """
    \{"capacity": 50, "start_load": 0, "leave_at": "09:00", "back_by": "10:31", "stops": [
      \{"name": "Ann", "pickup": 10, "opens": "10:10", "closes": "11:00", "stay": 10},
      \{"name": "Bo", "pickup": 20, "opens": "10:00", "stay": 5}
    ], "times": [[0, 6, 8], [7, 0, 9], [8, 9, 0]]}
    """
  stdout = """
    #  Stop        Change  Load  Arrive  Wait  Leave
    0  (workshop)             0                09:52
    1  Bo             +20    20   10:00     0  10:05
    2  Ann            +10    30   10:14     0  10:24

    Travel time: 24
    Back at: 10:31
    Starting round: not valid, as the bike is back at 10:42, after 10:31

    """
  expect_result("--leave-late --seed 7", input, CommandResult { stdout })
}

test "--leave-late counts on past midnight" with scenarios {
  input = """
    \{"capacity": 50, "start_load": 0, "leave_at": "22:00", "stops": [
      \{"name": "Ann", "pickup": 10, "opens": "23:50", "stay": 10},
      \{"name": "Bo", "delivery": 10, "after": ["Ann"], "stay": 10}
    ], "times": [[0, 15, 15], [15, 0, 8], [15, 8, 0]]}
    """
  stdout = """
    #  Stop        Change  Load  Arrive  Wait  Leave
    0  (workshop)             0                23:35
    1  Ann            +10    10   23:50     0  24:00
    2  Bo             -10     0   24:08     0  24:18

    Travel time: 38
    Back at: 24:33
    Starting round: 38, back at 24:33

    """
  expect_result("--leave-late --tries 0", input, CommandResult { stdout })
}

test "--leave-late changes nothing for a round with no waiting" with scenarios {
  input = """
    \{"capacity": 50, "start_load": 0, "leave_at": "09:00", "stops": [
      \{"name": "Ann", "pickup": 10, "opens": "09:04", "stay": 2},
      \{"name": "Bo", "pickup": 20, "stay": 5}
    ], "times": [[0, 4, 9], [9, 0, 4], [4, 9, 0]]}
    """
  stdout = """
    #  Stop        Change  Load  Arrive  Wait  Leave
    0  (workshop)             0                09:00
    1  Ann            +10    10   09:04     0  09:06
    2  Bo             +20    30   09:10     0  09:15

    Travel time: 12
    Back at: 09:19
    Starting round: 12, back at 09:19

    """
  expect_result("--leave-late", input, CommandResult { stdout })
}

test "--leave-late changes nothing for a job with no clock" with scenarios {
  input = two_stop_job(ann_and_bo, 40)
  expect_result("--leave-late", input, CommandResult { stdout: ann_and_bo_table })
}

test "--leave-late changes nothing for a job with no stops" with scenarios {
  input = """
    \{"capacity": 50, "start_load": 5, "leave_at": "09:00", "back_by": "17:00", "stops": [], "times": [[0]]}
    """
  stdout = """
    #  Stop        Change  Load  Arrive  Wait  Leave
    0  (workshop)             5                09:00

    Travel time: 0
    Back at: 09:00
    Starting round: 0, back at 09:00

    """
  expect_result("--leave-late", input, CommandResult { stdout })
}

test "--leave-late changes nothing for a job that's refused" with scenarios {
  input = """
    \{"capacity": 50, "start_load": 0, "leave_at": "09:00", "back_by": "10:10", "stops": [
      \{"name": "Ann", "pickup": 10, "opens": "10:00", "stay": 5}
    ], "times": [[0, 4], [6, 0]]}
    """
  stderr = "shuffler: no round keeps the hours. "
    + "In the starting one, the bike is back at 10:11, after 10:10\n"
  expect_result("--leave-late", input, CommandResult { exit_code: 1, stderr })
  expect_result("--leave-late", two_stop_job(ann_and_bo, 0), uncovered(0, 40))
}
