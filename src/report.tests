import random
import ./samples { Scale }

test "the table is laid out as the library lays it out" (seed: u32, size: u8, scale: Scale) {
  var rng = random.new(seed)
  job = samples.feasible_job(edit rng, size % 17, scale)
  order = samples.rideable_order(edit rng, job)
  name = each("A", " A b ", "Longer than the workshop ~", "Zoë", "自転車", "a\tb", "a\u{7f}")
  var stops = job.stops
  if size % 17 > 0 { stops[rng.below(stops.size)].name = name }
  renamed = Job { ..job, stops }
  ridden = round.ride(renamed, order)
  expect round_table(renamed, ridden) == plain_round_table(renamed, ridden)
}

// A column is as wide as its heading, or as one number that may be in any line.
test "a column grows with each digit of its widest number" {
  power = 10.pow(each(0..=17))
  size = each(power - 1, power)
  (start_load, change) = each((size, 0), (0, size), (size, -size))
  stops: List<job.Stop> = [job.Stop { name: "A", change }]
  job = Job { capacity: size, start_load, stops, times: [[0, 1], [1, 0]] }
  ridden = round.ride(job, [0])
  expect round_table(job, ridden) == plain_round_table(job, ridden)
}

test "a name of any one character is laid out as the library lays it out" {
  name = "{Char(u8(each(0..=255)))}"
  job = Job {
    capacity: 1,
    start_load: 0,
    stops: [job.Stop { name, change: 1 }],
    times: [[0, 1], [1, 0]],
  }

  ridden = round.ride(job, [0])
  expect round_table(job, ridden) == plain_round_table(job, ridden)
}

test "the table and a fault show every character of a name, or U+FFFD if it's a control" {
  block = each(0..0x110)
  var name = "<", shown = "<"
  for code in block * 0x1000..(block + 1) * 0x1000 {
    char = Char.of(u32(code)) else continue
    name.push_char(char)
    shown.push_char(if char.is_unsafe_to_print() { '\u{fffd}' } else { char })
  }

  job = Job {
    capacity: 1,
    start_load: 0,
    stops: [job.Stop { name, change: 1 }],
    times: [[0, 1], [1, 0]],
  }

  expect round_table(job, round.ride(job, [0])).contains("\n1  {shown} ")
  expect describe(job, :missing(0)) == "{json.quote(shown)} is missing"
}

test "hours have at least two digits, and count on past midnight" {
  expect [0, 570, 1439, 1468, 6001].map(minutes => clock_time(minutes))
    == ["00:00", "09:30", "23:59", "24:28", "100:01"]
}

test "lateness is given with both times" {
  stops: List<job.Stop> = [job.Stop { name: "Bo", change: 1 }]
  job = Job { capacity: 1, start_load: 0, stops, times: [[0, 1], [1, 0]] }
  expect describe(job, :ends_late(0, 555, 554)) == `the visit to "Bo" ends at 09:15, after 09:14`
  expect describe(job, :back_late(574, 573)) == "the bike is back at 09:34, after 09:33"
}

test "with a clock, the columns of times grow with their widest cells" {
  stops: List<job.Stop> = [
    job.Stop { name: "Zoë", change: 1, opens: 1439 },
    job.Stop { name: "B", change: 1, stay: 600_000 },
  ]
  times: List<List<job.Amount>> = [[0, 1, 9], [9, 0, 60_000], [2, 9, 0]]
  job = Job { capacity: 2, start_load: 0, stops, times, leave_at: 0 }
  expect plan_text(job, Plan { best: round.ride(job, [0, 1]), start: :took(70_000, 670_000) })
    == """
      #  Stop        Change  Load   Arrive  Wait     Leave
      0  (workshop)             0                    00:00
      1  Zoë             +1     1    00:01  1438     23:59
      2  B               +1     2  1023:59     0  11023:59

      Travel time: 60003
      Back at: 11024:01
      Starting round: 70000, back at 11166:40

      """
}
