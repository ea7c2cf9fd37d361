const ann = `{"name": "Ann", "pickup": 7}`
const bo = `{"name": "Bo", "delivery": 5, "after": ["Ann", "Ann"]}`

fn document(first: Str = ann, second: Str = bo, more: Str = "") -> Text {
  stops = "\"stops\": [{first}, {second}]"
  `{"capacity": 9, "start_load": 1, "times": [[0, 1, 2], [3, 0, 4], [5, 6, 0]], `
    + stops
    + more
    + "}"
}

fn refusal(source: Str) -> Text {
  _ = read(source) catch e { return e.message }
  "accepted"
}

test "a job is read, and starts in the listed order" {
  request = read(document())
  expect request.start == [0, 1]
  expect request.job == Job {
    capacity: 9,
    start_load: 1,
    stops: [Stop { name: "Ann", change: 7 }, Stop { name: "Bo", change: -5, after: [0] }],
    times: [[0, 1, 2], [3, 0, 4], [5, 6, 0]],
  }
}

test "a starting round is read as it's given, valid or not" {
  expect read(document(more: `, "round": ["Bo", "Ann", "Bo"]`)).start == [1, 0, 1]
  expect read(document(more: `, "round": []`)).start == []
  expect refusal(document(more: `, "round": ["Cy"]`)) == "`round` names \"Cy\", which isn't a stop"
}

test "a stop has its own name, and is a pickup or a delivery" {
  expect refusal(document(second: ann)) == `more than one stop is named "Ann"`
  expect refusal(document(`{"name": " ", "pickup": 1}`)) == "a stop's name is blank"
  expect refusal(document(each(`{"name": "Ann"}`, `{"name": "Ann", "pickup": 1, "delivery": 1}`)))
    == `"Ann" needs either a pickup or a delivery`
}

test "a name of invisible characters is blank" {
  name = each("\u{ad}", "\u{3164}", " \u{2063}\u{fe0f} ", "\u{200e}")
  expect refusal(document().replace("Bo", name)) == "a stop's name is blank"
}

test "any space or invisible character is refused as a name, and accepted in one" {
  property = each("White_Space", "Default_Ignorable_Code_Point")
  ranges = unicode.property_ranges(property) else panic("Unicode has this property")
  for range in ranges.chunks(2) {
    for code in range[0]..=range[1] {
      char = Char.of(u32(code)) else panic("it isn't a surrogate")
      expect refusal(document().replace(`"Bo"`, json.quote("{char} {char}")))
        == "a stop's name is blank"
      expect refusal(document().replace(`"Bo"`, json.quote("{char}é{char}"))) == "accepted"
    }
  }
}

test "only a delivery waits, and only for a pickup" {
  expect refusal(document(second: `{"name": "Bo", "pickup": 1, "after": ["Ann"]}`))
    == "\"Bo\" is a pickup, and only a delivery can have `after`"
  expect refusal(document(`{"name": "Ann", "delivery": 1}`))
    == "`after` in \"Bo\" names \"Ann\", which isn't a pickup"
  expect refusal(document(`{"name": "Al", "pickup": 1}`))
    == "`after` in \"Bo\" names \"Ann\", which isn't a stop"
}

test "the table of times has a row and a column for each place" {
  expect refusal(document().replace(", [5, 6, 0]", each("", ", [5, 6]", ", [5, 6, 0, 1]")))
    == "`times` has to be 3 by 3: the workshop, and then each stop"
}

test "a size is a whole number in range" {
  size = each("-1", "1.5", "100000000000000001")
  expect refusal(document().replace("7", size)).contains("stops[0].pickup")
}

test "a misspelled field isn't skipped" {
  expect refusal(document().replace("after", "afer")).contains("afer")
}

test "a seventeenth stop is refused" {
  expect refusal(document(second: List.filled(16, bo).join(", ")))
    == "there are 17 stops, and a round has at most 16"
}

test "damaged input is read or refused, with no panic" (position: u16, new_byte: u8?) {
  var source = document(more: `, "round": ["Ann", "Bo"]`).into_bytes()
  at = Int(position) % source.size
  if new_byte is some(byte) { source[at] = byte } else { source.truncate(at) }
  _ = read(source) catch _ { return }
}

type Errand = collection | workshop_return | handover
type Errands = List<(Errand, job.Amount)> where it.size <= max_stops

// A handover waits for the latest collection, and is left out if there's been none.
test "a job is refused just if its returns exceed its start load" (
  errands: Errands,
  capacity: job.Amount,
  has_round: Bool,
) {
  var stops = List<StopEntry>(), collected: Text? = none, total = 0
  for id, (errand, size) in errands {
    name = "stop {id}"
    match errand {
      :collection => {
        stops.push(StopEntry { name, pickup: size, delivery: none })
        collected = name
      }
      :workshop_return => {
        stops.push(StopEntry { name, pickup: none, delivery: size })
        total += size
      }
      :handover => if collected is some(pickup) {
        stops.push(StopEntry { name, pickup: none, delivery: size, after: [pickup] })
      }
    }
  }

  places = stops.size + 1
  times: List<List<job.Amount>> = List.filled_by(places, _ => List.filled_by(places, _ => 1))
  round: List<Text>? = if has_round { stops.map(entry => entry.name).reversed() } else { none }
  for load in [0, total - 1, total, total + 1, job.max_amount] {
    start_load = job.Amount.of(load) else continue
    source = json.encode(Document { capacity, start_load, stops, times, round })
    expect refusal(source)
      == if start_load < total {
        "`start_load` is {start_load}, but the deliveries with no `after` add up to {total}"
      } else {
        "accepted"
      }
  }
}

const at_nine = `, "leave_at": "9:00"`

fn ann_with(hours: Str) -> Text { ann.replace("7", "7, {hours}") }

test "hours are read as minutes from midnight" {
  first = ann_with(`"opens": "09:30", "closes": "23:59", "stay": 100000000000000000`)
  job = read(document(first, more: at_nine + `, "back_by": "17:05"`)).job
  expect job.leave_at == 540 and job.back_by == 1025
  expect job.stops == [
    Stop { name: "Ann", change: 7, opens: 570, closes: 1439, stay: max_amount },
    Stop { name: "Bo", change: -5, after: [0] },
  ]
}

test "hours that are null are left out" {
  first = ann_with(`"opens": null, "closes": null, "stay": null`)
  expect read(document(first, more: `, "leave_at": null, "back_by": null`)) == read(document())
}

test "a time in any other form is refused, with its field and its stop" {
  time = each(`"24:00"`, `"9.30"`, `""`, "930", "true", `["9:30"]`, `{}`)
  rule = `has to be a time from "0:00" to "23:59"`
  for field in ["opens", "closes"] {
    expect refusal(document(ann_with("\"{field}\": {time}"), more: at_nine))
      == "`{field}` in \"Ann\" {rule}"
  }

  expect refusal(document(more: ", \"leave_at\": {time}")) == "`leave_at` {rule}"
  expect refusal(document(more: "{at_nine}, \"back_by\": {time}")) == "`back_by` {rule}"
}

test "a stay is a whole number in range" {
  stay = each(
    "-1",
    "1.5",
    "5.0",
    "100000000000000001",
    "99999999999999999999",
    `"5"`,
    `"100000000000000000"`,
  )
  expect refusal(document(ann_with("\"stay\": {stay}"), more: at_nine))
    == "`stay` in \"Ann\" has to be a whole number from 0 to 100000000000000000"
}

test "hours may end as they begin, but not before" {
  expect refusal(document(ann_with(`"opens": "9:31", "closes": "09:30"`), more: at_nine))
    == "`opens` in \"Ann\" is after its `closes`"
  expect refusal(document(more: at_nine + `, "back_by": "8:59"`)) == "`leave_at` is after `back_by`"
  first = ann_with(`"opens": "9:30", "closes": "09:30", "stay": 5`)
  expect refusal(document(first, more: at_nine + `, "back_by": "9:00"`)) == "accepted"
}

test "hours need a clock" {
  (field, value) = each(("opens", `"0:00"`), ("closes", `"12:00"`), ("stay", "0"))
  expect refusal(document(ann_with("\"{field}\": {value}")))
    == "`{field}` in \"Ann\" needs the job's `leave_at`"
  expect refusal(document(more: `, "back_by": "17:00"`)) == "`back_by` needs the job's `leave_at`"
}

test "a mistake in the hours is reported before uncovered returns" {
  uncovered = `{"name": "Bo", "delivery": 5}`
  expect refusal(document(second: uncovered, more: at_nine)).starts_with("`start_load` is 1")
  expect refusal(document(second: uncovered, more: at_nine + `, "back_by": "8:00"`))
    == "`leave_at` is after `back_by`"
}

fn clock_time(minutes: Int, hour_digits: Size = 1) -> Text {
  "{(minutes / 60).zero_pad(hour_digits)}:{(minutes % 60).zero_pad(2)}"
}

test "an `opens` is unclear just if its hour is one digit from 1 to 6, and before `leave_at`" {
  (hour, minute, hour_digits) = (each(0..24), each(0, 7, 59), each(1, 2))
  opens = 60 * hour + minute
  written = clock_time(opens, hour_digits)
  second = bo.replace("5", "5, \"opens\": \"{written}\"")
  for minutes in [0, opens - 1, opens, opens + 1, 9 * 60, 24 * 60 - 1] {
    leave_at = TimeOfDay.of(minutes) else continue
    expect refusal(document(ann, second, ", \"leave_at\": \"{clock_time(leave_at)}\""))
      == if hour_digits == 1 and 1 <= hour <= 6 and opens < leave_at {
        "`opens` in \"Bo\" is \"{written}\", "
          + "so write \"{clock_time(opens, 2)}\" or \"{clock_time(opens + 12 * 60)}\""
      } else {
        "accepted"
      }
  }
}

test "no other time is unclear" {
  expect read(document(ann_with(`"closes": "2:00"`), more: at_nine)).job.stops[0].closes == 120
  job = read(document(more: `, "leave_at": "1:00", "back_by": "2:00"`)).job
  expect job.leave_at == 60 and job.back_by == 120
}

test "an unclear `opens` is reported after any other mistake, but before uncovered returns" {
  first = ann_with(`"opens": "2:00"`)
  expect refusal(document(first, `{"name": "Bo", "delivery": 5}`, at_nine))
    == "`opens` in \"Ann\" is \"2:00\", so write \"02:00\" or \"14:00\""
  expect refusal(document(first)) == "`opens` in \"Ann\" needs the job's `leave_at`"
  expect refusal(document(first, more: at_nine + `, "round": ["Cy"]`))
    == "`round` names \"Cy\", which isn't a stop"
}
