const ann = `{"name": "Ann", "pickup": 7}`
const bo = `{"name": "Bo", "delivery": 5, "after": ["Ann", "Ann"]}`

fn document(first: Str = ann, second: Str = bo, more: Str = "") -> Text {
  stops = "\"stops\": [{first}, {second}]"
  `{"capacity": 9, "start_load": 1, "times": [[0, 1, 2], [3, 0, 4], [5, 6, 0]], `
    + stops
    + more
    + "}"
}

fn refusal(source: Str) -> Text {
  _ = read(source) catch e { return e.message }
  "accepted"
}

test "a job is read, and starts in the listed order" {
  request = read(document())
  expect request.start == [0, 1]
  expect request.job == Job {
    capacity: 9,
    start_load: 1,
    stops: [Stop { name: "Ann", change: 7 }, Stop { name: "Bo", change: -5, after: [0] }],
    times: [[0, 1, 2], [3, 0, 4], [5, 6, 0]],
  }
}

test "a starting round is read as it's given, valid or not" {
  expect read(document(more: `, "round": ["Bo", "Ann", "Bo"]`)).start == [1, 0, 1]
  expect read(document(more: `, "round": []`)).start == []
  expect refusal(document(more: `, "round": ["Cy"]`)) == "`round` names \"Cy\", which isn't a stop"
}

test "a stop has its own name, and is a pickup or a delivery" {
  expect refusal(document(second: ann)) == `more than one stop is named "Ann"`
  expect refusal(document(`{"name": " ", "pickup": 1}`)) == "a stop's name is blank"
  expect refusal(document(each(`{"name": "Ann"}`, `{"name": "Ann", "pickup": 1, "delivery": 1}`)))
    == `"Ann" needs either a pickup or a delivery`
}

test "a name of invisible characters is blank" {
  name = each("\u{ad}", "\u{3164}", " \u{2063}\u{fe0f} ", "\u{200e}")
  expect refusal(document().replace("Bo", name)) == "a stop's name is blank"
}

test "any space or invisible character is refused as a name, and accepted in one" {
  property = each("White_Space", "Default_Ignorable_Code_Point")
  ranges = unicode.property_ranges(property) else panic("Unicode has this property")
  for range in ranges.chunks(2) {
    for code in range[0]..=range[1] {
      char = Char.of(u32(code)) else panic("it isn't a surrogate")
      expect refusal(document().replace(`"Bo"`, json.quote("{char} {char}")))
        == "a stop's name is blank"
      expect refusal(document().replace(`"Bo"`, json.quote("{char}é{char}"))) == "accepted"
    }
  }
}

test "only a delivery waits, and only for a pickup" {
  expect refusal(document(second: `{"name": "Bo", "pickup": 1, "after": ["Ann"]}`))
    == "\"Bo\" is a pickup, and only a delivery can have `after`"
  expect refusal(document(`{"name": "Ann", "delivery": 1}`))
    == "`after` in \"Bo\" names \"Ann\", which isn't a pickup"
  expect refusal(document(`{"name": "Al", "pickup": 1}`))
    == "`after` in \"Bo\" names \"Ann\", which isn't a stop"
}

test "the table of times has a row and a column for each place" {
  expect refusal(document().replace(", [5, 6, 0]", each("", ", [5, 6]", ", [5, 6, 0, 1]")))
    == "`times` has to be 3 by 3: the workshop, and then each stop"
}

test "a size is a whole number in range" {
  size = each("-1", "1.5", "100000000000000001")
  expect refusal(document().replace("7", size)).contains("stops[0].pickup")
}

test "a misspelled field isn't skipped" {
  expect refusal(document().replace("after", "afer")).contains("afer")
}

test "a seventeenth stop is refused" {
  expect refusal(document(second: List.filled(16, bo).join(", ")))
    == "there are 17 stops, and a round has at most 16"
}

test "damaged input is read or refused, with no panic" (position: u16, new_byte: u8?) {
  var source = document(more: `, "round": ["Ann", "Bo"]`).into_bytes()
  at = Int(position) % source.size
  if new_byte is some(byte) { source[at] = byte } else { source.truncate(at) }
  _ = read(source) catch _ { return }
}

type Errand = collection | workshop_return | handover
type Errands = List<(Errand, job.Amount)> where it.size <= max_stops

// A handover waits for the latest collection, and is left out if there's been none.
test "a job is refused just if its returns exceed its start load" (
  errands: Errands,
  capacity: job.Amount,
  has_round: Bool,
) {
  var stops = List<StopEntry>(), collected: Text? = none, total = 0
  for id, (errand, size) in errands {
    name = "stop {id}"
    match errand {
      :collection => {
        stops.push(StopEntry { name, pickup: size, delivery: none })
        collected = name
      }
      :workshop_return => {
        stops.push(StopEntry { name, pickup: none, delivery: size })
        total += size
      }
      :handover => if collected is some(pickup) {
        stops.push(StopEntry { name, pickup: none, delivery: size, after: [pickup] })
      }
    }
  }

  places = stops.size + 1
  times: List<List<job.Amount>> = List.filled_by(places, _ => List.filled_by(places, _ => 1))
  round: List<Text>? = if has_round { stops.map(entry => entry.name).reversed() } else { none }
  for load in [0, total - 1, total, total + 1, job.max_amount] {
    start_load = job.Amount.of(load) else continue
    source = json.encode(Document { capacity, start_load, stops, times, round })
    expect refusal(source)
      == if start_load < total {
        "`start_load` is {start_load}, but the deliveries with no `after` add up to {total}"
      } else {
        "accepted"
      }
  }
}
