import random { Rng }
import ./samples { Scale }

const morning: Str = embed "../examples/morning.json"

const compact = `{"round":["Zoë","B"],"times":[[0,100000000000000000],[]],"stops":[{"name":"Zoë",`
  + `"pickup":7},{"after":["Zoë"],"delivery":0,"name":"B"}],"start_load":10,"capacity":9}`

// The small reader may give up, but what it does read is what the library would.
fn expect_same_document(source: [u8]) {
  ordinary = read_ordinary(source) catch _ { return }
  expect ordinary == plain_decode(source)
}

test "an ordinary file doesn't need the library" {
  source = each(morning, compact[..])
  expect read_ordinary(source) == plain_decode(source)
  expect decode(source) == plain_decode(source)
}

test "anything unusual is left to the library" {
  (given, changed) = each(
    (`"B"`, `"\u0042"`),
    (`"B"`, "\"B\t\""),
    (`"pickup":7`, `"pickup":null`),
    (`"pickup":7`, `"pickup":07`),
    (`"pickup":7`, `"pickup":-0`),
    (`"pickup":7`, `"pickup":7.0`),
    (`"pickup":7`, `"pickup":7e0`),
    (`"pickup":7`, `"pickup":100000000000000001`),
    (`"pickup":7`, `"pickup":7,`),
    (`"pickup":7`, `"pickup":7,"pickup":7`),
    (`"delivery":0`, `"delivery":0,"delivery":0`),
    (`"delivery":0`, `"name":"B"`),
    (`"delivery":0`, `"after":[]`),
    (`,"name":"B"`, ""),
    (`,"capacity":9`, ""),
    (`,"start_load":10`, ""),
    (`9}`, `9,"capacity":9}`),
    (`9}`, `9,"start_load":9}`),
    (`9}`, `9,"stops":[]}`),
    (`9}`, `9,"times":[]}`),
    (`9}`, `9,"round":[]}`),
    (`9}`, `9,"leave_at":"9:00"}`),
    (`"pickup":7`, `"pickup":7,"stay":5`),
    (`9}`, "9}\u{0}"),
    (`{"round"`, "\u{feff}\{\"round\""),
  )
  source = compact.replace(given, changed)
  expect read_ordinary(source) fails Unusual {}
  _ = decode(source) catch _ { return }
}

test "a missing list or a name that isn't UTF-8 is refused" {
  source = each(
    copy `{"capacity":1,"start_load":0,"times":[]}`.bytes,
    copy `{"capacity":1,"start_load":0,"stops":[]}`.bytes,
    compact.bytes.replace("B", [u8(0xff)]),
  )
  expect decode(source) fails json.Error { .. }
}

test "a file with any one byte changed, added or removed is read as the library reads it" {
  at = each(0..compact.size)
  expect_same_document(compact.bytes[..at])
  expect_same_document(compact.bytes[..at] + compact.bytes[at + 1..])
  for byte in concat([" \t\n\r\u{c}\u{0}\u{7f}019-+.e,:[]\{}\"\\/a", [u8(0x80), 0xc3, 0xff]]) {
    expect_same_document(concat([compact.bytes[..at], [byte], compact.bytes[at..]]))
    expect_same_document(concat([compact.bytes[..at], [byte], compact.bytes[at + 1..]]))
  }
}

test "any document that's written out is read as the library reads it" (document: Document) {
  expect_same_document(json.encode(document))

  // The small reader leaves hours to the library, even if they're null.
  stops =
    document.stops.map(entry => StopEntry { ..entry, opens: :null, closes: :null, stay: :null })
  source = json.encode(Document { ..document, stops, leave_at: :null, back_by: :null })
    .replace(`,"opens":null,"closes":null,"stay":null`, "")
    .replace(`,"leave_at":null,"back_by":null`, "")
  expect_same_document(source)
}

// A full job, as a person or another program might lay it out.
type Layout { rng: Rng }

fn Layout.padded(edit self, text: Str) -> Text {
  gaps = ["", "", " ", "\n  ", "\r\n\t"]
  before = gaps[@rng.below(gaps.size)]
  after = gaps[@rng.below(gaps.size)]
  "{before}{text}{after}"
}

fn Layout.joined(edit self, items: [Text]) -> Text {
  if items.is_empty() { @padded("") } else { items.map(item => @padded(item)).join(",") }
}

fn Layout.list(edit self, items: [Text]) -> Text { "[{@joined(items)}]" }

fn Layout.names(edit self, names: [Text]) -> Text { @list(names.map(name => json.quote(name))) }

fn Layout.member(edit self, key: Str, value: Str) -> Text { "\"{key}\"{@padded(":")}{value}" }

fn Layout.object(edit self, take members: List<Text>) -> Text {
  @rng.shuffle(edit members)
  "\{{@joined(members)}}"
}

fn Layout.stop(edit self, entry: StopEntry) -> Text {
  var members: List<Text> = [@member("name", json.quote(entry.name))]
  if entry.pickup is some(size) { members.push(@member("pickup", "{size}")) }
  if entry.delivery is some(size) { members.push(@member("delivery", "{size}")) }
  if entry.after is some(names) {
    after = @names(names)
    members.push(@member("after", after))
  }

  @object(members)
}

fn Layout.document(edit self, document: Document) -> Text {
  entries = document.stops.map(entry => @stop(entry))
  rows = document.times.map(row => @list(row.map(time => "{time}")))
  (stops, times) = (@list(entries), @list(rows))
  var members: List<Text> = [
    @member("capacity", "{document.capacity}"),
    @member("start_load", "{document.start_load}"),
    @member("stops", stops),
    @member("times", times),
  ]
  if document.round is some(names) {
    round = @names(names)
    members.push(@member("round", round))
  }

  whole = @object(members)
  @padded(whole)
}

// The names look like JSON's own punctuation, or aren't ASCII, but need no escape.
fn random_document(edit rng: Rng, size: Size, scale: Scale) -> Document {
  sample = samples.feasible_job(edit rng, size, scale)
  words = ["Ann", "Zoë", "自転車", "🚲", "a, b: [c]}", " 12 ", "name", "\u{7f}"]
  names: List<Text> = List.filled_by(size, id => "{words[rng.below(words.size)]}{id}")
  var stops = List<StopEntry>()
  for id, stop in sample.stops {
    after = stop.after.map(pickup => names[pickup])
    stops.push(StopEntry {
      name: names[id],
      pickup: Amount.of(stop.change),
      delivery: if stop.change < 0 { -stop.change } else { none },
      after: if not after.is_empty() or rng.chance(0.2) { after } else { none },
    })
  }

  Document {
    capacity: sample.capacity,
    start_load: sample.start_load,
    stops,
    times: sample.times,
    round: if rng.chance(0.5) { rng.sample(names, size) } else { none },
  }
}

test "the small reader reads a full job in any layout" (seed: u32, size: u8, scale: Scale) {
  var layout = Layout { rng: random.new(seed) }
  document = random_document(edit layout.rng, size % 17, scale)
  source = layout.document(document)
  expect read_ordinary(source) == document
  expect plain_decode(source) == document
}

// A slip in an editor drops, repeats or moves more than one byte.
test "a job with a piece cut out or pasted in is read as the library reads it" (
  seed: u32,
  size: u8,
) {
  var layout = Layout { rng: random.new(seed) }
  document = random_document(edit layout.rng, size % 4, :kilograms)
  source = layout.document(document).into_bytes()
  for _ in 0..50 {
    (at, from) = (layout.rng.below(source.size), layout.rng.below(source.size))
    end = min(from + layout.rng.between(1, 24), source.size)
    expect_same_document(concat([source[..from], source[end..]]))
    expect_same_document(concat([source[..end], source[from..]]))
    expect_same_document(concat([source[..at], source[from..end], source[at..]]))
  }
}

fn expect_null_is_left_out(whole: json.Tree, path: [Str]) {
  var left_out = copy whole, blank = copy whole
  expect left_out.remove_at(path) is not none and blank.put_at(path, :null)
  expected = decode(left_out.json()) catch _ {
    expect decode(blank.json()) fails json.Error { .. }
    return
  }

  expect decode(blank.json()) == expected
}

// The fields come from the types, so one that's added later is covered too.
test "a field may be null just if it may be left out, and means the same" (document: Document) {
  whole = json.parse(json.encode(document)).tree()
  for field in whole.root().entries() { expect_null_is_left_out(whole, [field.name]) }
  for at in 0..document.stops.size {
    position = "{at}"
    for field in whole.at("stops").item(at).entries() {
      expect_null_is_left_out(whole, ["stops", position, field.name])
    }
  }
}
