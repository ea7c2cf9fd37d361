// The dispatcher's JSON file, as it's written.
//
// The json library decides what's accepted, and words every error. Most files are ordinary enough
// for a much smaller reader, which gives up on anything else.
import json { Json }
import ./job { Amount, max_stops }

// A time or a stay. Any JSON will do here, so that input.stet can name the stop that has a mistake.
pub type Scalar = null | text(Text) | amount(Amount) | other

pub Scalar is StandIn {
  fn stand_in(self) -> json.RawJson {
    match self {
      :null => json.encode_raw<Amount?>(none)
      :text(text) => json.encode_raw(text)
      :amount(amount) => json.encode_raw(amount)
      :other => json.encode_raw(false)
    }
  }

  fn from_stand_in(take raw: json.RawJson) -> Scalar? {
    if raw.text() == "null" { return :null }
    if json.try_decode<Text>(raw.text()) is some(text) { return :text(text) }
    amount = json.decode_strict<Amount>(raw.text()) catch _ { return :other }
    :amount(amount)
  }
}

pub data StopEntry {
  name: Text,
  pickup: Amount?,
  delivery: Amount?,
  after: List<Text>? = none,
  opens: Scalar = :null,
  closes: Scalar = :null,
  stay: Scalar = :null,
}

// The names in its `after`, which may be left out or null.
pub fn StopEntry.awaited(self) -> [Text] {
  claim if @after is some(names) { result == names } else { result.is_empty() }

  @after else []
}

pub data Document {
  capacity: Amount,
  start_load: Amount,
  stops: List<StopEntry>,
  times: List<List<Amount>>,
  round: List<Text>?,
  leave_at: Scalar = :null,
  back_by: Scalar = :null,
}

StopEntry is Json
Document is Json

// Something that's left to the library: a mistake, an escape, a null, another kind of number or a
// clock.
data Unusual {}

type Reader { source: [u8], at: Size = 0 }
  claim @at <= @source.size

const string_end = ascii_set_where(byte => byte == '"' or byte == '\\' or byte < ' ')

// Passes over whitespace, and returns the byte after it, or 0 at the end.
inline fn Reader.peek(edit self) -> u8 {
  while @source.get(@at) is some(byte) {
    if byte is not ' ' | '\n' | '\r' | '\t' { return byte }
    @at += 1
  }

  0
}

inline fn Reader.accept(edit self, byte: u8) -> Bool {
  proved require byte != 0

  if @peek() != byte { return false }
  @at += 1
  true
}

inline fn Reader.insist(edit self, byte: u8) {
  proved require byte != 0

  if not @accept(byte) { fail Unusual {} }
}

// Calls `read_item` for each item of a list, or each member of an object.
inline fn Reader.each_item(
  edit self,
  open: u8,
  close: u8,
  read_item: fn(edit Reader) fails Unusual,
) {
  proved require open != 0 and close != 0

  @insist(open)
  if @accept(close) { return }
  loop {
    read_item(edit self)
    if not @accept(',') { return @insist(close) }
  }
}

inline fn Reader.amount(edit self) -> Amount {
  // After any whitespace, it has read a whole number, and that's the result.
  claim @source == old @source
    and if succeeds {
      any start in old @at..@at {
        (every byte in @source[old @at..start] { byte.is_space() })
          and @source[start..@at] == decimal(result)
      }
    }

  claim if succeeds and @at < @source.size { not @source[@at].is_digit() }

  first = @peek()
  start = @at
  var amount: Amount = 0
  while @source.get(@at) is some(byte) and byte.is_digit() {
    invariant start <= @at <= @source.size and amount == value_of_digits(@source[start..@at], 10)

    amount = Amount.of(amount * 10 + (byte - '0')) else fail Unusual {}
    @at += 1
  }

  if @at == start or (first == '0' and @at > start + 1) { fail Unusual {} }
  amount
}

fn Reader.string(edit self) -> Str {
  @insist('"')
  rest = @source[@at..]
  size = rest.find_in_or_end(string_end)
  if rest.get(size) != '"' { fail Unusual {} }
  @at += size + 1
  rest[..size].utf8() else fail Unusual {}
}

fn Reader.key(edit self) -> Str {
  key = @string()
  @insist(':')
  key
}

// Leaves room for a full round, so that the list doesn't have to grow.
fn Reader.list<T: Owned>(edit self, read_item: fn(edit Reader) -> T fails Unusual) -> List<T> {
  var items = List<T>()
  items.reserve(max_stops + 1)
  @each_item('[', ']', (edit reader) => items.push(read_item(edit reader)))
  items
}

fn Reader.names(edit self) -> List<Text> { @list<Text>((edit reader) => reader.string()) }

fn Reader.stop(edit self) -> StopEntry {
  var name: Text? = none, pickup: Amount? = none, delivery: Amount? = none
  var after: List<Text>? = none
  @each_item('{', '}', (edit reader) => {
    match reader.key() {
      "name" if name is none => name = reader.string()
      "pickup" if pickup is none => pickup = reader.amount()
      "delivery" if delivery is none => delivery = reader.amount()
      "after" if after is none => after = reader.names()
      else => fail Unusual {}
    }
  })

  StopEntry { name: name else fail Unusual {}, pickup, delivery, after }
}

fn read_ordinary(source: [u8]) -> Document {
  claim never panics

  var capacity: Amount? = none, start_load: Amount? = none, stops: List<StopEntry>? = none
  var times: List<List<Amount>>? = none, round: List<Text>? = none
  var whole = Reader { source }
  whole.each_item('{', '}', (edit reader) => {
    match reader.key() {
      "capacity" if capacity is none => capacity = reader.amount()
      "start_load" if start_load is none => start_load = reader.amount()
      "stops" if stops is none => stops = reader.list((edit item) => item.stop())
      "times" if times is none =>
        times = reader.list((edit row) => row.list((edit item) => item.amount()))
      "round" if round is none => round = reader.names()
      else => fail Unusual {}
    }
  })

  _ = whole.peek()
  if whole.at != source.size { fail Unusual {} }
  Document {
    capacity: capacity else fail Unusual {},
    start_load: start_load else fail Unusual {},
    stops: stops else fail Unusual {},
    times: times else fail Unusual {},
    round,
  }
}

fn plain_decode(source: [u8]) -> Document { json.decode_strict<Document>(source) }

pub fn decode(source: [u8]) -> Document {
  tested claim same as plain_decode

  read_ordinary(source) catch _ { plain_decode(source) }
}
