// Reads the dispatcher's JSON file. README.md describes it.
import json
import ./document { StopEntry }
import ./job { Job, Stop, StopId, max_stops }

// The starting round may break any rule, but it only names the job's stops.
pub data Request { job: Job, start: List<StopId> } where job.has_stops(start)

pub data Invalid { message: Text }

fn invalid(message: Str) -> Invalid { Invalid { message } }

fn find_stop(entries: [StopEntry], name: Str) -> StopId? {
  require entries.size <= max_stops

  u8(try entries.find_where(entry => entry.name == name))
}

fn not_a_stop(field: Str, name: Str) -> Invalid {
  invalid("{field} names {json.quote(name)}, which isn't a stop")
}

fn quoted(entry: StopEntry) -> Text { json.quote(entry.name) }

fn read_stop(entries: [StopEntry], entry: StopEntry) -> Stop {
  require entries.size <= max_stops

  if entry.name.is_blank() { fail invalid("a stop's name is blank") }
  if entries.count(other => other.name == entry.name) > 1 {
    fail invalid("more than one stop is named {quoted(entry)}")
  }

  change = match (entry.pickup, entry.delivery) {
    (some(size), none) => size
    (none, some(size)) => -size
    else => fail invalid("{quoted(entry)} needs either a pickup or a delivery")
  }

  if entry.pickup is not none and not entry.after.is_empty() {
    fail invalid("{quoted(entry)} is a pickup, and only a delivery can have `after`")
  }

  var after = List<StopId>()
  for earlier in entry.after {
    pickup = find_stop(entries, earlier) else fail not_a_stop("`after` in {quoted(entry)}", earlier)
    if entries[pickup].pickup is none {
      fail invalid("`after` in {quoted(entry)} names {json.quote(earlier)}, which isn't a pickup")
    }

    after.push_unique(pickup)
  }

  Stop { name: entry.name, change, after }
}

pub fn read(source: [u8]) -> Request {
  document = document.decode(source) catch e { fail invalid("{e}") }
  entries = document.stops
  if entries.size > max_stops {
    fail invalid("there are {entries.size} stops, and a round has at most {max_stops}")
  }

  places = entries.size + 1
  if document.times.size != places or document.times.any(row => row.size != places) {
    fail invalid("`times` has to be {places} by {places}: the workshop, and then each stop")
  }

  job = Job {
    capacity: document.capacity,
    start_load: document.start_load,
    stops: entries.map(entry => read_stop(entries, entry)),
    times: document.times,
  }

  start = match document.round {
    some(names) => names.map(name => find_stop(entries, name) else fail not_a_stop("`round`", name))
    none => job.listed_order()
  }

  Request { job, start }
}
