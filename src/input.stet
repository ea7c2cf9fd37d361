// Reads the dispatcher's JSON file. README.md describes it, and input_rules.stet restates that for
// the claims.
//
// Only a job's first mistake is reported, so the order of the checks decides which error it gets.
part proofs/input

import json
import unicode
import ./document { Document, Scalar, StopEntry }
import ./input_rules {
  are_awaited_by, has_good_after, has_good_job, has_good_name, has_no_hours, is_good_entry,
  is_good_span, is_job_for, is_request_for, is_stop_for, is_unclear, is_well_formed, time_in,
}
import ./job { Amount, Change, Job, Stop, StopId, TimeOfDay, max_amount, max_stops }
import ./returns { total_returns }
import ./written_time

// The starting round may break any rule, but it only names the job's stops.
pub data Request { job: Job, start: List<StopId> } where job.has_stops(start)

pub data Invalid { message: Text }

fn invalid(message: Str) -> Invalid { Invalid { message } }

fn find_stop(entries: [StopEntry], name: Str) -> StopId? {
  require entries.size <= max_stops

  u8(try entries.find_where(entry => entry.name == name))
}

fn not_a_stop(field: Str, name: Str) -> Invalid {
  invalid("{field} names {json.quote(name)}, which isn't a stop")
}

fn quoted(entry: StopEntry) -> Text { json.quote(entry.name) }

// Names a field of the job, or of one of its stops.
fn field_name(field: Str, entry: read StopEntry?) -> Text {
  if entry is some(stop) { "`{field}` in {quoted(stop)}" } else { "`{field}`" }
}

fn read_time(value: Scalar, field: Str, entry: read StopEntry? = none) -> TimeOfDay? {
  claim succeeds == (value is :null or time_in(value) is not none)
  claim if succeeds { result == time_in(value) }

  if value is :null { return none }
  if value is :text(text) and written_time.parse(text) is some(time) { return time }
  fail invalid("{field_name(field, entry)} has to be a time from \"0:00\" to \"23:59\"")
}

fn check_left_out(value: Scalar, field: Str, entry: read StopEntry? = none) {
  if value is not :null {
    fail invalid("{field_name(field, entry)} needs the job's `leave_at`")
  }
}

fn check_no_hours(document: Document) {
  claim succeeds == has_no_hours(document)

  check_left_out(document.back_by, "back_by")
  for entry in document.stops {
    check_left_out(entry.opens, "opens", entry)
    check_left_out(entry.closes, "closes", entry)
    check_left_out(entry.stay, "stay", entry)
  }
}

fn is_invisible(name: Str) -> Bool {
  name.chars.all(char => char.is_space() or unicode.is_default_ignorable(char))
}

fn check_name(entries: [StopEntry], entry: StopEntry) {
  claim succeeds == has_good_name(entries, entry)

  if is_invisible(entry.name) { fail invalid("a stop's name is blank") }
  if entries.count(other => other.name == entry.name) > 1 {
    fail invalid("more than one stop is named {quoted(entry)}")
  }
}

fn read_change(entry: StopEntry) -> Change {
  match (entry.pickup, entry.delivery) {
    (some(size), none) => size
    (none, some(size)) => -size
    else => fail invalid("{quoted(entry)} needs either a pickup or a delivery")
  }
}

fn read_after(entries: [StopEntry], entry: StopEntry) -> List<StopId> {
  require entries.size <= max_stops
  claim if succeeds {
    has_good_after(entries, entry) and are_awaited_by(entries, entry, result)
  }

  claim if has_good_after(entries, entry)
      and every other in entries { has_good_name(entries, other) } {
    succeeds
  }

  if entry.pickup is not none and not entry.awaited().is_empty() {
    fail invalid("{quoted(entry)} is a pickup, and only a delivery can have `after`")
  }

  var after = List<StopId>()
  for earlier in entry.awaited() {
    pickup = find_stop(entries, earlier) else fail not_a_stop("`after` in {quoted(entry)}", earlier)
    proof only_one_named(entries, pickup)
    if entries[pickup].pickup is none {
      fail invalid("`after` in {quoted(entry)} names {json.quote(earlier)}, which isn't a pickup")
    }

    after.push_unique(pickup)
  }

  after
}

// Returns when the stop opens and closes.
fn read_slot(entry: StopEntry) -> (TimeOfDay, TimeOfDay?) {
  claim succeeds == is_good_span(entry.opens, entry.closes)
  claim if succeeds {
    result.0 == (time_in(entry.opens) else 0) and result.1 == time_in(entry.closes)
  }

  opens = read_time(entry.opens, "opens", entry) else 0
  closes = read_time(entry.closes, "closes", entry)
  if closes is some(latest) and opens > latest {
    fail invalid("`opens` in {quoted(entry)} is after its `closes`")
  }

  (opens, closes)
}

fn read_stay(entry: StopEntry) -> Amount {
  match entry.stay {
    :null => 0
    :amount(minutes) => minutes
    else =>
      fail invalid("`stay` in {quoted(entry)} has to be a whole number from 0 to {max_amount}")
  }
}

fn read_stop(entries: [StopEntry], entry: StopEntry) -> Stop {
  require entries.size <= max_stops
  claim if succeeds {
    is_good_entry(entries, entry) and is_stop_for(entries, entry, result)
  }

  claim if every other in entries { is_good_entry(entries, other) } and entries.has(entry) {
    succeeds
  }

  check_name(entries, entry)
  change = read_change(entry)
  after = read_after(entries, entry)
  (opens, closes) = read_slot(entry)
  Stop { name: entry.name, change, after, opens, closes, stay: read_stay(entry) }
}

fn read_job(document: Document) -> Job {
  claim succeeds == has_good_job(document)
  claim if succeeds { is_job_for(document, result) }

  entries = document.stops
  if entries.size > max_stops {
    fail invalid("there are {entries.size} stops, and a round has at most {max_stops}")
  }

  places = entries.size + 1
  if document.times.size != places or document.times.any(row => row.size != places) {
    fail invalid("`times` has to be {places} by {places}: the workshop, and then each stop")
  }

  leave_at = read_time(document.leave_at, "leave_at")
  if leave_at is none { check_no_hours(document) }
  back_by = read_time(document.back_by, "back_by")
  if leave_at is some(earliest) and back_by is some(latest) and earliest > latest {
    fail invalid("`leave_at` is after `back_by`")
  }

  Job {
    capacity: document.capacity,
    start_load: document.start_load,
    stops: entries.map(entry => read_stop(entries, entry)),
    times: document.times,
    leave_at,
    back_by,
  }
}

fn read_start(document: Document, job: Job) -> List<StopId> {
  require document.stops.size <= max_stops

  names = document.round else return job.listed_order()
  names.map(name => find_stop(document.stops, name) else fail not_a_stop("`round`", name))
}

// "2:00" may mean the afternoon, and if it's already past, the rider would call too early. `opens`
// is the time that was read from the entry.
fn check_opens_is_clear(entry: StopEntry, opens: TimeOfDay, leave_at: TimeOfDay) {
  proved require entry.opens is :null or time_in(entry.opens) == opens
  claim succeeds == not is_unclear(entry.opens, leave_at)

  if entry.opens is :text(text) and text.bytes is ['1'..='6', ':', _, _] and opens < leave_at {
    readings = "\"0{text}\" or \"{opens / 60 + 12}:{(opens % 60).zero_pad(2)}\""
    fail invalid("`opens` in {quoted(entry)} is \"{text}\", so write {readings}")
  }
}

fn request_for(document: Document) -> Request {
  claim succeeds == is_well_formed(document)
  claim if succeeds { is_request_for(document, result) }

  job = read_job(document)
  start = read_start(document, job)

  // An unclear `opens` is only reported if nothing above is wrong, even in a later stop or in the
  // starting round. So this check can't be part of `read_stop`.
  if job.leave_at is some(leave_at) {
    for id, entry in document.stops { check_opens_is_clear(entry, job.stops[id].opens, leave_at) }
  }

  Request { job, start }
}

// A delivery that waits for no pickup rides out from the workshop, so it's part of the start load.
fn check_start_load(document: Document) {
  require document.stops.size <= max_stops

  start_load = document.start_load
  total =
    document.stops.sum(entry => if entry.awaited().is_empty() { entry.delivery else 0 } else { 0 })
  if total > start_load {
    fail invalid(
      "`start_load` is {start_load}, but the deliveries with no `after` add up to {total}"
    )
  }
}

pub fn read(source: [u8]) -> Request {
  claim if document.decode(source) returns written {
    if succeeds { is_well_formed(written) and is_request_for(written, result) }
  }

  // A well-formed job is refused just when its returns add up to more than its start load.
  claim if document.decode(source) returns written and request_for(written) returns request {
    (start_load, total) = (written.start_load, total_returns(request.job))
    if total <= start_load {
      succeeds and result == request
    } else {
      fails refusal
        and refusal.message
          == "`start_load` is {start_load}, but the deliveries with no `after` add up to {total}"
    }
  }

  // Any other mistake is reported first.
  claim if document.decode(source) returns written and request_for(written) fails mistake {
    fails mistake
  }

  claim if succeeds { document.decode(source) succeeds }
  claim never panics

  written = document.decode(source) catch e { fail invalid("{e}") }
  request = request_for(written)
  proof returns_are_as_written(written, request)
  check_start_load(written)
  request
}
