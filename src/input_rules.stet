// What README.md asks of a job's file, and the job that it then stands for. Only proofs use this.
import unicode
import ./document { Document, Scalar, StopEntry }
import ./input { Request }
import ./job { Job, Stop, StopId }
import ./written_time { minutes_in }

spec fn is_pickup_named(entries: [StopEntry], name: Str) -> Bool {
  any entry in entries { entry.name == name and entry.pickup is not none }
}

pub spec fn time_in(value: Scalar) -> Int? {
  if value is :text(text) { minutes_in(text) } else { none }
}

// Each is a time or is left out, and they're in order.
pub spec fn is_good_span(first: Scalar, last: Scalar) -> Bool {
  (first is :null or time_in(first) is not none)
    and (last is :null or time_in(last) is not none)
    and (time_in(first) else 0) <= (time_in(last) else (24 * 60))
}

spec fn has_good_hours(entry: StopEntry) -> Bool {
  is_good_span(entry.opens, entry.closes) and entry.stay is :null | :amount(_)
}

pub spec fn has_no_hours(document: Document) -> Bool {
  document.back_by is :null and every entry in document.stops {
    entry.opens is :null and entry.closes is :null and entry.stay is :null
  }
}

// It's written with a one-digit hour from 1 to 6, and is earlier than `leave_at`.
pub spec fn is_unclear(opens: Scalar, leave_at: Int) -> Bool {
  opens is :text(text)
    and text.size == "1:00".size
    and minutes_in(text) is some(time)
    and 1 * 60 <= time < 7 * 60
    and time < leave_at
}

pub spec fn has_good_name(entries: [StopEntry], entry: StopEntry) -> Bool {
  (any char in entry.name.chars.remaining() {
    not char.is_space() and not unicode.is_default_ignorable(char)
  }) and entries.count(other => other.name == entry.name) <= 1
}

pub spec fn has_good_after(entries: [StopEntry], entry: StopEntry) -> Bool {
  (entry.pickup is none or entry.awaited().is_empty())
    and every name in entry.awaited() { is_pickup_named(entries, name) }
}

pub spec fn is_good_entry(entries: [StopEntry], entry: StopEntry) -> Bool {
  has_good_name(entries, entry)
    and (entry.pickup is none) != (entry.delivery is none)
    and has_good_after(entries, entry)
    and has_good_hours(entry)
}

pub spec fn has_good_job(document: Document) -> Bool {
  entries = document.stops
  entries.size <= 16
    and (every entry in entries { is_good_entry(entries, entry) })
    and is_good_span(document.leave_at, document.back_by)
    and (document.leave_at is not :null or has_no_hours(document))
    and document.times.size == entries.size + 1
    and every row in document.times { row.size == entries.size + 1 }
}

// All that README.md asks of the file, but for its start load.
pub spec fn is_well_formed(document: Document) -> Bool {
  entries = document.stops
  has_good_job(document)
    and (every entry in entries {
      not is_unclear(entry.opens, time_in(document.leave_at) else 0)
    })
    and every name in document.round else [] {
      any entry in entries { entry.name == name }
    }
}

// These are just the stops that the entry names in its `after`.
pub spec fn are_awaited_by(entries: [StopEntry], entry: StopEntry, ids: [StopId]) -> Bool {
  (every id in ids { id < entries.size and entry.awaited().has(entries[id].name) })
    and every name in entry.awaited() {
      any id in ids { id < entries.size and entries[id].name == name }
    }
}

// The stop has the entry's name, size and hours, and waits for just the stops that the entry names.
pub spec fn is_stop_for(entries: [StopEntry], entry: StopEntry, stop: Stop) -> Bool {
  stop.name == entry.name
    and stop.change == (entry.pickup else 0) - (entry.delivery else 0)
    and stop.opens == (time_in(entry.opens) else 0)
    and stop.closes == time_in(entry.closes)
    and stop.stay == (if entry.stay is :amount(minutes) { minutes } else { 0 })
    and are_awaited_by(entries, entry, stop.after)
}

pub spec fn is_job_for(document: Document, job: Job) -> Bool {
  entries = document.stops
  job.capacity == document.capacity
    and job.start_load == document.start_load
    and job.times == document.times
    and job.leave_at == time_in(document.leave_at)
    and job.back_by == time_in(document.back_by)
    and job.stops.size == entries.size
    and every id, stop in job.stops { is_stop_for(entries, entries[id], stop) }
}

// The request is for the job that's written, and starts from the round that's written.
pub spec fn is_request_for(document: Document, request: Request) -> Bool {
  (job, start) = (request.job, request.start)
  is_job_for(document, job) and match document.round {
    some(names) => start.size == names.size
      and every at, id in start { job.stops[id].name == names[at] }
    none => start.size == document.stops.size and every at, id in start { id == at }
  }
}
