part of input

proof fn only_one_named(entries: [StopEntry], at: Int) {
  require 0 <= at < entries.size

  spec name = entries[at].name
  claim if entries.count(other => other.name == name) <= 1 {
    every i, entry in entries { i == at or entry.name != name }
  }
}

proof fn returns_are_as_written(document: Document, request: Request) {
  require is_well_formed(document), is_request_for(document, request)
  claim total_returns(request.job) == document.stops.sum(entry => {
    if entry.awaited().is_empty() { entry.delivery else 0 } else { 0 }
  })

  prove every id, entry in document.stops {
    request.job.stops[id].after.is_empty() == entry.awaited().is_empty()
  }
}
