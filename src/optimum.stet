// Works out the time of the quickest round there is, so that a search that has reached it can stop.
//
// It extends partial rounds a stop at a time. Of those that have visited the same set of stops,
// only the quickest way on to each next stop matters. One is dropped as soon as the bound shows
// that it can't beat a round that's already known.
import masks
import ./bound { Bound, Excess }
import ./job { Amount, Job, StopId }
import ./prices { depot }
import ./steps { Steps }

// The partial rounds of one length. Each list has an item for each set of stops that they've
// visited.
type Layer {
  visited: List<u16>,
  loads: List<Amount>,
  onward: List<[Excess; 16]>,  // The least excess, once they've gone on to each stop.
}

// A partial round that's one stop longer, and its set's position in the next layer.
data Arrival { excess: Excess, position: u16, stop: StopId }

// Space that's used again for each layer.
type Scratch {
  next_stops: List<u16> = [],
  slots: List<u32> = [],  // A hash table. A slot holds a set above its position, or is 0.
  arrivals: List<Arrival> = [],
  visited: List<u16> = [],
  loads: List<Amount> = [],
}

// Lists the stops that may follow each set, and returns how many that makes.
inline fn choose_next_stops(
  layer: Layer,
  steps: Steps,
  bound: Bound,
  edit next_stops: List<u16>,
) -> Size {
  next_stops.clear()
  next_stops.grow_to(layer.visited.size.round_up(4), 0)
  var count: Size = 0
  for at, visited in layer.visited {
    next = steps.allowed(visited, layer.loads[at])
      & bound.promising(steps.all & ~visited, layer.onward[at])
    next_stops[at] = next
    count += next.count_ones()
  }

  count
}

// Gives each new set a position. Whether a set is new is unpredictable, so that takes no branch.
inline fn Scratch.gather_arrivals(edit self, layer: Layer, steps: Steps, count: Size) {
  slot_bits = min(count.bit_width() + 1, 15)
  @slots.clear()
  @slots.grow_to(1 << slot_bits, 0)
  @arrivals.clear()
  @arrivals.grow_to(count, Arrival { excess: 0, position: 0, stop: 0 })
  @visited.grow_to(count, 0)
  @loads.grow_to(count, 0)

  var arrived = 0, sets: u16 = 0
  for first in 0..@next_stops.size by 4 {
    // Most sets have a stop or two, so four of them share a loop.
    var pending: u64 = 0
    for k in 0..4 { pending |= u64(@next_stops[first + k]) << (16 * k) }
    while pending != 0 {
      bit = masks.first_set_bit(pending)
      pending = masks.clear_first_set_bit(pending)
      (at, stop) = (first + bit / 16, u8(bit % 16))
      visited = layer.visited[at] | (u16(1) << stop)

      var slot = Int((u32(visited) *% 0x9e37_79b1) >> (32 - slot_bits))
      while (@slots[slot] != 0) & ((@slots[slot] >> 16) != visited) {
        slot = (slot + 1) & (@slots.size - 1)
      }

      is_new = @slots[slot] == 0
      position = u16.wrap(@slots[slot]) | (sets * u16(is_new))
      @slots[slot] = (u32(visited) << 16) | position
      @visited[sets] = visited
      @loads[sets] = layer.loads[at] + steps.changes[stop]
      sets += u16(is_new)

      @arrivals[arrived] = Arrival { excess: layer.onward[at][stop], position, stop }
      arrived += 1
    }
  }

  @visited.truncate(sets)
  @loads.truncate(sets)
}

inline fn Layer.advance(edit self, bound: Bound, edit scratch: Scratch) {
  swap(edit @visited, edit scratch.visited)
  swap(edit @loads, edit scratch.loads)
  @onward.clear()
  @onward.grow_to(@visited.size, [bound.budget; 16])
  for arrival in scratch.arrivals {
    legs = bound.legs[arrival.stop]
    edit onward = @onward[arrival.position]
    for to in 0..16 { onward[to] = min(onward[to], arrival.excess + legs[to]) }
  }
}

// `known` is the time of a valid round. Returns none if the times are too large to work with.
pub simd fn quickest_time(job: Job, known: Int) -> Int? {
  require job.stops.size > 0

  steps = Steps(job)
  bound = try bound.for_job(job, steps, known)
  var layer = Layer { visited: [0], loads: [job.start_load], onward: [bound.legs[depot]] }
  var scratch = Scratch {}
  for _ in job.stops {
    count = choose_next_stops(layer, steps, bound, edit scratch.next_stops)
    if count == 0 { return known }
    scratch.gather_arrivals(layer, steps, count)
    layer.advance(bound, edit scratch)
  }

  var least = bound.budget
  for last in scratch.arrivals { least = min(least, last.excess + bound.legs_home[last.stop]) }
  known - (bound.budget - least)
}
