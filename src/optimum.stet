// Works out the time of the quickest round there is, so that a search that has reached it can stop.
//
// It extends partial rounds a stop at a time. Of those that have visited the same set of stops,
// only the quickest way on to each next stop matters. One is dropped as soon as the bound shows
// that it can't beat a round that's already known.
import masks
import ./bound { Bound, Excess }
import ./job { Amount, Job, StopId }
import ./steps { Steps, depot }

// Room that's never used costs nothing, whereas a list that grows leaves used pages behind it.
const usual_sets = 1024

// The partial rounds of one length. Each list has an item for each set of stops that they've
// visited.
type Layer {
  visited: List<u16>,
  onward: List<[Excess; 16]>,  // The least excess, once they've gone on to each stop.
}

// A partial round that's one stop longer, and its set's position in the next layer.
data Arrival { excess: Excess, set: u16, position: u16 = 0, stop: StopId }

// Space that's used again for each layer.
type Scratch {
  next_stops: List<u16> = [],
  slots: List<u32> = [],  // A hash table. A slot holds a set above its position, or is 0.
  arrivals: List<Arrival> = [],
}

// The change in the load for each choice of stops from each quarter of a set.
type Loads { start: Amount, changes: [[Int; 16]; 4] }

inline fn Loads.new(steps: Steps) -> Loads {
  var changes = [[0; 16]; 4]
  for stop in 0..steps.all.count_ones() {
    (quarter, bit) = (stop / 4, 1 << (stop % 4))
    for others in 0..bit {
      changes[quarter][others + bit] = changes[quarter][others] + steps.changes[stop]
    }
  }

  Loads { start: steps.start_load, changes }
}

inline fn Loads.after(self, visited: u16) -> Amount {
  @start
    + @changes[0][visited % 16]
    + @changes[1][visited / 16 % 16]
    + @changes[2][visited / 256 % 16]
    + @changes[3][visited / 4096]
}

// Lists the stops that may follow each set, and returns how many that makes.
inline fn choose_next_stops(
  layer: Layer,
  steps: Steps,
  loads: Loads,
  bound: Bound,
  edit next_stops: List<u16>,
) -> Size {
  next_stops.clear()
  next_stops.grow_to(layer.visited.size.round_up(4), 0)
  var count: Size = 0
  for at, visited in layer.visited {
    next = steps.allowed(visited, loads.after(visited))
      & bound.promising(steps.all & ~visited, layer.onward[at])
    next_stops[at] = next
    count += next.count_ones()
  }

  count
}

inline fn Scratch.list_arrivals(edit self, layer: Layer, count: Size) {
  @arrivals.grow_to(count, Arrival { excess: 0, set: 0, stop: 0 })
  @arrivals.truncate(count)
  var arrived = 0
  for first in 0..@next_stops.size by 4 {
    // Most sets have a stop or two, so four of them share a loop.
    var pending: u64 = 0
    for k in 0..4 { pending |= u64(@next_stops[first + k]) << (16 * k) }
    while pending != 0 {
      bit = masks.first_set_bit(pending)
      pending = masks.clear_first_set_bit(pending)
      (at, stop) = (first + bit / 16, u8(bit % 16))
      set = layer.visited[at] | (u16(1) << stop)
      @arrivals[arrived] = Arrival { excess: layer.onward[at][stop], set, stop }
      arrived += 1
    }
  }
}

// Gives each new set a position. Whether a set is new is unpredictable, so that takes no branch.
inline fn Scratch.number_sets(edit self, edit visited: List<u16>) {
  slot_bits = min(@arrivals.size.bit_width() + 1, 15)
  @slots.clear()
  @slots.grow_to(1 << slot_bits, 0)
  last_slot = @slots.size - 1

  var sets: u32 = 0
  for edit arrival in @arrivals {
    key = u32(arrival.set)
    var slot = Int((key *% 0x9e37_79b1) >> (32 - slot_bits))
    while min(@slots[slot], (@slots[slot] >> 16) ^ key) != 0 { slot = (slot + 1) & last_slot }
    entry = @slots[slot]
    is_new = u32(entry == 0)
    numbered = entry | (((key << 16) | sets) * is_new)
    @slots[slot] = numbered
    arrival.position = u16.wrap(numbered)
    sets += is_new
  }

  visited.grow_to(sets, 0)
  visited.truncate(sets)
}

inline fn Layer.advance(edit self, bound: Bound, edit scratch: Scratch) {
  scratch.number_sets(edit @visited)
  @onward.clear()
  @onward.grow_to(@visited.size, [bound.budget; 16])
  for arrival in scratch.arrivals {
    @visited[arrival.position] = arrival.set
    legs = bound.legs[arrival.stop]
    edit onward = @onward[arrival.position]
    for to in 0..16 { onward[to] = min(onward[to], arrival.excess + legs[to]) }
  }
}

// `known` is the time of a valid round. Returns none if the times are too large to work with.
pub simd fn quickest_time(job: Job, known: Int) -> Int? {
  require job.stops.size > 0

  steps = Steps(job)
  bound = try bound.for_job(job, steps, known)
  var layer = Layer { visited: [0], onward: [bound.legs[depot]] }
  loads = Loads(steps)
  var scratch = Scratch {}
  layer.onward.reserve(usual_sets)
  scratch.slots.reserve(8 * usual_sets)
  scratch.arrivals.reserve(2 * usual_sets)
  scratch.next_stops.reserve(usual_sets)
  layer.visited.reserve(usual_sets)
  for _ in job.stops {
    count = choose_next_stops(layer, steps, loads, bound, edit scratch.next_stops)
    if count == 0 { return known }
    scratch.list_arrivals(layer, count)
    layer.advance(bound, edit scratch)
  }

  var least = bound.budget
  for last in scratch.arrivals { least = min(least, last.excess + bound.legs_home[last.stop]) }
  known - (bound.budget - least)
}
