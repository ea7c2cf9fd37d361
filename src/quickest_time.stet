// Works out the time of the quickest round there is, so that a search that has reached it can stop.
// That's far less work than building the round itself, as quickest_round.stet does.
//
// It extends partial rounds a stop at a time. Of those that have visited the same set of stops,
// only the quickest way on to each next stop matters. One is dropped as soon as the bound shows
// that it can't beat a round that's already known.
part proofs/quickest_time

import masks
import ./bound { Bound, Excess, bound_is_safe, is_rideable_row }
import ./job { Amount, Job, StopId, max_amount }
import ./move_rules { visited_by }
import ./moves { Row }
import ./progress { all_stops, can_step, change_at, changes_of, load_fits, load_with }
import ./quarters { Quarters, choices_in, quarter_of }
import ./round { is_at_most_quickest, is_rideable, round_trip_time }
import ./sets { total_of, with_stop }
import ./steps { Steps, depot }

// Room that's never used costs nothing, whereas a list that grows leaves used pages behind it.
const usual_sets = 1024

// The partial rounds of one length. Each list has an item for each set of stops that they've
// visited.
type Layer {
  visited: List<u16>,
  onward: List<[Excess; 16]>,  // The least excess, once they've gone on to each stop.
}

// A partial round that's one stop longer, and its set's position in the next layer.
data Arrival { excess: Excess, set: u16, position: u16 = 0, stop: StopId }

// Space that's used again for each layer.
type Scratch {
  next_stops: List<u16> = [],
  slots: List<u32> = [],  // A hash table. A slot holds a set above its position, or is 0.
  arrivals: List<Arrival> = [],
  found: ProofOnly<List<u16>> = proof_only([]),  // The set at each position.
}

// The change in the load for each choice of stops from each quarter of a set.
type Loads { start: Amount, changes: Quarters<Int>, job: ProofOnly<Job> }
  claim @start == @job.start_load and has_changes(@job, @changes, @job.stops.size)

inline fn Loads.new(steps: Steps) -> Loads {
  claim result.job == steps.job

  proof no_change(steps.job)
  var changes: Quarters<Int> = [[0; 16]; 4]
  for stop in 0..steps.all.count_ones() {
    invariant has_changes(steps.job, changes, stop)

    proof next_change(steps.job, stop)
    quarters.add_stop(edit changes, stop, change => change + steps.changes[stop])
  }

  Loads { start: steps.start_load, changes, job: steps.job }
}

inline fn Loads.after(self, visited: u16) -> Amount {
  proved require visited <= all_stops(@job) and load_fits(@job, visited)
  claim result == load_with(@job, visited)

  proof load_by_quarters(@job, @changes, visited)
  (a, b, c, d) = quarters.look_up(@changes, visited)
  @start + a + b + c + d
}

// Lists the stops that may follow each set, and returns how many that makes.
inline fn choose_next_stops(
  layer: Layer,
  steps: Steps,
  loads: Loads,
  bound: Bound,
  edit next_stops: List<u16>,
) -> Size {
  proved require loads.job == steps.job
    and layer.visited.size == layer.onward.size
    and layer.visited.size <= 1 << 15
  proved require every set in layer.visited {
    set <= all_stops(steps.job) and load_fits(steps.job, set)
  }

  claim next_stops.size == layer.visited.size.round_up(4)
  claim layer.has_next_stops(steps.job, bound, next_stops, layer.visited.size)
  claim result == stops_before(next_stops, next_stops.size)

  next_stops.clear()
  next_stops.grow_to(layer.visited.size.round_up(4), 0)
  var count: Size = 0
  for at, visited in layer.visited {
    invariant layer.has_next_stops(steps.job, bound, next_stops, at)
      and count == stops_before(next_stops, at)

    next = steps.allowed(visited, loads.after(visited))
      & bound.promising(steps.all & ~visited, layer.onward[at])
    next_stops[at] = next
    count += next.count_ones()
  }

  count
}

inline fn Scratch.list_arrivals(edit self, layer: Layer, count: Size) {
  proved require layer.visited.size == layer.onward.size and layer.visited.size <= 1 << 15
  proved require @next_stops.size == layer.visited.size.round_up(4)
    and count == stops_before(@next_stops, @next_stops.size)
  proved require every at in layer.visited.size..@next_stops.size { @next_stops[at] == 0 }
  claim layer.has_arrivals(@next_stops, @arrivals, 16 * @next_stops.size)
  claim @next_stops == old @next_stops and @arrivals.size == count

  @arrivals.grow_to(count, Arrival { excess: 0, set: 0, stop: 0 })
  @arrivals.truncate(count)
  var arrived = 0
  for first in 0..@next_stops.size by 4 {
    invariant arrived == stops_before(@next_stops, first)
      and arrived <= count
      and @arrivals.size == count
    invariant layer.has_arrivals(@next_stops, @arrivals[..arrived], 16 * first)

    // Most sets have a stop or two, so four of them share a loop.
    var pending: u64 = 0
    for k in 0..4 { pending |= u64(@next_stops[first + k]) << (16 * k) }
    prove pending == four_sets(
      @next_stops[first],
      @next_stops[first + 1],
      @next_stops[first + 2],
      @next_stops[first + 3],
    )
    proof four_sets_are_joined(
      @next_stops[first],
      @next_stops[first + 1],
      @next_stops[first + 2],
      @next_stops[first + 3],
    )
    proof stops_only_add(@next_stops, first + 4, @next_stops.size)
    proof unfold stops_before(@next_stops, first + 4) 4
    spec var listed = 16 * first
    while pending != 0 {
      invariant 0 <= arrived
        and arrived + pending.count_ones() == stops_before(@next_stops, first + 4)
        and @arrivals.size == count
      invariant 16 * first <= listed <= 16 * first + 64
        and layer.has_arrivals(@next_stops, @arrivals[..arrived], listed)
      invariant every k in 16 * first..16 * first + 64 {
        has_bit(pending, k - 16 * first) == (k >= listed and has_bit(@next_stops[k / 16], k % 16))
      }

      bit = masks.first_set_bit(pending)
      spec earlier = @arrivals[..arrived]
      proof one_bit_fewer(pending)
      prove has_bit(pending, (16 * first + bit) - 16 * first)
        and has_bit(@next_stops[(16 * first + bit) / 16], (16 * first + bit) % 16)
      proof none_between(layer, @next_stops, earlier, listed, 16 * first + bit)
      pending = masks.clear_first_set_bit(pending)
      (at, stop) = (first + bit / 16, u8(bit % 16))
      set = layer.visited[at] | (u16(1) << stop)
      @arrivals[arrived] = Arrival { excess: layer.onward[at][stop], set, stop }
      proof one_more_arrival(layer, @next_stops, earlier, at, @arrivals[arrived])
      spec listed = 16 * first + bit + 1
      arrived += 1
    }

    proof none_between(layer, @next_stops, @arrivals[..arrived], listed, 16 * first + 64)
  }
}

// Gives each new set a position. Whether a set is new is unpredictable, so that takes no branch.
inline fn Scratch.number_sets(edit self, edit visited: List<u16>) {
  proved require are_of_one_size(@arrivals) and @arrivals.size <= 1 << 20
  claim never panics
  claim terminates
  claim are_same_arrivals(@arrivals, old @arrivals)
    and are_numbered(@arrivals, @arrivals.size, @found)
  claim visited.size == @found.size and visited.size <= 1 << 15

  slot_bits = min(@arrivals.size.bit_width() + 1, 15)
  @slots.clear()
  @slots.grow_to(1 << slot_bits, 0)
  last_slot = @slots.size - 1

  prove @arrivals.size < @slots.size or slot_bits == 15
  spec like = first_set(@arrivals)
  var sets: u32 = 0
  spec var found: [u16] = []
  for done, edit arrival in @arrivals {
    invariant are_same_arrivals(@arrivals, old @arrivals) and are_numbered(@arrivals, done, found)
    invariant @slots.size == last_slot + 1 and name_sets(@slots, found)
    invariant are_probed(@slots, slot_bits, like)
    invariant sets == found.size and sets <= done and sets == @slots.count(entry => entry != 0)

    spec (was, was_found) = (@arrivals, found)
    key = u32(arrival.set)

    // Fibonacci hashing: the factor is a prime near 2^32 over the golden ratio.
    var slot = Int((key *% 0x9e37_79b1) >> (32 - slot_bits))
    spec (home, end) = (slot, end_of_probe(@slots, key))
    prove home == home_slot(key, slot_bits) by { unfold home_slot(key, slot_bits) }
    proof probe_has_end(@slots, slot_bits, like, arrival.set)
    while min(@slots[slot], (@slots[slot] >> 16) ^ key) != 0 {
      invariant 0 <= slot < @slots.size and has_passed(@slots, key, home, slot)
      decreases if slot <= end { end - slot } else { end - slot + @slots.size }

      prove is_taken(@slots[slot], key)
      prove (slot + 1) & last_slot == if slot == last_slot { 0 } else { slot + 1 }
      slot = (slot + 1) & last_slot
    }

    entry = @slots[slot]
    prove entry == 0 or entry >> 16 == key
    proof slot_is_packed(key, sets)
    spec found = if entry == 0 { found + [arrival.set] } else { found }
    is_new = u32(entry == 0)
    numbered = entry | (((key << 16) | sets) * is_new)
    proof if entry == 0 { slot_is_filled(@slots, slot_bits, like, slot, numbered) }

    @slots[slot] = numbered
    arrival.position = u16.wrap(numbered)
    prove if entry == 0 {
      arrival.position == was_found.size
    } else {
      arrival.position < found.size and found[arrival.position] == arrival.set
    }

    proof one_more_numbered(was, @arrivals, done, was_found, found)
    sets += is_new
  }

  @found = proof_only(found)
  visited.grow_to(sets, 0)
  visited.truncate(sets)
}

inline fn Layer.advance(edit self, bound: Bound, edit scratch: Scratch) {
  proved require are_of_one_size(scratch.arrivals) and scratch.arrivals.size <= 1 << 20
  claim are_same_arrivals(scratch.arrivals, old scratch.arrivals)
  claim every arrival in scratch.arrivals { @has_taken(bound, arrival) }
  claim every set in @visited {
    any arrival in scratch.arrivals { arrival.set == set }
  }

  claim @visited.size == @onward.size and @visited.size <= 1 << 15

  scratch.number_sets(edit @visited)
  @onward.clear()
  @onward.grow_to(@visited.size, [bound.budget; 16])
  for arrival in scratch.arrivals {
    @visited[arrival.position] = arrival.set
    legs = bound.legs[arrival.stop]
    edit onward = @onward[arrival.position]
    for to in 0..16 { onward[to] = min(onward[to], arrival.excess + legs[to]) }
  }
}

// `known` is the time of a rideable round. Returns none if the times are too large to work with.
pub simd fn find(job: Job, known: Int) -> Int? {
  require job.stops.size > 0
  proved require job.start_load <= job.capacity and known >= 0
  claim if result is some(time) { is_at_most_quickest(job, time) }
  claim never panics
  claim terminates

  steps = Steps(job)
  bound = try bound.for_job(job, steps, known)
  var layer = Layer { visited: [0], onward: [bound.legs[depot]] }
  loads = Loads(steps)
  var scratch = Scratch {}
  layer.onward.reserve(usual_sets)
  scratch.slots.reserve(8 * usual_sets)
  scratch.arrivals.reserve(2 * usual_sets)
  scratch.next_stops.reserve(usual_sets)
  layer.visited.reserve(usual_sets)
  proof progress.load_at_start(job)
  proof quick_rounds_start(job, bound, layer)
  for length in 0..job.stops.size {
    // Every round that could beat the known one is still there, at no more than its real excess.
    invariant layer.has_sets_of(job, length) and layer.has_quick_rounds(job, bound, length)

    // So is its latest stop, which is where the leg home is added after the loop.
    invariant length == 0 or have_quick_rounds(scratch.arrivals, job, bound, length - 1)

    count = choose_next_stops(layer, steps, loads, bound, edit scratch.next_stops)
    proof if count == 0 {
      no_quick_round(job, bound, layer, scratch.next_stops, length, known)
    }

    if count == 0 { return known }
    scratch.list_arrivals(layer, count)
    spec arrived = scratch.arrivals
    proof quick_rounds_arrive(job, bound, layer, scratch.next_stops, arrived, length)
    layer.advance(bound, edit scratch)
    proof quick_rounds_advance(job, bound, layer, arrived, scratch.arrivals, length)
  }

  var least = bound.budget
  for last in scratch.arrivals { least = min(least, last.excess + bound.legs_home[last.stop]) }
  proof quick_rounds_end(job, bound, scratch.arrivals, known, least)
  known - (bound.budget - least)
}
