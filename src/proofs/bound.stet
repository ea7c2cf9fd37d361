part of bound

pub spec fn is_rideable_row(job: Job, stops: Row) -> Bool {
  is_row(stops, job.stops.size) and is_rideable(job, stops[..job.stops.size])
}

// What a rideable round asks of its first stop, of two stops in a row, and of its last.
spec fn may_start(job: Job, stop: Int) -> Bool {
  awaited_by(job, stop) == 0 and 0 <= job.start_load + change_at(job, stop) <= job.capacity
}

spec fn may_follow(job: Job, from: Int, to: Int) -> Bool {
  from != to
    and -job.capacity <= change_at(job, from) + change_at(job, to) <= job.capacity
    and not has_bit(awaited_by(job, from), to)
}

spec fn may_end(job: Job, stop: Int) -> Bool {
  (every other in 0..16 { not has_bit(awaited_by(job, other), stop) })
    and 0 <= load_with(job, all_stops(job)) - change_at(job, stop) <= job.capacity
}

proof fn round_has_possible_legs(job: Job, stops: Row) {
  require is_rideable_row(job, stops), job.stops.size > 0

  spec size = job.stops.size
  claim may_start(job, stops[0]) and may_end(job, stops[size - 1])
  claim every at in 1..size { may_follow(job, stops[at - 1], stops[at]) }

  order = stops[..size]
  changes = range_list(0, 16).map(stop => change_at(job, stop))
  row_rules.rideable_is_plausible(job, order)
  row_rules.rideable_by_lanes(job, changes, stops)
  row_rules.row_has_every_stop(stops, size)
  prove every at in 0..size {
    load_after(job, order[..at + 1]) == load_after(job, order[..at]) + change_at(job, stops[at])
  }

  prove load_after(job, order[..0]) == job.start_load
  sets.same_stops(awaited_by(job, stops[0]), 0)
  progress.rideable_end_load(job, order)
  prove every at in 0..16 { not has_bit(awaited_by(job, stops[at]), stops[size - 1]) }

  // Two changes in a row add up to the difference between two loads, and both of those fit.
  prove every at in 1..size { may_follow(job, stops[at - 1], stops[at]) }
}

// No possible leg out of the first `count` stops, or from the workshop to one, costs more than it
// takes.
spec fn has_costs_before(job: Job, costs: Costs, count: Int) -> Bool {
  every from in 0..min(count, job.stops.size) {
    has_costs_from(job, costs, from, job.stops.size)
      and (not may_start(job, from) or costs[depot][from] <= job.times[0][from + 1])
      and (not may_end(job, from) or costs[from][depot] <= job.times[from + 1][0])
  }
}

spec fn has_costs_from(job: Job, costs: Costs, from: Int, count: Int) -> Bool {
  require 0 <= from < job.stops.size

  every to in 0..min(count, job.stops.size) {
    not may_follow(job, from, to) or costs[from][to] <= job.times[from + 1][to + 1]
  }
}

proof fn changes_add_up(steps: Steps, count: Int) {
  require 0 <= count <= 16

  spec job = steps.job
  claim steps.changes[..count].sum()
    == job.stops[..min(count, job.stops.size)].sum(stop => stop.change)

  if count > 0 { changes_add_up(steps, count - 1) }
}

// The fees of those of the first `count` clusters that hold both stops.
spec fn fee_for_both(clusters: [u16; 16], fees: [Fee; 16], a: Int, b: Int, count: Int) -> Int {
  require count <= 16
  claim 0 <= result <= max(count, 0) * max_cost
  claim if a == depot { result == 0 }

  if count <= 0 { return 0 }
  holds_both = has_bit(clusters[count - 1], a) and has_bit(clusters[count - 1], b)
  fee_for_both(clusters, fees, a, b, count - 1) + if holds_both { fees[count - 1] } else { 0 }
}

// The fees of those that hold any stop of a set.
spec fn fee_for_any(clusters: [u16; 16], fees: [Fee; 16], set: u16, count: Int) -> Int {
  require count <= 16

  if count <= 0 { return 0 }
  fee_for_any(clusters, fees, set, count - 1)
    + if (clusters[count - 1] & set) != 0 { fees[count - 1] } else { 0 }
}

spec fn shared_fee(prices: Prices, a: Int, b: Int) -> Int {
  fee_for_both(prices.clusters, prices.fees, a, b, 16)
}

proof fn shared_is_part(clusters: [u16; 16], fees: [Fee; 16], a: Int, b: Int, count: Int) {
  require count <= 16
  claim fee_for_both(clusters, fees, a, b, count) <= fee_for_both(clusters, fees, a, a, count)
  claim fee_for_both(clusters, fees, a, b, count) <= fee_for_both(clusters, fees, b, b, count)

  if count > 0 { shared_is_part(clusters, fees, a, b, count - 1) }
}

// A stop only adds the fees of the clusters that the leg to the next one leaves.
proof fn fees_with_stop(
  clusters: [u16; 16],
  fees: [Fee; 16],
  set: u16,
  from: Int,
  to: Int,
  count: Int,
) {
  require count <= 16, 0 <= from < 16, to == depot or has_bit(set, to)
  claim fee_for_any(clusters, fees, with_stop(set, from), count)
    <= fee_for_any(clusters, fees, set, count)
      + fee_for_both(clusters, fees, from, from, count)
      - fee_for_both(clusters, fees, from, to, count)

  if count > 0 { fees_with_stop(clusters, fees, set, from, to, count - 1) }
}

proof fn no_fees(clusters: [u16; 16], fees: [Fee; 16], count: Int) {
  require count <= 16
  claim fee_for_any(clusters, fees, 0, count) == 0
}

// The figures that a bound is made from.
spec data Figures { job: Job, costs: Costs, prices: Prices, least: [Shifted; 16], least_home: Int }

spec fn shifted_leg(costs: Costs, prices: Prices, from: Int, to: Int) -> Int {
  require 0 <= from <= depot, 0 <= to < 16

  costs[from][to] + prices.tolls[from] - shared_fee(prices, to, to) + shared_fee(prices, from, to)
}

// The first `rows` places have their shifted legs, and none is below the least into its stop.
spec fn Figures.has_shifted(self, shifted: [[Shifted; 16]; 17], rows: Int) -> Bool {
  every from in 0..17 {
    if from < min(rows, @job.stops.size) or (from == depot and rows > @job.stops.size) {
      @has_shifted_row(shifted[from], from)
    }
  }
}

spec fn Figures.has_shifted_row(self, row: [Shifted; 16], from: Int) -> Bool {
  require 0 <= from <= depot

  @least_home <= @costs[from][depot] + @prices.tolls[from] and every to in 0..16 {
    @least[to] <= row[to]
      and (to >= @job.stops.size or row[to] == shifted_leg(@costs, @prices, from, to))
  }
}

// The excess of the legs that leave a stop is what its figures make it.
spec fn Figures.has_legs(
  self,
  shifted: [Shifted; 16],
  from: Int,
  legs: [Excess; 16],
  home: Int,
  budget: Int,
) -> Bool {
  require 0 <= from < 16

  inside = shared_fee(@prices, from, from)
  home == min(@excess_home(from) + inside, budget) and every to in 0..16 {
    legs[to] == min(shifted[to] - @least[to] + inside - shared_fee(@prices, from, to), budget)
  }
}

spec fn Figures.excess_home(self, from: Int) -> Int {
  require 0 <= from < 16

  @costs[from][depot] + @prices.tolls[from] - @least_home
}

// No leg out of `from` is cheaper than these.
spec fn Figures.is_no_dearer(
  self,
  shifted: [Shifted; 16],
  from: Int,
  cheapest: [Excess; 16],
  home: Int,
) -> Bool {
  require 0 <= from < 16

  home <= @excess_home(from) and every to in 0..16 { cheapest[to] <= shifted[to] - @least[to] }
}

// The table is right for the first `count` stops.
spec fn Figures.has_cheapest(
  self,
  shifted: [[Shifted; 16]; 17],
  cheapest: Quarters<[Excess; 16]>,
  home: Quarters<Excess>,
  count: Int,
) -> Bool {
  every from in 0..16 {
    every choice in 0..16 {
      if has_bit(u64(choice), from % 4) and choice < choices_in(from / 4, count) {
        @is_no_dearer(shifted[from], from, cheapest[from / 4][choice], home[from / 4][choice])
      }
    }
  }
}

proof fn one_more_stop(
  figures: Figures,
  shifted: [[Shifted; 16]; 17],
  was: Quarters<[Excess; 16]>,
  was_home: Quarters<Excess>,
  cheapest: Quarters<[Excess; 16]>,
  home: Quarters<Excess>,
  stop: Int,
) {
  require 0 <= stop < 16, figures.has_cheapest(shifted, was, was_home, stop)

  spec bit = 1 << (stop % 4)

  require every q in 0..4 {
    every choice in 0..16 {
      if q == stop / 4 and bit <= choice < 2 * bit {
        figures.is_no_dearer(shifted[stop], stop, cheapest[q][choice], home[q][choice])
          and home[q][choice] <= was_home[q][choice - bit]
          and every to in 0..16 { cheapest[q][choice][to] <= was[q][choice - bit][to] }
      } else {
        cheapest[q][choice] == was[q][choice] and home[q][choice] == was_home[q][choice]
      }
    }
  }

  claim figures.has_cheapest(shifted, cheapest, home, stop + 1)
}

// The excess of a round's legs to its first `count` stops.
pub spec fn Bound.excess_to(self, stops: Row, count: Int) -> Int {
  require count <= 16
  claim result >= 0

  if count <= 0 { return 0 }
  from = if count == 1 { depot } else { Int(stops[count - 2]) }
  @excess_to(stops, count - 1) + @legs[from][stops[count - 1]]
}

pub spec fn Bound.excess_of(self, job: Job, stops: Row) -> Int {
  @excess_to(stops, job.stops.size) + @legs_home[stops[max(job.stops.size - 1, 0)]]
}

proof fn excess_only_grows(bound: Bound, stops: Row, count: Int, later: Int) {
  require count <= later <= 16
  claim bound.excess_to(stops, count) <= bound.excess_to(stops, later)
}

// No rideable round is quicker than the known one by more than its excess is below the budget.
pub spec fn Bound.is_fair(self, job: Job, known: Int) -> Bool {
  opaque

  every stops: Row {
    if is_rideable_row(job, stops) {
      known - (@budget - @excess_of(job, stops)) <= round_trip_time(job, stops[..job.stops.size])
    }
  }
}

spec fn Figures.allowances(self) -> [Int] {
  opaque

  claim result.size == 16
    and every stop in 0..16 { result[stop] == @prices.tolls[stop] - @least[stop] }

  range_list(0, 16).map(stop => Int(@prices.tolls[stop]) - @least[stop])
}

spec fn Figures.allowance(self, known: Int, count: Int) -> Int {
  known + @prices.tolls[depot] - @least_home + total_of(all_stops(@job), @allowances(), count)
}

spec fn Figures.make(self, shifted: [[Shifted; 16]; 17], bound: Bound, count: Int) -> Bool {
  bound.clusters == @prices.clusters
    and bound.fees == @prices.fees
    and (every to in 0..16 { bound.legs[depot][to] <= shifted[depot][to] - @least[to] })
    and every from in 0..min(count, 16) {
      @has_legs(shifted[from], from, bound.legs[from], bound.legs_home[from], bound.budget)
    }
}

// The tolls and fees of the legs so far cancel out, apart from those of the latest stop.
proof fn prices_cancel(
  figures: Figures,
  shifted: [[Shifted; 16]; 17],
  bound: Bound,
  stops: Row,
  count: Int,
) {
  spec (job, prices) = (figures.job, figures.prices)

  require figures.has_shifted(shifted, job.stops.size + 1),
    figures.make(shifted, bound, job.stops.size)
  require has_costs_before(job, figures.costs, job.stops.size),
    is_rideable_row(job, stops),
    1 <= count <= job.stops.size

  spec last = stops[count - 1]
  claim bound.excess_to(stops, count)
    <= time_before(job, 1, stops, count)
      + prices.tolls[depot]
      + total_of(stops_in(stops[..count]), figures.allowances(), job.stops.size)
      - prices.tolls[last]
      - shared_fee(prices, last, last)

  round_has_possible_legs(job, stops)
  move_times.exact_hop(job, stops, count - 2, count - 1)
  prove not stops[..count - 1].has(last)
  prove stops_in(stops[..count]) == with_stop(stops_in(stops[..count - 1]), last)
  sets.total_with_stop(stops_in(stops[..count - 1]), last, figures.allowances(), job.stops.size)
  if count == 1 {
    sets.empty_total(figures.allowances(), job.stops.size)
    prove figures.has_shifted_row(shifted[depot], depot)
    prove figures.costs[depot][last] <= job.times[0][last + 1]
  } else {
    from = stops[count - 2]
    prices_cancel(figures, shifted, bound, stops, count - 1)
    prove figures.has_shifted_row(shifted[from], from)
    prove has_costs_from(job, figures.costs, from, job.stops.size) and may_follow(job, from, last)
    prove figures.costs[from][last] <= job.times[from + 1][last + 1]
    prove figures.has_legs(
      shifted[from],
      from,
      bound.legs[from],
      bound.legs_home[from],
      bound.budget,
    )
  }
}

proof fn figures_are_fair(
  figures: Figures,
  shifted: [[Shifted; 16]; 17],
  bound: Bound,
  known: Int,
) {
  spec job = figures.job

  require figures.has_shifted(shifted, job.stops.size + 1),
    figures.make(shifted, bound, job.stops.size)
  require has_costs_before(job, figures.costs, job.stops.size), job.stops.size > 0
  require bound.budget >= figures.allowance(known, job.stops.size)

  claim bound.is_fair(job, known)

  size = job.stops.size
  prove every stops: Row {
    if is_rideable_row(job, stops) {
      known - (bound.budget - bound.excess_of(job, stops)) <= round_trip_time(job, stops[..size])
    }
  } by {
    prices_cancel(figures, shifted, bound, stops, size)
    round_has_possible_legs(job, stops)
    progress.rideable_by_steps(job, stops[..size])
    move_times.exact_time(job, stops)
  }
}

// The least excess from a set to a stop, and to the workshop.
spec fn Bound.cheapest_from(self, set: u16, to: Int) -> Int {
  require 0 <= to < 16

  (a, b, c, d) = quarters.look_up(@cheapest_in, set)
  min(min(a[to], b[to]), min(c[to], d[to]))
}

spec fn Bound.cheapest_home_from(self, set: u16) -> Int {
  (a, b, c, d) = quarters.look_up(@cheapest_home, set)
  min(min(a, b), min(c, d))
}

spec fn Bound.cheapest_legs(self, set: u16) -> [Int] {
  opaque

  claim result.size == 16 and every to in 0..16 { result[to] == @cheapest_from(set, to) }

  range_list(0, 16).map(to => @cheapest_from(set, to))
}

spec fn Bound.fees_on_leaving(self, from: Int, to: Int) -> Int {
  fee_for_both(@clusters, @fees, from, from, 16) - fee_for_both(@clusters, @fees, from, to, 16)
}

// Each leg out of the stop that's under the budget has at least the set's least excess, and its
// fees.
spec fn Bound.is_below_legs(self, set: u16, from: Int) -> Bool {
  require 0 <= from < 16

  min(@cheapest_home_from(set) + @fees_on_leaving(from, depot), @budget) <= @legs_home[from]
    and every to in 0..16 {
      min(@cheapest_legs(set)[to] + @fees_on_leaving(from, to), @budget) <= @legs[from][to]
    }
}

pub spec fn Bound.is_low(self, job: Job) -> Bool {
  opaque

  every set: u16 {
    every from in 0..16 {
      if set <= all_stops(job) and has_bit(set, from) { @is_below_legs(set, from) }
    }
  }
}

proof fn set_is_below_legs(
  figures: Figures,
  shifted: [[Shifted; 16]; 17],
  bound: Bound,
  set: u16,
  from: Int,
) {
  spec size = figures.job.stops.size

  require figures.make(shifted, bound, size),
    figures.has_cheapest(shifted, bound.cheapest_in, bound.cheapest_home, size)
  require 0 <= from < 16, set <= all_stops(figures.job), has_bit(set, from)

  claim bound.is_below_legs(set, from)

  quarter = from / 4
  choice = quarter_of(set, quarter)
  sets.within_by_size(set, size)
  prove set < 1 << size
  prove has_bit(u64(choice), from % 4)
  prove choice < choices_in(quarter, size)
}

proof fn figures_are_low(figures: Figures, shifted: [[Shifted; 16]; 17], bound: Bound) {
  spec job = figures.job

  require figures.make(shifted, bound, job.stops.size),
    figures.has_cheapest(shifted, bound.cheapest_in, bound.cheapest_home, job.stops.size)

  claim bound.is_low(job)

  prove every set: u16 {
    every from in 0..16 {
      if set <= all_stops(job) and has_bit(set, from) { bound.is_below_legs(set, from) }
    }
  } by {
    set_is_below_legs(figures, shifted, bound, set, from)
  }
}

// The least excess that a round can add, from when it has gone on to `stop`.
pub spec fn Bound.least_after(self, remaining: u16, stop: Int) -> Int {
  require 0 <= stop < 16

  @least_for(remaining, remaining) - @cheapest_legs(remaining)[stop]
}

spec fn Bound.least_for(self, remaining: u16, part: u16) -> Int {
  @cheapest_home_from(remaining)
    + total_of(part, @cheapest_legs(remaining), 16)
    + fee_for_any(@clusters, @fees, part, 16)
}

// The stops that a round has left after its first `count`.
pub spec fn stops_left(job: Job, stops: Row, count: Int) -> u16 {
  require 0 <= count <= 16

  all_stops(job) & ~visited_by(stops, count)
}

proof fn left_by_position(job: Job, stops: Row, count: Int) {
  require is_row(stops, job.stops.size), 0 <= count <= job.stops.size
  claim every at in 0..16 {
    has_bit(stops_left(job, stops, count), stops[at]) == (count <= at < job.stops.size)
  }

  claim stops_left(job, stops, count) <= all_stops(job)
}

proof fn one_more_left(job: Job, stops: Row, count: Int) {
  require is_row(stops, job.stops.size), 0 <= count < job.stops.size
  claim stops_left(job, stops, count) == with_stop(stops_left(job, stops, count + 1), stops[count])
  claim if count + 1 == job.stops.size { stops_left(job, stops, count + 1) == 0 }

  left_by_position(job, stops, count)
  left_by_position(job, stops, count + 1)
  row_rules.row_has_every_stop(stops, job.stops.size)
  sets.same_stops(
    stops_left(job, stops, count),
    with_stop(stops_left(job, stops, count + 1), stops[count]),
  )
  sets.same_stops(stops_left(job, stops, count + 1), 0)
}

proof fn rest_has_least(bound: Bound, job: Job, stops: Row, count: Int, at: Int) {
  require bound.is_low(job),
    is_row(stops, job.stops.size),
    bound.excess_of(job, stops) < bound.budget
  require 0 <= count <= at < job.stops.size

  spec remaining = stops_left(job, stops, count)
  claim bound.least_for(remaining, stops_left(job, stops, at))
      - bound.cheapest_legs(remaining)[stops[at]]
    <= bound.excess_of(job, stops) - bound.excess_to(stops, at + 1)

  decreases 16 - at

  (stop, later) = (stops[at], stops_left(job, stops, at + 1))
  left_by_position(job, stops, count)
  one_more_left(job, stops, at)
  prove bound.is_below_legs(remaining, stop)
  sets.total_with_stop(later, stop, bound.cheapest_legs(remaining), 16)
  if at + 1 == job.stops.size {
    sets.empty_total(bound.cheapest_legs(remaining), 16)
    no_fees(bound.clusters, bound.fees, 16)
    fees_with_stop(bound.clusters, bound.fees, later, stop, depot, 16)
  } else {
    rest_has_least(bound, job, stops, count, at + 1)
    excess_only_grows(bound, stops, at + 2, job.stops.size)
    fees_with_stop(bound.clusters, bound.fees, later, stop, stops[at + 1], 16)
    prove bound.cheapest_legs(remaining)[stops[at + 1]] + bound.fees_on_leaving(stop, stops[at + 1])
      <= bound.legs[stop][stops[at + 1]]
  }
}

// A round that's under the budget is never dropped on the way.
pub proof fn bound_is_safe(bound: Bound, job: Job, stops: Row, count: Int) {
  require bound.is_low(job),
    is_row(stops, job.stops.size),
    bound.excess_of(job, stops) < bound.budget
  require 0 <= count < job.stops.size
  claim bound.excess_to(stops, count + 1)
      + bound.least_after(stops_left(job, stops, count), stops[count])
    < bound.budget

  rest_has_least(bound, job, stops, count, count)
}
