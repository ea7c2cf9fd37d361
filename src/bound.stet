// A lower bound on the time that it takes to finish a partial round.
//
// Tolls and fees (prices.stet) shift each leg's time so that most of a round's time is a constant,
// and what's left of each leg, its excess, isn't negative. The rest of a round has to leave each
// cluster that it still has a stop in, and to reach each of those stops from another of them.
part proofs/bound

import masks
import ./job { Job, place_of, workshop }
import ./move_rules { visited_by }
import ./move_times { time_before }
import ./moves { Row }
import ./prices { Cost, Costs, Fee, Prices, max_cost }
import ./progress { all_stops, awaited_by, change_at, load_with }
import ./quarters { Quarters, choices_in, quarter_of }
import ./round { is_rideable, load_after, round_trip_time }
import ./row_rules { is_row }
import ./sets { stops_in, total_of, with_stop }
import ./steps { Steps, depot, has, stop_bits }

// Small enough that 32 of them add up in an i32.
const max_excess = 1 << 25

pub type Excess = i32 where 0 <= it <= max_excess

// A round is quicker than the known one by just as much as its legs' excess is below the budget. An
// excess that's over the budget is kept as the budget, since either rules a round out.
pub type Bound {
  pub readonly budget: Excess,
  pub readonly legs: [[Excess; 16]; 17],  // `legs[from][to]`, with the workshop last.
  pub readonly legs_home: [Excess; 16],
  clusters: [u16; 16],
  fees: [Fee; 16],
  cheapest_in: Quarters<[Excess; 16]>,  // The least excess from a set to each stop, without fees.
  cheapest_home: Quarters<Excess>,
}

// A leg that no rideable round has costs `known`, and so does one that takes longer.
fn costs_of(job: Job, steps: Steps, known: Cost) -> Costs {
  proved require steps.job == job
  claim has_costs_before(job, result, job.stops.size)

  proof changes_add_up(steps, 16)
  proof progress.load_at_end(job)
  var costs: Costs = [[known; 17]; 17]
  end_load = job.start_load + steps.changes[..].sum()
  for from in 0..job.stops.size {
    invariant has_costs_before(job, costs, from)

    times = job.times[place_of(u8(from))]
    change = steps.changes[from]
    for to in 0..job.stops.size {
      invariant has_costs_before(job, costs, from) and has_costs_from(job, costs, from, to)

      fits = (change + steps.changes[to]).abs() <= job.capacity
      is_possible = (from != to) & fits & (not has(steps.pickups[from], to))
      costs[from][to] = i32(if is_possible { min(times[place_of(u8(to))], known) } else { known })
    }

    if steps.pickups[from] == 0 and 0 <= job.start_load + change <= job.capacity {
      costs[depot][from] = i32(min(job.times[workshop][place_of(u8(from))], known))
    }

    is_awaited = masks.bitmask_x16(stop => has(steps.pickups[stop], from)) != 0
    prove if may_end(job, from) { not is_awaited }
    if not is_awaited and 0 <= end_load - change <= job.capacity {
      costs[from][depot] = i32(min(times[workshop], known))
    }
  }

  costs
}

type FeeTotal = i32 where 0 <= it <= 16 * max_cost

// For each place and each stop, the fees of the clusters that hold both.
inline fn shared_fees(prices: Prices) -> [[FeeTotal; 16]; 17] {
  proved require prices.has_no_stray_fees()
  claim every a in 0..17 {
    every b in 0..16 { result[a][b] == shared_fee(prices, a, b) }
  }

  var totals: [[FeeTotal; 16]; 17] = [[0; 16]; 17]
  for at in 0..Int(prices.count) {
    invariant every a in 0..17 {
      every b in 0..16 {
        totals[a][b] == fee_for_both(prices.clusters, prices.fees, a, b, at)
      }
    }

    (cluster, fee) = (prices.clusters[at], prices.fees[at])
    var members = u64(cluster)
    while members != 0 {
      invariant every k in 0..64 {
        if has_bit(members, k) { k < 16 and has_bit(cluster, k) }
      }

      invariant every a in 0..17 {
        every b in 0..16 {
          totals[a][b]
            == fee_for_both(prices.clusters, prices.fees, a, b, at + Int(not has_bit(members, a)))
        }
      }

      spec member = masks.first_set_bit(members)
      edit total = totals[masks.first_set_bit(members)]
      members = masks.clear_first_set_bit(members)
      for stop in 0..16 {
        invariant every b in 0..16 {
          total[b] == fee_for_both(prices.clusters, prices.fees, member, b, at + Int(b < stop))
        }

        total[stop] += if has(cluster, stop) { fee } else { 0 }
      }
    }
  }

  totals
}

inline fn cheaper(a: [Excess; 16], b: [Excess; 16]) -> [Excess; 16] {
  claim every to in 0..16 { result[to] == min(a[to], b[to]) }

  var least = a
  for to in 0..16 { least[to] = min(a[to], b[to]) }
  least
}

// A leg with its toll, less the fees of the clusters that it enters.
type Shifted = i32 where -17 * max_cost <= it <= 18 * max_cost

// `known` is the time of a rideable round. Returns none if the figures are too large for the lanes.
pub simd fn for_job(job: Job, steps: Steps, known: Int) -> Bound? {
  require job.stops.size > 0
  proved require steps.job == job
  claim if result is some(bound) { bound.is_fair(job, known) and bound.is_low(job) }
  claim never panics
  claim terminates

  known_cost = try Cost.of(known)
  costs = costs_of(job, steps, known_cost)
  prices = prices.propose(costs, steps.all, known_cost)
  shared = shared_fees(prices)
  var inside: [FeeTotal; 16] = [0; 16]
  for stop in 0..job.stops.size { inside[stop] = shared[stop][stop] }

  prove every stop in 0..16 {
    inside[stop] == if stop < job.stops.size { shared_fee(prices, stop, stop) } else { 0 }
  }

  var shifted: [[Shifted; 16]; 17] = [[0; 16]; 17], least: [Shifted; 16] = [18 * max_cost; 16]
  var least_home = 2 * max_cost
  for row in 0..job.stops.size + 1 {
    invariant Figures { job, costs, prices, least, least_home }.has_shifted(shifted, row)

    from = if row == job.stops.size { depot } else { row }
    toll = prices.tolls[from]
    for to in 0..16 {
      invariant every k in 0..to {
        least[k] <= shifted[from][k]
          and (k >= job.stops.size or shifted[from][k] == shifted_leg(costs, prices, from, k))
      }

      leg = costs[from][to] + toll - inside[to] + shared[from][to]
      shifted[from][to] = leg
      least[to] = min(least[to], leg)
    }

    least_home = min(least_home, costs[from][depot] + toll)
  }

  spec figures = Figures { job, costs, prices, least, least_home }
  var allowance = known + prices.tolls[depot] - least_home
  for stop in 0..job.stops.size {
    invariant allowance == figures.allowance(known, stop)

    allowance += Int(prices.tolls[stop]) - least[stop]
  }

  budget = try Excess.of(max(allowance, 0))

  var bound = Bound {
    budget,
    legs: [[budget; 16]; 17],
    legs_home: [budget; 16],
    clusters: prices.clusters,
    fees: prices.fees,
    cheapest_in: [[[budget; 16]; 16]; 4],
    cheapest_home: [[budget; 16]; 4],
  }

  for to in 0..16 {
    invariant every k in 0..to { bound.legs[depot][k] <= shifted[depot][k] - least[k] }

    bound.legs[depot][to] = min(shifted[depot][to] - least[to], budget)
  }

  for from in 0..job.stops.size {
    // The earlier stops have their legs, and none of those is below the tables of the cheapest.
    invariant figures.make(shifted, bound, from)
    invariant figures.has_cheapest(shifted, bound.cheapest_in, bound.cheapest_home, from)

    prove figures.has_shifted_row(shifted[from], from)
    fees_inside = inside[from]
    var excess: [Excess; 16] = [0; 16]
    for to in 0..16 {
      invariant every k in 0..to {
        excess[k] <= shifted[from][k] - least[k]
          and bound.legs[from][k]
            == min(shifted[from][k] - least[k] + fees_inside - shared_fee(prices, from, k), budget)
      }

      proof shared_is_part(prices.clusters, prices.fees, from, to, 16)
      excess[to] = min(shifted[from][to] - least[to], budget)
      bound.legs[from][to] = min(excess[to] + fees_inside - shared[from][to], budget)
    }

    home = min(i32(costs[from][depot] + prices.tolls[from] - least_home), budget)
    bound.legs_home[from] = min(home + fees_inside, budget)

    spec (was, was_home) = (bound.cheapest_in, bound.cheapest_home)
    quarters.add_stop(edit bound.cheapest_in, from, others => cheaper(others, excess))
    quarters.add_stop(edit bound.cheapest_home, from, others => min(others, home))
    proof one_more_stop(
      figures, shifted, was, was_home, bound.cheapest_in, bound.cheapest_home, from,
    )
  }

  proof figures_are_fair(figures, shifted, bound, known)
  proof figures_are_low(figures, shifted, bound)
  bound
}

type Part = i32 where 0 <= it <= 2 * max_excess

// Returns the stops that may come next in a round that's under the budget. `onward` is the partial
// round's excess once it has gone on to each stop.
pub inline fn Bound.promising(self, remaining: u16, onward: [Excess; 16]) -> u16 {
  claim every stop in 0..16 {
    has_bit(result, stop) == (onward[stop] + @least_after(remaining, stop) < @budget)
  }

  (a, b, c, d) = quarters.look_up(@cheapest_in, remaining)
  cheapest = cheaper(cheaper(a, b), cheaper(c, d))

  var parts: [Part; 16] = [0; 16]
  for lane in 0..16 {
    invariant every k in 0..lane {
      parts[k]
        == (if has_bit(remaining, k) { cheapest[k] } else { 0 })
          + if (@clusters[k] & remaining) != 0 { @fees[k] } else { 0 }
    }

    prove ((stop_bits[lane] & remaining) != 0) == has_bit(remaining, lane)
    leg = if (stop_bits[lane] & remaining) != 0 { cheapest[lane] } else { 0 }
    fee = if (@clusters[lane] & remaining) != 0 { @fees[lane] } else { 0 }
    parts[lane] = leg + fee
  }

  var rest: i32 = 0
  for lane in 0..16 {
    invariant rest
      == total_of(remaining, @cheapest_legs(remaining), lane)
        + fee_for_any(@clusters, @fees, remaining, lane)

    rest += parts[lane]
  }

  homes = quarters.look_up(@cheapest_home, remaining)
  home = min(min(homes.0, homes.1), min(homes.2, homes.3))

  // The leg to the next stop is already in `onward`.
  room = @budget - home - rest
  masks.bitmask_x16(stop => onward[stop] - cheapest[stop] < room)
}
