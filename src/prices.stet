// Proposes the prices for a lower bound on a round's time, in the way of Held and Karp.
//
// A round leaves each place once, so a toll for leaving a place adds the same to every round. A
// round also enters each cluster of stops at least once, so it pays each cluster's fee at least
// once. The bound in bound.stet holds for any tolls and fees. These only have to make it tight.
part proofs/prices

import masks
import ./steps { depot, has }

pub const max_cost = 1 << 24
pub type Cost = i32 where 0 <= it <= max_cost
pub type Toll = i32 where -max_cost <= it <= max_cost
pub type Fee = Cost

// `costs[from][to]` is the time of a leg, with the workshop last.
pub type Costs = [[Cost; 17]; 17]

// The same costs, with a row for the legs into each place. A tree chooses among those, so it needs
// them side by side in a vector.
data Inward { into: [[Cost; 17]; 17] }

inline fn Inward.new(costs: Costs) -> Inward {
  var into = costs
  for from in 0..17 {
    for to in 0..17 { into[to][from] = costs[from][to] }
  }

  Inward { into }
}

// Lanes with no cluster have no fee.
pub data Prices {
  tolls: [Toll; 17],
  clusters: [u16; 16],
  fees: [Fee; 16],
  count: u8 where it <= 16,
}

pub spec fn Prices.has_no_stray_fees(self) -> Bool {
  every lane in Int(@count)..16 { @fees[lane] == 0 }
}

// More of these tighten the bound by too little to pay for themselves.
const adjustments = 10

// A step in the tolls aims to close the gap between the tree's cost and the known round's time. If
// that round is far from the quickest, the gap is overstated and the step would overshoot. So it
// aims for no more than one part in this many of the known time.
const parts_of_known = 5

// Steps of a steady size swing back and forth past the best tolls, so each is scaled down by this
// much more than the last. Like the two above, it affects only the speed, and never the round.
const slowdown: F32 = 0.8

// Stands for a leg that can't be chosen. It's above any cost, even after fees are taken off.
const unusable = 1 << 30

// The cheapest legs into a cluster from each stop and from the workshop, less the fees inside it,
// and the stops that those legs lead to.
data Cluster {
  stops: u16,
  from_stops: [i32; 16],
  targets: [i32; 16],
  from_depot: i32,
  depot_target: i32,
}

// The cheapest leg into a cluster.
data Entry { stops: u16, source: u8, target: u8 }

// The cheapest way to reach every stop from the workshop and to get back to it, if a place could be
// left any number of times. If each is left once, it's the quickest round.
data Tree { prices: Prices, cost: Int, departures: [Int; 17] }

inline fn legs_into(inward: Inward, tolls: [Toll; 17], sources: u16, place: Int) -> [i32; 16] {
  var legs = [i32(0); 16]
  for from in 0..16 {
    leg = inward.into[place][from] + tolls[from]
    legs[from] = if has(sources, from) { leg } else { unusable }
  }

  legs
}

inline fn single(inward: Inward, tolls: [Toll; 17], all: u16, stop: Int) -> Cluster {
  require 0 <= stop < 16
  claim result.has_legs_from(-max_cost) and result.stops == u16(1) << stop
  claim result.stops.count_ones() == 1 and has_bit(result.stops, stop)

  stops = u16(1) << stop
  Cluster {
    stops,
    from_stops: legs_into(inward, tolls, all & ~stops, stop),
    targets: [i32(stop); 16],
    from_depot: inward.into[stop][depot] + tolls[depot],
    depot_target: i32(stop),
  }
}

inline fn Cluster.absorb(edit self, other: Cluster) {
  proved require @has_legs_from(0) and other.has_legs_from(0)
  claim @has_legs_from(0) and @stops == old @stops | other.stops

  @stops |= other.stops
  for from in 0..16 {
    is_cheaper = other.from_stops[from] < @from_stops[from]
    cheapest = min(@from_stops[from], other.from_stops[from])
    @targets[from] = if is_cheaper { other.targets[from] } else { @targets[from] }
    @from_stops[from] = if has(@stops, from) { unusable } else { cheapest }
  }

  @depot_target = if other.from_depot < @from_depot { other.depot_target } else { @depot_target }
  @from_depot = min(@from_depot, other.from_depot)
}

// Finds the cheapest leg in, and takes its cost off them all, as the cluster's fee.
inline fn Cluster.enter(edit self) -> (Entry, i32) {
  proved require @has_legs_from(0) or @has_legs_from(-max_cost)
  claim @has_legs_from(0) and @stops == old @stops
  claim result.0.is_in_range() and not has_bit(@stops, result.0.source)
  claim -max_cost <= result.1 <= 3 * max_cost and (result.1 >= 0 or not (old self).has_legs_from(0))
  claim never panics

  var fee = @from_depot
  for from in 0..16 { fee = min(fee, @from_stops[from]) }
  cheapest = masks.bitmask_x16(from => @from_stops[from] == fee)
  source = (u32(cheapest) | (1 << depot)).trailing_zeros()
  prove source <= depot and (source == depot or has_bit(cheapest, source))
  target = if source < depot { @targets[source] } else { @depot_target }
  for from in 0..16 { @from_stops[from] -= fee }
  @from_depot -= fee
  (Entry { stops: @stops, source: u8(source), target: u8(target) }, fee)
}

// Edmonds's algorithm. It follows cheapest legs backward until they come from a stop that's already
// reached, and merges the clusters of any loop that they make on the way.
inline fn cheapest_tree(
  inward: Inward,
  tolls: [Toll; 17],
  all: u16,
  edit path: [Cluster; 16],
) -> Tree {
  claim result.prices.has_no_stray_fees()
  claim -200 * max_cost <= result.cost <= 200 * max_cost
  claim every count in result.departures { 0 <= count <= 33 }
  claim never panics
  claim terminates

  var tree = Tree {
    prices: Prices { tolls, clusters: [0; 16], fees: [0; 16], count: 0 },
    cost: 0,
    departures: [0; 17],
  }

  var entries = [Entry { stops: 0, source: 0, target: 0 }; 32], entry_count = 0, cluster_count = 0
  var unreached = u32(all)
  proof path_is_done(unreached, 0)
  while unreached != 0 {
    invariant 0 <= cluster_count and every lane in cluster_count..16 { tree.prices.fees[lane] == 0 }
    invariant unreached < 1 << 16 and every entry in entries { entry.is_in_range() }
    invariant 0 <= entry_count <= 2 * lanes_done(unreached, 0)
      and cluster_count <= lanes_done(unreached, 0)
    invariant -max_cost * entry_count <= tree.cost <= 3 * max_cost * entry_count
    decreases unreached

    proof one_more_done(unreached, 0, unreached.trailing_zeros())
    var cluster = single(inward, tolls, all, unreached.trailing_zeros())
    var depth = 0, on_path = u32(cluster.stops)
    loop {
      invariant (on_path & unreached) != 0 and every entry in entries { entry.is_in_range() }
      invariant cluster.has_legs_from(0)
        or (cluster.has_legs_from(-max_cost) and cluster.stops.count_ones() == 1)
      invariant is_on_path(on_path, cluster.stops, path, depth)

      // Each entry is for a new stop or for a merger, and each merger takes a cluster off the path.
      invariant 0 <= entry_count and entry_count + depth + 2 <= 2 * lanes_done(unreached, on_path)
      invariant cluster_count + Int(cluster.stops.count_ones() > 1) + depth
        < lanes_done(unreached, on_path)
      invariant -max_cost * entry_count <= tree.cost <= 3 * max_cost * entry_count
      decreases 32 - entry_count

      (entry, fee) = cluster.enter()
      entries[entry_count] = entry
      entry_count += 1
      tree.cost += fee
      tree.prices.clusters[cluster_count] = cluster.stops
      tree.prices.fees[cluster_count] = if cluster.stops.count_ones() > 1 {
        min(fee, max_cost)
      } else {
        0
      }

      cluster_count += Int(cluster.stops.count_ones() > 1)

      source = u32(1) << entry.source
      proof source_by_mask(unreached, entry.source)
      proof source_by_mask(on_path, entry.source)
      if (unreached & source) == 0 { break }
      prove entry.source < 16
      if (on_path & source) == 0 {
        proof one_more_done(unreached, on_path, entry.source)
        path[depth] = cluster
        depth += 1
        cluster = single(inward, tolls, all, entry.source)
        on_path |= source
      } else {
        spec deepest = depth
        while (u32(cluster.stops) & source) == 0 {
          invariant cluster.has_legs_from(0) and is_on_path(on_path, cluster.stops, path, depth)
          invariant depth < deepest or (depth == deepest and (u32(cluster.stops) & source) == 0)

          proof source_by_mask(cluster.stops, entry.source)
          depth -= 1
          cluster.absorb(path[depth])
        }
      }
    }

    unreached &= ~on_path
  }

  tree.prices.count = u8(cluster_count)

  // A leg into a cluster replaces the legs into each smaller cluster that its target is in.
  var entered: u16 = 0
  for at, entry in reverse entries[..entry_count] {
    invariant every count in tree.departures { 0 <= count <= entry_count - at }

    is_used = (entry.stops & entered) == 0
    entered |= u16(is_used) << entry.target
    tree.departures[entry.source] += Int(is_used)
  }

  homeward = legs_into(inward, tolls, all, depot)
  var home = homeward[0]
  for from in 0..16 { home = min(home, homeward[from]) }
  tree.departures[masks.bitmask_x16(from => homeward[from] == home).trailing_zeros()] += 1
  tree.cost += home - tolls[..].sum(toll => Int(toll))
  tree
}

// Raises the toll of a place that the cheapest tree leaves more than once, and lowers that of one
// that it never leaves. `known` is the time of some round, which sets the size of the steps.
pub simd fn propose(costs: Costs, all: u16, known: Cost) -> Prices {
  claim result.has_no_stray_fees()
  claim never panics
  claim terminates

  inward = Inward(costs)
  var tolls: [Toll; 17] = [0; 17]
  var path = [single(inward, tolls, all, 0); 16]
  var best = Prices { tolls, clusters: [0; 16], fees: [0; 16], count: 0 }
  var best_cost = Int.min_value()
  var pace: F32 = 1.0
  places = u32(all) | (1 << depot)
  for _ in 0..adjustments {
    tree = cheapest_tree(inward, tolls, all, edit path)
    if tree.cost > best_cost { (best, best_cost) = (tree.prices, tree.cost) }

    var excess = copy tree.departures, spread = 0
    for place in 0..17 {
      excess[place] -= Int((places >> place) & 1)
      spread += excess[place] * excess[place]
    }

    gap = min(known - tree.cost, known / parts_of_known)
    if spread == 0 or gap <= 0 { break }
    step = (pace * F32(gap) / F32(spread)).to_int_clamped(1, max_cost)
    for place in 0..17 {
      tolls[place] = i32((tolls[place] + step * excess[place]).clamp(-max_cost, max_cost))
    }

    pace *= slowdown
  }

  best
}
