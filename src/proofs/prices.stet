part of prices

// The cluster's legs cost at least `least`, and leave room in their lanes. The cheapest never
// comes from inside it, since the workshop's is cheaper than those.
spec fn Cluster.has_legs_from(self, least: Int) -> Bool {
  least <= @from_depot <= least + 3 * max_cost and 0 <= @depot_target < 16 and every from in 0..16 {
    least <= @from_stops[from] <= least + max_cost + unusable
      and 0 <= @targets[from] < 16
      and (not has_bit(@stops, from) or @from_stops[from] > @from_depot)
  }
}

spec fn Entry.is_in_range(self) -> Bool { @source <= depot and @target < 16 }

// Each stop on the path is in the cluster, or in one that's waiting below it.
spec fn is_on_path(on_path: u32, cluster: u16, path: [Cluster; 16], depth: Int) -> Bool {
  0 <= depth < 16 and (every i in 0..depth { path[i].has_legs_from(0) }) and every k in 0..16 {
    if has_bit(on_path, k) {
      has_bit(cluster, k) or any i in 0..depth { has_bit(path[i].stops, k) }
    }
  }
}

// How many of the lanes aren't waiting to be reached.
spec fn lanes_done(unreached: u32, on_path: u32) -> Int {
  opaque

  claim result <= 16

  16 - Int((unreached & ~on_path).count_ones())
}

proof fn one_more_done(unreached: u32, on_path: u32, stop: Int) {
  require 0 <= stop < 16, has_bit(unreached, stop), not has_bit(on_path, stop)

  spec longer = on_path | (u32(1) << stop)
  claim lanes_done(unreached, longer) == lanes_done(unreached, on_path) + 1
  claim every k in 0..16 { has_bit(longer, k) == (has_bit(on_path, k) or k == stop) }
}

proof fn path_is_done(unreached: u32, on_path: u32) {
  claim lanes_done(unreached & ~on_path, 0) == lanes_done(unreached, on_path)
  claim if unreached < 1 << 16 { lanes_done(unreached, on_path) >= 0 }
}

proof fn source_by_mask(set: u32, source: Int) {
  require 0 <= source <= depot
  claim ((set & (u32(1) << source)) != 0) == has_bit(set, source)
}
