part of screen

// What's lost of each stop's change when it's rounded down to a unit.
spec fn remainders(job: Job, unit: Int) -> [Int] {
  opaque

  require unit > 0
  claim result.size == 16
  claim every stop in 0..16 { result[stop] == change_at(job, stop).floor_mod(unit) }

  range_list(0, 16).map(stop => change_at(job, stop).floor_mod(unit))
}

spec fn all_rounded_away(job: Job, unit: Int) -> Int {
  require unit > 0

  job.start_load % unit + total_of(0xffff, remainders(job, unit), 16)
}

spec fn is_scaled(job: Job, unit: Int, start: Int, changes: [Int], limit: Int) -> Bool {
  unit > 0
    and start == job.start_load / unit + all_rounded_away(job, unit) / unit
    and limit == job.capacity / unit + all_rounded_away(job, unit) / unit
    and changes.size == 16
    and every stop in 0..16 { changes[stop] == change_at(job, stop).floor_div(unit) }
}

proof fn remainders_add_up(job: Job, unit: Int, count: Int) {
  require unit > 0, 0 <= count <= 16

  spec total = total_of(0xffff, remainders(job, unit), count)
  claim total == job.stops[..min(count, job.stops.size)].sum(stop => stop.change.floor_mod(unit))
  claim 0 <= total <= count * (unit - 1)

  if count > 0 { remainders_add_up(job, unit, count - 1) }
}

// The scaled figures fit in their lanes.
proof fn scaled_figures_fit(job: Job, unit: Int) {
  require is_plausible(job), unit == job.capacity / scaled_capacity + 1

  spec rounded_away = all_rounded_away(job, unit)
  claim rounded_away == job.start_load % unit + job.stops.sum(stop => stop.change.floor_mod(unit))
  claim 0 <= rounded_away / unit <= 16 and 0 <= rounded_away <= 17 * unit
  claim 0 <= job.start_load / unit <= job.capacity / unit < scaled_capacity
  claim every stop in 0..16 {
    -scaled_capacity <= change_at(job, stop).floor_div(unit) <= scaled_capacity
  }

  remainders_add_up(job, unit, 16)
}

proof fn part_of_total(set: u16, values: [Int], count: Int) {
  require count <= 16, every value in values { value >= 0 }
  claim 0 <= total_of(set, values, count) <= total_of(0xffff, values, count)

  if count > 0 { part_of_total(set, values, count - 1) }
}

proof fn load_in_units(
  job: Job,
  unit: Int,
  exact: [Int],
  scaled: [Int],
  start: Int,
  stops: [StopId],
  cut: Int,
) {
  require unit > 0, are_changes_of(job, exact), is_row(stops, job.stops.size), 0 <= cut <= 16
  require scaled.size == 16,
    every stop in 0..16 { scaled[stop] == change_at(job, stop).floor_div(unit) }

  spec lost = total_of(stops_in(stops[..cut]), remainders(job, unit), 16)
  claim load_at(job.start_load, exact, stops, cut)
    == job.start_load + unit * (load_at(start, scaled, stops, cut) - start) + lost

  if cut == 0 {} else {
    stop = stops[cut - 1]
    load_in_units(job, unit, exact, scaled, start, stops, cut - 1)
    sets.total_with_stop(stops_in(stops[..cut - 1]), stop, remainders(job, unit), 16)
  }
}

proof fn slack_is_enough(
  load: Int,
  capacity: Int,
  unit: Int,
  units: Int,
  lost: Int,
  most_lost: Int,
) {
  require unit > 0, capacity >= 0, 0 <= lost <= most_lost, load == unit * units + lost
  claim if 0 <= load <= capacity { -(most_lost / unit) <= units <= capacity / unit }
  claim if most_lost == 0 and 0 <= units <= capacity / unit { 0 <= load <= capacity }
}

// Scaling never rules out loads that fit, and if nothing was rounded away, it rules out all others.
pub proof fn scaling_is_safe(screen: Screen, exact: [Int], stops: [StopId]) {
  spec job = screen.job

  require are_changes_of(job, exact), is_row(stops, job.stops.size)

  spec fits = loads_fit(job.start_load, exact, job.capacity, stops)
  claim if fits { screen.has_room_for(stops) }
  claim if screen.is_exact and screen.has_room_for(stops) { fits }

  unit = screen.unit
  prove every cut in 0..17 {
    is_fit = 0 <= load_at(job.start_load, exact, stops, cut) <= job.capacity
    is_passed = 0 <= load_at(screen.start_load, screen.changes, stops, cut) <= screen.limit
    (is_passed or not is_fit) and (is_fit or not (screen.is_exact and is_passed))
  } by {
    visited = stops_in(stops[..cut])
    load_in_units(job, unit, exact, screen.changes, screen.start_load, stops, cut)
    part_of_total(visited, remainders(job, unit), 16)
    slack_is_enough(
      load_at(job.start_load, exact, stops, cut),
      job.capacity,
      unit,
      load_at(screen.start_load, screen.changes, stops, cut)
        - screen.start_load
        + job.start_load / unit,
      job.start_load % unit + total_of(visited, remainders(job, unit), 16),
      all_rounded_away(job, unit),
    )
  }
}

spec fn Screen.loads(self, stops: [StopId]) -> [Int] { loads_of(@start_load, @changes, stops) }

// Each load is right, if those before it fit.
spec fn Screen.is_arranged(self, stops: Row, round: Arranged) -> Bool {
  round.loads[0] == @start_load + @changes[stops[0]]
    and (every at in 1..16 {
      round.loads[at] == round.loads[at - 1] +% @changes[stops[at]]
    })
    and (every at in 0..16 { round.visited[at] == visited_by(stops, at + 1) })
    and every at in 0..16 { round.pickups[at] == awaited_by(@job, stops[at]) }
}

proof fn unions_are_visited(stops: Row, visited: [u16; 16], at: Int) {
  require 0 <= at < 16, visited[0] == stop_bits[stops[0]]
  require every lane in 1..16 { visited[lane] == visited[lane - 1] | stop_bits[stops[lane]] }
  claim visited[at] == visited_by(stops, at + 1)

  prove stop_bits[stops[at]] == u16(1) << stops[at]

  sets.stop_by_mask(stops_in(stops[..at]), stops[at])
  unfold visited_by(stops, at + 1)
  if at > 0 { unions_are_visited(stops, visited, at - 1) }
}

proof fn loads_are_right(screen: Screen, stops: Row, round: Arranged, count: Int) {
  require screen.is_arranged(stops, round), 0 <= count <= 16

  spec loads = screen.loads(stops)
  spec all_fit = every cut in 0..count + 1 { 0 <= loads[cut] <= screen.limit }
  claim all_fit == every at in 0..count { 0 <= round.loads[at] <= screen.limit }
  claim if all_fit {
    every at in 0..count { round.loads[at] == loads[at + 1] }
  }

  if count > 0 {
    loads_are_right(screen, stops, round, count - 1)
    prove loads[count] == loads[count - 1] + screen.changes[stops[count - 1]]
  }
}

proof fn order_by_masks(job: Job, stops: Row) {
  require is_row(stops, job.stops.size)

  spec is_ready = every at in 0..16 {
    (awaited_by(job, stops[at]) & ~visited_by(stops, at + 1)) == 0
  }

  claim is_ready == is_in_order(job, stops)

  row_rules.row_has_every_stop(stops, job.stops.size)
}

// The figures for each cut of the row.
spec fn Clearances.has_cuts(self, screen: Screen, stops: Row) -> Bool {
  every cut in 0..16 {
    @load_before[cut] == screen.loads(stops)[cut]
      and @load_after[cut] == screen.loads(stops)[cut + 1]
      and @unvisited[cut] == ~visited_by(stops, cut)
  }
}

// The figures of a run that may move earlier. One that the round doesn't have allows no load.
spec fn is_early_run(
  screen: Screen,
  stops: Row,
  start: Int,
  last: Int,
  least: Int,
  most: Int,
  awaited: u16,
) -> Bool {
  opaque

  if not (0 <= start <= last < screen.size) { return most == -1 }
  loads = screen.loads(stops)
  least == loads[start] - lowest_of(loads, start, last + 1)
    and most == loads[start] + screen.limit - highest_of(loads, start, last + 1)
    and awaited == awaited_in(screen.job, stops, start, last + 1) & visited_by(stops, start)
}

// The figures of a run that may move later, or be turned around.
spec fn is_late_run(
  screen: Screen,
  stops: Row,
  start: Int,
  last: Int,
  least: Int,
  most: Int,
  can_reverse: Int,
) -> Bool {
  opaque

  if not (0 <= start <= last < screen.size) { return most == -1 and can_reverse == 0 }
  loads = screen.loads(stops)
  reversal = Move { first: u8(start), middle: u8(start), end: u8(last + 1) }
  least == loads[last + 1] - lowest_of(loads, start, last + 1)
    and most == loads[last + 1] + screen.limit - highest_of(loads, start, last + 1)
    and (can_reverse != 0)
      == (start < last
        and move_fits(loads, screen.limit, reversal)
        and pickups_passed(screen.job, stops, reversal) == 0)
}

// A run's lowest and highest loads, and what it waits for. One that starts past `last` is empty.
spec fn Screen.has_extremes(
  self,
  stops: Row,
  start: Int,
  last: Int,
  lowest: Int,
  highest: Int,
  awaited: u16,
) -> Bool {
  require 0 <= start, 0 <= last < 16

  loads = @loads(stops)
  first = min(start, last + 1)
  0 <= lowest <= @limit
    and 0 <= highest <= @limit
    and (last >= @size
      or (lowest == lowest_of(loads, first, last + 1)
        and highest == highest_of(loads, first, last + 1)
        and awaited == awaited_in(@job, stops, first, last + 1)))
}

proof fn longer_run(
  screen: Screen,
  stops: Row,
  start: Int,
  last: Int,
  lowest: Int,
  highest: Int,
  awaited: u16,
) {
  require 0 <= start < 16,
    0 <= last < 16,
    screen.has_extremes(stops, start + 1, last, lowest, highest, awaited)

  spec before = screen.loads(stops)[start]

  require 0 <= before <= screen.limit

  claim if last >= start {
    screen.has_extremes(
      stops,
      start,
      last,
      min(lowest, before),
      max(highest, before),
      awaited | awaited_by(screen.job, stops[start]),
    )
  } else {
    screen.has_extremes(stops, start, last, lowest, highest, awaited)
  }
}

spec fn has_early_runs(
  screen: Screen,
  stops: Row,
  from: Int,
  least: Runs<i16>,
  most: Runs<i16>,
  awaited: Runs<u16>,
) -> Bool {
  every run in 0..run_count {
    if run < first_run or before_run[run] + 1 >= screen.size {
      most[run] == -1
    } else if before_run[run] + 1 >= from {
      is_early_run(
        screen,
        stops,
        before_run[run] + 1,
        last_of_run[run],
        least[run],
        most[run],
        awaited[run],
      )
    } else {
      true
    }
  }
}

spec fn Clearances.has_runs_from(self, screen: Screen, stops: Row, from: Int) -> Bool {
  has_early_runs(screen, stops, from, @least_start, @most_start, @awaited)
    and every start in max(from, 0)..Int(screen.size) {
      every last in 0..16 {
        is_late_run(
          screen,
          stops,
          start,
          last,
          @least_end[start][last],
          @most_end[start][last],
          @can_reverse[start][last],
        )
      }
    }
}

// The lanes that a round of this size never writes still allow no load.
pub spec fn Clearances.is_ready_for(self, size: Int) -> Bool {
  every run in 0..run_count {
    if run < first_run or before_run[run] + 1 >= size { @most_start[run] == -1 }
  }
}

pub spec fn Clearances.are_for(self, screen: Screen, stops: Row) -> Bool {
  opaque

  screen.allows(stops) and @has_cuts(screen, stops) and @has_runs_from(screen, stops, 0)
}

pub spec fn Clearances.lets_relocate(self, first: Int, run: Int) -> Bool {
  require 0 <= first < 16, 0 <= run < run_count

  (before, last) = (before_run[run], last_of_run[run])
  @least_start[run] <= @load_before[first] <= @most_start[run]
    and @least_end[first][before] <= @load_after[last] <= @most_end[first][before]
    and (@awaited[run] & @unvisited[first]) == 0
}

proof fn move_is_allowed(screen: Screen, stops: Row, move: Move) {
  require screen.allows(stops), is_move(move, screen.size)
  claim screen.allows(moved(stops, move))
    == (move_fits(screen.loads(stops), screen.limit, move)
      and pickups_passed(screen.job, stops, move) == 0)

  move_rules.moved_loads_fit(screen.start_load, screen.changes, screen.limit, stops, move)
  move_rules.moved_is_in_order(screen.job, stops, move)
}

// A batch's test of a reversal is the test of the whole order that it gives.
pub proof fn reversal_is_screened(
  clearances: Clearances,
  screen: Screen,
  stops: Row,
  first: Int,
  last: Int,
) {
  require clearances.are_for(screen, stops), 0 <= first < screen.job.stops.size, 0 <= last < 16
  claim (clearances.can_reverse[first][last] != 0)
    == (first < last
      and screen.keeps(stops, Move { first: u8(first), middle: u8(first), end: u8(last + 1) }))

  unfold is_late_run(
    screen,
    stops,
    first,
    last,
    clearances.least_end[first][last],
    clearances.most_end[first][last],
    clearances.can_reverse[first][last],
  )
  if first < last < screen.size {
    move_is_allowed(screen, stops, Move { first: u8(first), middle: u8(first), end: u8(last + 1) })
  }
}

// So is its test of a relocation.
pub proof fn relocation_is_screened(
  clearances: Clearances,
  screen: Screen,
  stops: Row,
  first: Int,
  run: Int,
) {
  require clearances.are_for(screen, stops),
    0 <= first < screen.job.stops.size,
    0 <= run < run_count

  spec (before, last) = (Int(before_run[run]), Int(last_of_run[run]))
  claim clearances.lets_relocate(first, run)
    == (first <= before < last
      and screen.keeps(stops, Move { first: u8(first), middle: u8(before + 1), end: u8(last + 1) }))

  unfold clearances.are_for(screen, stops)
  batches.run_is_listed(run)
  if run < first_run or before + 1 >= screen.size { return }
  unfold is_late_run(
    screen,
    stops,
    first,
    before,
    clearances.least_end[first][before],
    clearances.most_end[first][before],
    clearances.can_reverse[first][before],
  )
  unfold is_early_run(
    screen,
    stops,
    before + 1,
    last,
    clearances.least_start[run],
    clearances.most_start[run],
    clearances.awaited[run],
  )
  if first <= before < last < screen.size {
    move = Move { first: u8(first), middle: u8(before + 1), end: u8(last + 1) }
    move_is_allowed(screen, stops, move)
    prove clearances.awaited[run] & clearances.unvisited[first]
      == pickups_passed(screen.job, stops, move)
  }
}
