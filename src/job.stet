// What the dispatcher asks for: the stops, the travel times, the bike and the hours.

pub const max_stops = 16

// Any round's sum of these fits in an Int, even with a leg and a stay for each stop.
pub const max_amount = 100_000_000_000_000_000

// A travel time, a stay or the size of a load, in the dispatcher's own units.
pub type Amount = Int where 0 <= it <= max_amount
pub type Change = Int where -max_amount <= it <= max_amount

// In minutes from midnight.
pub type TimeOfDay = Int where 0 <= it < 24 * 60

// Stands for the time of something that can't be done. It's later than any round could be back.
pub const no_way = 40 * max_amount

// A stop's position in the job's list.
pub type StopId = u8 where it < max_stops

pub data Stop {
  name: Text,
  change: Change,             // A pickup adds to the load, and a delivery takes from it.
  after: List<StopId> = [],   // These have to be visited first.
  opens: TimeOfDay = 0,       // The earliest that the visit may start.
  closes: TimeOfDay? = none,  // The latest that it may end.
  stay: Amount = 0,
}

// `times[from][to]` is the travel time between two places. The workshop is the first place, and the
// stops follow it.
pub data Job {
  capacity: Amount,
  start_load: Amount,
  stops: List<Stop>,
  times: List<List<Amount>>,
  leave_at: TimeOfDay? = none,
  back_by: TimeOfDay? = none,
}
  where stops.size <= max_stops,
    every stop in stops {
      every pickup in stop.after { pickup < stops.size }
    },
    times.size == stops.size + 1,
    every row in times { row.size == stops.size + 1 }

pub const workshop = 0

pub fn place_of(stop: StopId) -> Int { Int(stop) + 1 }

// With a clock, the times are minutes. Without one, hours and stays don't count.
pub fn Job.has_clock(self) -> Bool { @leave_at is not none }

pub fn Job.has_stops(self, order: [StopId]) -> Bool { order.all(stop => stop < @stops.size) }

// Returns the stops in the order that the dispatcher listed them.
pub fn Job.listed_order(self) -> List<StopId> { List.filled_by(@stops.size, stop => u8(stop)) }
