// The jobs that several tests of the whole command use, and what's printed for them.
import server/scenarios { CommandResult }

pub const morning: Str = embed "../../examples/morning.json"
pub const appointments: Str = embed "../../examples/appointments.json"

// The morning's job, with a starting round of its own.
pub fn starting_with(names: Str) -> Text {
  morning.replace(`"stops"`, "\"round\": [{names}], \"stops\"")
}

pub fn two_stop_job(stops: Str, start_load: Int, capacity: Int = 50, more: Str = "") -> Text {
  "\{\"capacity\": {capacity}, \"start_load\": {start_load}, \"stops\": {stops}, "
    + "\"times\": [[0, 9, 5], [5, 0, 9], [9, 5, 0]]{more}}"
}

// Ann's repair goes back to her, and Bo's is collected.
pub const ann_and_bo = `[{"name": "Ann", "delivery": 40}, {"name": "Bo", "pickup": 40}]`

// What's printed for those two stops, with a start load of 40.
pub const ann_and_bo_table = """
  #  Stop        Change  Load
  0  (workshop)            40
  1  Ann            -40     0
  2  Bo             +40    40

  Travel time: 27
  Starting round: 27

  """

pub fn uncovered(start_load: Int, returns: Int) -> CommandResult {
  stderr = "shuffler: `start_load` is {start_load}, "
    + "but the deliveries with no `after` add up to {returns}\n"
  CommandResult { exit_code: 2, stderr }
}
