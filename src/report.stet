// Words a round, or what's wrong with one, for the dispatcher.
import json
import printf
import unicode
import ./job { Job, StopId }
import ./planner { Plan }
import ./round { Fault, Round }

fn signed(change: Int) -> Text {
  if change > 0 { "+{change}" } else { "{change}" }
}

// Has a line for each stop, with the load that the bike leaves it with.
fn plain_round_table(job: Job, round: Round) -> Text {
  var rows: List<List<Text>> = [
    ["#", "Stop", "Change", "Load"],
    ["0", "(workshop)", "", "{job.start_load}"],
  ]
  for at, id in round.order {
    stop = job.stops[id]
    rows.push(["{at + 1}", stop.name, signed(stop.change), "{round.loads[at]}"])
  }

  unicode.format_table(rows, [:right, :left, :right, :right])
}

const printable_ascii = ascii_set_where(byte => byte is ' '..='~')

fn width_of(number: Int) -> Int {
  if number > 0 { number.ilog10() + 1 } else { "{number}".size }
}

// Where each column of the table ends, or for the names, where it starts.
data Columns { number_end: Size, name_start: Size, change_end: Size, load_end: Size }

fn put_before(edit line: [u8], end: Size, cell: Str) { line[end - cell.size..end].copy_from(cell) }

fn Columns.add_line(self, edit output: List<u8>, number: Str, stop: Str, change: Str, load: Str) {
  start = output.size
  output.grow_by(@load_end, ' ')
  edit line = output[start..]
  put_before(edit line, @number_end, number)
  put_before(edit line, @name_start + stop.size, stop)
  put_before(edit line, @change_end, change)
  put_before(edit line, @load_end, load)
  output.push('\n')
}

// Where each character of the names takes one column, as it usually does, the table can be written
// straight out.
fn round_table(job: Job, round: Round) -> Text {
  tested claim same as plain_round_table

  var name_width = "(workshop)".size, change_width = "Change".size
  var load_width = max("Load".size, width_of(job.start_load))
  for at, id in round.order {
    stop = job.stops[id]
    if stop.name.skip(0, printable_ascii) < stop.name.size { return plain_round_table(job, round) }
    name_width = max(name_width, stop.name.size)
    change_width = max(change_width, signed(stop.change).size)
    load_width = max(load_width, width_of(round.loads[at]))
  }

  number_end = width_of(round.order.size)
  change_end = number_end + 2 + name_width + 2 + change_width
  load_end = change_end + 2 + load_width
  columns = Columns { number_end, name_start: number_end + 2, change_end, load_end }
  var output = List<u8>()
  output.reserve((round.order.size + 2) * (load_end + 1))
  columns.add_line(edit output, "#", "Stop", "Change", "Load")
  columns.add_line(edit output, "0", "(workshop)", "", "{job.start_load}")
  for at, id in round.order {
    stop = job.stops[id]
    columns.add_line(edit output, "{at + 1}", stop.name, signed(stop.change), "{round.loads[at]}")
  }

  output.into_text() else panic("every cell is ASCII")
}

fn name(job: Job, stop: StopId) -> Text {
  json.quote(printf.replace_control_chars(job.stops[stop].name))
}

pub fn describe(job: Job, fault: Fault) -> Text {
  match fault {
    :missing(stop) => "{name(job, stop)} is missing"
    :repeated(stop) => "{name(job, stop)} appears more than once"
    :too_early(delivery, pickup) => "{name(job, delivery)} comes before {name(job, pickup)}"
    :leaves_overloaded => "the bike is overloaded as it leaves the workshop"
    :overloaded(stop) => "the bike is overloaded at {name(job, stop)}"
    :runs_short(stop) => "the bike carries too little for {name(job, stop)}"
  }
}

pub fn plan_text(job: Job, plan: Plan) -> Text {
  start = match plan.start {
    :took(time) => "{time}"
    :broke(fault) => "not valid, as {describe(job, fault)}"
  }

  round_table(job, plan.best) + "\nTravel time: {plan.best.time}\nStarting round: {start}\n"
}
