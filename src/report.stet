// Words a round, or what's wrong with one, for the dispatcher.
part proofs/report

import json
import printf
import unicode
import ./job { Job, Stop, StopId }
import ./planner { Plan }
import ./round { Fault, Round, is_round_of }

fn signed(change: Int) -> Text {
  claim result == with_sign(change)

  if change > 0 { "+{change}" } else { "{change}" }
}

spec fn with_sign(change: Int) -> [u8] {
  if change > 0 { ['+'] + signed_decimal(change) } else { signed_decimal(change) }
}

// The hours count on past midnight.
fn clock_time(minutes: Int) -> Text {
  claim result == on_clock(minutes)

  "{(minutes / 60).zero_pad(2)}:{(minutes % 60).zero_pad(2)}"
}

spec fn on_clock(minutes: Int) -> [u8] {
  zero_padded(minutes / 60, 2) + [':'] + zero_padded(minutes % 60, 2)
}

// The table library would leave some direction marks out, and then two stops could print as one.
fn shown_name(stop: Stop) -> Text { printf.replace_control_chars(stop.name) }

spec data Cells { number: List<u8>, stop: List<u8>, change: List<u8>, load: List<u8> }

spec fn can_show(job: Job, round: Round) -> Bool {
  round.loads.size == round.order.size
    and (not job.has_clock() or round.visits.size == round.order.size)
    and every stop in round.order { stop < job.stops.size }
}

// What each line of the table says: the headings, the workshop, and then each stop in turn.
spec fn cells_of(job: Job, round: Round, line: Int) -> Cells {
  require can_show(job, round), 0 <= line < round.order.size + 2

  if line == 0 {
    return Cells {
      number: "#".bytes,
      stop: "Stop".bytes,
      change: "Change".bytes,
      load: "Load".bytes,
    }
  }

  if line == 1 {
    return Cells {
      number: "0".bytes,
      stop: "(workshop)".bytes,
      change: [],
      load: signed_decimal(job.start_load),
    }
  }

  stop = job.stops[round.order[line - 2]]
  Cells {
    number: signed_decimal(line - 1),
    stop: stop.name.bytes,
    change: with_sign(stop.change),
    load: signed_decimal(round.loads[line - 2]),
  }
}

// The cell has every character of the name, with U+FFFD for each control or direction mark.
spec fn shows_name(cell: Str, name: Str) -> Bool {
  cell.chars.remaining()
    == name.chars.remaining().map(char => if char.is_unsafe_to_print() { '\u{fffd}' } else { char })
}

spec fn is_row_of(row: [Text], cells: Cells) -> Bool {
  row.size >= 4
    and row[0] == cells.number
    and cells.stop.utf8() is some(name)
    and shows_name(row[1], name)
    and row[2] == cells.change
    and row[3] == cells.load
}

// With a clock, a line of the table ends with three more cells.
spec fn has_times(row: [Text], job: Job, round: Round, line: Int) -> Bool {
  require can_show(job, round), 0 <= line < round.order.size + 2

  leave_at = job.leave_at else return row.size == 4
  if row.size != 7 { return false }
  if line == 0 {
    return row[4] == "Arrive" and row[5] == "Wait" and row[6] == "Leave"
  }

  if line == 1 {
    return row[4] == "" and row[5] == "" and row[6] == on_clock(leave_at)
  }

  visit = round.visits[line - 2]
  row[4] == on_clock(visit.arrive)
    and row[5] == signed_decimal(visit.wait)
    and row[6] == on_clock(visit.leave)
}

// Has a line for each stop, with the load that the bike leaves it with.
fn table_rows(job: Job, round: Round) -> List<List<Text>> {
  proved require can_show(job, round)
  claim result.size == round.order.size + 2
  claim every line, row in result { is_row_of(row, cells_of(job, round, line)) }
  claim every line, row in result { has_times(row, job, round, line) }

  var rows: List<List<Text>> = [
    ["#", "Stop", "Change", "Load"],
    ["0", "(workshop)", "", "{job.start_load}"],
  ]
  for at, id in round.order {
    stop = job.stops[id]
    rows.push(["{at + 1}", shown_name(stop), signed(stop.change), "{round.loads[at]}"])
  }

  if job.leave_at is some(leave_at) {
    rows[0].append(["Arrive", "Wait", "Leave"])
    rows[1].append(["", "", clock_time(leave_at)])
    for at, visit in round.visits {
      rows[at + 2].append([clock_time(visit.arrive), "{visit.wait}", clock_time(visit.leave)])
    }
  }

  rows
}

const alignments: [unicode.Align; 7] = [:right, :left, :right, :right, :right, :right, :right]

fn plain_round_table(job: Job, round: Round) -> Text {
  proved require can_show(job, round)
  claim result == unicode.format_table(table_rows(job, round), alignments)

  unicode.format_table(table_rows(job, round), alignments)
}

const printable_ascii = ascii_set_where(byte => byte is ' '..='~')

fn width_of(number: Int) -> Int {
  claim result == signed_decimal(number).size

  proof if number > 0 { digits_by_logarithm(number) }
  if number > 0 { number.ilog10() + 1 } else { "{number}".size }
}

// Where each column of the table ends, or for the names, where it starts.
data Columns { number_end: Size, name_start: Size, change_end: Size, load_end: Size }

fn put_before(edit line: [u8], end: Size, cell: Str) {
  require cell.size <= end <= line.size
  claim line == (old line)[..end - cell.size] + cell.bytes + (old line)[end..]

  line[end - cell.size..end].copy_from(cell)
}

fn Columns.add_line(self, edit output: List<u8>, number: Str, stop: Str, change: Str, load: Str) {
  spec cells = Cells {
    number: number.bytes,
    stop: stop.bytes,
    change: change.bytes,
    load: load.bytes,
  }

  proved require @fit(cells)
  claim output == old output + @line(cells)

  start = output.size
  output.grow_by(@load_end, ' ')
  edit line = output[start..]
  put_before(edit line, @number_end, number)
  put_before(edit line, @name_start + stop.size, stop)
  put_before(edit line, @change_end, change)
  put_before(edit line, @load_end, load)
  output.push('\n')
}

spec fn spaces(count: Int) -> [u8] { repeated_byte(' ', count) }

// Each cell is whole, and is at least two spaces from the next.
spec fn Columns.fit(self, cells: Cells) -> Bool {
  cells.number.size <= @number_end
    and @number_end + 2 <= @name_start
    and @name_start + cells.stop.size + 2 + cells.change.size <= @change_end
    and @change_end + 2 + cells.load.size <= @load_end
}

spec fn Columns.line(self, cells: Cells) -> [u8] {
  opaque

  spaces(@number_end - cells.number.size)
    + cells.number
    + spaces(@name_start - @number_end)
    + cells.stop
    + spaces(@change_end - cells.change.size - @name_start - cells.stop.size)
    + cells.change
    + spaces(@load_end - cells.load.size - @change_end)
    + cells.load
    + ['\n']
}

spec fn Columns.lines(self, job: Job, round: Round, count: Int) -> [u8] {
  require can_show(job, round), count <= round.order.size + 2

  if count <= 0 {
    []
  } else {
    @lines(job, round, count - 1) + @line(cells_of(job, round, count - 1))
  }
}

spec fn Columns.lay_out(self, job: Job, round: Round, table: [u8]) -> Bool {
  require can_show(job, round)

  count = round.order.size + 2
  table == @lines(job, round, count) and every line in 0..count { @fit(cells_of(job, round, line)) }
}

spec fn has_ascii_names(job: Job, round: Round) -> Bool {
  require can_show(job, round)

  every id in round.order {
    every byte in job.stops[id].name.bytes { ' ' <= byte <= '~' }
  }
}

// Where each character of the names takes one column, as it usually does, the table can be written
// straight out. A job with a clock takes too long to plan for that to matter.
fn round_table(job: Job, round: Round) -> Text {
  proved require can_show(job, round)
  tested claim same as plain_round_table
  claim if has_ascii_names(job, round) and not job.has_clock() {
    any columns: Columns { columns.lay_out(job, round, result) }
  } else {
    result == plain_round_table(job, round)
  }

  if job.has_clock() { return plain_round_table(job, round) }
  var name_width = "(workshop)".size, change_width = "Change".size
  var load_width = max("Load".size, width_of(job.start_load))
  for at, id in round.order {
    invariant name_width >= 10
      and change_width >= 6
      and load_width >= max(4, signed_decimal(job.start_load).size)
    invariant every k in 0..at {
      cells = cells_of(job, round, k + 2)
      cells.stop.size <= name_width
        and cells.change.size <= change_width
        and cells.load.size <= load_width
    }

    invariant every k in 0..at {
      every byte in job.stops[round.order[k]].name.bytes { ' ' <= byte <= '~' }
    }

    stop = job.stops[id]
    if stop.name.skip(0, printable_ascii) < stop.name.size { return plain_round_table(job, round) }
    name_width = max(name_width, stop.name.size)
    change_width = max(change_width, signed(stop.change).size)
    load_width = max(load_width, width_of(round.loads[at]))
  }

  number_end = width_of(round.order.size)
  change_end = number_end + 2 + name_width + 2 + change_width
  load_end = change_end + 2 + load_width
  columns = Columns { number_end, name_start: number_end + 2, change_end, load_end }
  prove every line in 0..round.order.size + 2 { columns.fit(cells_of(job, round, line)) } by {
    if line > 0 { longer_numbers_are_wider(line - 1, round.order.size) }
  }

  var output = List<u8>()
  output.reserve((round.order.size + 2) * (load_end + 1))
  columns.add_line(edit output, "#", "Stop", "Change", "Load")
  columns.add_line(edit output, "0", "(workshop)", "", "{job.start_load}")
  for at, id in round.order {
    invariant output == columns.lines(job, round, at + 2)

    prove columns.fit(cells_of(job, round, at + 2))
    stop = job.stops[id]
    columns.add_line(edit output, "{at + 1}", stop.name, signed(stop.change), "{round.loads[at]}")
  }

  output.into_text() else panic("every cell is ASCII")
}

fn name(job: Job, stop: StopId) -> Text { json.quote(shown_name(job.stops[stop])) }

pub spec fn can_describe(job: Job, fault: Fault) -> Bool {
  match fault {
    :missing(stop)
      | :repeated(stop)
      | :overloaded(stop)
      | :runs_short(stop)
      | :ends_late(stop, _, _) => stop < job.stops.size
    :too_early(delivery, pickup) => delivery < job.stops.size and pickup < job.stops.size
    :leaves_overloaded | :back_late(_, _) => true
  }
}

pub fn describe(job: Job, fault: Fault) -> Text {
  proved require can_describe(job, fault)
  claim never panics

  match fault {
    :missing(stop) => "{name(job, stop)} is missing"
    :repeated(stop) => "{name(job, stop)} appears more than once"
    :too_early(delivery, pickup) => "{name(job, delivery)} comes before {name(job, pickup)}"
    :leaves_overloaded => "the bike is overloaded as it leaves the workshop"
    :overloaded(stop) => "the bike is overloaded at {name(job, stop)}"
    :runs_short(stop) => "the bike carries too little for {name(job, stop)}"
    :ends_late(stop, at, closes) =>
      "the visit to {name(job, stop)} ends at {clock_time(at)}, after {clock_time(closes)}"
    :back_late(at, back_by) => "the bike is back at {clock_time(at)}, after {clock_time(back_by)}"
  }
}

spec fn with_clock(job: Job, words: Str, minutes: Int) -> [u8] {
  if job.has_clock() { words.bytes + on_clock(minutes) } else { [] }
}

pub fn plan_text(job: Job, plan: Plan) -> Text {
  proved require is_round_of(job, plan.best)
  proved require if plan.start is :broke(fault) { can_describe(job, fault) }

  // The times are the plan's own, and follow its table.
  spec top = round_table(job, plan.best).bytes
    + "\nTravel time: ".bytes
    + signed_decimal(plan.best.time)
    + with_clock(job, "\nBack at: ", plan.best.back_at)
    + "\nStarting round: ".bytes
  claim match plan.start {
    :took(time, back_at) =>
      result == top + signed_decimal(time) + with_clock(job, ", back at ", back_at) + ['\n']
    :broke(fault) => result == top + "not valid, as ".bytes + describe(job, fault).bytes + ['\n']
  }

  // The table's width could overflow, though only for a name that's too long for any memory.
  claim never panics except [round_table]

  start = match plan.start {
    :took(time, back_at) => if job.has_clock() {
      "{time}, back at {clock_time(back_at)}"
    } else {
      "{time}"
    }
    :broke(fault) => "not valid, as {describe(job, fault)}"
  }

  back = if job.has_clock() { "\nBack at: {clock_time(plan.best.back_at)}" } else { "" }
  round_table(job, plan.best) + "\nTravel time: {plan.best.time}{back}\nStarting round: {start}\n"
}
