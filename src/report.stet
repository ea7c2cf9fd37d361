// Words a round, or what's wrong with one, for the dispatcher.
import json
import printf
import unicode
import ./job { Job, StopId }
import ./planner { Plan }
import ./round { Fault, Round }

fn signed(change: Int) -> Text {
  if change > 0 { "+{change}" } else { "{change}" }
}

// Has a line for each stop, with the load that the bike leaves it with.
fn round_table(job: Job, round: Round) -> Text {
  var rows: List<List<Text>> = [
    ["#", "Stop", "Change", "Load"],
    ["0", "(workshop)", "", "{job.start_load}"],
  ]
  for at, id in round.order {
    stop = job.stops[id]
    rows.push(["{at + 1}", stop.name, signed(stop.change), "{round.loads[at]}"])
  }

  unicode.format_table(rows, [:right, :left, :right, :right])
}

fn name(job: Job, stop: StopId) -> Text {
  json.quote(printf.replace_control_chars(job.stops[stop].name))
}

pub fn describe(job: Job, fault: Fault) -> Text {
  match fault {
    :missing(stop) => "{name(job, stop)} is missing"
    :repeated(stop) => "{name(job, stop)} appears more than once"
    :too_early(delivery, pickup) => "{name(job, delivery)} comes before {name(job, pickup)}"
    :leaves_overloaded => "the bike is overloaded as it leaves the workshop"
    :overloaded(stop) => "the bike is overloaded at {name(job, stop)}"
    :runs_short(stop) => "the bike carries too little for {name(job, stop)}"
  }
}

pub fn plan_text(job: Job, plan: Plan) -> Text {
  start = match plan.start {
    :took(time) => "{time}"
    :broke(fault) => "not valid, as {describe(job, fault)}"
  }

  round_table(job, plan.best) + "\nTravel time: {plan.best.time}\nStarting round: {start}\n"
}
