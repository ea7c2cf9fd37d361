import cli
import io
import system
import tasks { Exit }
import ./effort
import ./input
import ./late_start { Schedule }
import ./planner
import ./report
import ./returns
import ./round

// Improves a round of up to sixteen pickups and deliveries, and prints the load after every stop.
data Options {
  file: cli.File?,  // the job, as JSON; standard input if it's left out
  seed: u64 = 1,  // the same seed gives the same round
  tries: Size = effort.default_tries,  // how many times to shake the round and improve it again
  plain: Bool,  // use the plain search, which is slower and finds the same round
  leave_late: Bool,  // set off later, to wait at the workshop and not along the round
}

Options is cli.Cli { file as "FILE" }

const exit_no_round = 1
const exit_bad_input = 2
const exit_output_lost = 3

fn report_error(exit_code: u8, message: Str) -> u8 {
  io.report(exit_code, "shuffler: {system.unquoted_line(message)}")
}

// Returns the exit code.
fn print(text: Str) -> u8 {
  io.write_stdout(text) catch e {
    return report_error(exit_output_lost, "the output is incomplete: {e}")
  }

  0
}

fn main() -> u8 {
  // Unless it's the help, what's printed is the plan for the job and the starting round that were
  // read. It's postponed just if that was asked for.
  claim before io.write_stdout(text) {
    cli.read<Options> failed cli.Error { reason: :help, .. } or any input.read(_) returned request {
      any planner.plan(job, start, _) returned plan {
        any cli.read<Options>(_, _, _, _, _) returned options {
          job == request.job
            and start == request.start
            and if options.leave_late {
              late = late_start.postpone(job, plan)
              text == report.plan_text(late.job, late.plan)
            } else {
              text == report.plan_text(job, plan)
            }
        }
      }
    }
  }

  // No job is planned if its returns add up to more than its start load.
  claim before planner.plan(job, _, _) { returns.total_returns(job) <= job.start_load }

  // The printed round doesn't overload the bike, counting each return that's still on it.
  claim before report.plan_text(job, plan) { returns.goods_always_fit(job, plan.best.order) }

  // It calls on nobody outside their hours, is back in time, and its times of day add up.
  claim before report.plan_text(job, plan) { round.customers_are_in(job, plan.best) }

  // If the job is refused, the reason that's given is the reader's.
  claim after input.read(_) failed refusal {
    any report_error(_, message) returned _ { message == refusal.message }
  }

  // Nothing else is printed there.
  claim never uses Stdout except [io.write_stdout, cli.read, cli.report]
  claim Console.print never called and Console.line never called
  claim io.write_stdout.calls.size <= 1

  // The job is all that was read from the file that's named, or else from standard input.
  claim before io.reader_or_stdin(path) {
    any cli.read<Options>(_, _, _, _, _) returned options { identical(path, options.file?.path()) }
  }

  claim before input.read(source) {
    any io.Reader.read_all(_, _) returned bytes { source == bytes }
  }

  // The options reach the search.
  claim before planner.plan(_, _, settings) {
    any cli.read<Options>(_, _, _, _, _) returned options {
      settings.seed == options.seed
        and settings.tries == options.tries
        and settings.is_plain == options.plain
    }
  }

  // It ends only by returning a code, which is 0 only if its output was written, and 3 only if that
  // failed.
  claim Exit.quit never called
  claim (result == 0) == (io.write_stdout returned _)
  claim (result == exit_output_lost) == (io.write_stdout failed _)

  // It gives 1 just when there's no valid round, and 2 just for bad options or bad input.
  claim (result == exit_no_round) == (planner.plan failed _)
  claim (result == exit_bad_input)
    == ((any cli.read<Options>(_, _, _, _, _) failed e { e.reason is not :help })
      or io.reader_or_stdin failed _
      or io.Reader.read_all failed _
      or input.read failed _)

  claim never panics except ["deep recursion", report.round_table]

  options = cli.read<Options>("shuffler", prints_help: false) catch e {
    if e.reason is not :help { return cli.report(e) }
    return print(e.help.map(line => "{line}\n").join(""))
  }

  source = io.reader_or_stdin(options.file?.path()).read_all() catch e {
    return report_error(exit_bad_input, "{e}")
  }

  request = input.read(source) catch e { return report_error(exit_bad_input, e.message) }
  job = request.job
  settings = planner.Settings { seed: options.seed, tries: options.tries, is_plain: options.plain }
  plan = planner.plan(job, request.start, settings) catch e {
    verdict = if e.is_due_to_hours { "no round keeps the hours" } else { "no round is valid" }
    reason = report.describe(job, e.fault)
    return report_error(exit_no_round, "{verdict}. In the starting one, {reason}")
  }

  shown = if options.leave_late { late_start.postpone(job, plan) } else { Schedule { job, plan } }
  proof returns.covered_returns_fit(shown.job, shown.plan.best.order)
  proof round.hours_are_kept(shown.job, shown.plan.best)
  print(report.plan_text(shown.job, shown.plan))
}
