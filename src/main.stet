// loadplan FILE
//
// Reads a job, and prints a plan for loading it.
import cli
import io
import system
import ./job_file
import ./report
import ./search

// The search does about this much work in a second.
const work_per_effort = 900_000_000

type Effort = Int where 0 <= it <= 1_000_000

const exit_complete = 0
const exit_partial = 1
const exit_bad_input = 2
const exit_output_lost = 3

// Plans a truck's load, so that every stop unloads freely and nothing is crushed.
// Exits with 0 for a complete plan, 1 for a partial one, and 2 if the file can't be used.
data Options {
  file: cli.FileOrDash,  // the truck, stops and items as JSON, or - for standard input
  effort: Effort = 10,   // how hard to search before settling for a partial plan, in rough seconds
}

Options is cli.Cli { file as "FILE" }

fn main() -> u8 {
  options = cli.read<Options>("loadplan") catch e { return cli.report(e) }
  source = io.reader_or_stdin(options.file.path()).read_all() catch e {
    return complain(exit_bad_input, "{e}")
  }

  job = job_file.parse(source) catch e { return complain(exit_bad_input, e.message) }
  plan = search.best_plan(job, options.effort * work_per_effort)
  io.with_stdout(add => add(report.render(plan))) catch e {
    return complain(exit_output_lost, "the plan wasn't written in full: {e}")
  }

  if plan.is_complete() { exit_complete } else { exit_partial }
}

fn complain(exit_code: u8, message: Str) -> u8 {
  io.report(exit_code, "loadplan: {system.unquoted_line(message)}")
}
