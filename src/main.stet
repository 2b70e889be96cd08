// lowpeak [--dry-run] [--align N] [FILE]
//
// Reads a list of build steps, prints the schedule with the lowest peak, and then runs it.
import cli
import io
import system
import ./alignment { Alignment, packed }
import ./graph { Graph }
import ./names { Names }
import ./ordering
import ./parser
import ./refusals { describe_flaw, describe_problem, describe_too_large }
import ./report
import ./runner
import ./schedule { Schedule }
import ./tree { Tree }

// Orders build steps for the lowest peak of memory, and runs them in one region.
// FILE, or standard input, has a line for each step: NAME RESULT-BYTES SCRATCH-BYTES INPUT...
data Options {
  file: cli.FileOrDash?,
  dry_run: Bool,  // print the schedule, and don't run it
  // start each result and scratch at a multiple of N, a power of two up to 2^30
  align: Alignment = packed,
}

Options is cli.Cli {
  file as "FILE", dry_run as "-n --dry-run", align as "--align N"
}

// A Text here is the message for the user.
type Failure = bad_steps(Text) | read_failed(Text) | write_failed(Text) | output_closed

fn main() -> u8 {
  options = cli.read<Options>("lowpeak") catch e { return cli.report(e) }
  plan_and_run(options) catch failure {
    return match failure {
      :bad_steps(message) => report_error(1, message)
      :read_failed(message) => report_error(2, message)
      :write_failed(message) => report_error(3, message)
      :output_closed => 141
    }
  }

  0
}

fn plan_and_run(options: Options) {
  // A dry run runs nothing. Any other runs the schedule once, after it has been printed.
  claim if options.dry_run { runner.run never called }
  claim if succeeds and not options.dry_run { runner.run.calls.size == 1 }
  claim before runner.run(tree, names, schedule) {
    report.write_schedule(tree, names, schedule) returned _
  }

  // What's printed is just what was planned for the steps.
  claim before Tree.of(graph, _) { Graph.of returned graph }
  claim before report.write_schedule(tree, names, schedule) {
    Tree.of returned tree
      and Schedule.of(tree, options.align) returned schedule
      and Names.in_run_order(_, tree, schedule) returned names
  }

  // No name that's printed has a control character.
  claim before Names.in_run_order(listed, _, _) {
    every name in listed { not parser.has_control(name) }
  }

  // Lost output never passes for success.
  claim if succeeds {
    report.write_schedule returned _ and io.write_stdout never failed
  }

  source = read_source(options.file) catch e { fail Failure.read_failed("{e}") }
  parser.Parsed { listing, names: listed_names } = parser.parse(source) catch problem {
    fail Failure.bad_steps(describe_problem(problem))
  }

  graph = Graph.of(listing) catch flaw { fail Failure.bad_steps(describe_flaw(flaw, listed_names)) }
  tree = Tree.of(graph, listed_names)
  schedule = Schedule.of(tree, options.align) catch ordering.TooLarge {} {
    fail Failure.bad_steps(describe_too_large(options.align))
  }

  names = Names.in_run_order(listed_names, tree, schedule)

  // The schedule goes out first, so that it's there even if the machine can't spare the region.
  report.write_schedule(tree, names, schedule) catch e { fail output_failure(e) }
  if not options.dry_run {
    outcome = runner.run(tree, names, schedule)
    io.write_stdout(report.outcome_text(outcome)) catch e { fail output_failure(e) }
  }
}

fn read_source(file: cli.FileOrDash?) -> List<u8> { io.reader_or_stdin(file?.path()).read_all() }

fn output_failure(e: io.Error) -> Failure {
  // A reader such as `head` has seen all that it wants.
  if e.reason is :closed { :output_closed } else { :write_failed("the output is incomplete: {e}") }
}

// Prints the message on standard error, with any control characters escaped, and returns the code.
fn report_error(exit_code: u8, message: Str) -> u8 {
  io.report(exit_code, "lowpeak: {system.unquoted_line(message)}")
}
