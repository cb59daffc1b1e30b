// bores [--plan] [SHEET]
import cli
import io
import system
import ./inspection { Verdict }
import ./plan_report
import ./planning
import ./proposal { Proposal }
import ./report
import ./reader
import ./sheet { Sheet }

// Checks a row of bored holes for size, taper, ovality and alignment. Exits with 0 if they all
// pass, 1 if one fails, 3 if more readings are needed, and 2 for an error. With --plan, 1 means
// that there's a plan, and 3 that readings are needed before there can be one.
data Options {
  plan: Bool,              // print a plan for cutting the whole row, in place of the report
  sheet: cli.FileOrDash?,  // the measurement sheet, or else standard input
}

Options is cli.Cli { sheet as "SHEET" }

table exit_code(verdict: Verdict) -> u8 {
  :passed  => 0
  :failed  => 1
  :recheck => 3
}

table plan_exit_code(proposed: Proposal) -> u8 {
  :nothing_to_cut   => 0
  :cut(_)           => 1
  :only_mistyped    => 3
  :measure_first(_) => 3
}

fn refuse(message: Str) -> u8 { io.report(2, "bores: {system.unquoted_line(message)}") }

fn main() -> u8 {
  // The sheet that's checked is the one that was read.
  claim before inspection.inspect(checked) {
    any reader.read(_) returned job { job == checked }
  }

  // Without --plan, the exit code is that of its verdict.
  claim every cli.read<Options> returned options {
    options.plan or every inspection.inspect(_) returned inspected {
      result == 2 or match inspected.verdict() {
        :passed => result == 0
        :failed => result == 1
        :recheck => result == 3
      }
    }
  }

  // With it, the exit code is that of the proposal.
  claim every proposal.propose(_, _) returned proposed {
    result == 2 or match proposed {
      :nothing_to_cut => result == 0
      :cut(_) => result == 1
      :only_mistyped | :measure_first(_) => result == 3
    }
  }

  // A sheet that wasn't checked never looks as if it had a verdict.
  claim if cli.read returned _ and inspection.inspect never called { result == 2 }

  options = cli.read<Options>("bores") catch e { return cli.report(e) }
  input = io.reader_or_stdin(options.sheet?.path()).read_all() catch e { return refuse("{e}") }
  text = input.utf8() else return refuse("the sheet isn't UTF-8 text")
  job = reader.read(text) catch e { return refuse(e.message) }
  if options.plan { print_plan(job) } else { print_report(job) }
}

fn print_report(job: Sheet) -> u8 {
  inspected = inspection.inspect(job)
  io.write_stdout(report.write(inspected)) catch e { return refuse("the report was lost: {e}") }
  exit_code(inspected.verdict())
}

fn print_plan(job: Sheet) -> u8 {
  bar = job.bar else return refuse("the sheet has no bar line, which --plan needs")
  if job.holes.size > planning.max_holes {
    return refuse("--plan takes at most {planning.max_holes} holes, but there are {job.holes.size}")
  }

  inspected = inspection.inspect(job)
  proposed = proposal.propose(inspected, bar)
  io.write_stdout(plan_report.write(proposed, inspected, bar)) catch e {
    return refuse("the plan was lost: {e}")
  }

  plan_exit_code(proposed)
}
