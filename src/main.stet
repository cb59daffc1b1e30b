// bores [SHEET]
import cli
import io
import system
import ./inspection { Verdict }
import ./report
import ./reader

// Checks a row of bored holes for size, taper, ovality and alignment. Exits with 0 if they all
// pass, 1 if one fails, 3 if more readings are needed, and 2 for an error.
data Options {
  sheet: cli.FileOrDash?,  // the measurement sheet, or else standard input
}

Options is cli.Cli { sheet as "SHEET" }

table exit_code(verdict: Verdict) -> u8 {
  :passed  => 0
  :failed  => 1
  :recheck => 3
}

fn refuse(message: Str) -> u8 { io.report(2, "bores: {system.unquoted_line(message)}") }

fn main() -> u8 {
  // The sheet that's checked is the one that was read, and the exit code is that of its verdict.
  claim before inspection.inspect(checked) {
    any reader.read(_) returned job { job == checked }
  }

  claim every inspection.inspect(_) returned inspected {
    result == 2 or match inspected.verdict() {
      :passed => result == 0
      :failed => result == 1
      :recheck => result == 3
    }
  }

  // A sheet that wasn't checked never looks as if it had a verdict.
  claim if cli.read returned _ and inspection.inspect never called { result == 2 }

  options = cli.read<Options>("bores") catch e { return cli.report(e) }
  input = io.reader_or_stdin(options.sheet?.path()).read_all() catch e { return refuse("{e}") }
  text = input.utf8() else return refuse("the sheet isn't UTF-8 text")
  job = reader.read(text) catch e { return refuse(e.message) }

  inspected = inspection.inspect(job)
  io.write_stdout(report.write(inspected)) catch e { return refuse("the report was lost: {e}") }
  exit_code(inspected.verdict())
}
