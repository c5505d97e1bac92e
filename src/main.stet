// The command line. It exits with 1 for a damaged trace, and with 2 for a wrong option or a trace
// that can't be read.
import cli
import io
import json
import ./damage { BadTrace }
import ./experiment { Setup }
import ./pipeline
import ./report { Report }
import ./stamps { Stamp, max_narrow_frames }
import ./traces { Format }
import ./workload { Workload }

// Simulates iceberg hashing of pages to frames, and measures what the restriction costs.
type Command =
  | replay(trace_file: cli.FileOrDash?, ReplayOptions, Setup)  // replay a trace, and report on it
  | generate(Workload)  // write a synthetic trace to standard output

Command is cli.Cli

data ReplayOptions {
  format: Format = :text,  // the trace's format
  json: Bool,              // report on one line of JSON
}

ReplayOptions is cli.Cli { format as "--format" }

fn replay(path: Path?, options: ReplayOptions, setup: Setup) {
  results = if setup.layout().frame_count() <= max_narrow_frames {
    pipeline.replay<u32>(path, options.format, setup)
  } else {
    pipeline.replay<u64>(path, options.format, setup)
  }

  report = Report.of(setup, results)
  Console.print(if options.json { json.encode(report) } else { report.text() })
}

fn run(command: Command) {
  match command {
    :replay(file, options, setup) => replay(file?.path(), options, setup)
    :generate(workload) => io.with_stdout(write => workload.generate(write))
  }
}

fn main() -> u8 {
  command = cli.read<Command>("tinyframes") catch e { return cli.report(e) }
  run(command) catch e {
    return match e {
      BadTrace(problem) => io.report(1, "tinyframes: {problem}")
      io.Error(problem) => io.report(2, "tinyframes: {problem}")
    }
  }

  0
}
