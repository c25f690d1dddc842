import cli
import io
import json
import ./day { simulate_day }
import ./plan
import ./report

// Simulates a day of boats passing through a flight of canal locks, and reports the water used and
// the delays.
data Options {
  file: cli.FileOrDash,  // the flight and its boats, in JSON, or - for standard input
  timeline: Bool,        // also list every filling and emptying
}

Options is cli.Cli { file as "FILE" }

const invalid_plan: u8 = 1
const unreadable_input: u8 = 2
const lost_output: u8 = 3

fn main() -> u8 {
  options = cli.read<Options>("lockflight") catch e { return cli.report(e) }
  source = io.reader_or_stdin(options.file.path()).read_all() catch e {
    return io.report(unreadable_input, "lockflight: {e}")
  }

  day_plan = plan.parse(source) catch e {
    return io.report(invalid_plan, match e {
      json.Error(mistake) => "lockflight: {mistake}"
      plan.RepeatedName(repeat) => "lockflight: two {repeat.kind} are named {repeat.name}"
    })
  }

  day = simulate_day(day_plan)
  var text = report.report(day)
  if options.timeline { text += report.timeline(day) }

  io.with_stdout(add => add(text)) catch e {
    return io.report(lost_output, "lockflight: the report is incomplete: {e}")
  }

  0
}
