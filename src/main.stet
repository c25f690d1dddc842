import cli
import io
import json
import ./day { simulate_day }
import ./plan
import ./report

// Simulates a day of boats passing through a flight of canal locks, and reports the water used and
// the delays.
data Options {
  file: cli.FileOrDash,  // the flight and its boats, in JSON, or - for standard input
  timeline: Bool,        // also list every filling, emptying and run of water
}

Options is cli.Cli { file as "FILE" }

const invalid_plan: u8 = 1
const unreadable_input: u8 = 2
const lost_output: u8 = 3

// All that a run does between reading its input and printing.
fn report_on(source: [u8], has_timeline: Bool) -> Text {
  claim terminates
  claim never panics

  day = simulate_day(plan.parse(source))
  var text = report.report(day)
  if has_timeline { text += report.timeline(day) }
  text
}

fn main() -> u8 {
  options = cli.read<Options>("lockflight") catch e { return cli.report(e) }
  source = io.reader_or_stdin(options.file.path()).read_all() catch e {
    return io.report(unreadable_input, "lockflight: {e}")
  }

  text = report_on(source, options.timeline) catch e {
    return io.report(invalid_plan, match e {
      json.Error(mistake) => "lockflight: {mistake}"
      plan.RepeatedName(repeat) => "lockflight: two {repeat.kind} are named {repeat.name}"
    })
  }

  io.with_stdout(add => add(text)) catch e {
    return io.report(lost_output, "lockflight: the report is incomplete: {e}")
  }

  0
}
