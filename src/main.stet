// straighten --setup SETUP [PINGS]
//
// Reads a ping from each line, and writes its profile before it waits for the next.
import cli
import io
import json
import ./ping
import ./profile
import ./setup { Setup }

// Turns a seabed current meter's beam readings into east, north and vertical flow by height.
data Options {
  setup: cli.File,         // a JSON file with the instrument's geometry and what to report
  pings: cli.FileOrDash?,  // a file with a ping in JSON on each line, or else standard input
}

Options is cli.Cli { setup as "-s --setup SETUP", pings as "PINGS" }

data OutputLost { cause: io.Error }

// Prints each line's profile, and returns whether every line was a ping. One damaged line shouldn't
// cost the rest of a deployment, so it's reported and skipped.
fn filter(take input: io.Reader, chosen: Setup) -> Bool {
  var line_number = 0, all_read = true
  input.each_line(line => {
    line_number += 1
    if line.trim().is_empty() { return }
    parsed = ping.parse(line) catch e {
      Log.line("straighten: skipped line {line_number}: {e}")
      all_read = false
      return
    }

    output = json.encode(profile.straighten(parsed, chosen)) + "\n"
    io.write_stdout(output) catch cause { fail OutputLost { cause } }
  })

  all_read
}

fn main() -> u8 {
  options = cli.read<Options>("straighten") catch e { return cli.report(e) }
  chosen = setup.parse(io.read(options.setup.path())) catch e {
    return io.report(2, "straighten: can't use the setup: {e}")
  }

  all_read = filter(io.reader_or_stdin(options.pings?.path()), chosen) catch e {
    return match e {
      io.Error(unread) => io.report(2, "straighten: {unread}")
      OutputLost(lost) if lost.cause.reason is :closed => 141  // quietly, as after `| head`
      OutputLost(lost) => io.report(101, "straighten: couldn't write a profile: {lost.cause}")
    }
  }

  if all_read { 0 } else { 1 }
}
