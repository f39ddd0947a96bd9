// straighten --setup SETUP [--period SECONDS [--min-good PERCENT]] [PINGS]
//
// Reads a ping from each line, and writes its profile before it waits for the next. With --period,
// it writes each period's summary instead, as soon as that period ends or the program is stopped.
import cli
import io
import json
import sockets
import tasks
import ./period { InvalidTime, Period }
import ./ping { Ping }
import ./profile
import ./setup { Setup }
import ./summary { Summarizer, Summary }
import ./tally { Percent }

// Turns a seabed current meter's beam readings into east, north and vertical flow by height.
data Options {
  setup: cli.File,         // a JSON file with the instrument's geometry and what to report
  period: Period?,         // write a summary of each period this long, in place of profiles
  min_good: Percent?,      // the share of a summary's pings that a height needs, by default 50
  pings: cli.FileOrDash?,  // a file with a ping in JSON on each line, or else standard input
} where min_good is none or period is not none, "--min-good needs --period"

Options is cli.Cli {
  setup as "-s --setup SETUP"
  period as "--period SECONDS"
  min_good as "--min-good PERCENT"
  pings as "PINGS"
}

const default_min_good = 50

data OutputLost { what: LogLine, cause: io.Error }

// Handles each line's ping, and returns whether every line was one. One damaged line shouldn't cost
// the rest of a deployment, so it's reported and skipped.
fn each_ping(take input: io.Reader, handle: fn(Ping) fails InvalidTime | OutputLost) -> Bool {
  var line_number = 0, all_read = true
  is_file = input.size() is not none
  canceled = io.Error { path: input.name, reason: :canceled }
  input.each_line(line => {
    // A signal fails the next read. The lines that were already taken from a feed can't be had
    // again, so they're handled first. A file keeps its own, so there's no need to wait for them.
    if is_file and not tasks.yield_now() { fail canceled }

    line_number += 1
    if line.trim().is_empty() { return }
    handle(ping.parse(line)) catch e {
      if e is OutputLost(lost) { fail lost }
      Log.line("straighten: skipped line {line_number}: {e}")
      all_read = false
    }
  })

  all_read
}

fn write_profiles(take input: io.Reader, chosen: Setup) -> Bool {
  each_ping(input, parsed => {
    output = json.encode(profile.straighten(parsed, chosen)) + "\n"
    io.write_stdout(output) catch cause { fail OutputLost { what: "profile", cause } }
  })
}

fn write_summary(ended: Summary?) {
  output = json.encode(ended else return) + "\n"

  // Its pings are nowhere else, so a signal mustn't cut it short.
  tasks.uncanceled(forever, () => io.write_stdout(output)) catch cause {
    fail OutputLost { what: "summary", cause }
  }
}

fn write_summaries(take input: io.Reader, take summarizer: Summarizer) -> Bool {
  all_read = each_ping(input, parsed => {
    write_summary(summarizer.add(period.parse_time(parsed.time), parsed))
  }) catch io.Error(unread) {
    write_summary(summarizer.finish())  // The pings that were read still count.
    fail unread
  }

  write_summary(summarizer.finish())
  all_read
}

fn filter(options: Options, chosen: Setup) -> Bool {
  path = options.pings?.path()
  length = options.period else return write_profiles(io.reader_or_stdin(path), chosen)
  summarizer = Summarizer(chosen, length, options.min_good else default_min_good)

  // The last summary gets as long as its reader needs. A second Ctrl-C ends the program at once.
  (all_read, received) = sockets.until_signal([:int, :term], forever, () => {
    write_summaries(io.reader_or_stdin(path), summarizer) catch io.Error { reason: :canceled, .. } {
      false
    }
  })

  if received is some(signal) { Signals.exit_with_signal(signal) }
  all_read
}

fn main() -> u8 {
  options = cli.read<Options>("straighten") catch e { return cli.report(e) }
  chosen = setup.parse(io.read(options.setup.path())) catch e {
    return io.report(2, "straighten: can't use the setup: {e}")
  }

  all_read = filter(options, chosen) catch e {
    return match e {
      io.Error(unread) => io.report(2, "straighten: {unread}")
      OutputLost(lost) if lost.cause.reason is :closed => 141  // quietly, as after `| head`
      OutputLost(lost) => io.report(101, "straighten: couldn't write a {lost.what}: {lost.cause}")
    }
  }

  if all_read { 0 } else { 1 }
}
