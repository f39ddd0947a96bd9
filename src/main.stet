// straighten --setup SETUP [--period SECONDS [--min-good PERCENT]] [PINGS]
//
// Reads a ping from each line, and writes its profile before it waits for the next. With --period,
// it writes each period's summary instead, as soon as that period ends or the program is stopped.
import cli
import io
import json
import sockets
import tasks
import ./period { InvalidTime, Period }
import ./ping { Ping }
import ./profile
import ./setup { Setup }
import ./summary { Summarizer, Summary }
import ./tally { Percent }

// Turns a seabed current meter's beam readings into east, north and vertical flow by height.
data Options {
  setup: cli.File,         // a JSON file with the instrument's geometry and what to report
  period: Period?,         // write a summary of each period this long, in place of profiles
  min_good: Percent?,      // the share of a summary's pings that a height needs, by default 50
  pings: cli.FileOrDash?,  // a file with a ping in JSON on each line, or else standard input
} where min_good is none or period is not none, "--min-good needs --period"

Options is cli.Cli {
  setup as "-s --setup SETUP"
  period as "--period SECONDS"
  min_good as "--min-good PERCENT"
  pings as "PINGS"
}

const default_min_good = 50

data OutputLost { what: LogLine, cause: io.Error }

// What became of the input, by the time that it ended or the program was stopped.
type Ending = all_read | lines_skipped | unreadable(io.Error)

data Stopped {}

// Handles each line's ping, until the input ends, a read fails or a signal cancels the task. One
// damaged line shouldn't cost the rest of a deployment, so it's reported and skipped.
fn each_ping(path: Path?, handle: fn(Ping) fails InvalidTime | OutputLost) -> Ending {
  var line_number = 0, ending = Ending.all_read
  {
    input = io.reader_or_stdin(path)
    is_file = input.size() is not none
    input.each_line(line => {
      // A file can be read again, so it's left at once. A feed's lines can't, so those that were
      // already taken are handled, and it's the next read that's canceled.
      if is_file and not tasks.yield_now() { fail Stopped {} }

      line_number += 1
      if line.trim().is_empty() { return }
      handle(ping.parse(line)) catch e {
        if e is OutputLost(lost) { fail lost }
        Log.line("straighten: skipped line {line_number}: {e}")
        ending = :lines_skipped
      }
    })
  } catch e {
    match e {
      Stopped(_) | io.Error { reason: :canceled, .. } => {}
      io.Error(unread) => return :unreadable(unread)
      OutputLost(lost) => fail lost
    }
  }

  ending
}

// Returns the exit code.
fn report(ending: Ending) -> u8 {
  match ending {
    :all_read => 0
    :lines_skipped => 1
    :unreadable(cause) => io.report(2, "straighten: {cause}")
  }
}

fn write_profiles(path: Path?, chosen: Setup) -> u8 {
  report(each_ping(path, parsed => {
    output = json.encode(profile.straighten(parsed, chosen)) + "\n"
    io.write_stdout(output) catch cause { fail OutputLost { what: "profile", cause } }
  }))
}

fn write_summary(ended: Summary?) {
  output = json.encode(ended else return) + "\n"

  // Its pings are nowhere else, so a signal mustn't cut it short.
  tasks.uncanceled(forever, () => io.write_stdout(output)) catch cause {
    fail OutputLost { what: "summary", cause }
  }
}

fn write_summaries(path: Path?, take summarizer: Summarizer) -> u8 {
  // A stop gives the reader as long as it needs. A second Ctrl-C ends the program at once.
  (ending, received) = sockets.until_signal([:int, :term], forever, () => {
    outcome = each_ping(path, parsed => {
      write_summary(summarizer.add(period.parse_time(parsed.time), parsed))
    })

    // The input's end, a failed read and a stop all come here. Only lost output doesn't.
    write_summary(summarizer.finish())
    outcome
  })

  exit_code = report(ending)
  if received is some(signal) { Signals.exit_with_signal(signal) }
  exit_code
}

fn filter(options: Options, chosen: Setup) -> u8 {
  path = options.pings?.path()
  length = options.period else return write_profiles(path, chosen)
  write_summaries(path, Summarizer(chosen, length, options.min_good else default_min_good))
}

fn main() -> u8 {
  options = cli.read<Options>("straighten") catch e { return cli.report(e) }
  chosen = setup.parse(io.read(options.setup.path())) catch e {
    return io.report(2, "straighten: can't use the setup: {e}")
  }

  filter(options, chosen) catch lost {
    if lost.cause.reason is :closed { return 141 }  // quietly, as after `| head`
    io.report(101, "straighten: couldn't write a {lost.what}: {lost.cause}")
  }
}
