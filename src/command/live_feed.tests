// A live feed: when its output comes, and what Ctrl-C or SIGTERM leaves.
import unix { SignalKind }
import server/scenarios { becomes_true, run_command, start_command }
import ./helpers {
  cells, due_east, example, example_east, four_beams, mean, noon, rotor, small, small_north,
}

const noon_ping = example.ping(cells(12, example_east))
const noon_profile = example.profile(rotor(due_east, 2, used: 5), [four_beams(due_east); 6])
const noon_summary = example.even_summary(noon, 1, mean(due_east, 2, "90.0"), 2)
const later = "2027-01-08T12:10:00Z"

test "a profile comes out while the input is still open" with scenarios {
  example.play(() => {
    process = start_command("-s setup")
    process.type_text(noon_ping)
    expect becomes_true(1s, () => process.stdout() == noon_profile)
    process.close_input()
    expect process.wait_for_exit(1s) == 0
  })
}

test "a summary comes out as soon as another period's ping arrives" with scenarios {
  example.play(() => {
    process = start_command("-s setup --period 1 --min-good 100")
    process.type_text(noon_ping)
    expect not becomes_true(1s, () => process.stdout() != "")
    process.type_text(example.ping(cells(12, example_east), "2027-01-08T12:00:01Z"))
    expect becomes_true(1s, () => process.stdout() == noon_summary)
    process.close_input()
    expect process.wait_for_exit(1s) == 0
  })
}

test "stopping a live feed writes the open period, and drops a line that's partly arrived"
    with scenarios {
  (signal, exit_code) = each((SignalKind.int, 130), (SignalKind.term, 143))
  next = example.ping(cells(12, example_east), later)
  partial = each("", next.first_bytes(200), next.trim())
  example.play(() => {
    process = start_command("-s setup --period 600")
    process.type_text(noon_ping + partial)
    expect process.wait_for_exit(1s) is none
    process.signal(signal)
    expect process.wait_for_exit(1s) == exit_code
    expect (process.stdout(), process.stderr()) == (noon_summary, "")
  })
}

test "a stop writes nothing more if no period is open" with scenarios {
  (options, input, output) = each(("--period 600", "", ""), ("", noon_ping, noon_profile))
  example.play(() => {
    process = start_command("-s setup {options}")
    process.type_text(input)
    expect process.wait_for_exit(1s) is none
    process.signal(:int)
    expect process.wait_for_exit(1s) == 130
    expect (process.stdout(), process.stderr()) == (output, "")
  })
}

type Percentile = Int where 0 <= it <= 100
type Arrival = now | next_period | damaged | blank

test "a stop gives the summaries of just the whole lines that came before it" (
  arrivals: [Arrival; 6],
  sent: Percentile,
  is_ctrl_c: Bool,
) with scenarios {
  feed = arrivals
    .map(arrival => match arrival {
      :now => small.ping(cells(4, small_north))
      :next_period => small.ping(cells(4, small_north), later)
      :damaged => "damaged\n"
      :blank => "\n"
    })
    .join("")
  arrived = feed.first_bytes(feed.size * sent / 100)
  whole_lines = arrived.first_bytes((arrived.find_last('\n') else -1) + 1)
  small.play(() => {
    process = start_command("-s setup --period 600")
    process.type_text(arrived)
    expect process.wait_for_exit(1s) is none
    process.signal(if is_ctrl_c { :int } else { :term })
    expect process.wait_for_exit(1s) == if is_ctrl_c { 130 } else { 143 }

    unstopped = run_command("-s setup --period 600", input: whole_lines)
    expect (process.stdout(), process.stderr()) == (unstopped.stdout, unstopped.stderr)
  })
}
