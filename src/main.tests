// How the command reads its input and ends. The tests of each other subject are in command/.
import system { FakeLog, FakeStdin, FakeStdout }
import server/scenarios { CommandResult, run_command, start_command, write_file }
import ./command/helpers {
  cells, due_east, due_north, example, example_east, four_beams, mean, no_data, noon, rejected,
  rotor, small, small_north,
}

// This ping and its profile are written out in full, so that they don't rest on the helpers. The
// small site is made finer, to report 2, 3 and 4 m from cells that are a metre long.
const site = small
  .replace(`0,"first_cell_m":2,"cell_size_m":2`, `0.5,"first_cell_m":1.5,"cell_size_m":1`)
  .replace(`"highest_m":6,"step_m":2`, `"highest_m":4,"step_m":1`)
  .replace(`"hub_height_m":4,"diameter_m":4`, `"hub_height_m":3.5,"diameter_m":2`)

const ping_line = `{"time":"noon","heading_deg":0,"pitch_deg":0,"roll_deg":0,"depth_m":5,"cells":[`
  + `{"speed_m_s":[0.5,1,-0.5,-1],"echo":[90,90,90,90]},`
  + `{"speed_m_s":[0.5,1.2,-0.5,0],"echo":[90,90,90,20]},`
  + `{"speed_m_s":[0.5,1.2,null,-1.2],"echo":[90,90,90,90]},`
  + `{"speed_m_s":[0,0,0,0],"echo":[200,200,200,200]}]}`
  + "\n"

// The beams cross 2 m at 0.232 of the way to the second cell, where the right one reads 1.046.
const profile_line = `{"time":"noon","rotor":{"status":"averaged",`
  + `"east_m_s":2.400,"north_m_s":1.000,"up_m_s":0.000,"speed_m_s":2.600,`
  + `"coverage":0.500,"heights_used":1,"three_beam_heights":1},"heights":[{"height_m":2.000,`
  + `"flow":{"status":"four_beams","east_m_s":2.046,"north_m_s":1.000,"up_m_s":0.013},`
  + `"beam_rejections":[null,null,null,null]},{"height_m":3.000,`
  + `"flow":{"status":"three_beams","east_m_s":2.400,"north_m_s":1.000,"up_m_s":0.000},`
  + `"beam_rejections":[null,null,null,"weak_echo"]},{"height_m":4.000,`
  + `"flow":{"status":"rejected","reason":"near_surface"},`
  + `"beam_rejections":["near_surface","near_surface","near_surface","near_surface"]}]}`
  + "\n"

test "pings come from a file or from standard input" with scenarios {
  site.play(() => {
    write_file("pings", ping_line)
    success = CommandResult { stdout: profile_line }
    expect run_command("--setup setup pings") == success
    expect run_command("-s setup", input: ping_line) == success
    expect run_command("-s setup -", input: "\r\n{ping_line.trim()}") == success
    expect run_command("-s setup", input: "") == CommandResult {}
  })
}

test "a damaged line is reported, and the others still come out" with scenarios {
  damaged = ping_line.replace(`"pitch_deg":0`, `"pitch_deg":100`)
  expect site.run([ping_line, "\n", damaged, ping_line]) == CommandResult {
    exit_code: 1,
    stdout: profile_line.repeat(2),
    stderr: "straighten: skipped line 3: \"pitch_deg\": must be from -90 to 90\n",
  }
}

test "only a cut line is skipped, among odd but whole ones in a file" with scenarios {
  level = cells(12, example_east)
  lines = [
    example.ping(level).replace("}\n", `,"battery_v":14}`) + "\n",
    "\n",
    example.ping(level).first_bytes(90) + "\n",
    example.ping([], "no cells"),
    example.ping(level, "dry", depth_m: 0.0),
  ]
  example.play(() => {
    write_file("pings", lines.join(""))
    finished = run_command("--setup setup pings")
    expect finished.stdout
      == example.profile(rotor(due_east, 2, used: 5), [four_beams(due_east); 6])
        + example.profile(no_data, [rejected("out_of_range"); 6], "no cells")
        + example.profile(no_data, [rejected("above_surface"); 6], "dry")
    expect finished.exit_code == 1 and finished.stderr.lines().size == 1
    expect finished.stderr.starts_with("straighten: skipped line 3: ")
  })
}

test "a reader that goes away ends the tool with 141" with scenarios {
  site.play(() => {
    write_file("pings", ping_line)
    process = start_command("-s setup pings")
    process.close_output()
    expect process.wait_for_exit(1m) == 141
  })
}

const noon_ping = small.ping(cells(4, small_north))

// Fails where the input around it would end.
type FailingStdin {}

FailingStdin is Stdin {
  fn read_into(self, edit into: [u8]) -> Stdin.read_into {
    answer = Stdin.read_into(edit into)
    if answer is :ok(count) { :ok(count) } else { :failed(:denied) }
  }

  forward read, open_file, stat_file
}

test "the pings before a failed read still get their summary"
    with Stdin = FakeStdin.new(noon_ping),
      Stdout = FakeStdout.new(),
      Log = FakeLog.new(),
      Signals = sockets.FakeSignals.new() {
  summarizer = Summarizer(setup.parse(small.setup), 600, 50)
  with Stdin = FailingStdin {} { expect write_summaries(none, summarizer) == 2 }
  expect Stdout.out == small.even_summary(noon, 1, mean(due_north, 2, "0.0"), 2).bytes
  expect Log.lines == [`straighten: "standard input": access is denied`]
}
