// These tests run the real main on a simulated machine.
import system { FakeStdin, FakeStdout }
import unix { SignalKind }
import server/scenarios { CommandResult, becomes_true, run_command, start_command, write_file }

const setup_text = `{"instrument":{"height_m":0.5,"first_cell_m":1.5,"cell_size_m":1,"beams":[`
  + `{"slant_deg":30,"azimuth_deg":0},{"slant_deg":30,"azimuth_deg":90},`
  + `{"slant_deg":30,"azimuth_deg":180},{"slant_deg":30,"azimuth_deg":270}]},`
  + `"screening":{"min_echo":50,"spike_echo":30},`
  + `"heights":{"lowest_m":2,"highest_m":4,"step_m":1},`
  + `"rotor":{"hub_height_m":3.5,"diameter_m":2}}`

const ping_line = `{"time":"noon","heading_deg":0,"pitch_deg":0,"roll_deg":0,"depth_m":5,"cells":[`
  + `{"speed_m_s":[0.5,1,-0.5,-1],"echo":[90,90,90,90]},`
  + `{"speed_m_s":[0.5,1.2,-0.5,0],"echo":[90,90,90,20]},`
  + `{"speed_m_s":[0.5,1.2,null,-1.2],"echo":[90,90,90,90]},`
  + `{"speed_m_s":[0,0,0,0],"echo":[200,200,200,200]}]}`
  + "\n"

// The beams cross 2 m at 0.232 of the way to the second cell, where the right one reads 1.046.
const profile_line = `{"time":"noon","rotor":{"status":"averaged",`
  + `"east_m_s":2.400,"north_m_s":1.000,"up_m_s":0.000,"speed_m_s":2.600,`
  + `"coverage":0.500,"heights_used":1,"three_beam_heights":1},"heights":[{"height_m":2.000,`
  + `"flow":{"status":"four_beams","east_m_s":2.046,"north_m_s":1.000,"up_m_s":0.013},`
  + `"beam_rejections":[null,null,null,null]},{"height_m":3.000,`
  + `"flow":{"status":"three_beams","east_m_s":2.400,"north_m_s":1.000,"up_m_s":0.000},`
  + `"beam_rejections":[null,null,null,"weak_echo"]},{"height_m":4.000,`
  + `"flow":{"status":"rejected","reason":"near_surface"},`
  + `"beam_rejections":["near_surface","near_surface","near_surface","near_surface"]}]}`
  + "\n"

fn with_tool(scene: fn()) {
  scenarios.run(main, autostart: false, files: [("setup", setup_text), ("pings", ping_line)], scene)
}

test "pings come from a file or from standard input" with scenarios {
  with_tool(() => {
    success = CommandResult { stdout: profile_line }
    expect run_command("--setup setup pings") == success
    expect run_command("-s setup", input: ping_line) == success
    expect run_command("-s setup -", input: "\r\n{ping_line.trim()}") == success
    expect run_command("-s setup", input: "") == CommandResult {}
  })
}

test "a profile comes out while the input is still open" with scenarios {
  with_tool(() => {
    process = start_command("-s setup")
    process.type_text(ping_line)
    expect becomes_true(1s, () => process.stdout() == profile_line)
    process.close_input()
    expect process.wait_for_exit(1s) == 0
  })
}

test "a damaged line is reported, and the others still come out" with scenarios {
  with_tool(() => {
    damaged = ping_line.replace(`"pitch_deg":0`, `"pitch_deg":100`)
    expect run_command("-s setup", input: "{ping_line}\n{damaged}{ping_line}") == CommandResult {
      exit_code: 1,
      stdout: profile_line.repeat(2),
      stderr: "straighten: skipped line 3: \"pitch_deg\": must be from -90 to 90\n",
    }
  })
}

test "a reader that goes away ends the tool with 141" with scenarios {
  with_tool(() => {
    process = start_command("-s setup pings")
    process.close_output()
    expect process.wait_for_exit(1m) == 141
  })
}

// The tests of a faulty instrument share a site with heights of 2, 4 and 6 m, all in the rotor.
const site_text = `{"instrument":{"height_m":0,"first_cell_m":2,"cell_size_m":2,"beams":[`
  + `{"slant_deg":30,"azimuth_deg":0},{"slant_deg":30,"azimuth_deg":90},`
  + `{"slant_deg":30,"azimuth_deg":180},{"slant_deg":30,"azimuth_deg":270}]},`
  + `"screening":{"min_echo":50,"spike_echo":30},`
  + `"heights":{"lowest_m":2,"highest_m":6,"step_m":2},`
  + `"rotor":{"hub_height_m":4,"diameter_m":4}}`

fn site_with(limits: Str) -> Text { site_text.replace(`"min_echo"`, limits + `,"min_echo"`) }

// By default, the flow is 2 m/s to the north.
fn cell_text(speeds: Str = "1,0,-1,0", echoes: Str = "100,100,100,100") -> Text {
  `{"speed_m_s":[` + speeds + `],"echo":[` + echoes + "]}"
}

const sound_cell = cell_text()
const stuck_cell = cell_text("0,0,-1,0")

fn four(item: Str) -> List<Text> { List.filled(4, "{item}") }

fn ping_text(
  cells: [Text],
  pitch_deg: F64 = 0.0,
  roll_deg: F64 = 0.0,
  depth_m: F64 = 30.0,
) -> Text {
  `{"time":"noon","heading_deg":0,`
    + "\"pitch_deg\":{pitch_deg},\"roll_deg\":{roll_deg},\"depth_m\":{depth_m},"
    + "\"cells\":[{cells.join(",")}]}\n"
}

const northward = `"east_m_s":0.000,"north_m_s":2.000,"up_m_s":0.000`

fn level_text(status: Str, details: Str, beams: Str) -> Text {
  "\"flow\":\{\"status\":\"{status}\",{details}},\"beam_rejections\":[{beams}]"
}

fn four_beams(flow: Str = northward) -> Text {
  level_text("four_beams", flow, "null,null,null,null")
}

fn three_beams(beams: Str) -> Text { level_text("three_beams", northward, beams) }

fn all_rejected(reason: Str) -> Text {
  level_text("rejected", "\"reason\":\"{reason}\"", four("\"{reason}\"").join(","))
}

const no_data = `"no_data"`

fn averaged(
  flow: Str = northward,
  speed: Str = "2.000",
  coverage: Str = "1.000",
  used: Int = 3,
  marked: Int = 0,
) -> Text {
  "\"averaged\",{flow},\"speed_m_s\":{speed},\"coverage\":{coverage},"
    + "\"heights_used\":{used},\"three_beam_heights\":{marked}"
}

fn profile_text(rotor: Str, low: Str, middle: Str, high: Str) -> Text {
  "\{\"time\":\"noon\",\"rotor\":\{\"status\":{rotor}},\"heights\":[\{\"height_m\":2.000,{low}},"
    + "\{\"height_m\":4.000,{middle}},\{\"height_m\":6.000,{high}}]}\n"
}

fn even_profile(rotor: Str, level: Str) -> Text { profile_text(rotor, level, level, level) }
fn rejected_profile(reason: Str) -> Text { even_profile(no_data, all_rejected(reason)) }

const sound_profile = even_profile(averaged(), four_beams())

// Runs the tool once on all the pings, and expects the profile that's beside each.
fn expect_profiles(site: Str, cases: [(Text, Text)]) {
  with_tool(() => {
    write_file("setup", site)
    expect run_command("--setup setup", input: cases.map(case => case.0).join(""))
      == CommandResult { stdout: cases.map(case => case.1).join("") }
  })
}

// The tests of summaries use that site too.
fn summarize(options: Str, pings: [Text]) -> CommandResult {
  run_command("--setup site {options}", input: pings.join(""))
}

fn with_site(site: Str = site_text, scene: fn()) {
  with_tool(() => {
    write_file("site", site)
    scene()
  })
}

fn clear(speeds: Str) -> Text { cell_text(speeds, "60,60,60,60") }
fn faint(speeds: Str) -> Text { cell_text(speeds, "40,40,40,40") }
fn at_time(time: Str, line: Str) -> Text { line.replace("noon", time) }

fn today(clock: Str, cells: [Text], pitch_deg: F64 = 0.0, depth_m: F64 = 20.0) -> Text {
  at_time("2027-01-08T{clock}Z", ping_text(cells, pitch_deg, depth_m: depth_m))
}

fn even_ping(time: Str, speeds: Str) -> Text {
  at_time(time, ping_text(four(clear(speeds)), depth_m: 20.0))
}

fn mean_text(east: Str, north: Str, speed: Str, toward: Str) -> Text {
  "\"averaged\",\"east_m_s\":{east},\"north_m_s\":{north},\"up_m_s\":0.000,"
    + "\"speed_m_s\":{speed},\"toward_deg\":{toward}"
}

fn due_north(speed: Str) -> Text { mean_text("0.000", speed, speed, "0.0") }

fn disc_text(
  mean: Str,
  power: Str,
  coverage: Str = "1.000",
  used: Int = 3,
  marked: Int = 0,
) -> Text {
  "{mean},\"power_speed_m_s\":{power},\"coverage\":{coverage},"
    + "\"heights_used\":{used},\"three_beam_heights\":{marked}"
}

fn row_text(flow: Str, good: Int, marked: Int) -> Text {
  "\"flow\":\{\"status\":{flow}},\"good_pings\":{good},\"three_beam_pings\":{marked}"
}

fn mean_row(mean: Str, turbulence: Str, good: Int, marked: Int = 0) -> Text {
  row_text("{mean},\"turbulence\":{turbulence}", good, marked)
}

fn rejected_row(reason: Str, good: Int = 0, marked: Int = 0) -> Text {
  row_text("\"rejected\",\"reason\":\"{reason}\"", good, marked)
}

fn summary_text(start: Str, pings: Int, rotor: Str, low: Str, middle: Str, high: Str) -> Text {
  profile_text(rotor, low, middle, high)
    .replace(`"time":"noon"`, "\"start\":\"{start}\",\"pings\":{pings}")
}

fn even_summary(start: Str, pings: Int, mean: Str, power: Str, turbulence: Str = "null") -> Text {
  row = mean_row(mean, turbulence, pings)
  summary_text(start, pings, disc_text(mean, power), row, row, row)
}

test "each period with pings gives a summary" with scenarios {
  with_site(scene: () => {
    expect summarize("--period 600", [
      even_ping("2027-01-08T12:00:00Z", "0.5,0,-0.5,0"),
      even_ping("2027-01-08T12:09:59.999Z", "1.5,0,-1.5,0"),
      even_ping("2027-01-08T12:10:00Z", "-2,1.5,2,-1.5"),
      even_ping("2027-01-08T13:04:00Z", "1,0,-1,0"),
      even_ping("2027-01-08T13:04:00Z", "1.5005,0,-1.5005,0"),
    ])
      == CommandResult {
        stdout: even_summary("2027-01-08T12:00:00Z", 2, due_north("2.000"), "2.410", "0.500")
          + even_summary(
            "2027-01-08T12:10:00Z",
            1,
            mean_text("3.000", "-4.000", "5.000", "143.1"),
            "5.000",
          )
          + even_summary("2027-01-08T13:00:00Z", 2, due_north("2.500"), "2.597", "0.200"),
      }

    expect summarize("--period 600", []) == CommandResult {}
  })
}

test "a turning tide and slack water have no direction" with scenarios {
  turning = mean_text("0.000", "0.000", "2.000", "null")
  slack = mean_text("0.000", "0.000", "0.000", "null")
  nearly_north = mean_text("-0.001", "2.000", "2.000", "0.0")
  veering = mean_text("-1.000", "-1.000", "2.000", "225.0")
  with_site(scene: () => {
    expect summarize("--period 60", [
      even_ping("2027-01-08T12:00:10Z", "1,0,-1,0"),
      even_ping("2027-01-08T12:00:20Z", "-1,0,1,0"),
      even_ping("2027-01-08T12:01:00Z", "0,0,0,0"),
      even_ping("2027-01-08T12:01:01Z", "0,0,0,0"),
      even_ping("2027-01-08T12:02:00Z", "1,-0.0005,-1,0.0005"),
      even_ping("2027-01-08T12:03:00Z", "0,-1,0,1"),
      even_ping("2027-01-08T12:03:01Z", "-1,0,1,0"),
    ])
      == CommandResult {
        stdout: even_summary("2027-01-08T12:00:00Z", 2, turning, "2.000", "0.000")
          + even_summary("2027-01-08T12:01:00Z", 2, slack, "0.000")
          + even_summary("2027-01-08T12:02:00Z", 1, nearly_north, "2.000")
          + even_summary("2027-01-08T12:03:00Z", 2, veering, "2.000", "0.000"),
      }
  })
}

// They flow north at 1, 2, 3 and 4 m/s. All are good at 2 m, the first two at 4 m and the first at
// 6 m.
fn patchy_pings() -> List<Text> {
  (one, two, three, fast) = ("0.5,0,-0.5,0", "1,0,-1,0", "1.5,0,-1.5,0", "2,0,-2,0")
  [
    today("12:00:00", [clear("0.5,null,-0.5,0"), clear(one), clear("0.5,0,-0.5,null"), clear(one)]),
    today("12:01:00", [clear(two), clear(two), faint(two), clear(two)]),
    today("12:02:00", [clear(three), clear("null,null,-1.5,0"), faint(three), clear(three)]),
    today("12:03:00", [clear(fast), faint(fast), faint(fast), clear(fast)]),
  ]
}

const patchy_low = mean_row(due_north("2.500"), "0.447", 4, 1)
const patchy_middle = mean_row(due_north("1.500"), "0.333", 2)

test "by default, a height needs half of the pings" with scenarios {
  with_site(scene: () => {
    expect summarize("--period 600", patchy_pings()) == CommandResult {
      stdout: summary_text(
        "2027-01-08T12:00:00Z",
        4,
        disc_text(due_north("1.743"), "2.117", "0.804", 2, 1),
        patchy_low,
        patchy_middle,
        rejected_row("too_few_pings", 1, 1),
      ),
    }
  })
}

test "with --min-good 0, a height needs one ping, and tilted pings still count" with scenarios {
  slow = "0.5,0,-0.5,0"
  pings = patchy_pings() + [
    today("12:04:00", four(clear(slow)), pitch_deg: 40.0),
    today("12:10:00", [faint(slow), faint(slow), faint(slow), clear(slow)]),
    today("12:11:00", [faint(slow), clear("null,null,-0.5,0"), clear(slow), clear(slow)], 0.0, 5.5),
    today("12:12:00", four(clear(slow)), pitch_deg: 40.0),
  ]
  first = summary_text(
    "2027-01-08T12:00:00Z",
    5,
    disc_text(due_north("1.598"), "1.985", marked: 2),
    patchy_low,
    patchy_middle,
    mean_row(due_north("1.000"), "null", 1, 1),
  )
  tilted = rejected_row("too_tilted")
  second =
    summary_text("2027-01-08T12:10:00Z", 3, no_data, rejected_row("weak_echo"), tilted, tilted)
  with_site(site_with(`"max_tilt_deg":15`), () => {
    expect summarize("--period 600 --min-good 0", pings) == CommandResult { stdout: first + second }
  })
}

test "a line without a real time is skipped, and doesn't end its period" with scenarios {
  message = `"time": must be a real date and time like 2027-01-08T12:00:00Z`
  eastward = mean_text("2.000", "0.000", "2.000", "90.0")
  with_site(scene: () => {
    expect summarize("--period 3600", [
      even_ping("2026-12-31T20:30:00-04:00", "0,0.5,0,-0.5"),
      even_ping("noon", "0,2.5,0,-2.5"),
      even_ping("2027-02-29T00:00:00Z", "0,2.5,0,-2.5"),
      even_ping("2027-01-01T00:20:00", "0,2.5,0,-2.5"),
      even_ping("2027-01-01T00:10:00.25Z", "0,1,0,-1"),
      even_ping("2027-01-01T06:15:00+05:30", "0,1.5,0,-1.5"),
    ])
      == CommandResult {
        exit_code: 1,
        stdout: even_summary("2027-01-01T00:00:00Z", 3, eastward, "2.289", "0.408"),
        stderr: [2, 3, 4].map(line => "straighten: skipped line {line}: {message}\n").join(""),
      }
  })
}

test "a clock's glitch splits a period, and loses nothing" with scenarios {
  with_site(scene: () => {
    expect summarize("--period 600", [
      even_ping("2027-01-08T12:00:00Z", "0.5,0,-0.5,0"),
      even_ping("2000-01-01T00:00:07Z", "1,0,-1,0"),
      even_ping("2027-01-08T12:00:02Z", "1.5,0,-1.5,0"),
    ])
      == CommandResult {
        stdout: even_summary("2027-01-08T12:00:00Z", 1, due_north("1.000"), "1.000")
          + even_summary("2000-01-01T00:00:00Z", 1, due_north("2.000"), "2.000")
          + even_summary("2027-01-08T12:00:00Z", 1, due_north("3.000"), "3.000"),
      }
  })
}

const noon_ping = even_ping("2027-01-08T12:00:00Z", "0.5,0,-0.5,0")
const noon_summary = even_summary("2027-01-08T12:00:00Z", 1, due_north("1.000"), "1.000")

test "a summary comes out as soon as another period's ping arrives" with scenarios {
  with_site(scene: () => {
    process = start_command("-s site --period 1 --min-good 100")
    process.type_text(noon_ping)
    expect not becomes_true(1s, () => process.stdout() != "")
    process.type_text(noon_ping.replace(":00Z", ":01Z"))
    expect becomes_true(1s, () => process.stdout() == noon_summary)
    process.close_input()
    expect process.wait_for_exit(1s) == 0
  })
}

test "the pings before a failed read still get their summary"
    with Stdin = FakeStdin.new(noon_ping), Stdout = FakeStdout.new() {
  var input = io.stdin()
  _ = input.fill(noon_ping.size)
  Stdin.read_into.answer_next(:failed(:denied))
  summarizer = Summarizer(setup.parse(site_text), 600, 50)
  expect write_summaries(input, summarizer) fails io.Error { reason: :denied, .. }
  expect Stdout.out == noon_summary.bytes
}

// The tests of filling share a site with heights of 2, 4, 6 and 8 m, all in the rotor.
fn filling_site(fill_dropouts: Str = "true") -> Text {
  site_with("\"fill_dropouts\":{fill_dropouts}")
    .replace(`"highest_m":6`, `"highest_m":8`)
    .replace(`"hub_height_m":4,"diameter_m":4`, `"hub_height_m":5,"diameter_m":6`)
}

const usual_shear = [0.4, 0.6, 0.7, 0.8, 0.85]

// The flow is 0.4 m/s to the east, and the forward beam has these speeds. Each gap is the cell and
// the beam of a speed that's null.
fn sheared_cells(gaps: [(Int, Int)], forward: [F64] = usual_shear) -> List<Text> {
  List.filled_by(forward.size, at => {
    speeds = [forward[at], 0.2, -forward[at], -0.2]
    written = [0, 1, 2, 3].map(beam => if gaps.has((at, beam)) { "null" } else { "{speeds[beam]}" })
    clear(written.join(","))
  })
}

fn sheared_ping(cells: [Text]) -> Text { ping_text(cells, depth_m: 20.0) }

fn flow_text(north: Str, up: Str = "0.000", east: Str = "0.400") -> Text {
  "\"east_m_s\":{east},\"north_m_s\":{north},\"up_m_s\":{up}"
}

fn without_beam(lost: Int, flow: Str) -> Text {
  beams = [0, 1, 2, 3].map(beam => if beam == lost { `"missing"` } else { "null" })
  level_text("three_beams", flow, beams.join(","))
}

fn tall_profile(rotor: Str, rows: [Text; 4]) -> Text {
  profile_text(rotor, rows[0], rows[1], "{rows[2]}},\{\"height_m\":8.000,{rows[3]}")
}

// These are what the usual shear gives when the forward beam's second cell drops out.
const filled_2_m = four_beams(flow_text("0.854", "-0.002"))
const filled_4_m = four_beams(flow_text("1.227", "-0.010"))
const unfilled_2_m = four_beams(flow_text("0.831", "-0.009"))
const unfilled_4_m = without_beam(0, flow_text("1.262"))
const whole_6_m = four_beams(flow_text("1.493"))
const whole_8_m = four_beams(flow_text("1.662"))

const filled_profile = tall_profile(averaged(flow_text("1.338", "-0.004"), "1.398", used: 4), [
  filled_2_m,
  filled_4_m,
  whole_6_m,
  whole_8_m,
])

test "lone dropouts are filled in one beam, in two or in a whole cell" with scenarios {
  var blanked = sheared_cells([], [0.48, 0.72, 0.84, 0.96, 1.02])
  blanked[1] = cell_text("null,null,null,null", "null,null,null,null")
  expect_profiles(filling_site(), [
    (sheared_ping(sheared_cells([(1, 0)])), filled_profile),
    (sheared_ping(sheared_cells([(1, 0), (1, 1)])), filled_profile),
    (
      sheared_ping(blanked),
      tall_profile(averaged(flow_text("1.588"), "1.639", used: 4), [
        four_beams(flow_text("1.016")),
        four_beams(flow_text("1.431")),
        four_beams(flow_text("1.791")),
        four_beams(flow_text("1.994")),
      ]),
    ),
  ])
}

test "nothing is filled if fill_dropouts is false or left out" with scenarios {
  site = each(filling_site("false"), filling_site().replace(`"fill_dropouts":true,`, ""))
  lost_4_m = level_text("rejected", `"reason":"missing"`, `"missing","missing",null,null`)
  expect_profiles(site, [
    (
      sheared_ping(sheared_cells([(1, 0)])),
      tall_profile(averaged(flow_text("1.349", "-0.001"), "1.409", used: 4, marked: 1), [
        unfilled_2_m,
        unfilled_4_m,
        whole_6_m,
        whole_8_m,
      ]),
    ),
    (
      sheared_ping(sheared_cells([(1, 0), (1, 1)])),
      tall_profile(averaged(flow_text("1.404", "-0.002"), "1.463", "0.609"), [
        unfilled_2_m,
        lost_4_m,
        whole_6_m,
        whole_8_m,
      ]),
    ),
  ])
}

test "a speed with no echo is replaced, and every other cell may be filled" with scenarios {
  var unheard = sheared_cells([])
  unheard[1] = cell_text("0.9,0.2,-0.6,-0.2", "null,60,60,60")
  expect_profiles(filling_site(), [
    (sheared_ping(unheard), filled_profile),
    (
      sheared_ping(sheared_cells([(1, 0), (3, 0)])),
      tall_profile(averaged(flow_text("1.332", "-0.006"), "1.393", used: 4), [
        filled_2_m,
        filled_4_m,
        four_beams(flow_text("1.481", "-0.003")),
        four_beams(flow_text("1.652", "-0.003")),
      ]),
    ),
  ])
}

test "two dropouts in a row stay missing, as does one in the first or last cell" with scenarios {
  expect_profiles(filling_site(), [
    (
      sheared_ping(sheared_cells([(1, 0), (2, 0)])),
      tall_profile(averaged(flow_text("1.349", "-0.001"), "1.409", used: 4, marked: 2), [
        unfilled_2_m,
        unfilled_4_m,
        without_beam(0, flow_text("1.493")),
        whole_8_m,
      ]),
    ),
    (
      sheared_ping(sheared_cells([(0, 0), (3, 2)], usual_shear[..4])),
      tall_profile(averaged(flow_text("1.293", "0.006"), "1.355", "0.890", marked: 1), [
        without_beam(0, flow_text("0.862")),
        four_beams(flow_text("1.262")),
        four_beams(flow_text("1.446", "0.013")),
        all_rejected("out_of_range"),
      ]),
    ),
    (
      sheared_ping(sheared_cells([(1, 0), (1, 1), (2, 1)])),
      tall_profile(
        averaged(flow_text("1.338", "-0.008", east: "0.386"), "1.394", used: 4, marked: 2),
        [
          filled_2_m,
          without_beam(1, flow_text("1.227", "-0.020", east: "0.365")),
          without_beam(1, flow_text("1.493")),
          whole_8_m,
        ],
      ),
    ),
  ])
}

test "a filled beam is checked for a misfit" with scenarios {
  gap = cell_text("null,0,-1,0")
  expect_profiles(site_with(`"fill_dropouts":true,"max_misfit_m_s":0.2`), [
    (ping_text([sound_cell, gap, sound_cell, sound_cell]), sound_profile),
    (ping_text([stuck_cell, gap, stuck_cell, stuck_cell]), rejected_profile("beams_disagree")),
  ])
}

fn sheared_mean(north: Str, up: Str, speed: Str, toward: Str) -> Text {
  "\"averaged\",{flow_text(north, up)},\"speed_m_s\":{speed},\"toward_deg\":{toward}"
}

test "a filled beam counts as good in a summary" with scenarios {
  pings = [
    today("12:00:00", sheared_cells([])),
    today("12:01:00", sheared_cells([(1, 0), (1, 1)], [0.8, 1.2, 1.4, 1.6, 1.7])),
    today("12:02:00", sheared_cells([(1, 0), (2, 0), (3, 2)], [0.6, 0.9, 1.05, 1.2, 1.275])),
  ]
  rotor = disc_text(sheared_mean("2.012", "-0.003", "2.055", "11.2"), "2.237", used: 4, marked: 2)
  expected = tall_profile(rotor, [
    mean_row(sheared_mean("1.272", "-0.006", "1.338", "17.5"), "0.246", 3),
    mean_row(sheared_mean("1.870", "-0.007", "1.915", "12.1"), "0.248", 3, 1),
    mean_row(sheared_mean("2.228", "0.000", "2.266", "10.2"), "0.264", 3, 1),
    mean_row(sheared_mean("2.488", "0.001", "2.523", "9.1"), "0.265", 3),
  ]).replace(`"time":"noon"`, `"start":"2027-01-08T12:00:00Z","pings":3`)
  with_site(filling_site(), () => {
    expect summarize("--period 600 --min-good 100", pings) == CommandResult { stdout: expected }
  })
}

// The remaining tests use example/setup.json, whose heights are 4, 8, 12, 16, 20 and 24 m.
const example_text = `{"instrument":{"height_m":0.6,"first_cell_m":3,"cell_size_m":2,"beams":[`
  + `{"slant_deg":20,"azimuth_deg":0},{"slant_deg":20,"azimuth_deg":90},`
  + `{"slant_deg":20,"azimuth_deg":180},{"slant_deg":20,"azimuth_deg":270}],`
  + `"heading_offset_deg":-17},`
  + `"screening":{"min_echo":50,"spike_echo":30,"spike_speed_m_s":0.8,"surface_margin_m":1},`
  + `"heights":{"lowest_m":4,"highest_m":24,"step_m":4},`
  + `"rotor":{"hub_height_m":12,"diameter_m":14}}`

fn example_with(fields: Str) -> Text { example_text.replace(`"min_echo"`, fields + `,"min_echo"`) }

// By default, the flow is 2 m/s to the east.
fn cell_run(count: Size, speeds: Str = "0,0.684,0,-0.684", echoes: Str = "90,90,90,90") -> Text {
  List.filled(count, cell_text(speeds, echoes)).join(",")
}

fn example_ping(runs: [Text], depth_m: F64 = 30.0) -> Text {
  ping_text(runs, depth_m: depth_m).replace(`"heading_deg":0`, `"heading_deg":17`)
}

const due_east = `"east_m_s":2.000,"north_m_s":0.000,"up_m_s":0.000`
const four_east = four_beams(due_east)

fn example_profile(rotor: Str, rows: [Text; 6]) -> Text {
  listed = List.filled_by(6, at => "\{\"height_m\":{4 * (at + 1)}.000,{rows[at]}}").join(",")
  "\{\"time\":\"noon\",\"rotor\":\{\"status\":{rotor}},\"heights\":[{listed}]}\n"
}

const east_profile = example_profile(averaged(due_east, used: 5), [four_east; 6])

// The second beam is stuck at 0, or the fourth has no speed.
fn stuck_run(count: Size) -> Text { cell_run(count, "0,0,0,-0.684") }

const stuck_cells: List<Text> = [stuck_run(5), cell_run(1, "0,0,0,null"), stuck_run(6)]

// The pings that are good all flow east at 2 m/s.
fn east_summary(start: Str, pings: Int, good: Int) -> Text {
  mean = mean_text("2.000", "0.000", "2.000", "90.0")
  row = mean_row(mean, if good == 1 { "null" } else { "0.000" }, good)
  example_profile(disc_text(mean, "2.000", used: 5), [row; 6])
    .replace(`"time":"noon"`, "\"start\":\"{start}\",\"pings\":{pings}")
}

fn east_ping(time: Str) -> Text { at_time(time, example_ping([cell_run(12)])) }

const noon = "2027-01-08T12:00:00Z"

test "a stuck beam's three-beam height doesn't lower a summary" with scenarios {
  with_site(example_with(`"max_misfit_m_s":0.05`), () => {
    expect summarize("--period 600", [east_ping(noon), at_time(noon, example_ping(stuck_cells))])
      == CommandResult { stdout: east_summary(noon, 2, good: 1) }
  })
}

const with_code = `"no_reading_m_s":-9.99`
const coded_ping = example_ping([cell_run(12, "-9.99,-9.99,-9.99,-9.99")])

test "a ping of codes for no reading doesn't count as still water in a summary" with scenarios {
  good = each(2, 9)
  var pings = List.filled(good, east_ping(noon))
  pings.insert(1, at_time(noon, coded_ping))
  with_site(example_with(with_code), () => {
    expect summarize("--period 600", pings)
      == CommandResult { stdout: east_summary(noon, good + 1, good) }
  })
}

const later = "2027-01-08T12:10:00Z"

test "stopping a live feed writes the open period, and drops a line that's partly arrived"
    with scenarios {
  (signal, exit_code) = each((SignalKind.int, 130), (SignalKind.term, 143))
  partial = each("", east_ping(later).first_bytes(200), east_ping(later).trim())
  with_site(example_text, () => {
    process = start_command("-s site --period 600")
    process.type_text(east_ping(noon) + partial)
    expect process.wait_for_exit(1s) is none
    process.signal(signal)
    expect process.wait_for_exit(1s) == exit_code
    expect (process.stdout(), process.stderr()) == (east_summary(noon, 1, good: 1), "")
  })
}

test "a stop writes nothing more if no period is open" with scenarios {
  (options, input, output) = each(("--period 600", "", ""), ("", east_ping("noon"), east_profile))
  with_site(example_text, () => {
    process = start_command("-s site {options}")
    process.type_text(input)
    expect process.wait_for_exit(1s) is none
    process.signal(:int)
    expect process.wait_for_exit(1s) == 130
    expect (process.stdout(), process.stderr()) == (output, "")
  })
}

type Percentile = Int where 0 <= it <= 100
type Arrival = now | next_period | damaged | blank

test "a stop gives the summaries of just the whole lines that came before it" (
  arrivals: [Arrival; 6],
  sent: Percentile,
  is_ctrl_c: Bool,
) with scenarios {
  feed = arrivals
    .map(arrival => match arrival {
      :now => noon_ping
      :next_period => noon_ping.replace(noon, later)
      :damaged => "damaged\n"
      :blank => "\n"
    })
    .join("")
  arrived = feed.first_bytes(feed.size * sent / 100)
  whole_lines = arrived.first_bytes((arrived.find_last('\n') else -1) + 1)
  with_site(scene: () => {
    process = start_command("-s site --period 600")
    process.type_text(arrived)
    expect process.wait_for_exit(1s) is none
    process.signal(if is_ctrl_c { :int } else { :term })
    expect process.wait_for_exit(1s) == if is_ctrl_c { 130 } else { 143 }

    unstopped = run_command("-s site --period 600", input: whole_lines)
    expect (process.stdout(), process.stderr()) == (unstopped.stdout, unstopped.stderr)
  })
}

test "a leap second before the year 0000 is skipped, and costs no other ping" with scenarios {
  message = `"time": must be a real date and time like 2027-01-08T12:00:00Z`
  pings = [
    east_ping(noon),
    east_ping("0000-01-01T00:59:60+01:00"),
    east_ping("2027-01-08T12:00:01Z"),
  ]
  with_site(example_text, () => {
    expect summarize("--period 600", pings) == CommandResult {
      exit_code: 1,
      stdout: east_summary(noon, 2, good: 2),
      stderr: "straighten: skipped line 2: {message}\n",
    }
  })
}

test "the leap second at the end of 9999 counts in that day's last period" with scenarios {
  pings = [east_ping("9999-12-31T23:59:59Z"), east_ping("9999-12-31T23:59:60Z")]
  with_site(example_text, () => {
    expect summarize("--period 600", pings)
      == CommandResult { stdout: east_summary("9999-12-31T23:50:00Z", 2, good: 2) }
  })
}
