// The tests in this folder run the real main on a simulated machine, with a file for each subject.
// A test picks a site, and asks it for pings, for the lines that they should give, and for a run.
import server/scenarios { CommandResult, run_command }
import ../main

// Sites

pub data Site {
  setup: Text,
  step_m: Int,  // between its heights, which start a step above the seabed
  heights: Size,
  heights_in_rotor: Int,
  north_deg: Int,  // the heading at which the instrument faces true north
}

// Its numbers are round, so that answers can be worked by hand. Four cells reach its heights.
pub const small = Site {
  setup: `{"instrument":{"height_m":0,"first_cell_m":2,"cell_size_m":2,"beams":[`
    + `{"slant_deg":30,"azimuth_deg":0},{"slant_deg":30,"azimuth_deg":90},`
    + `{"slant_deg":30,"azimuth_deg":180},{"slant_deg":30,"azimuth_deg":270}]},`
    + `"screening":{"min_echo":50,"spike_echo":30},`
    + `"heights":{"lowest_m":2,"highest_m":6,"step_m":2},`
    + `"rotor":{"hub_height_m":4,"diameter_m":4}}`,
  step_m: 2,
  heights: 3,
  heights_in_rotor: 3,
  north_deg: 0,
}

const example_file: [u8] = embed "../../example/setup.json"

// README.md's setup. Twelve cells reach its heights.
pub const example = Site {
  setup: example_file.utf8_lossy(),
  step_m: 4,
  heights: 6,
  heights_in_rotor: 5,
  north_deg: 17,
}

pub fn Site.replace(self, before: Str, after: Str) -> Site {
  require @setup.contains(before)

  Site { ..self, setup: @setup.replace(before, after) }
}

// Adds fields to the setup's section on screening.
pub fn Site.screened_by(self, fields: Str) -> Site {
  @replace(`"min_echo"`, fields + `,"min_echo"`)
}

// Pings

// The four beams' speeds in a flow of 2 m/s, to the north at the small site and to the east at the
// example.
pub const small_north = "1,0,-1,0"
pub const example_east = "0,0.684,0,-0.684"

// Returns a run of cells that are alike. Join runs with +.
pub fn cells(count: Size, speeds: Str, echoes: Str = "90,90,90,90") -> List<Text> {
  List.filled(count, `{"speed_m_s":[` + speeds + `],"echo":[` + echoes + "]}")
}

pub const noon = "2027-01-08T12:00:00Z"

// By default, the instrument is level, faces true north and is well under the surface.
pub fn Site.ping(
  self,
  readings: [Text],
  time: Str = noon,
  heading_deg: Int? = none,
  pitch_deg: F64 = 0.0,
  roll_deg: F64 = 0.0,
  depth_m: F64 = 30.0,
) -> Text {
  "\{\"time\":\"{time}\",\"heading_deg\":{heading_deg else @north_deg},\"pitch_deg\":{pitch_deg},"
    + "\"roll_deg\":{roll_deg},\"depth_m\":{depth_m},\"cells\":[{readings.join(",")}]}\n"
}

// Profiles

pub type Thousandths = Decimal(3)

pub fn velocity(east: Thousandths, north: Thousandths, up: Thousandths = 0) -> Text {
  "\"east_m_s\":{east},\"north_m_s\":{north},\"up_m_s\":{up}"
}

pub const due_north = velocity(0, 2)
pub const due_east = velocity(2, 0)

fn level(status: Str, details: Str, lost_beams: [Int], reason: Str) -> Text {
  beams = [0, 1, 2, 3].map(beam => if lost_beams.has(beam) { "\"{reason}\"" } else { "null" })
  "\"flow\":\{\"status\":\"{status}\",{details}},\"beam_rejections\":[{beams.join(",")}]"
}

pub fn four_beams(flow: Str) -> Text { level("four_beams", flow, [], "") }

pub fn three_beams(flow: Str, lost_beam: Int, reason: Str = "missing") -> Text {
  level("three_beams", flow, [lost_beam], reason)
}

pub fn rejected(reason: Str, lost_beams: [Int] = [0, 1, 2, 3]) -> Text {
  level("rejected", "\"reason\":\"{reason}\"", lost_beams, reason)
}

fn extent(used: Int, coverage: Thousandths, marked: Int) -> Text {
  "\"coverage\":{coverage},\"heights_used\":{used},\"three_beam_heights\":{marked}"
}

pub const no_data = `"status":"no_data"`

pub fn rotor(
  flow: Str,
  speed: Thousandths,
  used: Int,
  coverage: Thousandths = 1,
  marked: Int = 0,
) -> Text {
  "\"status\":\"averaged\",{flow},\"speed_m_s\":{speed},{extent(used, coverage, marked)}"
}

fn Site.line(self, first_fields: Str, disc: Str, rows: [Text]) -> Text {
  require rows.size == @heights

  listed = List.filled_by(@heights, at => { "\{\"height_m\":{@step_m * (at + 1)}.000,{rows[at]}}" })

  "\{{first_fields},\"rotor\":\{{disc}},\"heights\":[{listed.join(",")}]}\n"
}

pub fn Site.profile(self, disc: Str, levels: [Text], time: Str = noon) -> Text {
  @line("\"time\":\"{time}\"", disc, levels)
}

// Summaries

// The fields that a summary's heights and its rotor share. A direction or a turbulence is given as
// it's written, since it may be null.
pub fn mean(flow: Str, speed: Thousandths, toward: Str) -> Text {
  "\"status\":\"averaged\",{flow},\"speed_m_s\":{speed},\"toward_deg\":{toward}"
}

pub fn mean_rotor(
  average: Str,
  power_speed: Thousandths,
  used: Int,
  coverage: Thousandths = 1,
  marked: Int = 0,
) -> Text {
  "{average},\"power_speed_m_s\":{power_speed},{extent(used, coverage, marked)}"
}

fn row(flow: Str, good: Int, marked: Int) -> Text {
  "\"flow\":\{{flow}},\"good_pings\":{good},\"three_beam_pings\":{marked}"
}

pub fn mean_row(average: Str, turbulence: Str, good: Int, marked: Int = 0) -> Text {
  row("{average},\"turbulence\":{turbulence}", good, marked)
}

pub fn rejected_row(reason: Str, good: Int = 0, marked: Int = 0) -> Text {
  row("\"status\":\"rejected\",\"reason\":\"{reason}\"", good, marked)
}

pub fn Site.summary(self, start: Str, pings: Int, disc: Str, rows: [Text]) -> Text {
  @line("\"start\":\"{start}\",\"pings\":{pings}", disc, rows)
}

// A summary whose heights are all alike, and have four beams in every ping that wasn't lost.
pub fn Site.even_summary(
  self,
  start: Str,
  pings: Int,
  average: Str,
  power_speed: Thousandths,
  turbulence: Str = "null",
  lost: Int = 0,
) -> Text {
  rows = List.filled(@heights, mean_row(average, turbulence, pings - lost))
  @summary(start, pings, mean_rotor(average, power_speed, @heights_in_rotor), rows)
}

// Runs

// Plays a scene on a machine where the site's setup is in the file "setup".
pub fn Site.play(self, scene: fn()) {
  scenarios.run(main.main, autostart: false, files: [("setup", @setup)], scene)
}

// Runs the command once, with the lines on its standard input.
pub fn Site.run(self, lines: [Text], options: Str = "") -> CommandResult {
  var finished = CommandResult {}
  @play(() => finished = run_command("--setup setup {options}", input: lines.join("")))
  finished
}

// Runs the command once on all the pings, and expects the profile that's beside each.
pub fn Site.expect_profiles(self, cases: [(Text, Text)]) {
  expect @run(cases.map(case => case.0))
    == CommandResult { stdout: cases.map(case => case.1).join("") }
}
