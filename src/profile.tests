// These tests put an instrument in a made-up sea, work out what it would read, and expect the sea's
// flow back. The sea has its own geometry, by quaternions, and calls none of the program's.
import vectors { vec3 }
import extra/space { Quat }
import ./fixtures
import ./geometry { Beam, Instrument, Vector }
import ./heights { Heights }
import ./ping { Cell }
import ./rotor { Rotor }
import ./screening/settings { Settings }
import ./velocity { Velocity }

// The head is uneven, so that symmetry can't hide a swapped beam or sign.
const site = Setup {
  instrument: Instrument {
    ..fixtures.instrument,
    beams: [
      Beam { slant_deg: 20.0, azimuth_deg: 310.0 },
      Beam { slant_deg: 25.0, azimuth_deg: 135.0 },
      Beam { slant_deg: 22.0, azimuth_deg: 40.0 },
      Beam { slant_deg: 19.0, azimuth_deg: 228.0 },
    ],
  },
  screening: fixtures.usual,
  heights: Heights { lowest_m: 0, highest_m: 30, step_m: 0.5 },
  rotor: Rotor { hub_height_m: 12, diameter_m: 16 },
}

const cell_count = 40

type Heading = Int where 0 <= it < 360
type Tilt = Int where -15 <= it <= 15
type Depth = Int where 0 <= it <= 50
type CellNumber = Int where 0 <= it < cell_count
type BeamNumber = Int where 0 <= it < 4

data Pose { heading: Heading, pitch: Tilt, roll: Tilt }

fn turn(axis: Vector, degrees: F64, vector: Vector) -> Vector {
  rotation = Quat.from_axis_angle(axis, degrees.to_radians()) else panic("the axis has a length")
  rotation.rotate(vector)
}

fn Pose.aim(self, beam: Beam) -> Vector {
  (east, north, up) = (vec3(1.0, 0.0, 0.0), vec3(0.0, 1.0, 0.0), vec3(0.0, 0.0, 1.0))
  on_head = turn(up, -beam.azimuth_deg, turn(east, -beam.slant_deg, up))
  turn(up, -F64(@heading), turn(east, F64(@pitch), turn(north, F64(@roll), on_head)))
}

fn sheared(height_m: F64) -> Vector {
  vec3(1.0 + 0.08 * height_m, 0.5 - 0.04 * height_m, 0.004 * height_m)
}

fn uniform(_height_m: F64) -> Vector { vec3(-3.0, 4.0, 0.1) }

const uniform_velocity = Velocity { east_m_s: -3, north_m_s: 4, up_m_s: 0.1 }

fn listen(
  pose: Pose,
  depth: Depth,
  flow_at: fn(F64) -> Vector,
  instrument: Instrument = site.instrument,
) -> Ping {
  var cells = List.filled(cell_count, Cell { speed_m_s: [none; 4], echo: [100.0; 4] })
  for at, edit cell in cells {
    distance_m = instrument.first_cell_m + F64(at) * instrument.cell_size_m
    for number, beam in instrument.beams {
      aim = pose.aim(beam)
      cell.speed_m_s[number] = flow_at(instrument.height_m + distance_m * aim.z).dot(aim)
    }
  }

  Ping {
    time: "noon",
    heading_deg: F64(pose.heading),
    pitch_deg: F64(pose.pitch),
    roll_deg: F64(pose.roll),
    depth_m: F64(depth),
    cells,
  }
}

// Weak echoes come anywhere, and a fish comes alone in its cell.
data Faults { weak: List<(CellNumber, BeamNumber)>, fish: List<(CellNumber, BeamNumber)> }

// Gives a wrong speed to each faulty reading, and to each that the surface drowns.
fn spoil(take clean: Ping, faults: Faults, wrong_m_s: F64) -> Ping {
  var spoiled = clean
  for (at, beam) in faults.weak { spoiled.cells[at].echo[beam] = 20.0 }
  for (at, beam) in faults.fish {
    if spoiled.cells[at].echo.all(echo => echo == 100.0) { spoiled.cells[at].echo[beam] = 170.0 }
  }

  depth_m = spoiled.depth_m
  for at, edit cell in spoiled.cells {
    for beam in 0..4 {
      if cell.echo[beam] != 100.0 or F64(at) + 2.5 > depth_m { cell.speed_m_s[beam] = wrong_m_s }
    }
  }

  spoiled
}

test "a sheared current comes back at the right heights, however the instrument leans" (
  pose: Pose,
) {
  profile = straighten(listen(pose, 50, sheared), site)
  for level in profile.heights.filter(level => 2 <= level.height_m <= 25) {
    :four_beams(found) = level.flow else panic("a beam was lost at {level.height_m} m")
    vector = vec3(F64(found.east_m_s), F64(found.north_m_s), F64(found.up_m_s))
    expect (vector - sheared(F64(level.height_m))).length() < 1e-9
  }

  // Over a disc, an even shear averages to the flow at the hub.
  :averaged(mean) = profile.rotor else panic("there's no average")
  expect mean.velocity.value == Velocity { east_m_s: 1.96, north_m_s: 0.02, up_m_s: 0.048 }
  expect mean.extent.value.coverage == 1
}

test "faults cost heights, but leave every value and the average right" (
  pose: Pose,
  depth: Depth,
  faults: Faults,
) {
  profile = straighten(spoil(listen(pose, depth, uniform), faults, 0.0), site)
  expect profile.heights.map(level => level.height_m.units) == List.filled_by(61, at => at * 500)
  for found in profile.heights.filter_map(level => level.velocity()) {
    expect found == uniform_velocity
  }

  in_rotor =
    profile.heights.count(level => 4 <= level.height_m <= 20 and level.velocity() is not none)
  match profile.rotor {
    :no_data => expect in_rotor == 0
    :averaged(mean) => {
      expect (mean.velocity.value, mean.speed_m_s) == (uniform_velocity, 5)
      expect mean.extent.value.heights_used == in_rotor
      expect (mean.extent.value.coverage == 1) == (in_rotor == 33)
    }
  }
}

test "what a rejected reading says makes no difference" (
  pose: Pose,
  depth: Depth,
  faults: Faults,
  wrong_cm_s: i16,
) {
  clean = listen(pose, depth, sheared)
  expect straighten(spoil(clean, faults, 0.0), site)
    == straighten(spoil(clean, faults, F64(wrong_cm_s % 2000) / 100.0), site)
}

const filling_site = Setup { ..site, screening: Settings { ..site.screening, fill_dropouts: true } }

// Every other cell of each beam loses its speed, apart from the first and the last.
fn with_dropouts(take ping: Ping) -> Ping {
  for at in 1..cell_count - 1 {
    for beam in at % 2..4 by 2 { ping.cells[at].speed_m_s[beam] = none }
  }

  ping
}

test "filling gives back an even shear, however the instrument leans" (pose: Pose) {
  clean = listen(pose, 50, sheared)
  (whole, filled) = (straighten(clean, site), straighten(with_dropouts(clean), filling_site))
  expect filled == whole
}

test "what a rejected reading says makes no difference beside a dropout" (
  pose: Pose,
  depth: Depth,
  faults: Faults,
  wrong_cm_s: i16,
) {
  clean = listen(pose, depth, sheared)
  wrong_m_s = F64(wrong_cm_s % 2000) / 100.0
  expect straighten(with_dropouts(spoil(clean, faults, 0.0)), filling_site)
    == straighten(with_dropouts(spoil(clean, faults, wrong_m_s)), filling_site)
}

test "the code for no reading gives the same profile as null, whatever number it is" (
  pose: Pose,
  faults: Faults,
  gaps: List<(CellNumber, BeamNumber)>,
  fill_dropouts: Bool,
) {
  var with_nulls = spoil(listen(pose, 35, sheared), faults, 0.5), coding = site
  for (at, beam) in gaps { with_nulls.cells[at].speed_m_s[beam] = none }
  coding.screening.fill_dropouts = fill_dropouts
  expected = straighten(with_nulls, coding)
  for code in [-9.99, 0.0, 20.0, -32.768, 1e308] {
    var with_codes = copy with_nulls
    for (at, beam) in gaps { with_codes.cells[at].speed_m_s[beam] = code }
    coding.screening.no_reading_m_s = code
    expect straighten(with_codes, coding) == expected
  }
}

test "a depth that's too great changes no velocity, if the surface's echo is heard" (
  pose: Pose,
  surface: CellNumber,
  deaf: BeamNumber?,
  fill_dropouts: Bool,
) {
  // Cell n ends n + 2.5 m up, so this is the first that the true depth rules out.
  first_drowned = surface + 1
  var heard = with_dropouts(listen(pose, first_drowned + 2, sheared)), watchful = site
  for at in first_drowned..cell_count {
    // Beyond the surface, the echo fades again.
    heard.cells[at] = Cell {
      speed_m_s: [0.0; 4],
      echo: [if at == first_drowned { 210.0 } else { 100.0 }; 4],
    }

    if deaf is some(beam) { heard.cells[at].echo[beam] = none }
  }

  watchful.screening.fill_dropouts = fill_dropouts
  expected = straighten(heard, watchful)
  watchful.screening.surface_rise = 40.0
  found = straighten(Ping { ..heard, depth_m: 50.0 }, watchful)
  expect found.rotor == expected.rotor
  expect found.heights.map(level => level.velocity())
    == expected.heights.map(level => level.velocity())
}

// Echoes are just strong enough up to a cell, and too weak from there on.
fn fade(edit ping: Ping, from: Int) {
  for at, edit cell in ping.cells {
    cell.echo = [if at < from { 55.0 } else { 45.0 }; 4]
  }
}

// It swims too slowly to be a spike in speed, so only its echo gives it away.
fn add_slow_fish(edit ping: Ping, at: Int, beam: Int) {
  edit cell = ping.cells[at]
  cell.echo[beam] = 120.0
  cell.speed_m_s[beam] = cell.speed_m_s[beam].map(speed => speed + 0.9)
}

test "a fish where the echoes fade stays out of a leaning instrument's velocity" {
  beams = geometry.by_beam(beam => Beam { slant_deg: 20.0, azimuth_deg: F64(beam) * 90.0 })
  instrument = Instrument { ..fixtures.instrument, beams, first_cell_m: 1.0 }
  var ping =
    listen(Pose { heading: 0, pitch: 8, roll: 0 }, 50, _ => vec3(0.0, 3.0, 0.0), instrument)
  fade(edit ping, 19)
  add_slow_fish(edit ping, 19, 2)
  expect straighten(ping, Setup { ..site, instrument }).heights[36] == Level {
    height_m: 18,
    flow: :three_beams(Velocity { east_m_s: 0, north_m_s: 3, up_m_s: 0 }),
    beam_rejections: [none, none, :spike, none],
  }
}

test "a fish changes no value, wherever the echoes fade" (
  pose: Pose,
  fades_from: CellNumber,
  beam: BeamNumber,
) {
  for at in max(fades_from - 2, 0)..min(fades_from + 3, cell_count) {
    var ping = listen(pose, 50, uniform)
    fade(edit ping, fades_from)
    add_slow_fish(edit ping, at, beam)
    for found in straighten(ping, site).heights.filter_map(level => level.velocity()) {
      expect found == uniform_velocity
    }
  }
}

test "a fast fish just under the surface stays out of the rotor's average" {
  // Cell 17 is the last that's clear of the surface.
  var ping = listen(Pose { heading: 0, pitch: 0, roll: 0 }, 20, uniform)
  for at in 16..=17 { ping.cells[at].speed_m_s[1] = 3.0 }
  :averaged(mean) = straighten(ping, site).rotor else panic("there's no average")
  expect mean.velocity.value == uniform_velocity
}

// Finds the largest misfit without a fit. These weights make the four directions cancel, so any
// flow's speeds cancel too, and least squares shares what's left over in proportion to them.
fn worst_misfit(pose: Pose, speeds: [F64; 4]) -> F64 {
  weights = geometry.by_beam(beam => {
    aims = geometry.by_beam(next => pose.aim(site.instrument.beams[(beam + next) % 4]))
    aims[1].cross(aims[2]).dot(aims[3]) * if beam % 2 == 0 { 1.0 } else { -1.0 }
  })

  var left_over = 0.0, squares = 0.0, largest = 0.0
  for beam, weight in weights {
    left_over += weight * speeds[beam]
    squares += weight * weight
    largest = max(largest, weight.abs())
  }

  left_over.abs() * largest / squares
}

test "a stuck beam on an uneven, leaning head is judged by the largest of the misfits" (
  pose: Pose,
  stuck: BeamNumber,
) {
  var speeds = geometry.by_beam(beam => uniform(0.0).dot(pose.aim(site.instrument.beams[beam])))
  speeds[stuck] = 5.0
  var ping = listen(pose, 50, uniform), strict = site
  for edit cell in ping.cells { cell.speed_m_s[stuck] = speeds[stuck] }

  strict.screening.max_misfit_m_s = worst_misfit(pose, speeds)
  unchecked = straighten(ping, site)
  expect straighten(ping, strict) == unchecked

  strict.screening.max_misfit_m_s = worst_misfit(pose, speeds) - 2e-6
  checked = straighten(ping, strict)
  expect checked.rotor == :no_data
  for at, level in checked.heights {
    before = unchecked.heights[at]
    if before.flow is :rejected(_) {
      expect level == before
    } else {
      expect level.flow == :rejected(levels.Rejection { reason: :beams_disagree })
      for beam, reason in before.beam_rejections {
        expect level.beam_rejections[beam] == (reason else :beams_disagree)
      }
    }
  }
}

test "a beam that's seen to be stuck at two heights gets into no velocity at any" (
  pose: Pose,
  depth: Depth,
  faults: Faults,
  stuck: BeamNumber,
) {
  var ping = spoil(listen(pose, depth, uniform), faults, 0.0), strict = site
  for edit cell in ping.cells { cell.speed_m_s[stuck] = 5.0 }
  if straighten(ping, site).heights.count(level => level.flow is :four_beams(_)) < 2 { return }

  strict.screening.max_misfit_m_s = 0.05
  checked = straighten(ping, strict)
  expect checked.heights.size == 61 and checked.rotor == :no_data
  expect checked.heights.all(level => level.velocity() is none)
}
