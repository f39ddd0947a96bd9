import ./geometry { Attitude, Beam, Bearing, Pitch, Roll, Slant, level }

// The beams point forward, right, backward and left.
fn directions(slant_deg: Slant, attitude: Attitude) -> List<Vector> {
  [0.0, 90.0, 180.0, 270.0].map(azimuth_deg => Beam { slant_deg, azimuth_deg }.direction(attitude))
}

fn fit_level(slant_deg: Slant, speeds: [F64]) -> Velocity {
  require speeds.size >= 3

  all = directions(slant_deg, level)
  fit(List.filled_by(speeds.size, beam => BeamSpeed {
    direction: all[beam],
    speed_m_s: speeds[beam],
  }))
}

// Opposite beams' difference over 2 sin 30°, and the sum of all four over 4 cos 30°.
test "four beams that disagree give the textbook answer" {
  expect fit_level(30.0, [1.0, 0.6, -0.5, -0.1])
    == Velocity { east_m_s: 0.7, north_m_s: 1.5, up_m_s: 0.289 }
}

test "three beams are fitted exactly" {
  expect fit_level(30.0, [1.0, 0.6, -1.0]) == Velocity { east_m_s: 1.2, north_m_s: 2, up_m_s: 0 }
}

test "any three beams, or all four, recover the flow at any attitude" (
  flow: Velocity,
  heading_deg: Bearing,
  pitch_deg: Pitch,
  roll_deg: Roll,
  lost: u8?,
) {
  vector = vec3(F64(flow.east_m_s), F64(flow.north_m_s), F64(flow.up_m_s))
  var beams = directions(20.0, Attitude { heading_deg, pitch_deg, roll_deg })
    .map(direction => BeamSpeed { direction, speed_m_s: direction.dot(vector) })
  if lost is some(beam) { _ = beams.remove(beam % 4) }
  expect fit(beams) == flow
}

test "the horizontal speed is the nearest millimetre a second to the true one" (flow: Velocity) {
  // Over 10,000 m/s, which is out of Speed's range, takes parts that no head can give.
  east_m_s = flow.east_m_s.div(2, :floor)
  north_m_s = flow.north_m_s.div(2, :floor)
  speed = Velocity { ..flow, east_m_s, north_m_s }.horizontal_speed().units
  square = east_m_s.units.pow(2) + north_m_s.units.pow(2)
  expect max(2 * speed - 1, 0).pow(2) <= 4 * square < (2 * speed + 1).pow(2) and speed >= 0
}

fn toward(east_m_s: Speed, north_m_s: Speed) -> Direction? {
  Velocity { east_m_s, north_m_s, up_m_s: 1 }.toward_deg()
}

test "a direction is clockwise from north, and under 360" {
  expect [toward(0, 1), toward(1, 0), toward(0, -1), toward(-1, 0)] == [0, 90, 180, 270]
  expect [toward(3, -4), toward(-0.001, -2), toward(-0.002, 2)] == [143.1, 180, 359.9]
  expect toward(-0.001, 2) == 0
  expect toward(0, 0) is none
}
