const axis = Beam { slant_deg: 0.0, azimuth_deg: 0.0 }
const cos_30 = 0.8660254037844386

fn is_near(a: Vector, b: Vector) -> Bool { (a - b).length() < 1e-9 }

fn head(slant_deg: Slant, azimuths: [Bearing; 4]) -> [Beam; 4] {
  by_beam(beam => Beam { slant_deg, azimuth_deg: azimuths[beam] })
}

test "azimuth and heading both turn clockwise from north" {
  forward = Beam { slant_deg: 30.0, azimuth_deg: 0.0 }
  right = Beam { slant_deg: 30.0, azimuth_deg: 90.0 }
  facing_east = Attitude { ..level, heading_deg: 90.0 }
  expect is_near(forward.direction(level), vec3(0.0, 0.5, cos_30))
  expect is_near(right.direction(level), vec3(0.5, 0.0, cos_30))
  expect is_near(forward.direction(facing_east), vec3(0.5, 0.0, cos_30))
  expect is_near(right.direction(facing_east), vec3(0.0, -0.5, cos_30))
}

test "pitch leans the axis backward, and roll leans it to the right" {
  expect is_near(axis.direction(Attitude { ..level, pitch_deg: 30.0 }), vec3(0.0, -0.5, cos_30))
  expect is_near(axis.direction(Attitude { ..level, roll_deg: 30.0 }), vec3(0.5, 0.0, cos_30))
}

test "roll is about the forward axis, wherever heading and pitch have put that" {
  attitude = Attitude { heading_deg: 90.0, pitch_deg: 30.0, roll_deg: 30.0 }
  expect is_near(axis.direction(attitude), vec3(-0.5 * cos_30, -0.5, 0.75))
}

test "no attitude stretches a beam or bends the head" (
  a: Beam,
  b: Beam,
  heading_deg: Bearing,
  pitch_deg: Pitch,
  roll_deg: Roll,
) {
  attitude = Attitude { heading_deg, pitch_deg, roll_deg }
  expect (a.direction(attitude).length() - 1.0).abs() < 1e-9
  cosine = a.direction(level).dot(b.direction(level))
  expect (a.direction(attitude).dot(b.direction(attitude)) - cosine).abs() < 1e-9
}

expect any_three_suffice(head(20.0, [270.0, 90.0, 0.0, 180.0]))
expect any_three_suffice(head(5.0, [45.0, 135.0, 225.0, 315.0]))
expect not any_three_suffice(head(0.0, [0.0, 90.0, 180.0, 270.0]))

test "two beams that point the same way don't suffice" {
  var azimuths: [Bearing; 4] = [0.0, 90.0, 180.0, 270.0]
  original = each(0..4)
  azimuths[(original + each(1..4)) % 4] = azimuths[original]
  expect not any_three_suffice(head(20.0, azimuths))
}

test "a beam only crosses heights that it rises to" {
  // The first cell is centered on the transducers, so half of it is behind them.
  beams = head(20.0, [0.0, 90.0, 180.0, 270.0])
  instrument = Instrument { height_m: 1.0, beams, first_cell_m: 0.0, cell_size_m: 2.0 }
  rising = vec3(cos_30, 0.0, 0.5)
  expect instrument.crossing(rising, 4.0) == 3.0
  expect instrument.crossing(rising, 1.0) == 0.0
  expect instrument.crossing(rising, 0.9) is none
  expect instrument.crossing(vec3(1.0, 0.0, 0.0), 1.1) is none
  expect instrument.crossing(vec3(cos_30, 0.0, -0.5), 1.1) is none
}

test "a beam that's tipped level crosses no height, and one just short of that does" {
  (azimuth_deg, pitch, roll) =
    each((0.0, -1.0, 0.0), (90.0, 0.0, 1.0), (180.0, 1.0, 0.0), (270.0, 0.0, -1.0))
  beams = head(20.0, [0.0, 90.0, 180.0, 270.0])
  instrument = Instrument { height_m: 1.0, beams, first_cell_m: 0.0, cell_size_m: 2.0 }
  for tenths in 0..900 {
    beam = Beam { slant_deg: F64(tenths) / 10.0, azimuth_deg }
    for rise_deg in [0.0, 0.000_001] {
      tilt_deg = F64(900 - tenths) / 10.0 - rise_deg
      attitude = Attitude { ..level, pitch_deg: pitch * tilt_deg, roll_deg: roll * tilt_deg }
      expect (instrument.crossing(beam.direction(attitude), 1.0) is none) == (rise_deg == 0.0)
    }
  }
}

expect tilt_deg(12.0, 12.0).is_near(16.908, 0.001)

test "a pitch or a roll alone is the whole tilt" (pitch_deg: Pitch, roll_deg: Roll) {
  expect tilt_deg(pitch_deg, 0.0).is_near(pitch_deg.abs(), 1e-12)
  expect tilt_deg(0.0, roll_deg).is_near(roll_deg.abs(), 1e-12)
}

test "a tilt's cosine is the product of the pitch's and the roll's" (
  pitch_deg: Pitch,
  roll_deg: Roll,
) {
  tilt = tilt_deg(pitch_deg, roll_deg)
  expect 0.0 <= tilt <= 180.0
  product = pitch_deg.to_radians().cos() * roll_deg.to_radians().cos()
  expect tilt.to_radians().cos().is_near(product, 1e-12)
}
