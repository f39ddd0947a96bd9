import vectors { vec3 }
import ./fixtures { instrument, steady_ping, usual }

const steady = Velocity { east_m_s: 2, north_m_s: 1, up_m_s: 0 }

fn level_at(height_m: Height, ping: Ping) -> Level {
  measure(ping, [height_m], instrument, usual)[0]
}

fn flow_at(height_m: Height, ping: Ping) -> Flow { level_at(height_m, ping).flow }

fn rejected(reason: Reason) -> Flow { :rejected(Rejection { reason }) }

test "every mix of good and weak beams" {
  is_weak = [each(false, true), each(false, true), each(false, true), each(false, true)]
  var ping = steady_ping(9)
  for beam in 0..4 {
    if is_weak[beam] {
      ping.cells[4].echo[beam] = 10.0
      ping.cells[4].speed_m_s[beam] = 7.0
    }
  }

  level = level_at(5, ping)
  expect level.flow == match is_weak.count(weak => weak) {
    0 => Flow.four_beams(steady)
    1 => Flow.three_beams(steady)
    else => rejected(:weak_echo)
  }

  for beam in 0..4 {
    expect (level.beam_rejections[beam] == :weak_echo) == is_weak[beam]
  }
}

test "a loud fish in two beams gives no velocity when a third beam is dead" {
  var ping = steady_ping(9)
  for edit cell in ping.cells { cell.echo[3] = none }
  for at in 3..=5 {
    ping.cells[at].echo = [160.0, 160.0, 100.0, none]
    ping.cells[at].speed_m_s = [3.5, 4.0, -0.5, none]
  }

  expect flow_at(5, ping) == rejected(:spike)
}

test "a height that the beams don't measure has its reason" {
  expect flow_at(0, steady_ping(9)) == rejected(:out_of_range)
  expect flow_at(1, steady_ping(9)) == rejected(:out_of_range)
  expect flow_at(10, steady_ping(9)) == rejected(:out_of_range)
  expect flow_at(5, steady_ping(0)) == rejected(:out_of_range)
  expect flow_at(8, steady_ping(9, depth_m: 8.0)) == rejected(:near_surface)
  expect flow_at(8.001, steady_ping(9, depth_m: 8.0)) == rejected(:above_surface)
}

test "an instrument that has fallen over measures nothing" {
  ping = Ping { ..steady_ping(9), roll_deg: each(90.0, -90.0, 180.0) }
  expect flow_at(each(0, 0.5, 3), ping) == rejected(:out_of_range)
}

test "the heading offset is added to the heading" {
  offset = Instrument { ..instrument, heading_offset_deg: -17.0 }
  levels = measure(Ping { ..steady_ping(9), heading_deg: 107.0 }, [5], offset, usual)
  expect levels[0].velocity() == Velocity { east_m_s: 1, north_m_s: -2, up_m_s: 0 }
}

test "speeds are interpolated between good cells, and never toward or across a rejected one" {
  cells =
    [Reading.good(1.0), :good(2.0), :rejected(:weak_echo), :good(4.0)].map(reading => [reading; 4])
  expect read_beam(cells, 0, -0.51) == :rejected(:out_of_range)
  expect read_beam(cells, 0, -0.5) == :good(1.0)
  expect read_beam(cells, 0, 0.25) == :good(1.25)
  expect read_beam(cells, 0, 0.75) == :good(1.75)
  expect read_beam(cells, 0, 1.49) == :good(2.0)
  expect read_beam(cells, 0, 1.5) == :rejected(:weak_echo)
  expect read_beam(cells, 0, 2.5) == :good(4.0)
  expect read_beam(cells, 0, 3.49) == :good(4.0)
  expect read_beam(cells, 0, each(3.5, 1e300, F64.infinity())) == :rejected(:out_of_range)
}

expect commonest([:missing, :weak_echo, :weak_echo, none]) == :weak_echo
expect commonest([none, :weak_echo, :near_surface, none]) == :near_surface

test "the fastest readings on the narrowest head still give a velocity" {
  var narrow = instrument, ping = steady_ping(1)
  narrow.beams = by_beam(beam => geometry.Beam { ..instrument.beams[beam], slant_deg: 4.061 })
  for edit speed in ping.cells[0].speed_m_s { speed = each(20.0, -20.0) }
  found = measure(ping, [2], narrow, usual)[0].velocity() else panic("there's no velocity")
  expect found.horizontal_speed() < 400
}

test "no height within the waves' reach has a velocity" (
  ping: Ping,
  surface_margin_m: geometry.Distance,
  height_m: Height,
) {
  long = Instrument { ..instrument, cell_size_m: 100.0 }
  loud = Ping { ..ping, cells: steady_ping(200).cells }
  level = measure(loud, [height_m], long, Settings { ..usual, surface_margin_m })[0]
  if F64(height_m) > ping.depth_m - surface_margin_m { expect level.velocity() is none }
}

test "a height that's exactly at the surface isn't above it, whatever its digits" {
  for depth_mm in 2000..9000 by 7 {
    ping = steady_ping(9, depth_m: F64.from_decimal(depth_mm, -3))
    expect flow_at(heights.Metres.units(depth_mm), ping) == rejected(:near_surface)
    expect flow_at(heights.Metres.units(depth_mm + 1), ping) == rejected(:above_surface)
  }
}

// The claims only cover calls that return, and a speed that was out of range would panic.
test "the fastest readings give a velocity on any head that a setup may have" (
  beams: geometry.Head,
  heading_deg: geometry.Bearing,
) {
  directions = aim(Ping { ..steady_ping(0), heading_deg }, Instrument { ..instrument, beams })
  for signs in 0..16 {
    for lost in -1..4 {
      readings = by_beam(beam => {
        if beam == lost { return Reading.rejected(:missing) }
        Reading.good(if ((signs >> beam) & 1) == 0 { 20.0 } else { -20.0 })
      })

      found = combine(1, readings, directions, none).velocity() else panic("there's no velocity")
      expect found.horizontal_speed() <= 10_000
    }
  }
}

test "an instrument on its side has no velocity at its own height" {
  beams = by_beam(beam => geometry.Beam { ..instrument.beams[beam], slant_deg: 20.0 })
  unblanked = Instrument { ..instrument, beams, first_cell_m: 0.5 }
  ping = Ping { ..steady_ping(9), roll_deg: 90.0 }
  expect measure(ping, [0.5], unblanked, usual)[0].flow == rejected(:out_of_range)
}

fn checked_flow_at(height_m: Height, ping: Ping, max_misfit_m_s: Positive) -> Flow {
  measure(ping, [height_m], instrument, Settings { ..usual, max_misfit_m_s })[0].flow
}

// On this head, each misfit is a quarter of one beam's error.
test "four beams disagree from a millionth over the limit, whichever is wrong and either way" {
  (beam, sign) = (each(0..4), each(1.0, -1.0))
  (error_m_s, is_kept) = each((0.0, true), (0.8, true), (0.800_003_9, true), (0.800_004_1, false))
  var ping = steady_ping(9)
  for edit cell in ping.cells {
    cell.speed_m_s[beam] = cell.speed_m_s[beam].map(speed => speed + sign * error_m_s)
  }

  expect checked_flow_at(5, ping, 0.2)
    == if is_kept { flow_at(5, ping) } else { rejected(:beams_disagree) }
}

test "a misfit goes by the interpolated speed" {
  // This cell's middle is 5.263 m up, and the next ones' are 0.866 m from it.
  var ping = steady_ping(9)
  ping.cells[4].speed_m_s[1] = 0.0
  expect checked_flow_at(each(5.1, 5.43), ping, 0.2) == rejected(:beams_disagree)
  expect checked_flow_at(each(5.08, 5.45), ping, 0.2) is :four_beams(_)
}

test "rounding never makes beams disagree, on any head at any attitude" (
  beams: geometry.Head,
  ping: Ping,
  parts: [i16; 3],
) {
  flow = vec3(F64(parts[0]), F64(parts[1]), F64(parts[2])) / 3001.0
  directions = aim(ping, Instrument { ..instrument, beams })
  readings = by_beam(beam => Reading.good(directions[beam].dot(flow)))
  expect combine(1, readings, directions, 1e-300).flow is :four_beams(_)
  expect combine(1, readings, directions, F64.max_value()).flow is :four_beams(_)
}
