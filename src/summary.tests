// These tests compare summaries with a plain model, which keeps every profile and works in floats.
import ./fixtures
import ./levels { Rejection }
import ./profile { Profile }
import ./reasons { Reason }
import ./rotor { Rotor }
import ./screening/settings { Settings }

const site = Setup {
  instrument: fixtures.instrument,
  screening: Settings { ..fixtures.usual, max_tilt_deg: 20.0 },
  heights: Heights { lowest_m: 2, highest_m: 6, step_m: 1 },
  rotor: Rotor { hub_height_m: 4, diameter_m: 3 },
}

// The rotor's three bands end at a third of its radius above and below the hub.
const areas = [0.0, 0.291791406, 0.416417188, 0.291791406, 0.0]

type Millimetres = Int where -2000 <= it <= 2000
type Few = Int where 0 <= it < 6

data Arrival {
  wait: Few,
  is_glitch: Bool,
  beams: [Millimetres; 3],
  depth: Few,
  tilt: Few,
  weak: [(Few, Few); 3],
}

// Each cell is faster than the one before.
fn Arrival.ping(self) -> Ping {
  var made = fixtures.steady_ping(6, F64(@depth) * 2.0 + 3.0)
  made.pitch_deg = F64(@tilt) * 5.0
  for at, edit cell in made.cells {
    speeds = [@beams[0], @beams[1], @beams[2], -@beams[1]]
    for beam, speed in speeds { cell.speed_m_s[beam] = F64(speed * (10 + at)) / 10_000.0 }
  }

  for (at, beam) in @weak {
    for lost in beam..4 { made.cells[at].echo[lost] = 0.0 }
  }

  made
}

fn mean(values: [F64]) -> F64 {
  var total = 0.0
  for value in values { total += value }
  total / F64(values.size)
}

fn is_nearest<D: Decimal>(written: D, exact: F64) -> Bool {
  (F64(written.units) / 1000.0).is_near(exact, 0.000500001)
}

fn points_along(toward_deg: Direction?, flow: Velocity) -> Bool {
  (east, north) = (flow.east_m_s, flow.north_m_s)
  degrees = toward_deg else return east == 0 and north == 0
  radians = F64(degrees).to_radians()
  cosine = (radians.sin() * F64(east) + radians.cos() * F64(north)) / F64(east).hypot(F64(north))
  0 <= degrees < 360 and cosine >= (0.050001).to_radians().cos()
}

fn speeds_at(profiles: [Profile], at: Int) -> List<F64> {
  good = profiles.filter_map(one => one.heights[at].velocity())
  good.map(flow => F64(flow.east_m_s).hypot(F64(flow.north_m_s)).round_to(3))
}

fn check_row(row: Row, profiles: [Profile], at: Int, min_good: Percent) {
  flows = profiles.map(one => one.heights[at].flow)
  good = profiles.filter_map(one => one.heights[at].velocity())
  expect row.good_pings == good.size
  expect row.three_beam_pings == flows.count(flow => flow is :three_beams(_))
  if good.is_empty() {
    counts = Reason.all.map(reason => flows.count(flow => flow == :rejected(Rejection { reason })))
    expect row.flow is :rejected(why)
      and counts.find_where(count => count == counts.max()) == Int(why.reason)
    return
  }

  if F64(good.size) / F64(flows.size) < F64(min_good) / 100.0 {
    expect row.flow == :rejected(Rejection { reason: :too_few_pings })
    return
  }

  :averaged(flow) = row.flow else panic("a height wasn't averaged")
  speeds = speeds_at(profiles, at)
  expect is_nearest(flow.velocity.value.east_m_s, mean(good.map(one => F64(one.east_m_s))))
  expect is_nearest(flow.velocity.value.north_m_s, mean(good.map(one => F64(one.north_m_s))))
  expect is_nearest(flow.velocity.value.up_m_s, mean(good.map(one => F64(one.up_m_s))))
  expect is_nearest(flow.speed_m_s, mean(speeds))
  expect points_along(flow.toward_deg, flow.velocity.value)
  expect (flow.turbulence is none) == (good.size == 1 or flow.speed_m_s == 0)
  if flow.turbulence is some(written) {
    deviation = mean(speeds.map(speed => (speed - mean(speeds)).powi(2))).sqrt()
    expect is_nearest(written, deviation / mean(speeds))
  }
}

fn by_area(used: [Int], value: fn(Int) -> F64) -> F64 {
  mean(used.map(at => value(at) * areas[at])) / mean(used.map(at => areas[at]))
}

fn Summary.flow(self, at: Int) -> tally.MeanFlow {
  :averaged(flow) = @heights[at].flow else panic("a height wasn't averaged")
  flow
}

fn Summary.velocity(self, at: Int) -> Velocity { @flow(at).velocity.value }

fn check_rotor(found: Summary, profiles: [Profile]) {
  used = [1, 2, 3].filter(at => found.heights[at].flow is :averaged(_))
  expect (found.rotor == :no_data) == used.is_empty()
  :averaged(disc) = found.rotor else return
  (velocity, extent) = (disc.velocity.value, disc.extent.value)
  expect is_nearest(velocity.east_m_s, by_area(used, at => F64(found.velocity(at).east_m_s)))
  expect is_nearest(velocity.north_m_s, by_area(used, at => F64(found.velocity(at).north_m_s)))
  expect is_nearest(velocity.up_m_s, by_area(used, at => F64(found.velocity(at).up_m_s)))
  expect is_nearest(disc.speed_m_s, by_area(used, at => F64(found.flow(at).speed_m_s)))
  expect points_along(disc.toward_deg, velocity)

  cubes = by_area(used, at => mean(speeds_at(profiles, at).map(speed => speed.powi(3))))
  expect is_nearest(disc.power_speed_m_s, cubes.cbrt())

  share = mean(used.map(at => areas[at])) * F64(used.size)
  expect F64(extent.coverage.units) == (share * 1000.0 + 1e-6).floor()
  expect extent.heights_used == used.size
  expect extent.three_beam_heights == used.count(at => found.heights[at].three_beam_pings > 0)
}

test "summaries match a plain model, even if the clock jumps" (
  arrivals: List<Arrival>,
  min_good: Percent,
) {
  var summarizer = Summarizer(site, 20, min_good), summaries = List<Summary>()
  var runs = List<(Int, List<Profile>)>(), clock = 100
  for arrival in arrivals {
    clock += arrival.wait
    second = if arrival.is_glitch and arrival.wait == 5 { clock - 50 } else { clock }
    if summarizer.add(second, arrival.ping()) is some(ended) { summaries.push(ended) }

    if runs.last()?.0 != second / 20 { runs.push((second / 20, [])) }
    runs[runs.size - 1].1.push(profile.straighten(arrival.ping(), site))
    expect summaries.size == runs.size - 1
  }

  if summarizer.finish() is some(last) { summaries.push(last) }
  expect summarizer.finish() is none
  expect summaries.size == runs.size
  for number, found in summaries {
    (index, profiles) = runs[number]
    expect found.start.to_parts() == (index * 20, 0) and found.pings == profiles.size
    expect found.heights.map(row => row.height_m) == [2, 3, 4, 5, 6]
    for at, row in found.heights { check_row(row, profiles, at, min_good) }
    check_rotor(found, profiles)
  }
}
