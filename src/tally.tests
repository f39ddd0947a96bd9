import ./levels { Flow }

fn northward(north_m_s: Speed) -> Flow {
  :four_beams(Velocity { east_m_s: 0, north_m_s, up_m_s: 0 })
}

fn lost(reason: Reason = :weak_echo) -> Flow { :rejected(Rejection { reason }) }

fn row_of(flows: [Flow], min_good: Percent = 50) -> Row {
  var tally = Tally(2)
  for flow in flows {
    tally.add(Level { height_m: 2, flow, beam_rejections: [none; 4] })
  }

  tally.row(min_good)
}

fn mean_of(speeds: [Speed]) -> MeanFlow {
  :averaged(found) = row_of(speeds.map(northward)).flow else panic("there's no average")
  found
}

fn reason_of(flows: [Flow], min_good: Percent = 50) -> Reason? {
  if row_of(flows, min_good).flow is :rejected(why) { why.reason } else { none }
}

test "a height is averaged over just its good pings" {
  marked = Flow.three_beams(Velocity { east_m_s: 3, north_m_s: -4, up_m_s: 0.2 })
  expect row_of([lost(), marked, lost(), northward(1)]) == Row {
    height_m: 2,
    flow: :averaged(MeanFlow {
      velocity: Flat(Velocity { east_m_s: 1.5, north_m_s: -1.5, up_m_s: 0.1 }),
      speed_m_s: 3,
      toward_deg: 135,
      turbulence: 0.667,
      cubed_speed: (power.cube(5) + power.cube(1)) / 2,
    }),
    good_pings: 2,
    three_beam_pings: 1,
  }
}

test "a turning tide cancels in the velocity, and not in the speed" {
  found = mean_of([2, -2])
  expect (found.velocity.value.north_m_s, found.speed_m_s) == (0, 2)
  expect found.toward_deg is none and found.turbulence == 0
}

test "ties go to even" {
  expect mean_of([2, 2.001]).speed_m_s == 2
  expect mean_of([-2.001, -2.002]).velocity.value.north_m_s == -2.002
  expect mean_of([0.999, 3.001]).turbulence == 0.5
  expect mean_of([0.997, 3.003]).turbulence == 0.502
}

test "a direction is the written one, and turbulence is over the unrounded mean" {
  expect mean_of([0.002, -0.001]).toward_deg is none
  expect mean_of([0.001, 0.002]).turbulence == 0.333
}

test "there's no turbulence for one ping, or a speed that's written as 0" {
  expect mean_of([2]).turbulence is none
  expect mean_of([0, 0.001]).turbulence is none
}

test "a long period at the highest speed doesn't overflow" {
  found = mean_of(List.filled_by(200_000, at => if at % 2 == 0 { 10_000 } else { -5000 }))
  expect (found.velocity.value.north_m_s, found.speed_m_s) == (2500, 7500)
    and found.turbulence == 0.333
}

test "a height needs its share of good pings" {
  third = [lost(), northward(1), lost(:spike)]
  expect reason_of(third, 33) is none
  expect reason_of(third, 34) == :too_few_pings
  expect reason_of([northward(1)], 100) is none
}

test "with no good pings, a height gives its commonest reason, or the first of a tie" {
  min_good: Percent = each(0, 100)
  expect reason_of([lost(:spike), lost(:missing), lost(:spike)], min_good) == :spike
  expect reason_of([lost(:spike), lost(:too_tilted), lost(:missing)], min_good) == :too_tilted
}
