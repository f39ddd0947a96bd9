import ./levels { Flow, Level, Rejection }

const rotor = Rotor { hub_height_m: 10, diameter_m: 4 }
const lost = Flow.rejected(Rejection { reason: :weak_echo })

fn eastward(east_m_s: Speed) -> Flow { :four_beams(Velocity { east_m_s, north_m_s: 0, up_m_s: 0 }) }

// The levels are a metre apart from 7.5 m up, so the second to the fifth cover the disc. They hold
// 0.1955, 0.3045, 0.3045 and 0.1955 of it.
fn stacked(flows: [Flow; 6]) -> List<Level> {
  List.filled_by(6, at => {
    Level { height_m: heights.Metres(at) + 7.5, flow: flows[at], beam_rejections: [none; 4] }
  })
}

fn average(flows: [Flow; 6]) -> Average { rotor.average(stacked(flows), 1) }

fn mean(flows: [Flow; 6]) -> Mean {
  :averaged(found) = average(flows) else panic("there's no average")
  found
}

fn Mean.east(self) -> Speed { @velocity.value.east_m_s }

test "each height counts by its area, and those outside the disc don't count" {
  found = mean([eastward(9), eastward(1), eastward(2), eastward(2), eastward(1), lost])
  expect found.east() == 1.609
  expect (found.extent.value.coverage, found.extent.value.heights_used) == (1, 4)
}

test "a rejected height lowers the coverage, and not the average" {
  flow = Velocity { east_m_s: 3, north_m_s: -4, up_m_s: 0.1 }
  expect mean([
    :three_beams(flow),
    :four_beams(flow),
    lost,
    :three_beams(flow),
    :four_beams(flow),
    lost,
  ])
    == Mean {
      velocity: Flat(flow),
      speed_m_s: 5,
      extent: Flat(Extent { coverage: 0.695, heights_used: 3, three_beam_heights: 1 }),
    }
}

test "a measured zero does count" {
  expect mean([lost, lost, eastward(0), eastward(2), lost, lost]).east() == 1
}

test "opposite flows cancel in the velocity, and not in the speed" {
  found = mean([lost, lost, eastward(-2), eastward(2), lost, lost])
  expect (found.east(), found.speed_m_s) == (0, 2)
}

expect average([eastward(1), lost, lost, lost, lost, eastward(1)]) == :no_data

test "the bands' areas match a count of thin strips" {
  height_m: Height = each(7.6, 8.25, 10, 11.3)
  var strips = 0.0
  for strip in 0..10_000 {
    above_hub = F64(height_m) - 10.5 + (F64(strip) + 0.5) / 10_000.0
    if above_hub.abs() < 2.0 {
      strips += 2.0 * (4.0 - above_hub * above_hub).sqrt() / 10_000.0
    }
  }

  expect (F64(rotor.area_at(height_m, 1)) / 1e9 - strips / (4.0 * pi)).abs() < 1e-6
}

expect rotor.area_at(10, 50) == whole_disc
expect Rotor { hub_height_m: 5500, diameter_m: 11_000 }.area_at(0, 0.001) == 1

test "a rotor of any size averages one height to itself" (any_rotor: Rotor, step_m: Length) {
  top = min(any_rotor.hub_height_m + any_rotor.diameter_m.div(2, :floor), 11_000)
  level = Level { height_m: top, flow: eastward(2), beam_rejections: [none; 4] }
  expect any_rotor.average([level], step_m) is :averaged(mean) and mean.east() == 2
}

// The claims take each band's area from the code, so these check the areas themselves.
type Centimetres = Int where 1 <= it <= 3000

test "any rotor's bands make up its disc, and each matches a count of thin strips" (
  diameter: Centimetres,
  clearance: Centimetres,
  step: Centimetres,
) {
  diameter_m = heights.Metres.units(diameter * 10)
  step_m = heights.Metres.units(step * 10)
  disc = Rotor { hub_height_m: heights.Metres.units(clearance * 10 + diameter * 5), diameter_m }
  var total = 0
  for at in 0..=(clearance + diameter) / step + 1 {
    // The band's ends within the disc, in radii above the hub.
    low = (F64(2 * (at * step - clearance) - step) / F64(diameter) - 1.0).clamp(-1.0, 1.0)
    high = (F64(2 * (at * step - clearance) + step) / F64(diameter) - 1.0).clamp(-1.0, 1.0)
    expect disc.overlaps(step_m * at, step_m) == (low < high)
    if low == high { continue }

    width = (high - low) / 100.0
    var strips = 0.0
    for strip in 0..100 {
      strips += 2.0 * (1.0 - (low + (F64(strip) + 0.5) * width).powi(2)).sqrt() * width / pi
    }

    area = disc.area_at(step_m * at, step_m)
    expect (F64(area) / 1e9).is_near(strips, strips / 1000.0)
    total += area
  }

  // Each band's area is rounded by at most a half.
  expect (total - whole_disc).abs() * 2 <= diameter / step + 2
}

test "a rejected height isn't a zero, even among flows on both sides of zero" {
  found = mean([lost, lost, eastward(-1), eastward(3), lost, lost])
  expect (found.east(), found.speed_m_s, found.extent.value.coverage) == (1, 2, 0.608)
}

test "the power speed weighs cubes by area, over just the measured part of the disc" {
  // (0.1955 × 1³ + 0.3045 × 3³) / 0.5 is 16.834, or 2.563³.
  flows = [eastward(9), eastward(1), eastward(-3), lost, lost, eastward(9)]
  expect rotor.power_speed(stacked(flows), 1) == 2.563
}
