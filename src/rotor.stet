// Averages the flow over the disc that the rotor sweeps. Each height stands for a band of water
// that reaches half a step above and below it.
import json { Json }
import math { pi }
import ./heights { Height, Heights, Length }
import ./levels { Level }
import ./velocity { MetresPerSecond, Speed, Velocity }

pub data Rotor { hub_height_m: Height, diameter_m: Length }
  where diameter_m <= hub_height_m * 2, "it reaches below the seabed"

pub Rotor is Json

pub type Share = Decimal(3)

pub data Mean {
  east_m_s: Speed,
  north_m_s: Speed,
  up_m_s: Speed,
  speed_m_s: Speed,  // of the horizontal speeds, which don't cancel where the flow veers
  coverage: Share,   // of the disc, rounded down so that 1 means all of it
  heights_used: Int,
  three_beam_heights: Int,
}

pub type Average = averaged(Mean) | no_data
pub Average is Json { tag = :member("status") }

// In billionths of the disc. Whole numbers keep the sums exact.
const whole_disc = 1_000_000_000
type Area = Int where 1 <= it <= whole_disc

// A part of the disc whose flow is known.
data Band { area: Area, velocity: Velocity }

data Term { area: Area, speed: Speed }

pub fn Rotor.is_within(self, heights: Heights) -> Bool {
  heights.lowest_m * 2 - heights.step_m <= @hub_height_m * 2 - @diameter_m
    and @hub_height_m * 2 + @diameter_m <= heights.highest_m * 2 + heights.step_m
}

fn Rotor.overlaps(self, height_m: Height, step_m: Length) -> Bool {
  (height_m - @hub_height_m).abs() * 2 < @diameter_m + step_m
}

fn Rotor.share_below(self, height_m: F64) -> F64 {
  radii = (height_m - F64(@hub_height_m)) * 2.0 / F64(@diameter_m)
  if radii <= -1.0 { return 0.0 }
  if radii >= 1.0 { return 1.0 }
  0.5 + (radii.asin() + radii * (1.0 - radii * radii).sqrt()) / pi
}

// Returns how much of the disc is in a band that overlaps it. Even a sliver gets some area, so that
// losing it shows in the coverage.
fn Rotor.area_at(self, height_m: Height, step_m: Length) -> Area {
  half_step = F64(step_m) / 2.0
  share = @share_below(F64(height_m) + half_step) - @share_below(F64(height_m) - half_step)
  area =
    (share * F64(whole_disc)).round().to_int(0, whole_disc) else panic("a share is from 0 to 1")
  max(area, 1)
}

fn terms_of(bands: [Band], part: fn(Velocity) -> Speed) -> List<Term> {
  bands.map(band => Term { area: band.area, speed: part(band.velocity) })
}

// Whether a mean is a total over an area, to the nearest millimetre a second.
spec fn is_quotient(mean: Speed, total: Int, area: Int) -> Bool {
  -area <= 2 * (mean.units * area - total) <= area
}

fn weighted_mean(terms: [Term]) -> Speed {
  require terms.size > 0

  claim any term in terms { term.speed <= result }
  claim any term in terms { term.speed >= result }
  claim is_quotient(
    result,
    terms.sum(term => term.speed.units * term.area),
    terms.sum(term => term.area),
  )

  var total: MetresPerSecond = 0, area = 0
  spec var low = terms[0].speed.units
  spec var high = terms[0].speed.units
  for at, term in terms {
    invariant total.units == terms[..at].sum(done => done.speed.units * done.area)
    invariant area == terms[..at].sum(done => done.area)
    invariant area >= at and low * area <= total.units <= high * area
    invariant any other in terms { other.speed.units == low }
    invariant any other in terms { other.speed.units == high }

    spec low = min(low, term.speed.units)
    spec high = max(high, term.speed.units)
    total += term.speed * term.area
    area += term.area
  }

  total.div(area, :half_even)
}

// Whether some of a level's band is between the disc's bottom and top.
spec fn Rotor.holds(self, level: Level, step_m: Length) -> Bool {
  level.height_m * 2 + step_m > @hub_height_m * 2 - @diameter_m
    and level.height_m * 2 - step_m < @hub_height_m * 2 + @diameter_m
}

spec fn Rotor.is_measured_by(self, level: Level, step_m: Length) -> Bool {
  level.flow is not :rejected(_) and @holds(level, step_m)
}

spec fn Rotor.brackets(
  self,
  levels: [Level],
  step_m: Length,
  mean: Speed,
  part: fn(Velocity) -> Speed,
) -> Bool {
  (any level in levels {
    @is_measured_by(level, step_m) and level.velocity() is some(flow) and part(flow) <= mean
  })
    and (any level in levels {
      @is_measured_by(level, step_m) and level.velocity() is some(flow) and part(flow) >= mean
    })
}

// There's an average exactly when something in the disc was measured, and it lies among those
// measurements. A rejected height that counted as zero would drag it out.
pub spec fn Rotor.is_fair_average(self, average: Average, levels: [Level], step_m: Length) -> Bool {
  measured = levels.count(level => @is_measured_by(level, step_m))
  :averaged(mean) = average else return measured == 0
  mean.heights_used == measured
    and @brackets(levels, step_m, mean.east_m_s, flow => flow.east_m_s)
    and @brackets(levels, step_m, mean.north_m_s, flow => flow.north_m_s)
    and @brackets(levels, step_m, mean.up_m_s, flow => flow.up_m_s)
}

// A claim can't add up calls that may panic, but it reads these as none if they do. A call of
// `average` that returns has made the same calls, so its claims never meet the zeros below.
fn Rotor.known_area(self, height_m: Height, step_m: Length) -> Area? { @area_at(height_m, step_m) }
fn known_speed(flow: Velocity) -> Speed? { flow.horizontal_speed() }

spec fn Rotor.area_of(self, level: Level, step_m: Length) -> Int {
  @known_area(level.height_m, step_m) else 0
}

spec fn speed_of(flow: Velocity) -> Speed { known_speed(flow) else 0 }

// Adds up a quantity times its area, over just the levels in the disc that have a velocity.
spec fn Rotor.measured_sum(
  self,
  levels: [Level],
  step_m: Length,
  quantity: fn(Velocity) -> Int,
) -> Int {
  levels.sum(level => match level.flow {
    :four_beams(flow) | :three_beams(flow) if @holds(level, step_m) =>
      quantity(flow) * @area_of(level, step_m)
    else => 0
  })
}

// Each of the four means is weighted by area. A rejected height is in neither the total nor the
// area that it's divided by.
pub spec fn Rotor.has_weighted_means(self, mean: Mean, levels: [Level], step_m: Length) -> Bool {
  area = @measured_sum(levels, step_m, _ => 1)
  area > 0
    and is_quotient(mean.east_m_s, @measured_sum(levels, step_m, flow => flow.east_m_s.units), area)
    and is_quotient(
      mean.north_m_s,
      @measured_sum(levels, step_m, flow => flow.north_m_s.units),
      area,
    )
    and is_quotient(mean.up_m_s, @measured_sum(levels, step_m, flow => flow.up_m_s.units), area)
    and is_quotient(
      mean.speed_m_s,
      @measured_sum(levels, step_m, flow => speed_of(flow).units),
      area,
    )
}

spec fn Rotor.disc_area(self, levels: [Level], step_m: Length) -> Int {
  levels.sum(level => if @holds(level, step_m) { @area_of(level, step_m) } else { 0 })
}

// The coverage is the measured share of the disc, rounded down. So any height that's lost shows in
// it.
pub spec fn Rotor.has_true_coverage(self, mean: Mean, levels: [Level], step_m: Length) -> Bool {
  disc = @disc_area(levels, step_m)
  mean.coverage.units * disc
      <= 1000 * @measured_sum(levels, step_m, _ => 1)
      < (mean.coverage.units + 1) * disc
    and (mean.coverage == 1)
      == (levels.count(level => @holds(level, step_m) and level.flow is :rejected(_)) == 0)
}

pub spec fn Rotor.count_three_beams(self, levels: [Level], step_m: Length) -> Int {
  levels.count(level => @holds(level, step_m) and level.flow is :three_beams(_))
}

pub fn Rotor.average(self, levels: [Level], step_m: Length) -> Average {
  claim @is_fair_average(result, levels, step_m)
  claim if result is :averaged(mean) { @has_weighted_means(mean, levels, step_m) }
  claim if result is :averaged(mean) { @has_true_coverage(mean, levels, step_m) }
  claim if result is :averaged(mean) {
    mean.three_beam_heights == @count_three_beams(levels, step_m)
  }

  var bands = List<Band>(), disc_area = 0, three_beam_heights = 0
  for at, level in levels {
    invariant bands.size == levels[..at].count(done => @is_measured_by(done, step_m))
    invariant three_beam_heights == @count_three_beams(levels[..at], step_m)
    invariant disc_area == @disc_area(levels[..at], step_m)
    invariant bands.sum(band => band.area) <= disc_area
    invariant (bands.sum(band => band.area) == disc_area)
      == (levels[..at].count(done => @holds(done, step_m) and done.flow is :rejected(_)) == 0)
    invariant bands.sum(band => band.area) == @measured_sum(levels[..at], step_m, _ => 1)
    invariant bands.sum(band => band.velocity.east_m_s.units * band.area)
      == @measured_sum(levels[..at], step_m, flow => flow.east_m_s.units)
    invariant bands.sum(band => band.velocity.north_m_s.units * band.area)
      == @measured_sum(levels[..at], step_m, flow => flow.north_m_s.units)
    invariant bands.sum(band => band.velocity.up_m_s.units * band.area)
      == @measured_sum(levels[..at], step_m, flow => flow.up_m_s.units)
    invariant bands.sum(band => speed_of(band.velocity).units * band.area)
      == @measured_sum(levels[..at], step_m, flow => speed_of(flow).units)
    invariant every band in bands {
      any done in levels {
        @is_measured_by(done, step_m) and done.velocity() == band.velocity
      }
    }

    if not @overlaps(level.height_m, step_m) { continue }
    area = @area_at(level.height_m, step_m)
    disc_area += area
    if level.velocity() is some(velocity) { bands.push(Band { area, velocity }) }
    if level.flow is :three_beams(_) { three_beam_heights += 1 }
  }

  if bands.is_empty() { return :no_data }
  coverage = Share.from_ratio(bands.sum(band => band.area), disc_area, :floor)
    else panic("the bands are part of the disc")
  prove levels[..levels.size] == levels
  prove bands.sum(band => band.area) > 0
  prove coverage.units * disc_area
    <= 1000 * bands.sum(band => band.area)
    < (coverage.units + 1) * disc_area
  east = terms_of(bands, flow => flow.east_m_s)
  north = terms_of(bands, flow => flow.north_m_s)
  up = terms_of(bands, flow => flow.up_m_s)
  speed = terms_of(bands, flow => flow.horizontal_speed())
  proof terms_sum_as_bands(east, bands, flow => flow.east_m_s)
  proof terms_sum_as_bands(north, bands, flow => flow.north_m_s)
  proof terms_sum_as_bands(up, bands, flow => flow.up_m_s)
  proof terms_sum_as_bands(speed, bands, flow => speed_of(flow))
  :averaged(Mean {
    east_m_s: weighted_mean(east),
    north_m_s: weighted_mean(north),
    up_m_s: weighted_mean(up),
    speed_m_s: weighted_mean(speed),
    coverage,
    heights_used: bands.size,
    three_beam_heights,
  })
}

proof fn terms_sum_as_bands(terms: [Term], bands: [Band], part: fn(Velocity) -> Speed) {
  require terms.size == bands.size
  require every at, band in bands {
    terms[at].area == band.area and terms[at].speed == part(band.velocity)
  }

  claim terms.sum(term => term.area) == bands.sum(band => band.area)
  claim terms.sum(term => term.speed.units * term.area)
    == bands.sum(band => part(band.velocity).units * band.area)

  if bands.size > 0 {
    terms_sum_as_bands(terms[..terms.size - 1], bands[..bands.size - 1], part)
  }
}
