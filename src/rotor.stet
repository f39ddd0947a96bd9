// Averages the flow over the disc that the rotor sweeps. Each height stands for a band of water
// that reaches half a step above and below it.
import json { Json }
import math { pi }
import ./heights { Height, Heights, Length }
import ./levels { Level }
import ./velocity { MetresPerSecond, Speed, Velocity }

pub data Rotor { hub_height_m: Height, diameter_m: Length }
  where diameter_m <= hub_height_m * 2, "it reaches below the seabed"

pub Rotor is Json

pub type Share = Decimal(3)

pub data Mean {
  east_m_s: Speed,
  north_m_s: Speed,
  up_m_s: Speed,
  speed_m_s: Speed,  // of the horizontal speeds, which don't cancel where the flow veers
  coverage: Share,   // of the disc, rounded down so that 1 means all of it
  heights_used: Int,
  three_beam_heights: Int,
}

pub type Average = averaged(Mean) | no_data
pub Average is Json { tag = :member("status") }

// In billionths of the disc. Whole numbers keep the sums exact.
const whole_disc = 1_000_000_000
type Area = Int where 1 <= it <= whole_disc

// A part of the disc whose flow is known.
data Band { area: Area, velocity: Velocity }

data Term { area: Area, speed: Speed }

pub fn Rotor.is_within(self, heights: Heights) -> Bool {
  heights.lowest_m * 2 - heights.step_m <= @hub_height_m * 2 - @diameter_m
    and @hub_height_m * 2 + @diameter_m <= heights.highest_m * 2 + heights.step_m
}

fn Rotor.overlaps(self, height_m: Height, step_m: Length) -> Bool {
  (height_m - @hub_height_m).abs() * 2 < @diameter_m + step_m
}

fn Rotor.share_below(self, height_m: F64) -> F64 {
  radii = (height_m - F64(@hub_height_m)) * 2.0 / F64(@diameter_m)
  if radii <= -1.0 { return 0.0 }
  if radii >= 1.0 { return 1.0 }
  0.5 + (radii.asin() + radii * (1.0 - radii * radii).sqrt()) / pi
}

// Returns how much of the disc is in a band that overlaps it. Even a sliver gets some area, so that
// losing it shows in the coverage.
fn Rotor.area_at(self, height_m: Height, step_m: Length) -> Area {
  half_step = F64(step_m) / 2.0
  share = @share_below(F64(height_m) + half_step) - @share_below(F64(height_m) - half_step)
  area =
    (share * F64(whole_disc)).round().to_int(0, whole_disc) else panic("a share is from 0 to 1")
  max(area, 1)
}

fn terms_of(bands: [Band], part: fn(Velocity) -> Speed) -> List<Term> {
  bands.map(band => Term { area: band.area, speed: part(band.velocity) })
}

fn weighted_mean(terms: [Term]) -> Speed {
  require terms.size > 0

  claim any term in terms { term.speed <= result }
  claim any term in terms { term.speed >= result }

  var total: MetresPerSecond = 0, area = 0
  spec var low = terms[0].speed.units
  spec var high = terms[0].speed.units
  for at, term in terms {
    invariant area >= at and low * area <= total.units <= high * area
    invariant any other in terms { other.speed.units == low }
    invariant any other in terms { other.speed.units == high }

    spec low = min(low, term.speed.units)
    spec high = max(high, term.speed.units)
    total += term.speed * term.area
    area += term.area
  }

  total.div(area, :half_even)
}

// Whether a level has a velocity, and some of its band is between the disc's bottom and top.
spec fn Rotor.is_measured_by(self, level: Level, step_m: Length) -> Bool {
  level.flow is not :rejected(_)
    and level.height_m * 2 + step_m > @hub_height_m * 2 - @diameter_m
    and level.height_m * 2 - step_m < @hub_height_m * 2 + @diameter_m
}

spec fn Rotor.brackets(
  self,
  levels: [Level],
  step_m: Length,
  mean: Speed,
  part: fn(Velocity) -> Speed,
) -> Bool {
  (any level in levels {
    @is_measured_by(level, step_m) and level.velocity() is some(flow) and part(flow) <= mean
  })
    and (any level in levels {
      @is_measured_by(level, step_m) and level.velocity() is some(flow) and part(flow) >= mean
    })
}

// There's an average exactly when something in the disc was measured, and it lies among those
// measurements. A rejected height that counted as zero would drag it out.
pub spec fn Rotor.is_fair_average(self, average: Average, levels: [Level], step_m: Length) -> Bool {
  measured = levels.count(level => @is_measured_by(level, step_m))
  :averaged(mean) = average else return measured == 0
  mean.heights_used == measured
    and @brackets(levels, step_m, mean.east_m_s, flow => flow.east_m_s)
    and @brackets(levels, step_m, mean.north_m_s, flow => flow.north_m_s)
    and @brackets(levels, step_m, mean.up_m_s, flow => flow.up_m_s)
}

pub fn Rotor.average(self, levels: [Level], step_m: Length) -> Average {
  claim @is_fair_average(result, levels, step_m)

  var bands = List<Band>(), disc_area = 0, three_beam_heights = 0
  for at, level in levels {
    invariant bands.size == levels[..at].count(done => @is_measured_by(done, step_m))
    invariant every band in bands {
      any done in levels {
        @is_measured_by(done, step_m) and done.velocity() == band.velocity
      }
    }

    if not @overlaps(level.height_m, step_m) { continue }
    area = @area_at(level.height_m, step_m)
    disc_area += area
    if level.velocity() is some(velocity) { bands.push(Band { area, velocity }) }
    if level.flow is :three_beams(_) { three_beam_heights += 1 }
  }

  if bands.is_empty() { return :no_data }
  coverage = Share.from_ratio(bands.sum(band => band.area), disc_area, :floor)
    else panic("the bands are part of the disc")
  :averaged(Mean {
    east_m_s: weighted_mean(terms_of(bands, flow => flow.east_m_s)),
    north_m_s: weighted_mean(terms_of(bands, flow => flow.north_m_s)),
    up_m_s: weighted_mean(terms_of(bands, flow => flow.up_m_s)),
    speed_m_s: weighted_mean(terms_of(bands, flow => flow.horizontal_speed())),
    coverage,
    heights_used: bands.size,
    three_beam_heights,
  })
}
