// Averages the flow over the disc that the rotor sweeps. Each height stands for a band of water
// that reaches half a step above and below it.
import format { Flat }
import json { Json }
import math { pi }
import ./heights { Height, Heights, Length }
import ./layer { Current, Layer }
import ./power { Cube }
import ./velocity { MetresPerSecond, Speed, Velocity }

pub data Rotor { hub_height_m: Height, diameter_m: Length }
  where diameter_m <= hub_height_m * 2, "it reaches below the seabed"

pub Rotor is Json

pub type Share = Decimal(3)

// How much of the disc a mean was made from.
pub data Extent {
  coverage: Share,  // rounded down, so that 1 means all of it
  heights_used: Int,
  three_beam_heights: Int,
}

pub Extent is Json

pub data Mean {
  velocity: Flat<Velocity>,
  speed_m_s: Speed,  // of the horizontal speeds, which don't cancel where the flow veers
  extent: Flat<Extent>,
}

pub type Average = averaged(Mean) | no_data
pub Average is Json { tag = :member("status") }

// In billionths of the disc. Whole numbers keep the sums exact.
const whole_disc = 1_000_000_000
type Area = Int where 1 <= it <= whole_disc

// A part of the disc whose flow is known.
data Band { area: Area, current: Current }

data Term { area: Area, speed: Speed }

pub fn Rotor.is_within(self, heights: Heights) -> Bool {
  heights.lowest_m * 2 - heights.step_m <= @hub_height_m * 2 - @diameter_m
    and @hub_height_m * 2 + @diameter_m <= heights.highest_m * 2 + heights.step_m
}

fn Rotor.overlaps(self, height_m: Height, step_m: Length) -> Bool {
  (height_m - @hub_height_m).abs() * 2 < @diameter_m + step_m
}

fn Rotor.share_below(self, height_m: F64) -> F64 {
  radii = (height_m - F64(@hub_height_m)) * 2.0 / F64(@diameter_m)
  if radii <= -1.0 { return 0.0 }
  if radii >= 1.0 { return 1.0 }
  0.5 + (radii.asin() + radii * (1.0 - radii * radii).sqrt()) / pi
}

// Returns how much of the disc is in a band that overlaps it. Even a sliver gets some area, so that
// losing it shows in the coverage.
fn Rotor.area_at(self, height_m: Height, step_m: Length) -> Area {
  half_step = F64(step_m) / 2.0
  share = @share_below(F64(height_m) + half_step) - @share_below(F64(height_m) - half_step)
  area =
    (share * F64(whole_disc)).round().to_int(0, whole_disc) else panic("a share is from 0 to 1")
  max(area, 1)
}

fn terms_of(bands: [Band], part: fn(Current) -> Speed) -> List<Term> {
  bands.map(band => Term { area: band.area, speed: part(band.current) })
}

// Whether a mean is a total over an area, to the nearest millimetre a second.
spec fn is_quotient(mean: Speed, total: Int, area: Int) -> Bool {
  -area <= 2 * (mean.units * area - total) <= area
}

fn weighted_mean(terms: [Term]) -> Speed {
  require terms.size > 0

  claim is_quotient(
    result,
    terms.sum(term => term.speed.units * term.area),
    terms.sum(term => term.area),
  )

  var total: MetresPerSecond = 0, area = 0
  for at, term in terms {
    invariant total.units == terms[..at].sum(done => done.speed.units * done.area)
    invariant area == terms[..at].sum(done => done.area)

    total += term.speed * term.area
    area += term.area
  }

  total.div(area, :half_even)
}

// Whether some of a layer's band is between the disc's bottom and top.
spec fn Rotor.holds(self, layer: any Layer, step_m: Length) -> Bool {
  layer.height() * 2 + step_m > @hub_height_m * 2 - @diameter_m
    and layer.height() * 2 - step_m < @hub_height_m * 2 + @diameter_m
}

// A claim can't add up calls that may panic, but it reads this as none if it does. A call of
// `average` that returns has made the same calls, so its claims never meet the zero below.
fn Rotor.known_area(self, height_m: Height, step_m: Length) -> Area? { @area_at(height_m, step_m) }

spec fn Rotor.area_of(self, layer: any Layer, step_m: Length) -> Int {
  @known_area(layer.height(), step_m) else 0
}

// Adds up a quantity times its area, over just the layers in the disc that have a velocity.
spec fn Rotor.measured_sum(
  self,
  layers: [any Layer],
  step_m: Length,
  quantity: fn(Current) -> Int,
) -> Int {
  layers.sum(layer => match layer.current() {
    some(flow) if @holds(layer, step_m) => quantity(flow) * @area_of(layer, step_m)
    else => 0
  })
}

// Each of the four means is weighted by area. A rejected height is in neither the total nor the
// area that it's divided by.
spec fn Rotor.has_weighted_means(
  self,
  velocity: Velocity,
  speed_m_s: Speed,
  layers: [any Layer],
  step_m: Length,
) -> Bool {
  area = @measured_sum(layers, step_m, _ => 1)
  area > 0
    and is_quotient(
      velocity.east_m_s,
      @measured_sum(layers, step_m, flow => flow.velocity.east_m_s.units),
      area,
    )
    and is_quotient(
      velocity.north_m_s,
      @measured_sum(layers, step_m, flow => flow.velocity.north_m_s.units),
      area,
    )
    and is_quotient(
      velocity.up_m_s,
      @measured_sum(layers, step_m, flow => flow.velocity.up_m_s.units),
      area,
    )
    and is_quotient(speed_m_s, @measured_sum(layers, step_m, flow => flow.speed_m_s.units), area)
}

spec fn Rotor.disc_area(self, layers: [any Layer], step_m: Length) -> Int {
  layers.sum(layer => if @holds(layer, step_m) { @area_of(layer, step_m) } else { 0 })
}

// The coverage is the measured share of the disc, rounded down. So any height that's lost shows in
// it.
spec fn Rotor.has_true_coverage(
  self,
  coverage: Share,
  layers: [any Layer],
  step_m: Length,
) -> Bool {
  disc = @disc_area(layers, step_m)
  coverage.units * disc
      <= 1000 * @measured_sum(layers, step_m, _ => 1)
      < (coverage.units + 1) * disc
    and (coverage == 1)
      == (layers.count(layer => @holds(layer, step_m) and layer.current() is none) == 0)
}

spec fn Rotor.count_measured(self, layers: [any Layer], step_m: Length) -> Int {
  layers.count(layer => @holds(layer, step_m) and layer.current() is not none)
}

spec fn Rotor.count_three_beams(self, layers: [any Layer], step_m: Length) -> Int {
  layers.count(
    layer => @holds(layer, step_m) and layer.current() is some(flow) and flow.has_three_beams
  )
}

// All that's promised of a mean across the rotor, in a profile or in a summary.
pub spec fn Rotor.is_mean(
  self,
  velocity: Velocity,
  speed_m_s: Speed,
  extent: Extent,
  layers: [any Layer],
  step_m: Length,
) -> Bool {
  @has_weighted_means(velocity, speed_m_s, layers, step_m)
    and @has_true_coverage(extent.coverage, layers, step_m)
    and 0 < extent.heights_used
    and extent.heights_used == @count_measured(layers, step_m)
    and extent.three_beam_heights == @count_three_beams(layers, step_m)
}

// There's a mean exactly when something in the disc was measured.
pub spec fn Rotor.is_average(self, average: Average, layers: [any Layer], step_m: Length) -> Bool {
  :averaged(mean) = average else return @count_measured(layers, step_m) == 0
  @is_mean(mean.velocity.value, mean.speed_m_s, mean.extent.value, layers, step_m)
}

pub fn Rotor.average(self, layers: [any Layer], step_m: Length) -> Average {
  claim @is_average(result, layers, step_m)

  var bands = List<Band>(), disc_area = 0, three_beam_heights = 0
  for at, layer in layers {
    invariant bands.size == @count_measured(layers[..at], step_m)
    invariant three_beam_heights == @count_three_beams(layers[..at], step_m)
    invariant disc_area == @disc_area(layers[..at], step_m)
    invariant bands.sum(band => band.area) <= disc_area
    invariant (bands.sum(band => band.area) == disc_area)
      == (layers[..at].count(done => @holds(done, step_m) and done.current() is none) == 0)
    invariant bands.sum(band => band.area) == @measured_sum(layers[..at], step_m, _ => 1)
    invariant bands.sum(band => band.current.velocity.east_m_s.units * band.area)
      == @measured_sum(layers[..at], step_m, flow => flow.velocity.east_m_s.units)
    invariant bands.sum(band => band.current.velocity.north_m_s.units * band.area)
      == @measured_sum(layers[..at], step_m, flow => flow.velocity.north_m_s.units)
    invariant bands.sum(band => band.current.velocity.up_m_s.units * band.area)
      == @measured_sum(layers[..at], step_m, flow => flow.velocity.up_m_s.units)
    invariant bands.sum(band => band.current.speed_m_s.units * band.area)
      == @measured_sum(layers[..at], step_m, flow => flow.speed_m_s.units)

    if not @overlaps(layer.height(), step_m) { continue }
    area = @area_at(layer.height(), step_m)
    disc_area += area
    current = layer.current() else continue
    bands.push(Band { area, current })
    if current.has_three_beams { three_beam_heights += 1 }
  }

  if bands.is_empty() { return :no_data }
  coverage = Share.from_ratio(bands.sum(band => band.area), disc_area, :floor)
    else panic("the bands are part of the disc")
  prove layers[..layers.size] == layers
  prove bands.sum(band => band.area) > 0
  prove coverage.units * disc_area
    <= 1000 * bands.sum(band => band.area)
    < (coverage.units + 1) * disc_area
  east = terms_of(bands, flow => flow.velocity.east_m_s)
  north = terms_of(bands, flow => flow.velocity.north_m_s)
  up = terms_of(bands, flow => flow.velocity.up_m_s)
  speed = terms_of(bands, flow => flow.speed_m_s)
  proof terms_sum_as_bands(east, bands, flow => flow.velocity.east_m_s)
  proof terms_sum_as_bands(north, bands, flow => flow.velocity.north_m_s)
  proof terms_sum_as_bands(up, bands, flow => flow.velocity.up_m_s)
  proof terms_sum_as_bands(speed, bands, flow => flow.speed_m_s)
  :averaged(Mean {
    velocity: Flat(Velocity {
      east_m_s: weighted_mean(east),
      north_m_s: weighted_mean(north),
      up_m_s: weighted_mean(up),
    }),
    speed_m_s: weighted_mean(speed),
    extent: Flat(Extent { coverage, heights_used: bands.size, three_beam_heights }),
  })
}

// A rejected height is in neither the total of the cubes nor the area that it's divided by.
pub spec fn Rotor.is_power_speed(self, speed: Speed, layers: [any Layer], step_m: Length) -> Bool {
  cubes = @measured_sum(layers, step_m, flow => flow.cubed_speed)
  power.is_root(speed, cubes, @measured_sum(layers, step_m, _ => 1))
}

// Returns the even speed that would carry as much power through the measured part of the disc.
// There has to be one.
pub fn Rotor.power_speed(self, layers: [any Layer], step_m: Length) -> Speed {
  claim @is_power_speed(result, layers, step_m)

  var cubes: Cube = 0, measured_area = 0
  for at, layer in layers {
    invariant cubes == @measured_sum(layers[..at], step_m, flow => flow.cubed_speed)
    invariant measured_area == @measured_sum(layers[..at], step_m, _ => 1)

    if not @overlaps(layer.height(), step_m) { continue }
    current = layer.current() else continue
    area = @area_at(layer.height(), step_m)
    cubes += current.cubed_speed * area
    measured_area += area
  }

  power.root_of_mean(cubes, measured_area)
}

proof fn terms_sum_as_bands(terms: [Term], bands: [Band], part: fn(Current) -> Speed) {
  require terms.size == bands.size
  require every at, band in bands {
    terms[at].area == band.area and terms[at].speed == part(band.current)
  }

  claim terms.sum(term => term.area) == bands.sum(band => band.area)
  claim terms.sum(term => term.speed.units * term.area)
    == bands.sum(band => part(band.current).units * band.area)

  if bands.size > 0 {
    terms_sum_as_bands(terms[..terms.size - 1], bands[..bands.size - 1], part)
  }
}
