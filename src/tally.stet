// Adds up one height's flow over a period, in a fixed amount of memory.
import json { Json }
import ./heights { Height }
import ./layer { Current, Layer }
import ./levels { Level, Rejection }
import ./power { Cube }
import ./screening { Reason }
import ./velocity { Direction, MetresPerSecond, Speed, Velocity }

pub type Percent = Int where 0 <= it <= 100, "must be a whole number from 0 to 100"
pub type Ratio = Decimal(3)

pub data MeanFlow {
  east_m_s: Speed,
  north_m_s: Speed,
  up_m_s: Speed,
  speed_m_s: Speed,  // of the horizontal speeds, which don't cancel when the tide turns
  toward_deg: Direction?,
  turbulence: Ratio?,
  cubed_speed: Cube = 0,  // only for the rotor's power speed
}

pub MeanFlow is Json {
  writes_null = true
  skip cubed_speed
}

pub type Outcome = averaged(MeanFlow) | rejected(Rejection)
pub Outcome is Json { tag = :member("status") }

// One height of a summary.
pub data Row { height_m: Height, flow: Outcome, good_pings: Int, three_beam_pings: Int }
pub Row is Json

pub Row is Layer {
  fn height(self) -> Height { @height_m }

  fn current(self) -> Current? {
    :averaged(flow) = @flow else return none
    Current {
      velocity: Velocity {
        east_m_s: flow.east_m_s,
        north_m_s: flow.north_m_s,
        up_m_s: flow.up_m_s,
      },
      speed_m_s: flow.speed_m_s,
      cubed_speed: flow.cubed_speed,
      has_three_beams: @three_beam_pings > 0,
    }
  }
}

// The totals are of just the good pings, in whole mm/s, so they're exact.
pub type Tally {
  pub readonly height_m: Height,
  good_pings: Int = 0,
  three_beam_pings: Int = 0,
  east: Int = 0,
  north: Int = 0,
  up: Int = 0,
  speeds: Int = 0,
  squared_speeds: i128 = 0,
  cubed_speeds: Cube = 0,
  rejections: [Int; Reason.all.size] = [0; Reason.all.size],
}

pub fn Tally.new(height_m: Height) -> Tally { Tally { height_m } }

pub fn Tally.add(edit self, level: Level) {
  if level.flow is :rejected(why) { @rejections[Int(why.reason)] += 1 }
  current = level.current() else return
  speed = current.speed_m_s.units
  @good_pings += 1
  if current.has_three_beams { @three_beam_pings += 1 }
  @east += current.velocity.east_m_s.units
  @north += current.velocity.north_m_s.units
  @up += current.velocity.up_m_s.units
  @speeds += speed
  @squared_speeds += speed * speed
  @cubed_speeds += current.cubed_speed
}

fn mean(total: Int, count: Int) -> Speed { MetresPerSecond.units(total).div(count, :half_even) }

// Returns some speeds' standard deviation over their mean. Both are multiplied by the count, so
// that the subtraction is of whole numbers, and loses nothing when the speeds are close together.
fn turbulence(count: Int, speeds: Int, squared_speeds: i128) -> Ratio {
  deviation = F64(squared_speeds * count - i128(speeds) * speeds).sqrt()
  thousandths = (deviation * 1000.0 / F64(speeds)).round_half_even()
  Ratio.units(thousandths.to_int() else panic("the mean isn't zero"))
}

fn Tally.mean_flow(self) -> MeanFlow {
  velocity = Velocity {
    east_m_s: mean(@east, @good_pings),
    north_m_s: mean(@north, @good_pings),
    up_m_s: mean(@up, @good_pings),
  }

  speed_m_s = mean(@speeds, @good_pings)
  MeanFlow {
    east_m_s: velocity.east_m_s,
    north_m_s: velocity.north_m_s,
    up_m_s: velocity.up_m_s,
    speed_m_s,
    toward_deg: velocity.toward_deg(),
    turbulence: if @good_pings == 1 or speed_m_s == 0 {
      none
    } else {
      turbulence(@good_pings, @speeds, @squared_speeds)
    },
    cubed_speed: @cubed_speeds.div_round(@good_pings, :half_even) else panic("a ping was good"),
  }
}

pub fn Tally.row(self, min_good: Percent) -> Row {
  pings = @good_pings + @rejections.sum()
  flow: Outcome = if @good_pings == 0 {
    :rejected(Rejection { reason: screening.commonest_reason(reason => @rejections[Int(reason)]) })
  } else if @good_pings * 100 < min_good * pings {
    :rejected(Rejection { reason: :too_few_pings })
  } else {
    :averaged(@mean_flow())
  }

  Row { height_m: @height_m, flow, good_pings: @good_pings, three_beam_pings: @three_beam_pings }
}
