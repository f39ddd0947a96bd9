// Adds up one height's flow over a period, in a fixed amount of memory.
import format { Flat }
import json { Json }
import ./heights { Height }
import ./layer { Current, Layer }
import ./levels { Level, Rejection }
import ./power { Cube }
import ./reasons { Reason }
import ./velocity { Direction, MetresPerSecond, Speed, Velocity }

pub type Percent = Int where 0 <= it <= 100, "must be a whole number from 0 to 100"
pub type Ratio = Decimal(3)

pub data MeanFlow {
  velocity: Flat<Velocity>,
  speed_m_s: Speed,  // of the horizontal speeds, which don't cancel when the tide turns
  toward_deg: Direction?,
  turbulence: Ratio?,
  cubed_speed: Cube = 0,  // only for the rotor's power speed
}

pub MeanFlow is Json {
  writes_null = true
  skip cubed_speed
}

pub type Outcome = averaged(MeanFlow) | rejected(Rejection)
pub Outcome is Json { tag = :member("status") }

// One height of a summary.
pub data Row { height_m: Height, flow: Outcome, good_pings: Int, three_beam_pings: Int }
pub Row is Json

pub Row is Layer {
  fn height(self) -> Height {
    claim result == @height_m

    @height_m
  }

  fn current(self) -> Current? {
    claim match (@flow, result) {
      (:averaged(flow), some(given)) => given.velocity == flow.velocity.value
        and (given.speed_m_s, given.cubed_speed) == (flow.speed_m_s, flow.cubed_speed)
        and given.has_three_beams == (@three_beam_pings > 0)
      (:rejected(_), none) => true
      else => false
    }

    :averaged(flow) = @flow else return none
    Current {
      velocity: flow.velocity.value,
      speed_m_s: flow.speed_m_s,
      cubed_speed: flow.cubed_speed,
      has_three_beams: @three_beam_pings > 0,
    }
  }
}

// The totals are of just the good pings, in whole mm/s, so they're exact.
pub type Tally {
  pub readonly height_m: Height,
  good_pings: Int = 0,
  three_beam_pings: Int = 0,
  east: Int = 0,
  north: Int = 0,
  up: Int = 0,
  speeds: Int = 0,
  squared_speeds: i128 = 0,
  cubed_speeds: Cube = 0,
  rejections: [Int; Reason.all.size] = [0; Reason.all.size],
  // The pings so far, which only proofs keep.
  pub readonly good: ProofOnly<List<Current>> = proof_only([]),
  pub readonly lost: ProofOnly<List<Reason>> = proof_only([]),
}
  claim @good_pings == @good.size
  claim @three_beam_pings == @good.count(one => one.has_three_beams)
  claim @east == @good.sum(one => one.velocity.east_m_s.units)
  claim @north == @good.sum(one => one.velocity.north_m_s.units)
  claim @up == @good.sum(one => one.velocity.up_m_s.units)
  claim @speeds == @good.sum(one => one.speed_m_s.units)
  claim @squared_speeds == @good.sum(one => one.speed_m_s.units * one.speed_m_s.units)
  claim @cubed_speeds == @good.sum(one => one.cubed_speed)
  claim @rejections.sum() == @lost.size
  claim every reason: Reason {
    @rejections[Int(reason)] == @lost.count(one => one == reason)
  }

pub fn Tally.new(height_m: Height) -> Tally {
  claim result.height_m == height_m and result.good.is_empty() and result.lost.is_empty()

  Tally { height_m }
}

// A tally has one more ping than it had, among either the good ones or the lost ones.
pub spec fn Tally.adds_to(self, before: Tally, level: Level) -> Bool {
  @height_m == before.height_m and match level.flow {
    :rejected(why) => @good == before.good and @lost == before.lost + [why.reason]
    else =>
      level.current() is some(current) and @good == before.good + [current] and @lost == before.lost
  }
}

pub fn Tally.add(edit self, level: Level) {
  claim @adds_to(old self, level)

  if level.flow is :rejected(why) {
    @rejections[Int(why.reason)] += 1
    @lost = proof_only(@lost + [why.reason])
  }

  current = level.current() else return
  @good = proof_only(@good + [current])
  speed = current.speed_m_s.units
  @good_pings += 1
  if current.has_three_beams { @three_beam_pings += 1 }
  @east += current.velocity.east_m_s.units
  @north += current.velocity.north_m_s.units
  @up += current.velocity.up_m_s.units
  @speeds += speed
  @squared_speeds += speed * speed
  @cubed_speeds += current.cubed_speed
}

fn mean(total: Int, count: Int) -> Speed { MetresPerSecond.units(total).div(count, :half_even) }

// Returns some speeds' standard deviation over their mean. Both are multiplied by the count, so
// that the subtraction is of whole numbers, and loses nothing when the speeds are close together.
fn turbulence(count: Int, speeds: Int, squared_speeds: i128) -> Ratio {
  deviation = F64(squared_speeds * count - i128(speeds) * speeds).sqrt()
  thousandths = (deviation * 1000.0 / F64(speeds)).round_half_even()
  Ratio.units(thousandths.to_int() else panic("the mean isn't zero"))
}

// Whether a mean is a total over a count, to the nearest whole number, with a tie going to even.
spec fn is_mean(mean: Int, total: Int, count: Int) -> Bool {
  error = 2 * (mean * count - total)
  -count <= error <= count and (if error.abs() == count { mean % 2 == 0 })
}

// Every figure is made from these pings and their count, and from nothing else.
spec fn MeanFlow.averages(self, good: [Current]) -> Bool {
  speeds = good.sum(one => one.speed_m_s.units)
  squares = good.sum(one => one.speed_m_s.units * one.speed_m_s.units)
  velocity = @velocity.value
  is_mean(velocity.east_m_s.units, good.sum(one => one.velocity.east_m_s.units), good.size)
    and is_mean(velocity.north_m_s.units, good.sum(one => one.velocity.north_m_s.units), good.size)
    and is_mean(velocity.up_m_s.units, good.sum(one => one.velocity.up_m_s.units), good.size)
    and is_mean(@speed_m_s.units, speeds, good.size)
    and is_mean(@cubed_speed, good.sum(one => one.cubed_speed), good.size)
    and @toward_deg == velocity.toward_deg()
    and if good.size == 1 or @speed_m_s == 0 {
      @turbulence is none
    } else {
      @turbulence == turbulence(good.size, speeds, squares)
    }
}

spec fn is_commonest(reason: Reason, lost: [Reason]) -> Bool {
  every other: Reason {
    lead = lost.count(one => one == reason) - lost.count(one => one == other)
    lead > 0 or lead == 0 and Int(reason) <= Int(other)
  }
}

pub spec fn Row.sums_up(self, tally: Tally, min_good: Percent) -> Bool {
  pings = tally.good.size + tally.lost.size
  has_enough = tally.good.size > 0 and tally.good.size * 100 >= min_good * pings
  @height_m == tally.height_m
    and @good_pings == tally.good.size
    and @three_beam_pings == tally.good.count(one => one.has_three_beams)
    and match @flow {
      :averaged(flow) => has_enough and flow.averages(tally.good)
      :rejected(why) if tally.good.is_empty() => is_commonest(why.reason, tally.lost)
      :rejected(why) => not has_enough and why.reason == :too_few_pings
    }
}

fn Tally.mean_flow(self) -> MeanFlow {
  claim result.averages(@good)

  velocity = Velocity {
    east_m_s: mean(@east, @good_pings),
    north_m_s: mean(@north, @good_pings),
    up_m_s: mean(@up, @good_pings),
  }

  speed_m_s = mean(@speeds, @good_pings)
  MeanFlow {
    velocity: Flat(velocity),
    speed_m_s,
    toward_deg: velocity.toward_deg(),
    turbulence: if @good_pings == 1 or speed_m_s == 0 {
      none
    } else {
      turbulence(@good_pings, @speeds, @squared_speeds)
    },
    cubed_speed: @cubed_speeds.div_round(@good_pings, :half_even) else panic("a ping was good"),
  }
}

pub fn Tally.row(self, min_good: Percent) -> Row {
  claim result.sums_up(self, min_good)

  pings = @good_pings + @rejections.sum()
  flow: Outcome = if @good_pings == 0 {
    :rejected(Rejection { reason: reasons.commonest(reason => @rejections[Int(reason)]) })
  } else if @good_pings * 100 < min_good * pings {
    :rejected(Rejection { reason: :too_few_pings })
  } else {
    :averaged(@mean_flow())
  }

  Row { height_m: @height_m, flow, good_pings: @good_pings, three_beam_pings: @three_beam_pings }
}
