// Turns the speeds along several beams into one flow.
import json { Json }
import vectors { vec3 }
import ./geometry { Vector }

pub type MetresPerSecond = Decimal(3)

// The range is far beyond any current, so that it holds whatever the fastest readings can give on
// the narrowest head.
pub type Speed = MetresPerSecond where -10_000 <= it <= 10_000

pub data Velocity { east_m_s: Speed, north_m_s: Speed, up_m_s: Speed }
pub Velocity is Json

// The speed is positive away from the instrument.
pub data BeamSpeed { direction: Vector, speed_m_s: F64 }

fn round_speed(metres_per_second: F64) -> Speed {
  rounded = MetresPerSecond.from_float(metres_per_second, :half_even)
    else panic("the beams don't lie in one plane")
  Speed.of(rounded) else panic("impossible beam speeds were rejected")
}

pub fn Velocity.horizontal_speed(self) -> Speed {
  round_speed(F64(@east_m_s).hypot(F64(@north_m_s)))
}

pub type Direction = Decimal(1)

// Returns where the flow is going, clockwise from north, unless it has no horizontal part.
pub fn Velocity.toward_deg(self) -> Direction? {
  claim (result is none) == (@east_m_s == 0 and @north_m_s == 0)
  claim if result is some(degrees) { 0 <= degrees < 360 }

  if @east_m_s == 0 and @north_m_s == 0 { return none }
  degrees = F64(@east_m_s).atan2(F64(@north_m_s)).to_degrees()
  rounded = Direction.from_float(degrees, :half_even) else panic("an angle is from -180 to 180")
  Direction.units(rounded.units.floor_mod(3600))
}

// Returns the flow that fits three beams exactly, or four by least squares. The beams must not lie
// in one plane.
pub fn fit_unrounded(beams: [BeamSpeed]) -> Vector {
  proved require beams.size >= 3

  // These are the normal equations: the rows of a symmetric matrix, and the right-hand side.
  zero = vec3(0.0, 0.0, 0.0)
  var east = zero, north = zero, up = zero, measured = zero
  for beam in beams {
    east += beam.direction * beam.direction.x
    north += beam.direction * beam.direction.y
    up += beam.direction * beam.direction.z
    measured += beam.direction * beam.speed_m_s
  }

  // Cramer's rule solves them.
  determinant = east.dot(north.cross(up))
  vec3(
    measured.dot(north.cross(up)) / determinant,
    measured.dot(up.cross(east)) / determinant,
    measured.dot(east.cross(north)) / determinant,
  )
}

pub fn fit(beams: [BeamSpeed]) -> Velocity {
  proved require beams.size >= 3

  flow = fit_unrounded(beams)
  Velocity {
    east_m_s: round_speed(flow.x),
    north_m_s: round_speed(flow.y),
    up_m_s: round_speed(flow.z),
  }
}

// Returns how far a beam's speed is from the one that a flow has along it.
pub fn BeamSpeed.misfit(self, flow: Vector) -> F64 { (@speed_m_s - @direction.dot(flow)).abs() }
