// The instrument's shape, and where each beam points. A direction is a unit vector, with x east,
// y north and z up.
import json { Json }
import vectors { vec3 }

pub type Vector = vectors.Vec3<F64>

// No sea is deeper than this.
pub type Distance = F64 where 0.0 <= it <= 11_000.0, "must be from 0 to 11000"
pub type CellSize = F64 where 0.001 <= it <= 11_000.0, "must be from 0.001 to 11000"

pub type Bearing = F64 where -360.0 <= it <= 360.0, "must be from -360 to 360"
pub type Pitch = F64 where -90.0 <= it <= 90.0, "must be from -90 to 90"
pub type Roll = F64 where -180.0 <= it <= 180.0, "must be from -180 to 180"
pub type Slant = F64 where 0.0 <= it < 90.0, "must be at least 0 and under 90"
pub type Tilt = F64 where 0.0 <= it <= 180.0, "must be from 0 to 180"

// The slant is from the instrument's axis. The azimuth is clockwise from its forward mark, as seen
// from above.
pub data Beam {
  slant_deg: Slant,
  azimuth_deg: Bearing,
  echo_offset: F64 = 0.0,  // added to its echoes, only when looking for spikes
}

pub Beam is Json

pub type Head = [Beam; 4] where any_three_suffice(it), "three of them lie in or near one plane"

pub data Instrument {
  height_m: Distance,  // of the transducers above the seabed
  beams: Head,
  first_cell_m: Distance,             // along a beam, to the middle of the first cell
  cell_size_m: CellSize,              // along a beam
  heading_offset_deg: Bearing = 0.0,  // added to each heading, to make it true
}

pub Instrument is Json

// The heading is clockwise from true north. A positive pitch raises the forward mark, and a
// positive roll lowers the right side.
pub data Attitude { heading_deg: F64, pitch_deg: Pitch, roll_deg: Roll }

pub const level = Attitude { heading_deg: 0.0, pitch_deg: 0.0, roll_deg: 0.0 }

// Three beams that span less volume than this lie so nearly in one plane that a velocity from them
// would be mostly noise. The usual 20° head spans 0.22, and one slanted by only 5° still passes.
const min_spanned_volume = 0.01

pub fn by_beam<T>(value: fn(Int) -> T) -> [T; 4] { [value(0), value(1), value(2), value(3)] }

// Rotates a point from its first axis toward its second.
fn rotate(first: F64, second: F64, degrees: F64) -> (F64, F64) {
  sin = degrees.to_radians().sin()
  cos = degrees.to_radians().cos()
  (first * cos - second * sin, first * sin + second * cos)
}

pub fn Beam.direction(self, attitude: Attitude) -> Vector {
  (axial, outward) = rotate(1.0, 0.0, @slant_deg)
  (forward, right) = rotate(outward, 0.0, @azimuth_deg)
  (rolled_up, level_right) = rotate(axial, right, attitude.roll_deg)
  (level_forward, up) = rotate(forward, rolled_up, attitude.pitch_deg)
  (north, east) = rotate(level_forward, level_right, attitude.heading_deg)
  vec3(east, north, up)
}

// Returns the angle between the instrument's axis and straight up. An arccosine would lose small
// ones.
pub fn tilt_deg(pitch_deg: Pitch, roll_deg: Roll) -> F64 {
  central = Beam { slant_deg: 0.0, azimuth_deg: 0.0 }
  leaning = central.direction(Attitude { ..level, pitch_deg, roll_deg })
  leaning.x.hypot(leaning.y).atan2(leaning.z).to_degrees()
}

// Rounding leaves a level beam with a z of around 1e-16, which is far below this.
const min_rise = 1e-12

// Returns where a beam crosses a height above the seabed, counted in cells from the middle of the
// first. A beam that doesn't rise measures only the seabed, so it crosses none.
pub fn Instrument.crossing(self, direction: Vector, height_m: F64) -> F64? {
  if direction.z < min_rise or height_m < @height_m { return none }
  along_beam = (height_m - @height_m) / direction.z
  (along_beam - @first_cell_m) / @cell_size_m
}

// Whether the other three beams determine a velocity, whichever one is lost.
fn any_three_suffice(beams: [Beam; 4]) -> Bool {
  [(0, 1, 2), (0, 1, 3), (0, 2, 3), (1, 2, 3)].all(((a, b, c)) => {
    normal = beams[a].direction(level).cross(beams[b].direction(level))
    normal.dot(beams[c].direction(level)).abs() >= min_spanned_volume
  })
}
