// What an average needs to know about one height, whether that's in one ping or over a period.
import ./heights { Height }
import ./power { Cube }
import ./velocity { Speed, Velocity }

pub data Current {
  velocity: Velocity,
  speed_m_s: Speed,   // horizontal, and over a period more than the velocity's if the flow veers
  cubed_speed: Cube,  // over a period, the mean of the cubes and not the cube of the mean
  has_three_beams: Bool,
}

pub trait Layer {
  height(self) -> Height
  current(self) -> Current?  // none if the height was rejected
}
