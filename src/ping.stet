// One line of input: what the instrument measured at one time.
import json { Json }
import ./geometry { Bearing, Distance, Pitch, Roll }

// What the four beams read at one distance. A reading that the instrument didn't get is none.
pub data Cell { speed_m_s: [F64?; 4], echo: [F64?; 4] }

pub data Ping {
  time: Text,
  heading_deg: Bearing,
  pitch_deg: Pitch,
  roll_deg: Roll,
  depth_m: Distance,  // from the seabed to the surface
  cells: List<Cell>,  // nearest first
}

pub Ping is Json

// Unknown fields are skipped, since instruments record much more than this.
pub fn parse(line: [u8]) -> Ping {
  json.decode_strict<Ping>(line, ignores_unknown_names: true, accepts_non_finite: false)
}
