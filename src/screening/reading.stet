// Judges each reading by its own numbers, before it's compared with any other.
import ../geometry { by_beam }
import ../ping { Cell }
import ../reasons { Reason }
import ./settings { Settings }

// What screening made of one beam in one cell. The speed is along the beam.
pub type Reading = good(speed_m_s: F64) | rejected(Reason)

// This is about twice the fastest tidal race. Instruments write such speeds, often -32.768 or 9999,
// to mean that they have no reading.
const max_speed_m_s = 20.0

// The speed is null, or the instrument's code for that.
pub spec fn lacks_speed(cell: Cell, beam: Int, settings: Settings) -> Bool {
  cell.speed_m_s[beam] is none or cell.speed_m_s[beam] == settings.no_reading_m_s
}

// The first thing that's wrong with a reading, apart from how it compares with others.
pub spec fn own_fault(cell: Cell, beam: Int, settings: Settings, near_surface: Bool) -> Reason? {
  if near_surface { return :near_surface }
  if lacks_speed(cell, beam, settings) { return :missing }
  (some(speed), some(echo)) = (cell.speed_m_s[beam], cell.echo[beam]) else return :missing
  if not (echo >= settings.min_echo) { return :weak_echo }
  if -20.0 <= speed <= 20.0 { none } else { :impossible_speed }
}

// A reading with a fault is rejected for it. Any other is kept as it was read, or is a spike.
pub spec fn is_judged(reading: Reading, speed: F64?, fault: Reason?) -> Bool {
  match reading {
    :good(kept) => fault is none and identical(speed, some(kept))
    :rejected(reason) => reason == (fault else :spike)
  }
}

fn judge(speed: F64?, strength: F64?, settings: Settings) -> Reading {
  (some(speed_m_s), some(echo)) = (speed, strength) else return :rejected(:missing)
  if speed == settings.no_reading_m_s { return :rejected(:missing) }
  if not (echo >= settings.min_echo) { return :rejected(:weak_echo) }
  if not (speed_m_s.abs() <= max_speed_m_s) { return :rejected(:impossible_speed) }
  :good(speed_m_s)
}

pub fn judge_cell(cell: Cell, settings: Settings) -> [Reading; 4] {
  by_beam(beam => judge(cell.speed_m_s[beam], cell.echo[beam], settings))
}
