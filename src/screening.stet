// Decides which readings can be trusted.
import arrays
import json { Json }
import ./geometry { Distance, Instrument }
import ./ping { Ping }

// Why there's no value. Where several reasons apply equally, the first of them is given.
pub type Reason =
  | above_surface
  | near_surface
  | out_of_range
  | missing
  | weak_echo
  | impossible_speed

pub Reason is Json

pub data Sample { speed_m_s: F64, echo: F64 }
pub type Reading = good(Sample) | rejected(Reason)

// Echoes are in the instrument's own units, so their thresholds have no default.
pub data Thresholds {
  min_echo: F64,
  surface_margin_m: Distance = 0.0,  // how far wave troughs reach below the ping's depth
}

pub Thresholds is Json

// This is about twice the fastest tidal race. Instruments write such speeds, often -32.768 or 9999,
// to mean that they have no reading.
const max_speed_m_s = 20.0

// Some of a beam's sound leaks straight up, and its echo from the surface drowns every cell that
// reaches farther than the surface is. That distance doesn't depend on slant or tilt.
fn is_near_surface(
  cell: Int,
  depth_m: F64,
  instrument: Instrument,
  thresholds: Thresholds,
) -> Bool {
  far_edge = instrument.first_cell_m + (F64(cell) + 0.5) * instrument.cell_size_m
  far_edge > depth_m - instrument.height_m - thresholds.surface_margin_m
}

// Judges a reading by its own numbers.
fn judge(speed: F64?, strength: F64?, min_echo: F64) -> Reading {
  (some(speed_m_s), some(echo)) = (speed, strength) else return :rejected(:missing)
  if not (echo >= min_echo) { return :rejected(:weak_echo) }
  if not (speed_m_s.abs() <= max_speed_m_s) { return :rejected(:impossible_speed) }
  :good(Sample { speed_m_s, echo })
}

// Returns the four beams' readings for each of the ping's cells.
pub fn screen(ping: Ping, instrument: Instrument, thresholds: Thresholds) -> List<[Reading; 4]> {
  claim result.size == ping.cells.size

  List.filled_by(ping.cells.size, at => {
    if is_near_surface(at, ping.depth_m, instrument, thresholds) {
      return [Reading.rejected(:near_surface); 4]
    }

    cell = ping.cells[at]
    arrays.map(
      [0, 1, 2, 3],
      beam => judge(cell.speed_m_s[beam], cell.echo[beam], thresholds.min_echo),
    )
  })
}
