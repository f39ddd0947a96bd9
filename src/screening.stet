// Decides which readings can be trusted.
import json { Json }
import ./geometry { Distance, Instrument, by_beam }
import ./ping { Ping }

// Why there's no value. Where several reasons apply equally, the first of them is given.
pub type Reason =
  | above_surface
  | near_surface
  | out_of_range
  | missing
  | weak_echo
  | impossible_speed
  | spike

pub Reason is Json

pub data Sample { speed_m_s: F64, echo: F64 }
pub type Reading = good(Sample) | rejected(Reason)

pub type Jump = F64 where it > 0.0, "must be above 0"

// Echoes are in the instrument's own units, so their thresholds have no default.
pub data Thresholds {
  min_echo: F64,
  spike_echo: Jump,
  spike_speed_m_s: Jump = 1.0,
  surface_margin_m: Distance = 0.0,  // how far wave troughs reach below the ping's depth
}

pub Thresholds is Json

// This is about twice the fastest tidal race. Instruments write such speeds, often -32.768 or 9999,
// to mean that they have no reading.
const max_speed_m_s = 20.0

// Some of a beam's sound leaks straight up, and its echo from the surface drowns every cell that
// reaches farther than the surface is. That distance doesn't depend on slant or tilt.
fn is_near_surface(
  cell: Int,
  depth_m: F64,
  instrument: Instrument,
  thresholds: Thresholds,
) -> Bool {
  far_edge = instrument.first_cell_m + (F64(cell) + 0.5) * instrument.cell_size_m
  far_edge > depth_m - instrument.height_m - thresholds.surface_margin_m
}

// Judges a reading by its own numbers.
fn judge(speed: F64?, strength: F64?, min_echo: F64) -> Reading {
  (some(speed_m_s), some(echo)) = (speed, strength) else return :rejected(:missing)
  if not (echo >= min_echo) { return :rejected(:weak_echo) }
  if not (speed_m_s.abs() <= max_speed_m_s) { return :rejected(:impossible_speed) }
  :good(Sample { speed_m_s, echo })
}

// Whether a reading differs from at least two of its good peers, and from more than half of them.
// That leaves alone both sides of a shear layer, and the neighbors of a spike.
fn stands_out(peers: [Reading], differs: fn(Sample) -> Bool) -> Bool {
  differing = peers.count(peer => peer is :good(sample) and differs(sample))
  differing >= 2 and differing * 2 > peers.count(peer => peer is :good(_))
}

// A fish is in one beam, so it's louder than the others at the same distance.
fn is_echo_spike(cell: [Reading; 4], beam: Int, jump: Jump) -> Bool {
  :good(own) = cell[beam] else return false
  others = [cell[(beam + 1) % 4], cell[(beam + 2) % 4], cell[(beam + 3) % 4]]
  stands_out(others, other => own.echo - other.echo > jump)
}

// A fish swims, so it's faster or slower than the water within two cells of it along the beam.
fn is_speed_spike(cells: [[Reading; 4]], at: Int, beam: Int, jump: Jump) -> Bool {
  :good(own) = cells[at][beam] else return false
  nearby =
    [at - 2, at - 1, at + 1, at + 2].filter_map(near => cells.get(near).map(cell => cell[beam]))
  stands_out(nearby, other => own.speed_m_s - other.speed_m_s > jump)
    or stands_out(nearby, other => other.speed_m_s - own.speed_m_s > jump)
}

fn reject_spikes(cells: [[Reading; 4]], is_spike: fn(Int, Int) -> Bool) -> List<[Reading; 4]> {
  List.filled_by(cells.size, at => by_beam(beam => {
    if is_spike(at, beam) { :rejected(:spike) } else { cells[at][beam] }
  }))
}

// What's kept is the instrument's own reading, strong and clear of the surface. A reading like that
// is only lost as a spike, or for an impossible speed.
spec fn is_screened(
  reading: Reading,
  speed: F64?,
  echo: F64?,
  min_echo: F64,
  near_surface: Bool,
) -> Bool {
  is_usable =
    speed is not none and echo is some(strength) and strength >= min_echo and not near_surface
  match reading {
    :good(sample) => is_usable and speed == sample.speed_m_s
    :rejected(reason) => not is_usable or reason is :spike | :impossible_speed
  }
}

// Returns the four beams' readings for each of the ping's cells.
pub fn screen(ping: Ping, instrument: Instrument, thresholds: Thresholds) -> List<[Reading; 4]> {
  claim result.size == ping.cells.size
  claim every at in 0..result.size {
    every beam in 0..4 {
      is_screened(
        result[at][beam],
        ping.cells[at].speed_m_s[beam],
        ping.cells[at].echo[beam],
        thresholds.min_echo,
        is_near_surface(at, ping.depth_m, instrument, thresholds),
      )
    }
  }

  judged = List.filled_by(ping.cells.size, at => by_beam(beam => {
    if is_near_surface(at, ping.depth_m, instrument, thresholds) { return :rejected(:near_surface) }
    judge(ping.cells[at].speed_m_s[beam], ping.cells[at].echo[beam], thresholds.min_echo)
  }))

  // Each pass compares only what the last one kept, so bad readings can't outvote a good one.
  quiet =
    reject_spikes(judged, (at, beam) => is_echo_spike(judged[at], beam, thresholds.spike_echo))
  reject_spikes(quiet, (at, beam) => is_speed_spike(quiet, at, beam, thresholds.spike_speed_m_s))
}
