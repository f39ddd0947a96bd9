// Decides which readings can be trusted.
import json { Json }
import ./geometry { Distance, Instrument, by_beam }
import ./ping { Ping }

// Why there's no value. Where several reasons apply equally, the first of them is given.
pub type Reason =
  | above_surface
  | near_surface
  | out_of_range
  | missing
  | weak_echo
  | impossible_speed
  | spike

pub Reason is Json

pub data Sample { speed_m_s: F64, echo: F64 }
pub type Reading = good(Sample) | rejected(Reason)

fn Reading.sample(self) -> Sample? {
  if self is :good(sample) { sample } else { none }
}

pub type Jump = F64 where it > 0.0, "must be above 0"

// Echoes are in the instrument's own units, so their thresholds have no default.
pub data Thresholds {
  min_echo: F64,
  spike_echo: Jump,
  spike_speed_m_s: Jump = 1.0,
  surface_margin_m: Distance = 0.0,  // how far wave troughs reach below the ping's depth
}

pub Thresholds is Json

// This is about twice the fastest tidal race. Instruments write such speeds, often -32.768 or 9999,
// to mean that they have no reading.
const max_speed_m_s = 20.0

// Whether a value is more than a limit above a base, going by the decimals that they were read
// from. As floats, 2.2 - 1.2 is over 1, so an excess that's small enough to be rounding doesn't
// count.
fn is_over(value: F64, base: F64, limit: F64) -> Bool {
  value - base - limit > max(value.abs(), base.abs()) * 1e-14
}

// Some of a beam's sound leaks straight up, and its echo from the surface drowns every cell that
// reaches farther than the surface is. That distance doesn't depend on slant or tilt.
fn is_near_surface(
  cell: Int,
  depth_m: F64,
  instrument: Instrument,
  thresholds: Thresholds,
) -> Bool {
  far_edge = instrument.first_cell_m + (F64(cell) + 0.5) * instrument.cell_size_m
  is_over(instrument.height_m + far_edge + thresholds.surface_margin_m, depth_m, 0.0)
}

// Judges a reading by its own numbers.
fn judge(speed: F64?, strength: F64?, min_echo: F64) -> Reading {
  (some(speed_m_s), some(echo)) = (speed, strength) else return :rejected(:missing)
  if not (echo >= min_echo) { return :rejected(:weak_echo) }
  if not (speed_m_s.abs() <= max_speed_m_s) { return :rejected(:impossible_speed) }
  :good(Sample { speed_m_s, echo })
}

// Whether a value differs from at least two of its peers, and from more than half of those that are
// there. That leaves alone both sides of a shear layer, and the neighbors of a spike.
fn stands_out(peers: [F64?], differs: fn(F64) -> Bool) -> Bool {
  differing = peers.count(peer => peer is some(value) and differs(value))
  differing >= 2 and differing * 2 > peers.count(peer => peer is not none)
}

fn other_beams(beam: Int, value: fn(Int) -> F64?) -> [F64?; 3] {
  [value((beam + 1) % 4), value((beam + 2) % 4), value((beam + 3) % 4)]
}

fn nearby_cells(at: Int, value: fn(Int) -> F64?) -> [F64?; 4] {
  [value(at - 2), value(at - 1), value(at + 1), value(at + 2)]
}

// A fish is in one or two beams, so it's louder than the others at the same distance. A rejected
// beam may be quiet because the water is, or because it's blocked, so its echo only counts along
// with those of the nearby cells in the fish's own beam.
fn is_echo_spike(cell: [Reading; 4], echoes: [[F64?; 4]], at: Int, beam: Int, jump: Jump) -> Bool {
  :good(own) = cell[beam] else return false
  across = other_beams(beam, other => echoes[at][other])
  as_loud = across.count(peer => peer is some(echo) and not is_over(own.echo, echo, jump))
  if as_loud >= 2 { return false }

  good_across = other_beams(beam, other => cell[other].sample()?.echo)
  along = nearby_cells(at, near => (try echoes.get(near))[beam])
  around = [across[0], across[1], across[2], along[0], along[1], along[2], along[3]]
  stands_out(good_across, echo => is_over(own.echo, echo, jump))
    or stands_out(around, echo => is_over(own.echo, echo, jump))
}

// A fish swims, so it's faster or slower than the water within two cells of it along the beam.
fn is_speed_spike(cells: [[Reading; 4]], at: Int, beam: Int, jump: Jump) -> Bool {
  :good(own) = cells[at][beam] else return false
  along = nearby_cells(at, near => (try cells.get(near))[beam].sample()?.speed_m_s)
  stands_out(along, speed => is_over(own.speed_m_s, speed, jump))
    or stands_out(along, speed => is_over(speed, own.speed_m_s, jump))
}

fn reject_spikes(cells: [[Reading; 4]], is_spike: fn(Int, Int) -> Bool) -> List<[Reading; 4]> {
  List.filled_by(cells.size, at => by_beam(beam => {
    if is_spike(at, beam) { :rejected(:spike) } else { cells[at][beam] }
  }))
}

// What's kept is the instrument's own reading, strong and clear of the surface. A reading like that
// is only lost as a spike, or for an impossible speed.
spec fn is_screened(
  reading: Reading,
  speed: F64?,
  echo: F64?,
  min_echo: F64,
  near_surface: Bool,
) -> Bool {
  is_usable =
    speed is not none and echo is some(strength) and strength >= min_echo and not near_surface
  match reading {
    :good(sample) => is_usable and speed == sample.speed_m_s
    :rejected(reason) => not is_usable or reason is :spike | :impossible_speed
  }
}

// Returns the four beams' readings for each of the ping's cells.
pub fn screen(ping: Ping, instrument: Instrument, thresholds: Thresholds) -> List<[Reading; 4]> {
  claim result.size == ping.cells.size
  claim every at in 0..result.size {
    every beam in 0..4 {
      is_screened(
        result[at][beam],
        ping.cells[at].speed_m_s[beam],
        ping.cells[at].echo[beam],
        thresholds.min_echo,
        is_near_surface(at, ping.depth_m, instrument, thresholds),
      )
    }
  }

  judged = List.filled_by(ping.cells.size, at => by_beam(beam => {
    if is_near_surface(at, ping.depth_m, instrument, thresholds) { return :rejected(:near_surface) }
    judge(ping.cells[at].speed_m_s[beam], ping.cells[at].echo[beam], thresholds.min_echo)
  }))

  // The surface's echo says nothing of how loud the water is.
  echoes = List.filled_by(ping.cells.size, at => by_beam(beam => {
    if judged[at][beam] is :rejected(:near_surface) { none } else { ping.cells[at].echo[beam] }
  }))

  // Loud fish go first, so that their speeds can't outvote a good one.
  quiet = reject_spikes(
    judged,
    (at, beam) => is_echo_spike(judged[at], echoes, at, beam, thresholds.spike_echo),
  )
  reject_spikes(quiet, (at, beam) => is_speed_spike(quiet, at, beam, thresholds.spike_speed_m_s))
}
