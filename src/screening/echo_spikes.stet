// Finds fish by how loud they are. These are README.md's first three spike rules.
import ../geometry { Instrument }
import ../ping { Cell, Ping }
import ../rounding { is_far_above, is_over }
import ./loudness { Echo }
import ./majority { is_most }
import ./reading { Reading }
import ./settings { Positive, Settings }

// How another echo compares with the one that's being judged.
type Peer = absent | quieter | as_loud

fn stands_out(peers: [Peer]) -> Bool {
  is_most(peers.count(peer => peer is :quieter), peers.count(peer => peer is not :absent))
}

fn compare_across(own: Echo, echo: F64?, offset: F64, jump: Positive) -> Peer {
  recorded = echo else return :absent
  if own.is_louder(Echo { recorded, offset }, jump) { :quieter } else { :as_loud }
}

// Within one beam, its offset cancels.
fn compare_along(own: Echo, echo: F64?, jump: Positive) -> Peer {
  recorded = echo else return :absent
  if is_over(own.recorded, recorded, jump) { :quieter } else { :as_loud }
}

fn other_beams(beam: Int, value: fn(Int) -> Peer) -> [Peer; 3] {
  [value((beam + 1) % 4), value((beam + 2) % 4), value((beam + 3) % 4)]
}

fn within_two_cells(value: fn(Int) -> Peer) -> [Peer; 4] {
  [value(-2), value(-1), value(1), value(2)]
}

fn within_four_cells(value: fn(Int) -> F64?) -> [F64?; 9] {
  [value(-4), value(-3), value(-2), value(-1), value(0), value(1), value(2), value(3), value(4)]
}

// Returns a beam's echoes from four cells before one to four after it.
fn echoes_along(ping: Ping, at: Int, beam: Int, clear_cells: Size) -> [F64?; 9] {
  proved require 0 <= at < ping.cells.size and 0 <= beam < 4

  within_four_cells(step => {
    // The surface's echo says nothing of how loud the water is.
    if at + step >= clear_cells { return none }
    (try ping.cells.get(at + step)).echo[beam]
  })
}

// Whether the middle of nine echoes along a beam is in a run of up to four, with a much quieter
// echo just past one end, and another or none just past the other. A longer run looks like a good
// beam beside blocked ones.
fn is_in_short_run(echoes: [F64?; 9], jump: Positive) -> Bool {
  own = echoes[4] else return false
  for before in 0..4 {
    for after in 5..=before + 5 {
      past_ends = [echoes[before], echoes[after]]
      quieter = past_ends.count(peer => peer is some(echo) and is_over(own, echo, jump))
      if quieter > 0 and quieter == past_ends.count(peer => peer is not none) { return true }
    }
  }

  false
}

// Whether something is true of each of the ping's other cells within two of this one.
spec fn all_nearby(ping: Ping, at: Int, holds: fn(Cell) -> Bool) -> Bool {
  [at - 2, at - 1, at + 1, at + 2].all(
    near => near < 0 or near >= ping.cells.size or holds(ping.cells[near])
  )
}

// How many of the other beams' echoes in a cell are much quieter than this one's.
spec fn quieter_beams(cell: Cell, beam: Int, instrument: Instrument, jump: Positive) -> Int {
  echo = cell.echo[beam] else return 0
  own = Echo { recorded: echo, offset: instrument.beams[beam].echo_offset }
  [0, 1, 2, 3].count(other => {
    other != beam
      and cell.echo[other] is some(recorded)
      and own.is_louder(Echo { recorded, offset: instrument.beams[other].echo_offset }, jump)
  })
}

// No echo around this one is much quieter.
pub spec fn has_even_echo(
  ping: Ping,
  at: Int,
  beam: Int,
  instrument: Instrument,
  jump: Positive,
) -> Bool {
  quieter_beams(ping.cells[at], beam, instrument, jump) == 0
    and all_nearby(
      ping,
      at,
      near => not is_far_above(ping.cells[at].echo[beam], near.echo[beam], jump),
    )
}

// This echo is much louder than two other beams', and than each nearby one in its own beam. It
// doesn't matter whether those readings are good.
pub spec fn has_lone_loud_echo(
  ping: Ping,
  at: Int,
  beam: Int,
  instrument: Instrument,
  jump: Positive,
) -> Bool {
  quieter_beams(ping.cells[at], beam, instrument, jump) >= 2 and all_nearby(ping, at, near => {
    near.echo[beam] is none or is_far_above(ping.cells[at].echo[beam], near.echo[beam], jump)
  })
}

// A fish is in one or two beams, so it's louder than the others at the same distance. A rejected
// beam may be quiet because the water is, or because it's blocked, so its echo only counts along
// with those of the nearby cells in the fish's own beam.
pub fn is_echo_spike(
  cell: [Reading; 4],
  ping: Ping,
  at: Int,
  beam: Int,
  clear_cells: Size,
  instrument: Instrument,
  settings: Settings,
) -> Bool {
  proved require 0 <= at < ping.cells.size and 0 <= beam < 4

  claim if has_even_echo(ping, at, beam, instrument, settings.spike_echo) { not result } by {
    cases beam
  }

  claim if has_lone_loud_echo(ping, at, beam, instrument, settings.spike_echo)
      and cell[beam] is :good(_) {
    result
  }

  jump = settings.spike_echo
  (:good(_), some(recorded)) = (cell[beam], ping.cells[at].echo[beam]) else return false
  own = Echo { recorded, offset: instrument.beams[beam].echo_offset }
  across = other_beams(beam, other => {
    compare_across(own, ping.cells[at].echo[other], instrument.beams[other].echo_offset, jump)
  })

  if across.count(peer => peer is :as_loud) >= 2 { return false }

  good_across = other_beams(beam, other => {
    if cell[other] is :rejected(_) { return :absent }
    compare_across(own, ping.cells[at].echo[other], instrument.beams[other].echo_offset, jump)
  })

  own_beam = echoes_along(ping, at, beam, clear_cells)
  along = within_two_cells(step => compare_along(own, own_beam[4 + step], jump))

  prove if has_even_echo(ping, at, beam, instrument, jump) {
    across.all(peer => peer is not :quieter)
  }

  prove if has_lone_loud_echo(ping, at, beam, instrument, jump) {
    along.all(peer => peer is not :as_loud)
  }

  around = [across[0], across[1], across[2], along[0], along[1], along[2], along[3]]
  stands_out(good_across)
    or stands_out(around)
    or (across.has(:quieter) and is_in_short_run(own_beam, jump))
}

pub proof fn echo_spikes_ignore_speeds(
  a: Ping,
  b: Ping,
  in_a: [Reading; 4],
  in_b: [Reading; 4],
  at: Size,
  beam: Int,
  clear_cells: Size,
  instrument: Instrument,
  settings: Settings,
) {
  require at < a.cells.size, 0 <= beam < 4, a.cells.size == b.cells.size
  require every near in 0..a.cells.size { identical(a.cells[near].echo, b.cells[near].echo) }
  require every other in 0..4 { (in_a[other] is :good(_)) == (in_b[other] is :good(_)) }

  claim is_echo_spike(in_a, a, at, beam, clear_cells, instrument, settings)
    == is_echo_spike(in_b, b, at, beam, clear_cells, instrument, settings)
}
