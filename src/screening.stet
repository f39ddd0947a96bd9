// Decides which readings can be trusted.
import ./geometry { Instrument, by_beam }
import ./ping { Cell, Ping }
import ./rounding { Millionths, is_far_above, is_over, is_over_is_exact, max_relative_error }
import ./screening/reading { Reading, is_judged, judge_cell, own_fault }
import ./screening/settings { Positive, Settings }
import ./screening/surface { count_clear_cells, is_near_surface, surface_ignores_speeds }

part proofs/screening

// An offset is kept apart from its echo, since a sum near 0 wouldn't show how much rounding to
// allow for.
data Echo { recorded: F64, offset: F64 }

fn Echo.is_louder(self, other: Echo, jump: F64) -> Bool {
  if @offset == other.offset { return is_over(@recorded, other.recorded, jump) }
  largest = max(max(@recorded.abs(), other.recorded.abs()), max(@offset.abs(), other.offset.abs()))
  (@recorded - other.recorded) + (@offset - other.offset) - jump > largest * max_relative_error
}

// Rounding never decides whether one echo and its offset are over a threshold above another's.
pub proof fn is_louder_is_exact(
  echo: Millionths,
  offset: Millionths,
  peer_echo: Millionths,
  peer_offset: Millionths,
  jump: Millionths,
) {
  spec own = Echo { recorded: F64(echo) / 1e6, offset: F64(offset) / 1e6 }
  spec peer = Echo { recorded: F64(peer_echo) / 1e6, offset: F64(peer_offset) / 1e6 }
  spec exact = (echo + offset) - (peer_echo + peer_offset)
  claim own.is_louder(peer, F64(jump) / 1e6) == (exact > jump)

  if offset == peer_offset {
    is_over_is_exact(echo, peer_echo, jump)
  } else {
    prove if offset > peer_offset { own.offset - peer.offset > 5e-7 }
    prove if offset < peer_offset { own.offset - peer.offset < -5e-7 }
    prove own.offset > peer.offset or own.offset < peer.offset
    excess = (own.recorded - peer.recorded) + (own.offset - peer.offset) - F64(jump) / 1e6
    largest =
      max(max(own.recorded.abs(), peer.recorded.abs()), max(own.offset.abs(), peer.offset.abs()))
    prove if exact > jump { excess > 5e-7 }
    prove if exact < jump { excess < -5e-7 }
    prove 1e-7 <= largest <= 1.1e6
    if exact == jump {
      tie_is_within_rounding(echo, offset, peer_echo, peer_offset, jump, largest)
    }
  }
}

// A value stands out if it differs from at least two of its peers, and from more than half of them.
// That leaves alone both sides of a shear layer, and the neighbors of a spike.
fn is_most(differing: Int, peers: Int) -> Bool { differing >= 2 and differing * 2 > peers }

// How another echo compares with the one that's being judged.
type Peer = absent | quieter | as_loud

fn stands_out(peers: [Peer]) -> Bool {
  is_most(peers.count(peer => peer is :quieter), peers.count(peer => peer is not :absent))
}

fn compare_across(own: Echo, echo: F64?, offset: F64, jump: Positive) -> Peer {
  recorded = echo else return :absent
  if own.is_louder(Echo { recorded, offset }, jump) { :quieter } else { :as_loud }
}

// Within one beam, its offset cancels.
fn compare_along(own: Echo, echo: F64?, jump: Positive) -> Peer {
  recorded = echo else return :absent
  if is_over(own.recorded, recorded, jump) { :quieter } else { :as_loud }
}

fn other_beams(beam: Int, value: fn(Int) -> Peer) -> [Peer; 3] {
  [value((beam + 1) % 4), value((beam + 2) % 4), value((beam + 3) % 4)]
}

fn within_two_cells(value: fn(Int) -> Peer) -> [Peer; 4] {
  [value(-2), value(-1), value(1), value(2)]
}

fn by_offset(value: fn(Int) -> F64?) -> [F64?; 9] {
  [value(-4), value(-3), value(-2), value(-1), value(0), value(1), value(2), value(3), value(4)]
}

// Returns a beam's echoes from four cells before one to four after it.
fn echoes_along(ping: Ping, at: Int, beam: Int, clear_cells: Size) -> [F64?; 9] {
  proved require 0 <= at < ping.cells.size and 0 <= beam < 4

  by_offset(offset => {
    // The surface's echo says nothing of how loud the water is.
    if at + offset >= clear_cells { return none }
    (try ping.cells.get(at + offset)).echo[beam]
  })
}

// Whether the middle of nine echoes along a beam is in a run of up to four, with a much quieter
// echo just past one end, and another or none just past the other. A longer run looks like a good
// beam beside blocked ones.
fn is_in_short_run(echoes: [F64?; 9], jump: Positive) -> Bool {
  own = echoes[4] else return false
  for before in 0..4 {
    for after in 5..=before + 5 {
      past_ends = [echoes[before], echoes[after]]
      quieter = past_ends.count(peer => peer is some(echo) and is_over(own, echo, jump))
      if quieter > 0 and quieter == past_ends.count(peer => peer is not none) { return true }
    }
  }

  false
}

// A fish is in one or two beams, so it's louder than the others at the same distance. A rejected
// beam may be quiet because the water is, or because it's blocked, so its echo only counts along
// with those of the nearby cells in the fish's own beam.
fn is_echo_spike(
  cell: [Reading; 4],
  ping: Ping,
  at: Int,
  beam: Int,
  clear_cells: Size,
  instrument: Instrument,
  settings: Settings,
) -> Bool {
  proved require 0 <= at < ping.cells.size and 0 <= beam < 4

  claim if has_even_echo(ping, at, beam, instrument, settings.spike_echo) { not result } by {
    cases beam
  }

  claim if has_lone_loud_echo(ping, at, beam, instrument, settings.spike_echo)
      and cell[beam] is :good(_) {
    result
  } by {
    cases beam
  }

  jump = settings.spike_echo
  (:good(_), some(recorded)) = (cell[beam], ping.cells[at].echo[beam]) else return false
  own = Echo { recorded, offset: instrument.beams[beam].echo_offset }
  across = other_beams(beam, other => {
    compare_across(own, ping.cells[at].echo[other], instrument.beams[other].echo_offset, jump)
  })

  if across.count(peer => peer is :as_loud) >= 2 { return false }

  good_across = other_beams(beam, other => {
    if cell[other] is :rejected(_) { return :absent }
    compare_across(own, ping.cells[at].echo[other], instrument.beams[other].echo_offset, jump)
  })

  own_beam = echoes_along(ping, at, beam, clear_cells)
  along = within_two_cells(step => compare_along(own, own_beam[4 + step], jump))

  prove identical(ping.cells[at].echo[beam], some(own.recorded))
  prove if has_lone_loud_echo(ping, at, beam, instrument, jump) {
    [own_beam[2], own_beam[3], own_beam[5], own_beam[6]].all(
      echo => echo is none or is_far_above(own.recorded, echo, jump)
    )
  }

  prove if has_even_echo(ping, at, beam, instrument, jump) {
    along.all(peer => peer is not :quieter)
  }

  prove if has_even_echo(ping, at, beam, instrument, jump) {
    across.all(peer => peer is not :quieter)
  } by {
    cases beam
  }

  prove if has_even_echo(ping, at, beam, instrument, jump) {
    good_across.all(peer => peer is not :quieter)
  } by {
    cases beam
  }

  prove if has_lone_loud_echo(ping, at, beam, instrument, jump) {
    along.all(peer => peer is not :as_loud)
  }

  prove if has_lone_loud_echo(ping, at, beam, instrument, jump) {
    across.count(peer => peer is :quieter) >= 2
  } by {
    cases beam
  }

  around = [across[0], across[1], across[2], along[0], along[1], along[2], along[3]]
  stands_out(good_across)
    or stands_out(around)
    or (across.has(:quieter) and is_in_short_run(own_beam, jump))
}

fn good_speed(cells: [[Reading; 4]], at: Int, beam: Int) -> F64? {
  if (try cells.get(at))[beam] is :good(speed) { speed } else { none }
}

// Whether a reading stands out from its beam's good ones within two cells. Beside a gap or an end
// of the beam those may be too few to tell, so it's also compared with the nearest four.
fn stands_out_in_beam(
  cells: [[Reading; 4]],
  at: Size,
  beam: Int,
  differs: fn(F64) -> Bool,
) -> Bool {
  proved require at < cells.size and 0 <= beam < 4

  claim if result {
    any near in 0..cells.size { has_speed(cells, near, beam, differs) }
  }

  claim if is_among_alike(cells, at, beam, differs) { not result }
  claim every mate: Int, first: Int, second: Int {
    if first < second
        and first != at
        and second != at
        and has_speed(cells, first, beam, differs)
        and has_speed(cells, second, beam, differs)
        and all_others_differ(cells, at, mate, beam, differs) {
      result
    }
  }

  var peers = 0, differing = 0
  for reach in 1..cells.size {
    invariant 0 <= differing <= peers < 4
    invariant if differing > 0 {
      any near in 0..cells.size { has_speed(cells, near, beam, differs) }
    }

    invariant if is_among_alike(cells, at, beam, differs) {
      differing == 0 and peers == 2 * (reach - 1)
    }

    invariant every mate: Int {
      if all_others_differ(cells, at, mate, beam, differs) {
        peers - differing <= if (mate - at).abs() < reach { 1 } else { 0 }
      }
    }

    invariant every first in 0..cells.size {
      if 0 < (first - at).abs() < reach and has_speed(cells, first, beam, differs) {
        differing >= 1 and every second in first + 1..cells.size {
          if 0 < (second - at).abs() < reach and has_speed(cells, second, beam, differs) {
            differing >= 2
          }
        }
      }
    }

    for near in [at - reach, at + reach] {
      speed = good_speed(cells, near, beam) else continue
      peers += 1
      if differs(speed) { differing += 1 }
    }

    if peers >= 4 or (reach == 2 and is_most(differing, peers)) { break }
  }

  is_most(differing, peers)
}

// A fish swims, so it's faster or slower than the water around it along the beam.
fn is_speed_spike(cells: [[Reading; 4]], at: Size, beam: Int, jump: Positive) -> Bool {
  :good(own) = cells[at][beam] else return false
  stands_out_in_beam(cells, at, beam, speed => is_over(own, speed, jump))
    or stands_out_in_beam(cells, at, beam, speed => is_over(speed, own, jump))
}

// Whether a beam has a good reading in a cell, and something is true of its speed.
spec fn has_speed(cells: [[Reading; 4]], at: Int, beam: Int, holds: fn(F64) -> Bool) -> Bool {
  0 <= at < cells.size and cells[at][beam] is :good(speed) and holds(speed)
}

// The four nearby readings are all good, and none of them differs.
spec fn is_among_alike(
  cells: [[Reading; 4]],
  at: Int,
  beam: Int,
  differs: fn(F64) -> Bool,
) -> Bool {
  [at - 2, at - 1, at + 1, at + 2].all(
    near => has_speed(cells, near, beam, speed => not differs(speed))
  )
}

// Each of a beam's good readings differs, apart from those in two cells.
spec fn all_others_differ(
  cells: [[Reading; 4]],
  at: Int,
  mate: Int,
  beam: Int,
  differs: fn(F64) -> Bool,
) -> Bool {
  every near, cell in cells {
    if near != at and near != mate and cell[beam] is :good(speed) { differs(speed) }
  }
}

// Whether something is true of each of the ping's other cells within two of this one.
spec fn all_nearby(ping: Ping, at: Int, holds: fn(Cell) -> Bool) -> Bool {
  [at - 2, at - 1, at + 1, at + 2].all(
    near => near < 0 or near >= ping.cells.size or holds(ping.cells[near])
  )
}

spec fn quieter_beams(cell: Cell, beam: Int, instrument: Instrument, jump: Positive) -> Int {
  echo = cell.echo[beam] else return 0
  own = Echo { recorded: echo, offset: instrument.beams[beam].echo_offset }
  [0, 1, 2, 3].count(other => {
    other != beam
      and cell.echo[other] is some(recorded)
      and own.is_louder(Echo { recorded, offset: instrument.beams[other].echo_offset }, jump)
  })
}

// No echo around this one is much quieter.
spec fn has_even_echo(
  ping: Ping,
  at: Int,
  beam: Int,
  instrument: Instrument,
  jump: Positive,
) -> Bool {
  quieter_beams(ping.cells[at], beam, instrument, jump) == 0
    and all_nearby(
      ping,
      at,
      near => not is_far_above(ping.cells[at].echo[beam], near.echo[beam], jump),
    )
}

// No speed in this beam is much different, apart from those of faulty readings. If the four nearby
// readings were all kept, only they matter.
spec fn has_even_speed(
  ping: Ping,
  screened: [[Reading; 4]],
  at: Int,
  beam: Int,
  jump: Positive,
) -> Bool {
  own = ping.cells[at].speed_m_s[beam]
  is_surrounded =
    [at - 2, at - 1, at + 1, at + 2].all(near => has_speed(screened, near, beam, _ => true))
  every near, cell in ping.cells {
    (is_surrounded and (near - at).abs() > 2)
      or (screened[near][beam] is :rejected(reason) and reason != :spike)
      or not (is_far_above(own, cell.speed_m_s[beam], jump)
        or is_far_above(cell.speed_m_s[beam], own, jump))
  }
}

// This echo is much louder than two other beams', and than each nearby one in its own beam. It
// doesn't matter whether those readings are good.
spec fn has_lone_loud_echo(
  ping: Ping,
  at: Int,
  beam: Int,
  instrument: Instrument,
  jump: Positive,
) -> Bool {
  quieter_beams(ping.cells[at], beam, instrument, jump) >= 2 and all_nearby(ping, at, near => {
    near.echo[beam] is none or is_far_above(ping.cells[at].echo[beam], near.echo[beam], jump)
  })
}

// Screens a cell for everything but spikes in speed.
fn screen_cell(
  ping: Ping,
  at: Size,
  clear_cells: Size,
  instrument: Instrument,
  settings: Settings,
) -> [Reading; 4] {
  require at < ping.cells.size

  spec near_surface = at >= clear_cells
  claim every beam in 0..4 {
    is_judged(
      result[beam],
      ping.cells[at].speed_m_s[beam],
      own_fault(ping.cells[at], beam, settings, near_surface),
    )
  }

  claim every beam in 0..4 {
    if has_even_echo(ping, at, beam, instrument, settings.spike_echo) {
      result[beam] is not :rejected(:spike)
    }
  }

  claim every beam in 0..4 {
    if has_lone_loud_echo(ping, at, beam, instrument, settings.spike_echo) {
      result[beam] is :rejected(_)
    }
  }

  if at >= clear_cells { return [:rejected(:near_surface); 4] }

  judged = judge_cell(ping.cells[at], settings)
  reject_spikes(
    judged,
    beam => is_echo_spike(judged, ping, at, beam, clear_cells, instrument, settings),
  )
}

fn screen_cells(ping: Ping, instrument: Instrument, settings: Settings) -> List<[Reading; 4]> {
  clear_cells = count_clear_cells(ping, instrument, settings)
  List.filled_by(ping.cells.size, at => screen_cell(ping, at, clear_cells, instrument, settings))
}

fn reject_spikes(cell: [Reading; 4], is_spike: fn(Int) -> Bool) -> [Reading; 4] {
  by_beam(beam => if is_spike(beam) { :rejected(:spike) } else { cell[beam] })
}

// Returns the four beams' readings for each of the ping's cells.
pub fn screen(ping: Ping, instrument: Instrument, settings: Settings) -> List<[Reading; 4]> {
  claim result.size == ping.cells.size

  // A reading with a fault is rejected for it. Any other is kept as it was read, or is a spike.
  claim every at, cell in ping.cells {
    every beam in 0..4 {
      near_surface = is_near_surface(ping, at, instrument, settings)
      is_judged(
        result[at][beam],
        cell.speed_m_s[beam],
        own_fault(cell, beam, settings, near_surface),
      )
    }
  }

  // Even water is never taken for a fish.
  claim every at in 0..ping.cells.size {
    every beam in 0..4 {
      if has_even_echo(ping, at, beam, instrument, settings.spike_echo)
          and has_even_speed(ping, result, at, beam, settings.spike_speed_m_s) {
        result[at][beam] is not :rejected(:spike)
      }
    }
  }

  // A lone, loud fish is never kept, whatever is wrong with the readings around it.
  claim every at in 0..ping.cells.size {
    every beam in 0..4 {
      if has_lone_loud_echo(ping, at, beam, instrument, settings.spike_echo) {
        result[at][beam] is :rejected(_)
      }
    }
  }

  // Speeds are compared last, so that those of bad readings can't outvote a good one.
  quiet = screen_cells(ping, instrument, settings)
  prove every at in 0..quiet.size {
    every beam in 0..4 {
      if has_even_speed(ping, quiet, at, beam, settings.spike_speed_m_s) {
        not is_speed_spike(quiet, at, beam, settings.spike_speed_m_s)
      }
    }
  } by {
    even_speed_is_no_spike(ping, quiet, at, beam, settings.spike_speed_m_s)
  }

  screened = List.filled_by(quiet.size, at => {
    reject_spikes(quiet[at], beam => is_speed_spike(quiet, at, beam, settings.spike_speed_m_s))
  })

  prove every at in 0..quiet.size {
    every beam in 0..4 {
      identical(screened[at][beam], quiet[at][beam]) or screened[at][beam] is :rejected(:spike)
    }
  }

  prove every at in 0..quiet.size {
    every beam in 0..4 {
      if has_even_speed(ping, screened, at, beam, settings.spike_speed_m_s) {
        has_even_speed(ping, quiet, at, beam, settings.spike_speed_m_s)
      }
    }
  }

  screened
}

// A fish of one or two readings that's much faster, or much slower, than the rest of its beam is
// never kept. It takes two kept readings of water to show that, but they may be anywhere in the
// beam.
pub proof fn fast_fish_is_rejected(
  ping: Ping,
  instrument: Instrument,
  settings: Settings,
  beam: Int,
  fish: (Size, Size),
  water: (Size, Size),
  is_faster: Bool,
) {
  require 0 <= beam < 4, fish.0 < ping.cells.size, water.0 < water.1 < ping.cells.size
  require water.0 != fish.0, water.0 != fish.1, water.1 != fish.0, water.1 != fish.1
  require every at, cell in ping.cells {
    near_surface = is_near_surface(ping, at, instrument, settings)
    (own, other) = (ping.cells[fish.0].speed_m_s[beam], cell.speed_m_s[beam])
    (high, low) = if is_faster { (own, other) } else { (other, own) }
    at == fish.0
      or at == fish.1
      or own_fault(cell, beam, settings, near_surface) is not none
      or is_far_above(high, low, settings.spike_speed_m_s)
  }

  claim if screen(ping, instrument, settings) returns cells
      and cells[water.0][beam] is :good(_)
      and cells[water.1][beam] is :good(_) {
    cells[fish.0][beam] is :rejected(_)
  }

  jump = settings.spike_speed_m_s
  quiet = screen_cells(ping, instrument, settings)
  prove every at, cell in ping.cells {
    near_surface = is_near_surface(ping, at, instrument, settings)
    is_judged(quiet[at][beam], cell.speed_m_s[beam], own_fault(cell, beam, settings, near_surface))
  }

  if quiet[fish.0][beam] is :good(own)
      and quiet[water.0][beam] is :good(_)
      and quiet[water.1][beam] is :good(_) {
    prove identical(ping.cells[fish.0].speed_m_s[beam], some(own))

    // The other good readings are among those that the fish was required to differ from.
    prove every at, cell in quiet {
      if at != fish.0 and at != fish.1 and cell[beam] is :good(peer) {
        if is_faster { is_over(own, peer, jump) } else { is_over(peer, own, jump) }
      }
    } by {
      near_surface = is_near_surface(ping, at, instrument, settings)
      prove if cell[beam] is :good(peer) {
        identical(ping.cells[at].speed_m_s[beam], some(peer))
          and own_fault(ping.cells[at], beam, settings, near_surface) is none
      }
    }

    odd_speed_is_a_spike(quiet, beam, fish, water, is_faster, jump)
  }
}

// Whether two pings differ only in the speeds of readings that have the same fault in both, or are
// lone, loud fish.
pub spec fn differ_only_in_bad_speeds(
  a: Ping,
  b: Ping,
  instrument: Instrument,
  settings: Settings,
) -> Bool {
  identical(b, Ping { ..a, cells: b.cells })
    and a.cells.size == b.cells.size
    and (every at in 0..a.cells.size { identical(a.cells[at].echo, b.cells[at].echo) })
    and (every at in 0..a.cells.size {
      every beam in 0..4 { is_same_or_bad(a, b, at, beam, instrument, settings) }
    })
}

spec fn is_same_or_bad(
  a: Ping,
  b: Ping,
  at: Int,
  beam: Int,
  instrument: Instrument,
  settings: Settings,
) -> Bool {
  near_surface = is_near_surface(a, at, instrument, settings)
  fault = own_fault(a.cells[at], beam, settings, near_surface)
  identical(a.cells[at].speed_m_s[beam], b.cells[at].speed_m_s[beam])
    or (fault == own_fault(b.cells[at], beam, settings, near_surface)
      and (fault is not none or has_lone_loud_echo(a, at, beam, instrument, settings.spike_echo)))
}

pub proof fn screen_ignores_bad_speeds(
  a: Ping,
  b: Ping,
  instrument: Instrument,
  settings: Settings,
) {
  require differ_only_in_bad_speeds(a, b, instrument, settings)

  claim identical(screen(a, instrument, settings), screen(b, instrument, settings))

  surface_ignores_speeds(a, b, instrument, settings)
  clear_cells = count_clear_cells(a, instrument, settings)
  prove every at in 0..a.cells.size {
    identical(
      screen_cell(a, at, clear_cells, instrument, settings),
      screen_cell(b, at, clear_cells, instrument, settings),
    )
  } by {
    cell_ignores_bad_speeds(a, b, at, clear_cells, instrument, settings)
  }
}
