// Decides which readings can be trusted.
import ./geometry { Instrument, by_beam }
import ./ping { Ping }
import ./rounding { is_far_above, is_over }
import ./screening/echo_spikes { has_even_echo, has_lone_loud_echo, is_echo_spike }
import ./screening/majority { is_most }
import ./screening/reading { Reading, is_judged, judge_cell, own_fault }
import ./screening/settings { Positive, Settings }
import ./screening/surface { count_clear_cells, is_near_surface, surface_ignores_speeds }

part proofs/screening

fn good_speed(cells: [[Reading; 4]], at: Int, beam: Int) -> F64? {
  if (try cells.get(at))[beam] is :good(speed) { speed } else { none }
}

// Whether a reading stands out from its beam's good ones within two cells. Beside a gap or an end
// of the beam those may be too few to tell, so it's also compared with the nearest four.
fn stands_out_in_beam(
  cells: [[Reading; 4]],
  at: Size,
  beam: Int,
  differs: fn(F64) -> Bool,
) -> Bool {
  proved require at < cells.size and 0 <= beam < 4

  claim if result {
    any near in 0..cells.size { has_speed(cells, near, beam, differs) }
  }

  claim if is_among_alike(cells, at, beam, differs) { not result }
  claim every mate: Int, first: Int, second: Int {
    if first < second
        and first != at
        and second != at
        and has_speed(cells, first, beam, differs)
        and has_speed(cells, second, beam, differs)
        and all_others_differ(cells, at, mate, beam, differs) {
      result
    }
  }

  var peers = 0, differing = 0
  for reach in 1..cells.size {
    invariant 0 <= differing <= peers < 4
    invariant if differing > 0 {
      any near in 0..cells.size { has_speed(cells, near, beam, differs) }
    }

    invariant if is_among_alike(cells, at, beam, differs) {
      differing == 0 and peers == 2 * (reach - 1)
    }

    invariant every mate: Int {
      if all_others_differ(cells, at, mate, beam, differs) {
        peers - differing <= if (mate - at).abs() < reach { 1 } else { 0 }
      }
    }

    invariant every first in 0..cells.size {
      if 0 < (first - at).abs() < reach and has_speed(cells, first, beam, differs) {
        differing >= 1 and every second in first + 1..cells.size {
          if 0 < (second - at).abs() < reach and has_speed(cells, second, beam, differs) {
            differing >= 2
          }
        }
      }
    }

    for near in [at - reach, at + reach] {
      speed = good_speed(cells, near, beam) else continue
      peers += 1
      if differs(speed) { differing += 1 }
    }

    if peers >= 4 or (reach == 2 and is_most(differing, peers)) { break }
  }

  is_most(differing, peers)
}

// A fish swims, so it's faster or slower than the water around it along the beam.
fn is_speed_spike(cells: [[Reading; 4]], at: Size, beam: Int, jump: Positive) -> Bool {
  :good(own) = cells[at][beam] else return false
  stands_out_in_beam(cells, at, beam, speed => is_over(own, speed, jump))
    or stands_out_in_beam(cells, at, beam, speed => is_over(speed, own, jump))
}

// Whether a beam has a good reading in a cell, and something is true of its speed.
spec fn has_speed(cells: [[Reading; 4]], at: Int, beam: Int, holds: fn(F64) -> Bool) -> Bool {
  0 <= at < cells.size and cells[at][beam] is :good(speed) and holds(speed)
}

// The four nearby readings are all good, and none of them differs.
spec fn is_among_alike(
  cells: [[Reading; 4]],
  at: Int,
  beam: Int,
  differs: fn(F64) -> Bool,
) -> Bool {
  [at - 2, at - 1, at + 1, at + 2].all(
    near => has_speed(cells, near, beam, speed => not differs(speed))
  )
}

// Each of a beam's good readings differs, apart from those in two cells.
spec fn all_others_differ(
  cells: [[Reading; 4]],
  at: Int,
  mate: Int,
  beam: Int,
  differs: fn(F64) -> Bool,
) -> Bool {
  every near, cell in cells {
    if near != at and near != mate and cell[beam] is :good(speed) { differs(speed) }
  }
}

// No speed in this beam is much different, apart from those of faulty readings. If the four nearby
// readings were all kept, only they matter.
spec fn has_even_speed(
  ping: Ping,
  screened: [[Reading; 4]],
  at: Int,
  beam: Int,
  jump: Positive,
) -> Bool {
  own = ping.cells[at].speed_m_s[beam]
  is_surrounded =
    [at - 2, at - 1, at + 1, at + 2].all(near => has_speed(screened, near, beam, _ => true))
  every near, cell in ping.cells {
    (is_surrounded and (near - at).abs() > 2)
      or (screened[near][beam] is :rejected(reason) and reason != :spike)
      or not (is_far_above(own, cell.speed_m_s[beam], jump)
        or is_far_above(cell.speed_m_s[beam], own, jump))
  }
}

// Screens a cell for everything but spikes in speed.
fn screen_cell(
  ping: Ping,
  at: Size,
  clear_cells: Size,
  instrument: Instrument,
  settings: Settings,
) -> [Reading; 4] {
  require at < ping.cells.size

  spec near_surface = at >= clear_cells
  claim every beam in 0..4 {
    is_judged(
      result[beam],
      ping.cells[at].speed_m_s[beam],
      own_fault(ping.cells[at], beam, settings, near_surface),
    )
  }

  claim every beam in 0..4 {
    if has_even_echo(ping, at, beam, instrument, settings.spike_echo) {
      result[beam] is not :rejected(:spike)
    }
  }

  claim every beam in 0..4 {
    if has_lone_loud_echo(ping, at, beam, instrument, settings.spike_echo) {
      result[beam] is :rejected(_)
    }
  }

  if at >= clear_cells { return [:rejected(:near_surface); 4] }

  judged = judge_cell(ping.cells[at], settings)
  reject_spikes(
    judged,
    beam => is_echo_spike(judged, ping, at, beam, clear_cells, instrument, settings),
  )
}

fn screen_cells(ping: Ping, instrument: Instrument, settings: Settings) -> List<[Reading; 4]> {
  clear_cells = count_clear_cells(ping, instrument, settings)
  List.filled_by(ping.cells.size, at => screen_cell(ping, at, clear_cells, instrument, settings))
}

fn reject_spikes(cell: [Reading; 4], is_spike: fn(Int) -> Bool) -> [Reading; 4] {
  by_beam(beam => if is_spike(beam) { :rejected(:spike) } else { cell[beam] })
}

// Returns the four beams' readings for each of the ping's cells.
pub fn screen(ping: Ping, instrument: Instrument, settings: Settings) -> List<[Reading; 4]> {
  claim result.size == ping.cells.size

  // A reading with a fault is rejected for it. Any other is kept as it was read, or is a spike.
  claim every at, cell in ping.cells {
    every beam in 0..4 {
      near_surface = is_near_surface(ping, at, instrument, settings)
      is_judged(
        result[at][beam],
        cell.speed_m_s[beam],
        own_fault(cell, beam, settings, near_surface),
      )
    }
  }

  // Even water is never taken for a fish.
  claim every at in 0..ping.cells.size {
    every beam in 0..4 {
      if has_even_echo(ping, at, beam, instrument, settings.spike_echo)
          and has_even_speed(ping, result, at, beam, settings.spike_speed_m_s) {
        result[at][beam] is not :rejected(:spike)
      }
    }
  }

  // A lone, loud fish is never kept, whatever is wrong with the readings around it.
  claim every at in 0..ping.cells.size {
    every beam in 0..4 {
      if has_lone_loud_echo(ping, at, beam, instrument, settings.spike_echo) {
        result[at][beam] is :rejected(_)
      }
    }
  }

  // Speeds are compared last, so that those of bad readings can't outvote a good one.
  quiet = screen_cells(ping, instrument, settings)
  prove every at in 0..quiet.size {
    every beam in 0..4 {
      if has_even_speed(ping, quiet, at, beam, settings.spike_speed_m_s) {
        not is_speed_spike(quiet, at, beam, settings.spike_speed_m_s)
      }
    }
  } by {
    even_speed_is_no_spike(ping, quiet, at, beam, settings.spike_speed_m_s)
  }

  screened = List.filled_by(quiet.size, at => {
    reject_spikes(quiet[at], beam => is_speed_spike(quiet, at, beam, settings.spike_speed_m_s))
  })

  prove every at in 0..quiet.size {
    every beam in 0..4 {
      identical(screened[at][beam], quiet[at][beam]) or screened[at][beam] is :rejected(:spike)
    }
  }

  prove every at in 0..quiet.size {
    every beam in 0..4 {
      if has_even_speed(ping, screened, at, beam, settings.spike_speed_m_s) {
        has_even_speed(ping, quiet, at, beam, settings.spike_speed_m_s)
      }
    }
  }

  screened
}

// A fish of one or two readings that's much faster, or much slower, than the rest of its beam is
// never kept. It takes two kept readings of water to show that, but they may be anywhere in the
// beam.
pub proof fn fast_fish_is_rejected(
  ping: Ping,
  instrument: Instrument,
  settings: Settings,
  beam: Int,
  fish: (Size, Size),
  water: (Size, Size),
  is_faster: Bool,
) {
  require 0 <= beam < 4, fish.0 < ping.cells.size, water.0 < water.1 < ping.cells.size
  require water.0 != fish.0, water.0 != fish.1, water.1 != fish.0, water.1 != fish.1
  require every at, cell in ping.cells {
    near_surface = is_near_surface(ping, at, instrument, settings)
    (own, other) = (ping.cells[fish.0].speed_m_s[beam], cell.speed_m_s[beam])
    (high, low) = if is_faster { (own, other) } else { (other, own) }
    at == fish.0
      or at == fish.1
      or own_fault(cell, beam, settings, near_surface) is not none
      or is_far_above(high, low, settings.spike_speed_m_s)
  }

  claim if screen(ping, instrument, settings) returns cells
      and cells[water.0][beam] is :good(_)
      and cells[water.1][beam] is :good(_) {
    cells[fish.0][beam] is :rejected(_)
  }

  jump = settings.spike_speed_m_s
  quiet = screen_cells(ping, instrument, settings)
  prove every at, cell in ping.cells {
    near_surface = is_near_surface(ping, at, instrument, settings)
    is_judged(quiet[at][beam], cell.speed_m_s[beam], own_fault(cell, beam, settings, near_surface))
  }

  if quiet[fish.0][beam] is :good(own)
      and quiet[water.0][beam] is :good(_)
      and quiet[water.1][beam] is :good(_) {
    prove identical(ping.cells[fish.0].speed_m_s[beam], some(own))

    // The other good readings are among those that the fish was required to differ from.
    prove every at, cell in quiet {
      if at != fish.0 and at != fish.1 and cell[beam] is :good(peer) {
        if is_faster { is_over(own, peer, jump) } else { is_over(peer, own, jump) }
      }
    } by {
      near_surface = is_near_surface(ping, at, instrument, settings)
      prove if cell[beam] is :good(peer) {
        identical(ping.cells[at].speed_m_s[beam], some(peer))
          and own_fault(ping.cells[at], beam, settings, near_surface) is none
      }
    }

    odd_speed_is_a_spike(quiet, beam, fish, water, is_faster, jump)
  }
}

// Whether two pings differ only in the speeds of readings that have the same fault in both, or are
// lone, loud fish.
pub spec fn differ_only_in_bad_speeds(
  a: Ping,
  b: Ping,
  instrument: Instrument,
  settings: Settings,
) -> Bool {
  identical(b, Ping { ..a, cells: b.cells })
    and a.cells.size == b.cells.size
    and (every at in 0..a.cells.size { identical(a.cells[at].echo, b.cells[at].echo) })
    and (every at in 0..a.cells.size {
      every beam in 0..4 { is_same_or_bad(a, b, at, beam, instrument, settings) }
    })
}

spec fn is_same_or_bad(
  a: Ping,
  b: Ping,
  at: Int,
  beam: Int,
  instrument: Instrument,
  settings: Settings,
) -> Bool {
  near_surface = is_near_surface(a, at, instrument, settings)
  fault = own_fault(a.cells[at], beam, settings, near_surface)
  identical(a.cells[at].speed_m_s[beam], b.cells[at].speed_m_s[beam])
    or (fault == own_fault(b.cells[at], beam, settings, near_surface)
      and (fault is not none or has_lone_loud_echo(a, at, beam, instrument, settings.spike_echo)))
}

pub proof fn screen_ignores_bad_speeds(
  a: Ping,
  b: Ping,
  instrument: Instrument,
  settings: Settings,
) {
  require differ_only_in_bad_speeds(a, b, instrument, settings)

  claim identical(screen(a, instrument, settings), screen(b, instrument, settings))

  surface_ignores_speeds(a, b, instrument, settings)
  clear_cells = count_clear_cells(a, instrument, settings)
  prove every at in 0..a.cells.size {
    identical(
      screen_cell(a, at, clear_cells, instrument, settings),
      screen_cell(b, at, clear_cells, instrument, settings),
    )
  } by {
    cell_ignores_bad_speeds(a, b, at, clear_cells, instrument, settings)
  }
}
