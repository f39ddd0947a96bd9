// Decides which readings can be trusted. Each rule has a module in screening/. This one applies
// them in order, and proves what holds of them together.
import ./geometry { Instrument, by_beam }
import ./ping { Ping }
import ./rounding { is_far_above, is_over }
import ./screening/echo_spikes { has_even_echo, has_lone_loud_echo, is_echo_spike }
import ./screening/reading { Reading, is_judged, judge_cell, own_fault }
import ./screening/settings { Settings }
import ./screening/speed_spikes { has_even_speed, is_speed_spike }
import ./screening/surface { count_clear_cells, is_near_surface }

// Screens a cell for everything but spikes in speed.
fn screen_cell(
  ping: Ping,
  at: Size,
  clear_cells: Size,
  instrument: Instrument,
  settings: Settings,
) -> [Reading; 4] {
  require at < ping.cells.size

  spec near_surface = at >= clear_cells
  claim every beam in 0..4 {
    is_judged(
      result[beam],
      ping.cells[at].speed_m_s[beam],
      own_fault(ping.cells[at], beam, settings, near_surface),
    )
  }

  claim every beam in 0..4 {
    if has_even_echo(ping, at, beam, instrument, settings.spike_echo) {
      result[beam] is not :rejected(:spike)
    }
  }

  claim every beam in 0..4 {
    if has_lone_loud_echo(ping, at, beam, instrument, settings.spike_echo) {
      result[beam] is :rejected(_)
    }
  }

  if at >= clear_cells { return [:rejected(:near_surface); 4] }

  judged = judge_cell(ping.cells[at], settings)
  reject_spikes(
    judged,
    beam => is_echo_spike(judged, ping, at, beam, clear_cells, instrument, settings),
  )
}

fn screen_cells(ping: Ping, instrument: Instrument, settings: Settings) -> List<[Reading; 4]> {
  clear_cells = count_clear_cells(ping, instrument, settings)
  List.filled_by(ping.cells.size, at => screen_cell(ping, at, clear_cells, instrument, settings))
}

fn reject_spikes(cell: [Reading; 4], is_spike: fn(Int) -> Bool) -> [Reading; 4] {
  by_beam(beam => if is_spike(beam) { :rejected(:spike) } else { cell[beam] })
}

// Returns the four beams' readings for each of the ping's cells.
pub fn screen(ping: Ping, instrument: Instrument, settings: Settings) -> List<[Reading; 4]> {
  claim result.size == ping.cells.size

  // A reading with a fault is rejected for it. Any other is kept as it was read, or is a spike.
  claim every at, cell in ping.cells {
    every beam in 0..4 {
      near_surface = is_near_surface(ping, at, instrument, settings)
      is_judged(
        result[at][beam],
        cell.speed_m_s[beam],
        own_fault(cell, beam, settings, near_surface),
      )
    }
  }

  // Even water is never taken for a fish.
  claim every at in 0..ping.cells.size {
    every beam in 0..4 {
      if has_even_echo(ping, at, beam, instrument, settings.spike_echo)
          and has_even_speed(ping, result, at, beam, settings.spike_speed_m_s) {
        result[at][beam] is not :rejected(:spike)
      }
    }
  }

  // A lone, loud fish is never kept, whatever is wrong with the readings around it.
  claim every at in 0..ping.cells.size {
    every beam in 0..4 {
      if has_lone_loud_echo(ping, at, beam, instrument, settings.spike_echo) {
        result[at][beam] is :rejected(_)
      }
    }
  }

  // Speeds are compared last, so that those of bad readings can't outvote a good one.
  quiet = screen_cells(ping, instrument, settings)
  prove every at in 0..quiet.size {
    every beam in 0..4 {
      if has_even_speed(ping, quiet, at, beam, settings.spike_speed_m_s) {
        not is_speed_spike(quiet, at, beam, settings.spike_speed_m_s)
      }
    }
  } by {
    speed_spikes.even_speed_is_no_spike(ping, quiet, at, beam, settings.spike_speed_m_s)
  }

  screened = List.filled_by(quiet.size, at => {
    reject_spikes(quiet[at], beam => is_speed_spike(quiet, at, beam, settings.spike_speed_m_s))
  })

  prove every at in 0..quiet.size {
    every beam in 0..4 {
      identical(screened[at][beam], quiet[at][beam]) or screened[at][beam] is :rejected(:spike)
    }
  }

  prove every at in 0..quiet.size {
    every beam in 0..4 {
      if has_even_speed(ping, screened, at, beam, settings.spike_speed_m_s) {
        has_even_speed(ping, quiet, at, beam, settings.spike_speed_m_s)
      }
    }
  }

  screened
}

// A fish of one or two readings that's much faster, or much slower, than the rest of its beam is
// never kept. It takes two kept readings of water to show that, but they may be anywhere in the
// beam.
pub proof fn fast_fish_is_rejected(
  ping: Ping,
  instrument: Instrument,
  settings: Settings,
  beam: Int,
  fish: (Size, Size),
  water: (Size, Size),
  is_faster: Bool,
) {
  require 0 <= beam < 4, fish.0 < ping.cells.size, water.0 < water.1 < ping.cells.size
  require water.0 != fish.0, water.0 != fish.1, water.1 != fish.0, water.1 != fish.1
  require every at, cell in ping.cells {
    near_surface = is_near_surface(ping, at, instrument, settings)
    (own, other) = (ping.cells[fish.0].speed_m_s[beam], cell.speed_m_s[beam])
    (high, low) = if is_faster { (own, other) } else { (other, own) }
    at == fish.0
      or at == fish.1
      or own_fault(cell, beam, settings, near_surface) is not none
      or is_far_above(high, low, settings.spike_speed_m_s)
  }

  claim if screen(ping, instrument, settings) returns cells
      and cells[water.0][beam] is :good(_)
      and cells[water.1][beam] is :good(_) {
    cells[fish.0][beam] is :rejected(_)
  }

  jump = settings.spike_speed_m_s
  quiet = screen_cells(ping, instrument, settings)

  if quiet[fish.0][beam] is :good(own)
      and quiet[water.0][beam] is :good(_)
      and quiet[water.1][beam] is :good(_) {
    prove identical(ping.cells[fish.0].speed_m_s[beam], some(own))

    // The other good readings are among those that the fish was required to differ from.
    prove every at, cell in quiet {
      if at != fish.0 and at != fish.1 and cell[beam] is :good(peer) {
        if is_faster { is_over(own, peer, jump) } else { is_over(peer, own, jump) }
      }
    } by {
      near_surface = is_near_surface(ping, at, instrument, settings)
      prove if cell[beam] is :good(peer) {
        identical(ping.cells[at].speed_m_s[beam], some(peer))
          and own_fault(ping.cells[at], beam, settings, near_surface) is none
      }
    }

    speed_spikes.odd_speed_is_a_spike(quiet, beam, fish, water, is_faster, jump)
  }
}

// Whether two pings differ only in the speeds of readings that have the same fault in both, or are
// lone, loud fish.
pub spec fn differ_only_in_bad_speeds(
  a: Ping,
  b: Ping,
  instrument: Instrument,
  settings: Settings,
) -> Bool {
  identical(b, Ping { ..a, cells: b.cells })
    and a.cells.size == b.cells.size
    and (every at in 0..a.cells.size { identical(a.cells[at].echo, b.cells[at].echo) })
    and (every at in 0..a.cells.size {
      every beam in 0..4 { is_same_or_bad(a, b, at, beam, instrument, settings) }
    })
}

spec fn is_same_or_bad(
  a: Ping,
  b: Ping,
  at: Int,
  beam: Int,
  instrument: Instrument,
  settings: Settings,
) -> Bool {
  near_surface = is_near_surface(a, at, instrument, settings)
  fault = own_fault(a.cells[at], beam, settings, near_surface)
  identical(a.cells[at].speed_m_s[beam], b.cells[at].speed_m_s[beam])
    or (fault == own_fault(b.cells[at], beam, settings, near_surface)
      and (fault is not none or has_lone_loud_echo(a, at, beam, instrument, settings.spike_echo)))
}

pub proof fn screen_ignores_bad_speeds(
  a: Ping,
  b: Ping,
  instrument: Instrument,
  settings: Settings,
) {
  require differ_only_in_bad_speeds(a, b, instrument, settings)

  claim identical(screen(a, instrument, settings), screen(b, instrument, settings))

  surface.surface_ignores_speeds(a, b, instrument, settings)
  clear_cells = count_clear_cells(a, instrument, settings)
  prove every at in 0..a.cells.size {
    identical(
      screen_cell(a, at, clear_cells, instrument, settings),
      screen_cell(b, at, clear_cells, instrument, settings),
    )
  } by {
    cell_ignores_bad_speeds(a, b, at, clear_cells, instrument, settings)
  }
}

proof fn cell_ignores_bad_speeds(
  a: Ping,
  b: Ping,
  at: Size,
  clear_cells: Size,
  instrument: Instrument,
  settings: Settings,
) {
  require differ_only_in_bad_speeds(a, b, instrument, settings), at < a.cells.size
  require is_near_surface(a, at, instrument, settings) == (at >= clear_cells)

  claim identical(
    screen_cell(a, at, clear_cells, instrument, settings),
    screen_cell(b, at, clear_cells, instrument, settings),
  )

  if at < clear_cells {
    in_a = judge_cell(a.cells[at], settings)
    in_b = judge_cell(b.cells[at], settings)
    prove every beam in 0..4 { is_same_or_bad(a, b, at, beam, instrument, settings) }
    prove every beam in 0..4 { (in_a[beam] is :good(_)) == (in_b[beam] is :good(_)) }
    prove every beam in 0..4 {
      identical(in_a[beam], in_b[beam])
        or is_echo_spike(in_a, a, at, beam, clear_cells, instrument, settings)
    }

    prove every beam in 0..4 {
      is_echo_spike(in_a, a, at, beam, clear_cells, instrument, settings)
        == is_echo_spike(in_b, b, at, beam, clear_cells, instrument, settings)
    } by {
      echo_spikes.echo_spikes_ignore_speeds(
        a, b, in_a, in_b, at, beam, clear_cells, instrument, settings,
      )
    }
  }
}
