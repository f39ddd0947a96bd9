// Lemmas that only screening's own proofs use.
part of screening

// Where two echoes and their offsets are exactly a threshold apart, any excess is within the
// allowance.
proof fn tie_is_within_rounding(
  echo: Millionths,
  offset: Millionths,
  peer_echo: Millionths,
  peer_offset: Millionths,
  jump: Millionths,
  largest: F64,
) {
  require (echo + offset) - (peer_echo + peer_offset) == jump, 1e-7 <= largest <= 1.1e6
  require (F64(echo) / 1e6).abs() <= largest, (F64(peer_echo) / 1e6).abs() <= largest
  require (F64(offset) / 1e6).abs() <= largest, (F64(peer_offset) / 1e6).abs() <= largest

  claim (F64(echo) / 1e6 - F64(peer_echo) / 1e6)
      + (F64(offset) / 1e6 - F64(peer_offset) / 1e6)
      - F64(jump) / 1e6
    <= largest * max_relative_error

  in_echo = F64(echo) / 1e6 - F64(peer_echo) / 1e6
  in_offset = F64(offset) / 1e6 - F64(peer_offset) / 1e6
  prove (in_echo - F64(echo - peer_echo) / 1e6).abs() <= largest * 2e-15
  prove (in_offset - F64(offset - peer_offset) / 1e6).abs() <= largest * 2e-15
  prove in_echo.abs() <= largest * 2.1 and in_offset.abs() <= largest * 2.1
  close_parts_are_enough(in_echo, in_offset, echo - peer_echo, offset - peer_offset, jump, largest)
}

proof fn close_parts_are_enough(
  a: F64,
  b: F64,
  exact_a: Int,
  exact_b: Int,
  total: Millionths,
  largest: F64,
) {
  require exact_a.abs() <= 2_000_000_000_000, exact_b.abs() <= 2_000_000_000_000
  require exact_a + exact_b == total, 1e-7 <= largest <= 1.1e6
  require a.abs() <= largest * 2.1, (a - F64(exact_a) / 1e6).abs() <= largest * 2e-15
  require b.abs() <= largest * 2.1, (b - F64(exact_b) / 1e6).abs() <= largest * 2e-15

  claim a + b - F64(total) / 1e6 <= largest * max_relative_error

  excess = a + b - F64(total) / 1e6
  prove a.abs() <= 3e6 and b.abs() <= 3e6
  prove if exact_a >= 0 and exact_b >= 0 { excess <= largest * max_relative_error }
  prove if exact_a < 0 and exact_b < 0 { excess <= largest * max_relative_error }
  prove if exact_a >= 0 and exact_b < 0 and total >= 0 { excess <= largest * max_relative_error }
}

proof fn even_speed_is_no_spike(
  ping: Ping,
  cells: List<[Reading; 4]>,
  at: Size,
  beam: Int,
  jump: Positive,
) {
  require at < cells.size and cells.size == ping.cells.size and 0 <= beam < 4
  require every near in 0..cells.size {
    if cells[near][beam] is :good(peer) { identical(ping.cells[near].speed_m_s[beam], some(peer)) }
  }

  claim if has_even_speed(ping, cells, at, beam, jump) { not is_speed_spike(cells, at, beam, jump) }
}

proof fn odd_speed_is_a_spike(
  cells: List<[Reading; 4]>,
  beam: Int,
  fish: (Size, Size),
  water: (Size, Size),
  is_faster: Bool,
  jump: Positive,
) {
  require 0 <= beam < 4, fish.0 < cells.size, water.0 < water.1 < cells.size
  require water.0 != fish.0, water.0 != fish.1, water.1 != fish.0, water.1 != fish.1
  require cells[water.0][beam] is :good(_), cells[water.1][beam] is :good(_)
  require cells[fish.0][beam] is :good(own) and every at, cell in cells {
    if at != fish.0 and at != fish.1 and cell[beam] is :good(peer) {
      if is_faster { is_over(own, peer, jump) } else { is_over(peer, own, jump) }
    }
  }

  claim is_speed_spike(cells, fish.0, beam, jump)

  if cells[fish.0][beam] is :good(own) {
    if is_faster {
      prove all_others_differ(cells, fish.0, fish.1, beam, speed => is_over(own, speed, jump))
      prove has_speed(cells, water.0, beam, speed => is_over(own, speed, jump))
      prove has_speed(cells, water.1, beam, speed => is_over(own, speed, jump))
    } else {
      prove all_others_differ(cells, fish.0, fish.1, beam, speed => is_over(speed, own, jump))
      prove has_speed(cells, water.0, beam, speed => is_over(speed, own, jump))
      prove has_speed(cells, water.1, beam, speed => is_over(speed, own, jump))
    }
  }
}

proof fn echo_spikes_ignore_speeds(
  a: Ping,
  b: Ping,
  in_a: [Reading; 4],
  in_b: [Reading; 4],
  at: Size,
  beam: Int,
  clear_cells: Size,
  instrument: Instrument,
  settings: Settings,
) {
  require at < a.cells.size, 0 <= beam < 4, a.cells.size == b.cells.size
  require every near in 0..a.cells.size { identical(a.cells[near].echo, b.cells[near].echo) }
  require every other in 0..4 { (in_a[other] is :good(_)) == (in_b[other] is :good(_)) }

  claim is_echo_spike(in_a, a, at, beam, clear_cells, instrument, settings)
      == is_echo_spike(in_b, b, at, beam, clear_cells, instrument, settings) by {
    cases beam
  }

  prove identical(echoes_along(a, at, beam, clear_cells), echoes_along(b, at, beam, clear_cells))
}

proof fn cell_ignores_bad_speeds(
  a: Ping,
  b: Ping,
  at: Size,
  clear_cells: Size,
  instrument: Instrument,
  settings: Settings,
) {
  require differ_only_in_bad_speeds(a, b, instrument, settings), at < a.cells.size
  require is_near_surface(a, at, instrument, settings) == (at >= clear_cells)

  claim identical(
    screen_cell(a, at, clear_cells, instrument, settings),
    screen_cell(b, at, clear_cells, instrument, settings),
  )

  if at < clear_cells {
    in_a = judge_cell(a.cells[at], settings)
    in_b = judge_cell(b.cells[at], settings)
    prove every beam in 0..4 { is_same_or_bad(a, b, at, beam, instrument, settings) }
    prove every beam in 0..4 { (in_a[beam] is :good(_)) == (in_b[beam] is :good(_)) }
    prove every beam in 0..4 {
      identical(in_a[beam], in_b[beam])
        or is_echo_spike(in_a, a, at, beam, clear_cells, instrument, settings)
    }

    prove every beam in 0..4 {
      is_echo_spike(in_a, a, at, beam, clear_cells, instrument, settings)
        == is_echo_spike(in_b, b, at, beam, clear_cells, instrument, settings)
    } by {
      echo_spikes_ignore_speeds(a, b, in_a, in_b, at, beam, clear_cells, instrument, settings)
    }
  }
}
