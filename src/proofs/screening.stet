// Lemmas that only screening's own proofs use.
part of screening

proof fn even_speed_is_no_spike(
  ping: Ping,
  cells: List<[Reading; 4]>,
  at: Size,
  beam: Int,
  jump: Positive,
) {
  require at < cells.size and cells.size == ping.cells.size and 0 <= beam < 4
  require every near in 0..cells.size {
    if cells[near][beam] is :good(peer) { identical(ping.cells[near].speed_m_s[beam], some(peer)) }
  }

  claim if has_even_speed(ping, cells, at, beam, jump) { not is_speed_spike(cells, at, beam, jump) }
}

proof fn odd_speed_is_a_spike(
  cells: List<[Reading; 4]>,
  beam: Int,
  fish: (Size, Size),
  water: (Size, Size),
  is_faster: Bool,
  jump: Positive,
) {
  require 0 <= beam < 4, fish.0 < cells.size, water.0 < water.1 < cells.size
  require water.0 != fish.0, water.0 != fish.1, water.1 != fish.0, water.1 != fish.1
  require cells[water.0][beam] is :good(_), cells[water.1][beam] is :good(_)
  require cells[fish.0][beam] is :good(own) and every at, cell in cells {
    if at != fish.0 and at != fish.1 and cell[beam] is :good(peer) {
      if is_faster { is_over(own, peer, jump) } else { is_over(peer, own, jump) }
    }
  }

  claim is_speed_spike(cells, fish.0, beam, jump)

  if cells[fish.0][beam] is :good(own) {
    if is_faster {
      prove all_others_differ(cells, fish.0, fish.1, beam, speed => is_over(own, speed, jump))
      prove has_speed(cells, water.0, beam, speed => is_over(own, speed, jump))
      prove has_speed(cells, water.1, beam, speed => is_over(own, speed, jump))
    } else {
      prove all_others_differ(cells, fish.0, fish.1, beam, speed => is_over(speed, own, jump))
      prove has_speed(cells, water.0, beam, speed => is_over(speed, own, jump))
      prove has_speed(cells, water.1, beam, speed => is_over(speed, own, jump))
    }
  }
}

proof fn cell_ignores_bad_speeds(
  a: Ping,
  b: Ping,
  at: Size,
  clear_cells: Size,
  instrument: Instrument,
  settings: Settings,
) {
  require differ_only_in_bad_speeds(a, b, instrument, settings), at < a.cells.size
  require is_near_surface(a, at, instrument, settings) == (at >= clear_cells)

  claim identical(
    screen_cell(a, at, clear_cells, instrument, settings),
    screen_cell(b, at, clear_cells, instrument, settings),
  )

  if at < clear_cells {
    in_a = judge_cell(a.cells[at], settings)
    in_b = judge_cell(b.cells[at], settings)
    prove every beam in 0..4 { is_same_or_bad(a, b, at, beam, instrument, settings) }
    prove every beam in 0..4 { (in_a[beam] is :good(_)) == (in_b[beam] is :good(_)) }
    prove every beam in 0..4 {
      identical(in_a[beam], in_b[beam])
        or is_echo_spike(in_a, a, at, beam, clear_cells, instrument, settings)
    }

    prove every beam in 0..4 {
      is_echo_spike(in_a, a, at, beam, clear_cells, instrument, settings)
        == is_echo_spike(in_b, b, at, beam, clear_cells, instrument, settings)
    } by {
      echo_spikes.echo_spikes_ignore_speeds(
        a, b, in_a, in_b, at, beam, clear_cells, instrument, settings,
      )
    }
  }
}
