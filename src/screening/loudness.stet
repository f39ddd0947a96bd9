// Compares the echoes of two beams, each with its echo_offset added.
import ../rounding { Millionths, is_over, is_over_is_exact, max_relative_error }

// An offset is kept apart from its echo, since a sum near 0 wouldn't show how much rounding to
// allow for.
pub data Echo { recorded: F64, offset: F64 }

pub fn Echo.is_louder(self, other: Echo, jump: F64) -> Bool {
  if @offset == other.offset { return is_over(@recorded, other.recorded, jump) }
  largest = max(max(@recorded.abs(), other.recorded.abs()), max(@offset.abs(), other.offset.abs()))
  (@recorded - other.recorded) + (@offset - other.offset) - jump > largest * max_relative_error
}

// Rounding never decides whether one echo and its offset are over a threshold above another's.
pub proof fn is_louder_is_exact(
  echo: Millionths,
  offset: Millionths,
  peer_echo: Millionths,
  peer_offset: Millionths,
  jump: Millionths,
) {
  spec own = Echo { recorded: F64(echo) / 1e6, offset: F64(offset) / 1e6 }
  spec peer = Echo { recorded: F64(peer_echo) / 1e6, offset: F64(peer_offset) / 1e6 }
  spec exact = (echo + offset) - (peer_echo + peer_offset)
  claim own.is_louder(peer, F64(jump) / 1e6) == (exact > jump)

  if offset == peer_offset {
    is_over_is_exact(echo, peer_echo, jump)
  } else {
    prove if offset > peer_offset { own.offset - peer.offset > 5e-7 }
    prove if offset < peer_offset { own.offset - peer.offset < -5e-7 }
    prove own.offset > peer.offset or own.offset < peer.offset
    excess = (own.recorded - peer.recorded) + (own.offset - peer.offset) - F64(jump) / 1e6
    largest =
      max(max(own.recorded.abs(), peer.recorded.abs()), max(own.offset.abs(), peer.offset.abs()))
    prove if exact > jump { excess > 5e-7 }
    prove if exact < jump { excess < -5e-7 }
    prove 1e-7 <= largest <= 1.1e6
    if exact == jump {
      tie_is_within_rounding(echo, offset, peer_echo, peer_offset, jump, largest)
    }
  }
}

// Where two echoes and their offsets are exactly a threshold apart, any excess is within the
// allowance.
proof fn tie_is_within_rounding(
  echo: Millionths,
  offset: Millionths,
  peer_echo: Millionths,
  peer_offset: Millionths,
  jump: Millionths,
  largest: F64,
) {
  require (echo + offset) - (peer_echo + peer_offset) == jump, 1e-7 <= largest <= 1.1e6
  require (F64(echo) / 1e6).abs() <= largest, (F64(peer_echo) / 1e6).abs() <= largest
  require (F64(offset) / 1e6).abs() <= largest, (F64(peer_offset) / 1e6).abs() <= largest

  claim (F64(echo) / 1e6 - F64(peer_echo) / 1e6)
      + (F64(offset) / 1e6 - F64(peer_offset) / 1e6)
      - F64(jump) / 1e6
    <= largest * max_relative_error

  in_echo = F64(echo) / 1e6 - F64(peer_echo) / 1e6
  in_offset = F64(offset) / 1e6 - F64(peer_offset) / 1e6
  prove (in_echo - F64(echo - peer_echo) / 1e6).abs() <= largest * 2e-15
  prove (in_offset - F64(offset - peer_offset) / 1e6).abs() <= largest * 2e-15
  prove in_echo.abs() <= largest * 2.1 and in_offset.abs() <= largest * 2.1
  close_parts_are_enough(in_echo, in_offset, echo - peer_echo, offset - peer_offset, jump, largest)
}

proof fn close_parts_are_enough(
  a: F64,
  b: F64,
  exact_a: Int,
  exact_b: Int,
  total: Millionths,
  largest: F64,
) {
  require exact_a.abs() <= 2_000_000_000_000, exact_b.abs() <= 2_000_000_000_000
  require exact_a + exact_b == total, 1e-7 <= largest <= 1.1e6
  require a.abs() <= largest * 2.1, (a - F64(exact_a) / 1e6).abs() <= largest * 2e-15
  require b.abs() <= largest * 2.1, (b - F64(exact_b) / 1e6).abs() <= largest * 2e-15

  claim a + b - F64(total) / 1e6 <= largest * max_relative_error

  excess = a + b - F64(total) / 1e6
  prove a.abs() <= 3e6 and b.abs() <= 3e6
  prove if exact_a >= 0 and exact_b >= 0 { excess <= largest * max_relative_error }
  prove if exact_a < 0 and exact_b < 0 { excess <= largest * max_relative_error }
  prove if exact_a >= 0 and exact_b < 0 and total >= 0 { excess <= largest * max_relative_error }
}
