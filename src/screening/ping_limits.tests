import ../fixtures { steady_ping, usual }

fn billionths(count: Int) -> F64 { F64.from_decimal(count, -9) }

test "a depth is impossible from a millionth over the limit, whatever its digits" {
  over = each(-1000, 0, 999, 1000)
  for limit in 1000..11_000_000_000_000 by 3_700_000_000 {
    settings = Settings { ..usual, max_depth_m: billionths(limit) }
    expect ping_fault(steady_ping(0, billionths(limit + over)), settings)
      == if over < 1000 { none } else { some(Reason.impossible_depth) }
  }
}

test "a lean is too much from a millionth over the limit, in any direction" {
  (over, sign) = (each(0, 999, 1000), each(1, -1))
  expected: Reason? = if over < 1000 { none } else { :too_tilted }
  ping = Ping { ..steady_ping(0), heading_deg: 57.0 }
  for limit in 0..180_000_000_000 by 100_000_000 {
    settings = Settings { ..usual, max_tilt_deg: billionths(limit) }
    lean_deg = billionths(sign * (limit + over))
    expect ping_fault(Ping { ..ping, roll_deg: lean_deg }, settings) == expected
    if lean_deg.abs() <= 90.0 {
      expect ping_fault(Ping { ..ping, pitch_deg: lean_deg }, settings) == expected
    }
  }
}

test "no ping is at fault with no limits, or with the widest" (ping: Ping) {
  expect ping_fault(ping, usual) is none
  expect ping_fault(ping, Settings { ..usual, max_depth_m: 11_000.0, max_tilt_deg: 180.0 }) is none
}
