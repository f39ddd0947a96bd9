// Compares measurements with thresholds and limits, so that a float's rounding doesn't decide.

// A short sum of floats is out by less than this share of the largest number in it.
pub const max_relative_error = 1e-14

// Whether a value is more than a limit above a base, going by the decimals that they were read
// from. As floats, 2.2 - 1.2 is over 1, so an excess that's small enough to be rounding doesn't
// count.
pub fn is_over(value: F64, base: F64, limit: F64) -> Bool {
  value - base - limit > max(value.abs(), base.abs()) * max_relative_error
}

// Both numbers are there, and the first is over a jump above the second.
pub spec fn is_far_above(value: F64?, base: F64?, jump: F64) -> Bool {
  value is some(high) and base is some(low) and is_over(high, low, jump)
}

// A number of up to a million either way, that's written to six places.
pub type Millionths = Int where -1_000_000_000_000 <= it <= 1_000_000_000_000

// Rounding never decides whether such a number is over a threshold.
pub proof fn is_over_is_exact(value: Millionths, base: Millionths, limit: Millionths) {
  claim is_over(F64(value) / 1e6, F64(base) / 1e6, F64(limit) / 1e6) == (value - base > limit)

  excess = F64(value) / 1e6 - F64(base) / 1e6 - F64(limit) / 1e6
  size = max((F64(value) / 1e6).abs(), (F64(base) / 1e6).abs())
  prove 0.0 <= size <= 1.1e6
  prove if value - base > limit { excess > 5e-7 }
  prove if value - base < limit { excess < -5e-7 }
  prove if value - base == limit and value.abs() >= base.abs() and value != 0 {
    excess <= size * max_relative_error
  }

  prove if value - base == limit and value.abs() < base.abs() {
    excess <= size * max_relative_error
  }

  prove if value == 0 and base == 0 and limit == 0 { excess <= size * max_relative_error }
}

// Whether a value is under one of the setup's limits, at it, or over by less than a millionth.
pub fn is_within_limit(value: F64, limit: F64) -> Bool {
  claim if 0.0 <= value <= 11_000.0 and 0.0 <= limit <= 11_000.0 {
    if result { value - limit < 1e-6 } else { value - limit > 0.999e-6 }
  }

  // Exactly a millionth over is too much. So the room that's left has to be more than rounding
  // could make, as an excess has to be in is_over.
  room = limit - value + 1e-6
  room > max(limit.abs(), value.abs()) * max_relative_error
}
