// Rejects a whole ping whose depth or tilt is over the setup's limit.
import ../geometry { tilt_deg }
import ../ping { Ping }
import ../reasons { Reason }
import ../rounding { is_within_limit }
import ./settings { Settings }

pub spec fn is_too_deep(ping: Ping, settings: Settings) -> Bool {
  settings.max_depth_m is some(limit) and not is_within_limit(ping.depth_m, limit)
}

pub spec fn is_too_tilted(ping: Ping, settings: Settings) -> Bool {
  settings.max_tilt_deg is some(limit)
    and not is_within_limit(tilt_deg(ping.pitch_deg, ping.roll_deg), limit)
}

// Returns why none of a ping can be trusted, if that's so.
pub fn ping_fault(ping: Ping, settings: Settings) -> Reason? {
  if settings.max_depth_m is some(limit) and not is_within_limit(ping.depth_m, limit) {
    return :impossible_depth
  }

  max_tilt_deg = try settings.max_tilt_deg
  if is_within_limit(tilt_deg(ping.pitch_deg, ping.roll_deg), max_tilt_deg) {
    none
  } else {
    :too_tilted
  }
}
