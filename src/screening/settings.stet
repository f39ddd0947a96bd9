// The setup's section on screening: which readings to trust, and whether to fill dropouts.
import json { Json }
import ../geometry { Distance, Tilt }

pub type Positive = F64 where it > 0.0, "must be above 0"
pub type DepthLimit = F64 where 0.0 < it <= 11_000.0, "must be above 0 and at most 11000"

// Echoes are in the instrument's own units, so their thresholds have no default.
pub data Settings {
  min_echo: F64,
  spike_echo: Positive,
  spike_speed_m_s: Positive = 1.0,
  surface_margin_m: Distance = 0.0,  // how far wave troughs reach below the ping's depth
  surface_rise: Positive? = none,    // how much louder than the water below it the surface is
  max_misfit_m_s: Positive? = none,
  max_depth_m: DepthLimit? = none,
  max_tilt_deg: Tilt? = none,
  no_reading_m_s: F64? = none,  // the speed that the instrument writes when it has none
  fill_dropouts: Bool = false,
}

pub Settings is Json
