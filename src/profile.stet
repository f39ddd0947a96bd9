// One line of output: the flow from the seabed up, at one time.
import json { Json }
import ./levels { Level }
import ./ping { Ping }
import ./rotor { Average }
import ./screening
import ./screening/ping_limits
import ./setup { Setup }
import ./stuck_beam

pub data Profile { time: Text, rotor: Average, heights: List<Level> }
pub Profile is Json

// Returns a profile's heights, without the work of averaging them.
pub fn levels_of(ping: Ping, setup: Setup) -> List<Level> {
  measured = levels.measure(ping, setup.heights.list(), setup.instrument, setup.screening)
  stuck_beam.reject_doubtful_three_beams(measured)
}

pub fn straighten(ping: Ping, setup: Setup) -> Profile {
  claim result.heights == levels_of(ping, setup)
  claim setup.heights.are_listed_in(result.heights.map(level => level.height_m))
  claim every level in result.heights { level.agrees_with_beams() }

  // Each height's reasons and speeds are those that screening and filling left where the beams
  // cross it, unless a misfit, the depth or the tilt is over its limit. Only the rule for a stuck
  // beam changes them after that.
  spec alone = levels.measure(ping, setup.heights.list(), setup.instrument, setup.screening)
  claim stuck_beam.follows_rule(result.heights, alone) and every level in alone {
    level.agrees_with_beams() and level.follows_ping(ping, setup.instrument, setup.screening)
  }

  // Once the beams are seen to be wrong, no velocity is given that they couldn't be checked for.
  claim if stuck_beam.mostly_disagree(result.heights) {
    every level in result.heights { level.flow is not :three_beams(_) }
  }

  // A failed depth sensor or a toppled frame gives no flow anywhere.
  claim if ping_limits.is_too_deep(ping, setup.screening)
      or ping_limits.is_too_tilted(ping, setup.screening) {
    result.rotor == :no_data and every level in result.heights { level.velocity() is none }
  }

  claim setup.rotor.is_average(result.rotor, result.heights, setup.heights.step_m)

  heights = levels_of(ping, setup)
  prove if ping_limits.is_too_deep(ping, setup.screening)
      or ping_limits.is_too_tilted(ping, setup.screening) {
    every level in heights { level.flow is :rejected(_) }
  }

  Profile { time: ping.time, rotor: setup.rotor.average(heights, setup.heights.step_m), heights }
}

// The speed of a weak echo, of a lone, loud fish or of a cell near the surface makes no difference
// to any part of a profile.
pub proof fn bad_speeds_are_ignored(a: Ping, b: Ping, setup: Setup) {
  require screening.differ_only_in_bad_speeds(a, b, setup.instrument, setup.screening)

  claim if straighten(a, setup) returns from_a and straighten(b, setup) returns from_b {
    from_a == from_b
  }

  screening.screen_ignores_bad_speeds(a, b, setup.instrument, setup.screening)
}

// Writing the code for no reading in place of any null speeds makes no difference to any part of a
// profile.
pub proof fn code_is_like_null(a: Ping, b: Ping, setup: Setup) {
  require identical(b, Ping { ..a, cells: b.cells }), a.cells.size == b.cells.size
  require every at, cell in a.cells {
    identical(cell.echo, b.cells[at].echo) and every beam in 0..4 {
      identical(cell.speed_m_s[beam], b.cells[at].speed_m_s[beam])
        or (cell.speed_m_s[beam] is none
          and b.cells[at].speed_m_s[beam] == setup.screening.no_reading_m_s)
    }
  }

  claim if straighten(a, setup) returns from_a and straighten(b, setup) returns from_b {
    from_a == from_b
  }

  bad_speeds_are_ignored(a, b, setup)
}
