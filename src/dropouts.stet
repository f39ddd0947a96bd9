// Bridges a gap of one cell in a beam, if the setup asks for that.
import ./geometry { Instrument, by_beam }
import ./ping { Ping }
import ./screening
import ./screening/reading { Reading, lacks_speed }
import ./screening/settings { Settings }

// Both neighbors have to be good, or half of a rejected speed would get into a velocity.
fn bridge(before: Reading, own: Reading, after: Reading) -> Reading {
  (:good(near), :rejected(:missing), :good(far)) = (before, own, after) else return own
  :good((near + far) / 2.0)
}

spec fn is_dropout(ping: Ping, at: Int, beam: Int, settings: Settings) -> Bool {
  lacks_speed(ping.cells[at], beam, settings) or ping.cells[at].echo[beam] is none
}

spec fn is_lone_dropout(ping: Ping, at: Int, beam: Int, settings: Settings) -> Bool {
  0 < at < ping.cells.size - 1
    and is_dropout(ping, at, beam, settings)
    and not is_dropout(ping, at - 1, beam, settings)
    and not is_dropout(ping, at + 1, beam, settings)
}

// A lone dropout that's clear of the surface, between two readings that screening kept.
spec fn can_fill(
  ping: Ping,
  screened: [[Reading; 4]],
  at: Int,
  beam: Int,
  settings: Settings,
) -> Bool {
  is_lone_dropout(ping, at, beam, settings)
    and screened[at][beam] is not :rejected(:near_surface)
    and screened[at - 1][beam] is :good(_)
    and screened[at + 1][beam] is :good(_)
}

// The reading is good, and has the mean of the speeds that were recorded on either side of it.
spec fn is_filled(reading: Reading, ping: Ping, at: Int, beam: Int) -> Bool {
  reading is :good(speed)
    and ping.cells[at - 1].speed_m_s[beam] is some(before)
    and ping.cells[at + 1].speed_m_s[beam] is some(after)
    and identical(speed, (before + after) / 2.0)
}

// Returns the four beams' readings for each of the ping's cells. Filling comes last, so that the
// spike rules see the ping as it was recorded.
pub fn screen_and_fill(
  ping: Ping,
  instrument: Instrument,
  settings: Settings,
) -> List<[Reading; 4]> {
  claim result.size == ping.cells.size

  // Each dropout that can be filled is, and every other reading is as screening left it.
  claim if screening.screen(ping, instrument, settings) returns screened {
    every at in 0..ping.cells.size {
      every beam in 0..4 {
        if settings.fill_dropouts and can_fill(ping, screened, at, beam, settings) {
          is_filled(result[at][beam], ping, at, beam)
        } else {
          identical(result[at][beam], screened[at][beam])
        }
      }
    }
  }

  // No speed is made up unasked, across a longer gap or at an end of a beam.
  claim every at in 0..ping.cells.size {
    every beam in 0..4 {
      if is_dropout(ping, at, beam, settings) and result[at][beam] is :good(_) {
        settings.fill_dropouts and is_lone_dropout(ping, at, beam, settings)
      }
    }
  }

  cells = screening.screen(ping, instrument, settings)
  if not settings.fill_dropouts { return cells }
  List.filled_by(cells.size, at => {
    if at == 0 or at == cells.size - 1 { return cells[at] }
    by_beam(beam => bridge(cells[at - 1][beam], cells[at][beam], cells[at + 1][beam]))
  })
}
