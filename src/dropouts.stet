// Bridges a gap of one cell in a beam, if the setup asks for that.
import ./geometry { Instrument, by_beam }
import ./ping { Ping }
import ./screening { Reading, Sample, Thresholds }

// Both neighbors have to be good, or half of a rejected speed would get into a velocity.
fn bridge(before: Reading, own: Reading, after: Reading) -> Reading {
  (:good(near), :rejected(:missing), :good(far)) = (before, own, after) else return own
  :good(Sample {
    speed_m_s: (near.speed_m_s + far.speed_m_s) / 2.0,
    echo: (near.echo + far.echo) / 2.0,
  })
}

// Returns the four beams' readings for each of the ping's cells. Filling comes last, so that the
// spike rules see the ping as it was recorded.
pub fn screen_and_fill(
  ping: Ping,
  instrument: Instrument,
  thresholds: Thresholds,
) -> List<[Reading; 4]> {
  cells = screening.screen(ping, instrument, thresholds)
  if not thresholds.fill_dropouts { return cells }
  List.filled_by(cells.size, at => {
    if at == 0 or at == cells.size - 1 { return cells[at] }
    by_beam(beam => bridge(cells[at - 1][beam], cells[at][beam], cells[at + 1][beam]))
  })
}
