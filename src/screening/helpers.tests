// Ways to spoil a ping and to see what screening rejects, for the tests of each of its rules.
import ../fixtures { instrument, usual }
import ../geometry { Beam, Instrument, by_beam }
import ../ping { Ping }
import ../reasons { Reason }
import ../screening { screen }
import ./settings { Settings }

// Lists each rejected reading's cell, beam and reason.
pub fn rejections(
  ping: Ping,
  settings: Settings = usual,
  offsets: [F64; 4] = [0.0; 4],
) -> List<(Int, Int, Reason)> {
  beams = by_beam(beam => Beam { ..instrument.beams[beam], echo_offset: offsets[beam] })
  var found = List<(Int, Int, Reason)>()
  for cell, readings in screen(ping, Instrument { ..instrument, beams }, settings) {
    for beam, reading in readings {
      if reading is :rejected(reason) { found.push((cell, beam, reason)) }
    }
  }

  found
}

// Lists each spike's cell and beam.
pub fn spikes(ping: Ping, settings: Settings = usual) -> List<(Int, Int)> {
  rejections(ping, settings).filter(found => found.2 == :spike).map(found => (found.0, found.1))
}

// The ways in which a beam can fail to give a reading, or not.
pub type Fault = sound | faded | no_speed | coded_speed | no_echo

pub fn spoil(edit ping: Ping, at: Int, beam: Int, fault: Fault) {
  edit cell = ping.cells[at]
  match fault {
    :sound => {}
    :faded => cell.echo[beam] = 45.0
    :no_speed => cell.speed_m_s[beam] = none
    :coded_speed => cell.speed_m_s[beam] = -32.768
    :no_echo => cell.echo[beam] = none
  }
}

// The number that's read from input that has this many thousandths.
pub fn thousandths(count: Int) -> F64 { F64.from_decimal(count, -3) }
