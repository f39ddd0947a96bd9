import ../fixtures { steady_ping, usual }
import ./helpers { Fault, rejections, spikes, spoil, thousandths }
import ./settings { Settings }

test "a lone jump in speed is a spike, in any cell and in either direction" {
  (cell, sign) = (each(0..5), each(1.0, -1.0))
  var ping = steady_ping(5)
  ping.cells[cell].speed_m_s[1] = 1.0 + sign
  expect rejections(ping) == []
  ping.cells[cell].speed_m_s[1] = 1.0 + sign * 1.01
  expect rejections(ping) == [(cell, 1, :spike)]
}

test "of two readings that disagree, neither is called the spike" {
  var ping = steady_ping(2)
  ping.cells[0].speed_m_s[0] = 5.0
  expect rejections(ping) == []
}

test "a jump in speed in the first cell is a spike, though the second is weak" {
  var ping = steady_ping(9)
  ping.cells[0].speed_m_s[1] = 6.0
  ping.cells[1].echo[1] = 40.0
  expect rejections(ping) == [(0, 1, :spike), (1, 1, :weak_echo)]
}

test "a fast fish of one or two cells is a spike, wherever it is and whatever gaps its beam has" {
  (length, speed_m_s) = (each(1, 2), each(2.1, -0.1))
  fault = each(Fault.faded, :no_speed, :coded_speed, :no_echo)
  for first in 0..=8 - length {
    for gaps in 0..256 {
      // The last two cells are near the surface.
      var ping = steady_ping(10, depth_m: 9.5), water = 0
      for at in 0..8 {
        if first <= at < first + length {
          ping.cells[at].speed_m_s[1] = speed_m_s
        } else if ((gaps >> at) & 1) == 1 {
          spoil(edit ping, at, 1, fault)
        } else {
          water += 1
        }
      }

      // With less water than this, nothing shows which readings are the fish.
      if water < 2 { continue }
      found = spikes(ping)
      for at in first..first + length { expect found.has((at, 1)) }
    }
  }
}

test "a steep shear isn't a spike at the ends of a beam, or beside a gap" {
  var ping = steady_ping(20)
  for at, edit cell in ping.cells { cell.speed_m_s[1] = F64(at) * 0.5 }
  for at in 5..each(5..=15) { spoil(edit ping, at, 1, :faded) }
  expect spikes(ping) == []
}

test "a speed of 2.2 among speeds of 1.2 isn't over 1 above them" {
  var ping = steady_ping(5)
  for at, edit cell in ping.cells {
    cell.speed_m_s[0] = if at == 2 { 2.2 } else { 1.2 }
  }

  expect rejections(ping) == []
}

test "a jump in speed is a spike from just over the threshold, whatever its digits" {
  (jump, sign) = (each(100, 800, 1000), each(1, -1))
  settings = Settings { ..usual, spike_speed_m_s: thousandths(jump) }
  for water in -6000..6000 by 37 {
    var ping = steady_ping(5)
    for edit cell in ping.cells { cell.speed_m_s[0] = thousandths(water) }
    ping.cells[2].speed_m_s[0] = thousandths(water + sign * jump)
    expect spikes(ping, settings) == []
    ping.cells[2].speed_m_s[0] = thousandths(water + sign * (jump + 1))
    expect spikes(ping, settings) == [(2, 0)]
  }
}
