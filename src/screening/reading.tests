import ../fixtures { steady_ping, usual }
import ./helpers { rejections }

test "an echo is weak only below the threshold" {
  var ping = steady_ping(3)
  ping.cells[1].echo = [50.0, 50.0, 49.9, 50.0]
  expect rejections(ping) == [(1, 2, :weak_echo)]
}

test "a reading needs both its speed and its echo" {
  var ping = steady_ping(3)
  ping.cells[0].speed_m_s[1] = none
  ping.cells[2].echo[3] = none
  expect rejections(ping) == [(0, 1, :missing), (2, 3, :missing)]
}

test "an instrument's code for no reading isn't taken as a speed" {
  var ping = steady_ping(1)
  ping.cells[0].speed_m_s = [-32.768, 20.0, -20.0, 1e308]
  expect rejections(ping) == [(0, 0, :impossible_speed), (0, 3, :impossible_speed)]
}

test "an offset neither saves a weak echo nor makes one weak" {
  var ping = steady_ping(3), offsets = [0.0; 4]
  beam = each(0..4)
  for edit cell in ping.cells { cell.echo[beam] = 50.0 }
  ping.cells[1].echo[beam] = 49.9
  offsets[beam] = each(50.0, -50.0)
  expect rejections(ping, usual, offsets) == [(1, beam, :weak_echo)]
}
