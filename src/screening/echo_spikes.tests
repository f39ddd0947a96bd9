import ../fixtures { steady_ping, usual }
import ../geometry { by_beam }
import ./helpers { Fault, rejections, spikes, spoil, thousandths }

test "a loud echo in one beam is a spike, in any cell" {
  (cell, beam) = (each(0..5), each(0..4))
  var ping = steady_ping(5)
  ping.cells[cell].echo[beam] = 130.0
  expect rejections(ping) == []
  ping.cells[cell].echo[beam] = 130.5
  expect rejections(ping) == [(cell, beam, :spike)]
}

test "whatever is wrong with the beams beside it, a fish is a spike and plain water isn't" {
  beam = each(0..4)
  var ping = steady_ping(5)
  for turn in 1..4 { spoil(edit ping, 2, (beam + turn) % 4, each(Fault.all)) }
  expect spikes(ping) == []
  ping.cells[2].echo[beam] = 131.0
  expect spikes(ping) == [(2, beam)]
}

test "a fish is a spike even if it's the only reading in the ping that's usable" {
  (size, fault) = (each(1..=5), each(Fault.faded, :no_speed, :coded_speed))
  fish = (each(0..size), each(0..4))
  var ping = steady_ping(size)
  for at in 0..size {
    for beam in 0..4 {
      if (at, beam) != fish { spoil(edit ping, at, beam, fault) }
    }
  }

  ping.cells[fish.0].echo[fish.1] = 131.0
  expect spikes(ping) == [fish]
}

test "in faded water, a fish may straddle two beams and three cells" {
  var ping = steady_ping(7)
  for edit cell in ping.cells { cell.echo = [45.0; 4] }
  for at in 2..5 { ping.cells[at].echo = [76.0, 76.0, 45.0, 45.0] }
  expect spikes(ping) == [(2, 0), (2, 1), (3, 0), (3, 1), (4, 0), (4, 1)]
}

test "a loud fish of up to four cells and two beams is a spike, wherever it is" {
  (beam, width, length) = (each(0..4), each(1, 2), each(1..=4))

  // The other beams may have any fault, so long as one has an echo. The last two cells are near the
  // surface.
  var sea = steady_ping(10, depth_m: 9.5)
  for at in 8..10 { sea.cells[at].echo = [210.0; 4] }
  for turn in width..4 {
    fault = each(Fault.all.filter(kind => turn < 3 or kind != :no_echo))
    for at in 0..8 { spoil(edit sea, at, (beam + turn) % 4, fault) }
  }

  for first in 0..=8 - length {
    var ping = copy sea, expected = spikes(sea)
    for at in first..first + length {
      for turn in 0..width {
        ping.cells[at].echo[(beam + turn) % 4] = 131.0
        expected.push_unique((at, (beam + turn) % 4))
      }
    }

    expect spikes(ping) == expected.sorted()
  }
}

test "two fouled beams don't turn the other two into fish" {
  var ping = steady_ping(7)
  for edit cell in ping.cells { cell.echo = [10.0, 10.0, 100.0, 100.0] }
  expect spikes(ping) == []
}

test "a band of sediment isn't a spike when one beam misses it" {
  var ping = steady_ping(5)
  ping.cells[2].echo = [160.0; 4]
  spoil(edit ping, 2, each(0..4), each(Fault.all))
  expect spikes(ping) == []
}

test "the surface's echo doesn't hide a fish below it" {
  var ping = steady_ping(5, depth_m: 4.5)
  ping.cells[2].echo = [160.0, none, none, none]
  for at in 3..5 { ping.cells[at].echo = [210.0; 4] }
  expect spikes(ping) == [(2, 0)]
}

test "a jump in echo is a spike from just over the threshold, whatever its digits" {
  (jump, fault) = (each(300, 12_700, 30_000), each(Fault.sound, :no_speed, :no_echo))
  settings = Settings { ..usual, min_echo: -90.0, spike_echo: thousandths(jump) }
  for water in -90_000..200_000 by 1300 {
    var ping = steady_ping(5)
    for edit cell in ping.cells { cell.echo = [thousandths(water); 4] }
    for beam in 1..4 { spoil(edit ping, 2, beam, fault) }
    ping.cells[2].echo[0] = thousandths(water + jump)
    expect spikes(ping, settings) == []
    ping.cells[2].echo[0] = thousandths(water + jump + 1)
    expect spikes(ping, settings) == [(2, 0)]
  }
}

test "an offset that all the beams share changes nothing, however large" {
  var ping = steady_ping(5)
  ping.cells[1].echo[0] = 130.0
  ping.cells[3].echo[2] = 130.001
  expect rejections(ping, usual, [each(-100.0, 1e20, F64.max_value()); 4]) == [(3, 2, :spike)]
}

test "an echo and its offset are a spike from just over the threshold, even where they cancel" {
  // These are in thousandths. The water is as loud in each beam, once its offset is added.
  (jump, water) = (each(100, 300, 30_000), each(0, 100, 200_100, -200_100))
  settings = Settings { ..usual, min_echo: -300.0, spike_echo: thousandths(jump) }
  for scale in [1, 100] {
    for step in -2000..2000 by 7 {
      recorded = [step * scale, 100, 700, -step]
      offsets = by_beam(beam => thousandths(water - recorded[beam]))
      var ping = steady_ping(5)
      for edit cell in ping.cells {
        cell.echo = by_beam(beam => some(thousandths(recorded[beam])))
      }

      ping.cells[2].echo[0] = thousandths(recorded[0] + jump)
      expect rejections(ping, settings, offsets) == []
      ping.cells[2].echo[0] = thousandths(recorded[0] + jump + 1)
      expect rejections(ping, settings, offsets) == [(2, 0, :spike)]
    }
  }
}
