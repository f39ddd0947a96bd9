import random
import ./fixtures { instrument, steady_ping }
import ./reasons { Reason }

const filling = Settings { ..fixtures.usual, fill_dropouts: true }

// The first beam has these speeds, and the others are steady.
fn ping_with(speeds: [F64?]) -> Ping {
  var ping = steady_ping(speeds.size)
  for at, speed in speeds { ping.cells[at].speed_m_s[0] = speed }
  ping
}

fn first_beam(ping: Ping, settings: Settings = filling) -> List<Reading> {
  screen_and_fill(ping, instrument, settings).map(cell => cell[0])
}

const missing = Reading.rejected(:missing)

expect first_beam(ping_with([])) == []
expect first_beam(ping_with([none])) == [missing]

test "a lone dropout takes its neighbors' unrounded mean, but only if the setup asks" {
  ping = ping_with([0.0, none, 0.001])
  expect first_beam(ping) == [:good(0.0), :good(0.0005), :good(0.001)]
  expect first_beam(ping, fixtures.usual) == [:good(0.0), missing, :good(0.001)]
}

test "a dropout's own speed or echo makes no difference" {
  var no_speed = ping_with([0.5, none, 1.0])
  no_speed.cells[1].echo[0] = each(none, 10.0, 200.0)
  expect first_beam(no_speed)[1] == :good(0.75)

  var no_echo = ping_with([0.5, each(0.9, 5.0, -32.768), 1.0])
  no_echo.cells[1].echo[0] = none
  expect first_beam(no_echo)[1] == :good(0.75)
}

test "dropouts in a row or at an end of the beam aren't filled" {
  expect first_beam(ping_with([none, 0.5, none, none, 0.5, none]))
    == [missing, :good(0.5), missing, missing, :good(0.5), missing]
}

test "a dropout isn't filled from a rejected reading, on either side" {
  (speed_m_s, echo, reason) = each(
    (0.9, 49.0, Reason.weak_echo),
    (0.9, 131.0, Reason.spike),
    (3.0, 100.0, Reason.spike),
    (-32.768, 100.0, Reason.impossible_speed),
    (1e308, 100.0, Reason.impossible_speed),
  )
  beside = each(2, 4)
  var ping = ping_with([0.5, 0.5, 0.5, none, 0.5, 0.5, 0.5])
  ping.cells[beside].speed_m_s[0] = speed_m_s
  ping.cells[beside].echo[0] = echo
  found = first_beam(ping)
  expect (found[3], found[beside]) == (missing, :rejected(reason))
}

test "a dropout isn't filled near the surface, or from a cell that's near it" {
  ping = ping_with([0.5, none, 1.0])
  drowned = Reading.rejected(:near_surface)
  expect first_beam(Ping { ..ping, depth_m: 4.5 }) == [:good(0.5), :good(0.75), :good(1.0)]
  expect first_beam(Ping { ..ping, depth_m: 4.49 }) == [:good(0.5), missing, drowned]
  expect first_beam(Ping { ..ping, depth_m: 3.49 }) == [:good(0.5), drowned, drowned]
}

test "a filled speed neither makes a spike nor hides one, as a recorded one would" {
  expect first_beam(ping_with([0.0, none, 3.0])) == [:good(0.0), :good(1.5), :good(3.0)]
  expect first_beam(ping_with([0.0, 1.5, 3.0]))[0] == :rejected(:spike)

  expect first_beam(ping_with([0.0, 0.0, 1.5, none, 1.0]))[2] == :rejected(:spike)
  expect first_beam(ping_with([0.0, 0.0, 1.5, 1.25, 1.0]))[2] == :good(1.5)
}

// README.md's rule for one beam, which finds the dropouts and their means in the ping itself.
fn model_beam(ping: Ping, beam: Int) -> List<Reading> {
  unfilled = screening.screen(ping, instrument, fixtures.usual).map(cell => cell[beam])
  recorded =
    ping.cells.map(cell => if cell.echo[beam] is none { none } else { cell.speed_m_s[beam] })
  var expected = unfilled
  for at in 1..recorded.size - 1 {
    [some(before), none, some(after)] = recorded[at - 1..at + 2] else continue
    if unfilled[at - 1] is :good(_) and unfilled[at + 1] is :good(_) {
      expected[at] = :good((before + after) / 2.0)
    }
  }

  expected
}

const model_speeds: List<F64?> = [none, none, -32.768, 0.1, 0.2, 0.301, 0.5, 0.7, 0.9, 2.0]
const model_echoes: List<F64?> = [none, 49.0, 60.0, 60.0, 60.0, 60.0, 70.0, 70.0, 70.0, 120.0]

test "filling agrees with a plain model of its rule" (seed: u32) {
  var rng = random.new(seed)
  for size in 0..12 {
    var ping = steady_ping(size, depth_m: F64(size + rng.below(3)))
    for edit cell in ping.cells {
      cell.speed_m_s = by_beam(_ => model_speeds[rng.below(model_speeds.size)])
      cell.echo = by_beam(_ => model_echoes[rng.below(model_echoes.size)])
    }

    cells = screen_and_fill(ping, instrument, filling)
    for beam in 0..4 {
      expect cells.map(cell => cell[beam]) == model_beam(ping, beam)
    }
  }
}
