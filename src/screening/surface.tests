import ../fixtures { instrument, steady_ping, usual }
import ../reasons { Reason }
import ../screening { screen }
import ./helpers { rejections, thousandths }

test "a cell is near the surface once its far edge is farther than the surface" {
  // The last cell ends 10 m from the transducers, which are 0.5 m up.
  last_cell = List.filled_by(4, beam => (8, Int(beam), Reason.near_surface))
  expect rejections(steady_ping(9, depth_m: 10.5)) == []
  expect rejections(steady_ping(9, depth_m: 10.49)) == last_cell

  waves = Settings { ..usual, surface_margin_m: 2.0 }
  expect rejections(steady_ping(9, depth_m: 12.5), waves) == []
  expect rejections(steady_ping(9, depth_m: 12.49), waves) == last_cell
}

test "nothing is kept when the tide leaves the instrument dry" {
  expect rejections(steady_ping(3, depth_m: 0.0)).count(found => found.2 == :near_surface) == 12
}

test "a cell that ends exactly at the surface less the margin is kept" {
  deployed = Instrument { ..instrument, height_m: 0.7, first_cell_m: 1.7, cell_size_m: 1.1 }
  waves = Settings { ..usual, surface_margin_m: 1.0 }
  cells = screen(steady_ping(24, depth_m: 28.15), deployed, waves)
  expect cells[22].all(reading => reading is :good(_))
  expect cells[23].all(reading => reading == :rejected(:near_surface))

  for at in 0..9000 {
    depth_mm = 3950 + at * 1100
    expect not is_past_depth(at, thousandths(depth_mm), deployed, waves)
    expect is_past_depth(at, thousandths(depth_mm - 1), deployed, waves)
  }
}

test "a rise in echo is the surface from just over the threshold, whatever its digits" {
  rise = each(300, 12_700, 40_000)
  settings = Settings { ..usual, min_echo: -90.0, surface_rise: thousandths(rise) }
  for water in -90_000..200_000 by 1300 {
    var ping = steady_ping(2)
    ping.cells[0].echo = [thousandths(water); 4]
    ping.cells[1].echo = [thousandths(water + rise); 4]
    expect rejections(ping, settings) == []
    ping.cells[1].echo = [thousandths(water + rise + 1); 4]
    expect rejections(ping, settings)
      == List.filled_by(4, beam => (1, Int(beam), Reason.near_surface))
  }
}
