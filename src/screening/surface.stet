// Finds the cells that are near the surface, by the ping's depth or by the surface's own echo.
import ../geometry { Instrument, by_beam }
import ../ping { Cell, Ping }
import ../rounding { is_far_above, is_over }
import ./settings { Positive, Settings }

// Some of a beam's sound leaks straight up, and its echo from the surface drowns every cell that
// reaches farther than the surface is. That distance doesn't depend on slant or tilt.
fn is_past_depth(cell: Int, depth_m: F64, instrument: Instrument, settings: Settings) -> Bool {
  far_edge = instrument.first_cell_m + (F64(cell) + 0.5) * instrument.cell_size_m
  is_over(instrument.height_m + far_edge + settings.surface_margin_m, depth_m, 0.0)
}

pub type Millimetres = Int where 0 <= it <= 11_000_000
pub type CellNumber = Int where 0 <= it <= 11_000_000  // more 1 mm cells would reach out of any sea

// With distances in whole millimetres, the depth rules a cell out exactly when it ends beyond the
// surface less the margin.
pub proof fn is_past_depth_is_exact(
  cell: CellNumber,
  instrument: Instrument,
  settings: Settings,
  depth: Millimetres,
  height: Millimetres,
  first: Millimetres,
  size: Millimetres,
  margin: Millimetres,
) {
  require instrument.height_m == F64(height) / 1e3, instrument.first_cell_m == F64(first) / 1e3
  require instrument.cell_size_m == F64(size) / 1e3, settings.surface_margin_m == F64(margin) / 1e3

  spec twice_reach = 2 * (height + first + margin) + (2 * cell + 1) * size
  claim is_past_depth(cell, F64(depth) / 1e3, instrument, settings) == (twice_reach > 2 * depth)

  length = (F64(cell) + 0.5) * instrument.cell_size_m
  reach = instrument.height_m + (instrument.first_cell_m + length) + settings.surface_margin_m
  prove (length - F64((2 * cell + 1) * size) / 2e3).abs() <= length * 1e-15
  prove (reach - F64(twice_reach) / 2e3).abs() <= reach * 3e-15
  close_reach_is_enough(reach, twice_reach, depth)
}

// The rounding in a cell's reach is under the allowance for it, and both are far under half a
// millimetre.
proof fn close_reach_is_enough(reach: F64, twice_reach: Int, depth: Millimetres) {
  require 0.0 <= reach <= 1e12, 1 <= twice_reach <= 1_000_000_000_000_000
  require (reach - F64(twice_reach) / 2e3).abs() <= reach * 3e-15

  claim is_over(reach, F64(depth) / 1e3, 0.0) == (twice_reach > 2 * depth)

  prove if twice_reach > 2 * depth { reach > F64(depth) / 1e3 + 4e-4 }
}

// At least three beams are much louder in this cell than they were in the one before.
spec fn has_surface_echo(ping: Ping, at: Int, settings: Settings) -> Bool {
  0 < at < ping.cells.size
    and settings.surface_rise is some(rise)
    and [0, 1, 2, 3].count(beam => {
      is_far_above(ping.cells[at].echo[beam], ping.cells[at - 1].echo[beam], rise)
    }) >= 3
}

// The surface is loud in every beam at once, where a fish is in one or two. One beam may be dead.
fn is_surface_echo(cell: Cell, before: Cell, rise: Positive) -> Bool {
  risen = by_beam(beam => {
    cell.echo[beam] is some(own) and before.echo[beam] is some(below) and is_over(own, below, rise)
  })

  risen.count(has_risen => has_risen) >= 3
}

// Either the depth or an echo puts the surface in this cell or before it.
pub spec fn is_near_surface(
  ping: Ping,
  at: Int,
  instrument: Instrument,
  settings: Settings,
) -> Bool {
  any nearer in 0..=at {
    is_past_depth(nearer, ping.depth_m, instrument, settings)
      or has_surface_echo(ping, nearer, settings)
  }
}

// Returns how many of a ping's cells come before the first that's near the surface.
pub fn count_clear_cells(ping: Ping, instrument: Instrument, settings: Settings) -> Size {
  claim result <= ping.cells.size
  claim every at in 0..ping.cells.size {
    is_near_surface(ping, at, instrument, settings) == (at >= result)
  }

  for at, cell in ping.cells {
    if is_past_depth(at, ping.depth_m, instrument, settings) { return at }
    rise = settings.surface_rise else continue
    if at > 0 and is_surface_echo(cell, ping.cells[at - 1], rise) { return at }
  }

  ping.cells.size
}

pub proof fn surface_ignores_speeds(a: Ping, b: Ping, instrument: Instrument, settings: Settings) {
  require a.cells.size == b.cells.size, identical(a.depth_m, b.depth_m)
  require every at in 0..a.cells.size { identical(a.cells[at].echo, b.cells[at].echo) }

  claim count_clear_cells(a, instrument, settings) == count_clear_cells(b, instrument, settings)
}
