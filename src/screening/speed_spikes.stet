// Finds fish by how fast they are. This is README.md's fourth spike rule.
import ../ping { Ping }
import ../rounding { is_far_above, is_over }
import ./majority { is_most }
import ./reading { Reading }
import ./settings { Positive }

fn good_speed(cells: [[Reading; 4]], at: Int, beam: Int) -> F64? {
  if (try cells.get(at))[beam] is :good(speed) { speed } else { none }
}

// Whether a beam has a good reading in a cell, and something is true of its speed.
spec fn has_speed(cells: [[Reading; 4]], at: Int, beam: Int, holds: fn(F64) -> Bool) -> Bool {
  0 <= at < cells.size and cells[at][beam] is :good(speed) and holds(speed)
}

// The four nearby readings are all good, and none of them differs.
spec fn is_among_alike(
  cells: [[Reading; 4]],
  at: Int,
  beam: Int,
  differs: fn(F64) -> Bool,
) -> Bool {
  [at - 2, at - 1, at + 1, at + 2].all(
    near => has_speed(cells, near, beam, speed => not differs(speed))
  )
}

// Each of a beam's good readings differs, apart from those in two cells.
spec fn all_others_differ(
  cells: [[Reading; 4]],
  at: Int,
  mate: Int,
  beam: Int,
  differs: fn(F64) -> Bool,
) -> Bool {
  every near, cell in cells {
    if near != at and near != mate and cell[beam] is :good(speed) { differs(speed) }
  }
}

// Whether a reading stands out from its beam's good ones within two cells. Beside a gap or an end
// of the beam those may be too few to tell, so it's also compared with the nearest four.
fn stands_out_in_beam(
  cells: [[Reading; 4]],
  at: Size,
  beam: Int,
  differs: fn(F64) -> Bool,
) -> Bool {
  proved require at < cells.size and 0 <= beam < 4

  claim if result {
    any near in 0..cells.size { has_speed(cells, near, beam, differs) }
  }

  claim if is_among_alike(cells, at, beam, differs) { not result }
  claim every mate: Int, first: Int, second: Int {
    if first < second
        and first != at
        and second != at
        and has_speed(cells, first, beam, differs)
        and has_speed(cells, second, beam, differs)
        and all_others_differ(cells, at, mate, beam, differs) {
      result
    }
  }

  var peers = 0, differing = 0
  for reach in 1..cells.size {
    invariant 0 <= differing <= peers < 4
    invariant if differing > 0 {
      any near in 0..cells.size { has_speed(cells, near, beam, differs) }
    }

    invariant if is_among_alike(cells, at, beam, differs) {
      differing == 0 and peers == 2 * (reach - 1)
    }

    invariant every mate: Int {
      if all_others_differ(cells, at, mate, beam, differs) {
        peers - differing <= if (mate - at).abs() < reach { 1 } else { 0 }
      }
    }

    invariant every first in 0..cells.size {
      if 0 < (first - at).abs() < reach and has_speed(cells, first, beam, differs) {
        differing >= 1 and every second in first + 1..cells.size {
          if 0 < (second - at).abs() < reach and has_speed(cells, second, beam, differs) {
            differing >= 2
          }
        }
      }
    }

    for near in [at - reach, at + reach] {
      speed = good_speed(cells, near, beam) else continue
      peers += 1
      if differs(speed) { differing += 1 }
    }

    if peers >= 4 or (reach == 2 and is_most(differing, peers)) { break }
  }

  is_most(differing, peers)
}

// A fish swims, so it's faster or slower than the water around it along the beam.
pub fn is_speed_spike(cells: [[Reading; 4]], at: Size, beam: Int, jump: Positive) -> Bool {
  :good(own) = cells[at][beam] else return false
  stands_out_in_beam(cells, at, beam, speed => is_over(own, speed, jump))
    or stands_out_in_beam(cells, at, beam, speed => is_over(speed, own, jump))
}

// No speed in this beam is much different, apart from those of faulty readings. If the four nearby
// readings were all kept, only they matter.
pub spec fn has_even_speed(
  ping: Ping,
  screened: [[Reading; 4]],
  at: Int,
  beam: Int,
  jump: Positive,
) -> Bool {
  own = ping.cells[at].speed_m_s[beam]
  is_surrounded =
    [at - 2, at - 1, at + 1, at + 2].all(near => has_speed(screened, near, beam, _ => true))
  every near, cell in ping.cells {
    (is_surrounded and (near - at).abs() > 2)
      or (screened[near][beam] is :rejected(reason) and reason != :spike)
      or not (is_far_above(own, cell.speed_m_s[beam], jump)
        or is_far_above(cell.speed_m_s[beam], own, jump))
  }
}

pub proof fn even_speed_is_no_spike(
  ping: Ping,
  cells: List<[Reading; 4]>,
  at: Size,
  beam: Int,
  jump: Positive,
) {
  require at < cells.size and cells.size == ping.cells.size and 0 <= beam < 4
  require every near in 0..cells.size {
    if cells[near][beam] is :good(peer) { identical(ping.cells[near].speed_m_s[beam], some(peer)) }
  }

  claim if has_even_speed(ping, cells, at, beam, jump) { not is_speed_spike(cells, at, beam, jump) }
}

pub proof fn odd_speed_is_a_spike(
  cells: List<[Reading; 4]>,
  beam: Int,
  fish: (Size, Size),
  water: (Size, Size),
  is_faster: Bool,
  jump: Positive,
) {
  require 0 <= beam < 4, fish.0 < cells.size, water.0 < water.1 < cells.size
  require water.0 != fish.0, water.0 != fish.1, water.1 != fish.0, water.1 != fish.1
  require cells[water.0][beam] is :good(_), cells[water.1][beam] is :good(_)
  require cells[fish.0][beam] is :good(own) and every at, cell in cells {
    if at != fish.0 and at != fish.1 and cell[beam] is :good(peer) {
      if is_faster { is_over(own, peer, jump) } else { is_over(peer, own, jump) }
    }
  }

  claim is_speed_spike(cells, fish.0, beam, jump)

  if cells[fish.0][beam] is :good(own) {
    if is_faster {
      prove all_others_differ(cells, fish.0, fish.1, beam, speed => is_over(own, speed, jump))
      prove has_speed(cells, water.0, beam, speed => is_over(own, speed, jump))
      prove has_speed(cells, water.1, beam, speed => is_over(own, speed, jump))
    } else {
      prove all_others_differ(cells, fish.0, fish.1, beam, speed => is_over(speed, own, jump))
      prove has_speed(cells, water.0, beam, speed => is_over(speed, own, jump))
      prove has_speed(cells, water.1, beam, speed => is_over(speed, own, jump))
    }
  }
}
