// These tests try the rules together. Each rule's own are beside it in screening/.
import random
import ./fixtures { steady_ping, usual }
import ./reasons { Reason }
import ./screening/helpers { rejections }

expect rejections(steady_ping(0)) == []
expect rejections(steady_ping(9)) == []

test "a fish may straddle two cells or two beams" {
  var ping = steady_ping(9)
  ping.cells[3].speed_m_s[0] = 3.0
  ping.cells[4].speed_m_s[0] = 3.0
  ping.cells[7].echo = [100.0, 160.0, 160.0, 100.0]
  expect rejections(ping) == [(3, 0, :spike), (4, 0, :spike), (7, 1, :spike), (7, 2, :spike)]
}

test "a shear layer and a band of sediment aren't spikes" {
  var ping = steady_ping(8)
  for cell in 4..8 { ping.cells[cell].speed_m_s[0] = 3.0 }
  ping.cells[2].echo = [160.0, 160.0, 160.0, 160.0]
  expect rejections(ping) == []
}

test "rejected readings neither make a spike nor hide one" {
  var ping = steady_ping(5)
  ping.cells[1].echo[0] = 10.0
  ping.cells[2].echo[0] = 200.0
  for cell in 1..=2 { ping.cells[cell].speed_m_s[0] = 5.0 }
  expect rejections(ping) == [(1, 0, :weak_echo), (2, 0, :spike)]

  var shallow = steady_ping(5, depth_m: 4.5)
  for cell in 2..5 { shallow.cells[cell].speed_m_s[0] = 5.0 }
  expect rejections(shallow).filter(found => found.2 != :near_surface) == [(2, 0, :spike)]
}

// README.md's rules in whole numbers, which share no code with screening. Speeds are in tenths of a
// metre a second, and the thresholds are the usual ones.
data ModelReading {
  at: Int,
  beam: Int,
  speed: Int?,
  echo: Int?,
  offset: Int,
  verdict: Reason? = none,
}

fn ModelReading.loudness(self) -> Int? { (try @echo) + @offset }

fn ModelReading.is_beside(self, other: ModelReading) -> Bool {
  @at == other.at and @beam != other.beam
}

fn ModelReading.is_along(self, other: ModelReading) -> Bool {
  @beam == other.beam and 1 <= (@at - other.at).abs() <= 2
}

fn ModelReading.fault(self, clear_cells: Int) -> Reason? {
  if @at >= clear_cells { return :near_surface }
  (some(speed), some(echo)) = (@speed, @echo) else return :missing
  if echo < 50 { :weak_echo } else if speed.abs() > 200 { :impossible_speed } else { none }
}

fn ModelReading.is_loud(self, all: [ModelReading]) -> Bool {
  own = @loudness() else return false
  around = all.filter(peer => {
    (@is_beside(peer) or @is_along(peer))
      and peer.echo is not none
      and peer.verdict != :near_surface
  })

  quieter = around.filter(peer => peer.loudness() is some(echo) and own - echo > 30)
  if quieter.count(peer => @is_beside(peer) and peer.verdict is none) >= 2 { return true }
  as_loud = around.count(peer => @is_beside(peer) and not quieter.has(peer))
  as_loud < 2
    and (quieter.size > max(around.size / 2, 1)
      or (quieter.any(peer => @is_beside(peer)) and @is_brief(all)))
}

fn ModelReading.is_brief(self, all: [ModelReading]) -> Bool {
  own = @loudness() else return false
  heard = all.filter(peer => peer.beam == @beam and peer.verdict != :near_surface)
  quiet =
    heard.filter(peer => peer.loudness() is some(echo) and own - echo > 30).map(peer => peer.at)
  loud =
    heard.filter(peer => peer.loudness() is some(echo) and own - echo <= 30).map(peer => peer.at)
  quiet.any(end => [1, 2, 3, 4].any(past => {
    (end - @at).abs() + past <= 5 and not loud.has(@at + past * (@at - end).sign())
  }))
}

fn ModelReading.swims(self, all: [ModelReading]) -> Bool {
  own = @speed else return false
  good = all.filter(peer => peer.beam == @beam and peer.at != @at and peer.verdict is none)
  to_fourth =
    good.map(peer => (peer.at - @at).abs()).sorted().first_items(4).last() else return false
  [2, to_fourth].any(reach => {
    water = good.filter(peer => (peer.at - @at).abs() <= reach).filter_map(peer => peer.speed)
    [1, -1].any(sign => water.count(speed => (own - speed) * sign > 10) > max(water.size / 2, 1))
  })
}

fn ModelReading.rises(self, all: [ModelReading], rise: Int) -> Bool {
  before = all.first_where(peer => peer.beam == @beam and peer.at == @at - 1)?.echo
  @echo is some(own) and before is some(quieter) and own - quieter > rise
}

fn cells_before_echo(all: [ModelReading], rise: Int?) -> Int? {
  least = try rise
  risen = all.filter(reading => reading.rises(all, least)).map(reading => reading.at)
  risen.filter(at => risen.count(other => other == at) >= 3).min()
}

fn model_rejections(take all: List<ModelReading>, clear_cells: Int) -> List<(Int, Int, Reason)> {
  for edit reading in all { reading.verdict = reading.fault(clear_cells) }
  for by_echo in [true, false] {
    before = copy all
    for edit reading in all {
      is_fish = if by_echo { reading.is_loud(before) } else { reading.swims(before) }
      if is_fish and reading.verdict is none { reading.verdict = :spike }
    }
  }

  all.filter_map(reading => reading.verdict.map(reason => (reading.at, reading.beam, reason)))
}

// Many pairs of these are exactly a threshold apart, or just over.
const model_speeds: List<Int?> = [none, -328, 1, 2, 12, 12, 12, 12, 22, 23, 200, 201]
const model_echoes: List<Int?> = [none, 20, 49, 50, 50, 55, 80, 80, 81, 120]
const model_offsets = [-30, -1, 0, 0, 1, 25, 30, 31]

test "screening agrees with a plain model of its rules" (seed: u32) {
  var rng = random.new(seed)
  expect_as_modeled(edit rng, [0; 4])
  offsets = by_beam(_ => model_offsets[rng.below(model_offsets.size)])
  expect_as_modeled(edit rng, offsets)
  expect_as_modeled(edit rng, offsets, surface_rise: [1, 25, 30][rng.below(3)])
}

fn expect_as_modeled(edit rng: random.Rng, offsets: [Int; 4], surface_rise: Int? = none) {
  settings = Settings { ..usual, surface_rise: surface_rise.map(counts => F64(counts)) }
  for size in 0..9 {
    clear_cells = max(size - rng.below(3), 0)
    var ping = steady_ping(size, depth_m: F64(clear_cells) + 1.5), all = List<ModelReading>()
    for at, edit cell in ping.cells {
      for beam in 0..4 {
        speed = model_speeds[rng.below(model_speeds.size)]
        echo = model_echoes[rng.below(model_echoes.size)]
        cell.speed_m_s[beam] = speed.map(tenths => F64.from_decimal(tenths, -1))
        cell.echo[beam] = echo.map(counts => F64(counts))
        all.push(ModelReading { at, beam, speed, echo, offset: offsets[beam] })
      }
    }

    before_echo = cells_before_echo(all, surface_rise) else size
    expect rejections(ping, settings, by_beam(beam => F64(offsets[beam])))
      == model_rejections(all, min(clear_cells, before_echo))
  }
}
