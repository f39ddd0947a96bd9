// Finds the flow at each height. When the instrument leans, each beam crosses a height in a
// different cell.
import json { Json }
import ./dropouts
import ./geometry { Attitude, Instrument, Vector, by_beam }
import ./heights { Height }
import ./layer { Current, Layer }
import ./ping { Ping }
import ./power
import ./reasons { Reason }
import ./rounding
import ./screening/ping_limits
import ./screening/reading { Reading }
import ./screening/settings { Positive, Settings }
import ./velocity { BeamSpeed, Velocity }

pub data Rejection { reason: Reason }
pub type Flow = four_beams(Velocity) | three_beams(Velocity) | rejected(Rejection)
pub Flow is Json { tag = :member("status") }

pub data Level {
  height_m: Height,
  flow: Flow,
  beam_rejections: [Reason?; 4],  // none for a good beam
}

pub Level is Json

pub fn Level.velocity(self) -> Velocity? {
  claim if result is some(given) {
    @flow == :four_beams(given) or @flow == :three_beams(given)
  } else {
    @flow is :rejected(_)
  }

  match @flow {
    :four_beams(found) | :three_beams(found) => found
    :rejected(_) => none
  }
}

pub Level is Layer {
  fn height(self) -> Height {
    claim result == @height_m

    @height_m
  }

  fn current(self) -> Current? {
    claim result?.velocity == @velocity()
    claim if result is some(given) {
      given.speed_m_s == given.velocity.horizontal_speed()
        and given.cubed_speed == power.cube(given.speed_m_s)
        and given.has_three_beams == (@flow is :three_beams(_))
    }

    velocity = try @velocity()
    speed_m_s = velocity.horizontal_speed()
    Current {
      velocity,
      speed_m_s,
      cubed_speed: power.cube(speed_m_s),
      has_three_beams: @flow is :three_beams(_),
    }
  }
}

// Four good beams give a velocity, three give a marked one, and fewer give one of their reasons.
pub spec fn Level.agrees_with_beams(self) -> Bool {
  good = @beam_rejections.count(rejection => rejection is none)
  match @flow {
    :four_beams(_) => good == 4
    :three_beams(_) => good == 3
    :rejected(why) => good < 3 and @beam_rejections.has(why.reason)
  }
}

// What screening found in one of a beam's cells.
spec fn screened(cells: [[Reading; 4]], beam: Int, at: Int) -> Reading {
  if 0 <= at < cells.size { cells[at][beam] } else { :rejected(:out_of_range) }
}

// What a beam may read at a position. It's rejected exactly as the cell there was. Otherwise it has
// that cell's speed, moved toward the next nearest cell's if that was kept too.
spec fn due_at(cells: [[Reading; 4]], beam: Int, position: F64) -> Reading {
  at = (position + 0.5).floor().to_int() else return :rejected(:out_of_range)
  past_middle = position - F64(at)
  match (
    screened(cells, beam, at),
    screened(cells, beam, if past_middle < 0.0 { at - 1 } else { at + 1 }),
  ) {
    (:good(own), :good(next)) => :good(own + (next - own) * past_middle.abs())
    (own, _) => own
  }
}

// The height and each of its beams are rejected for one reason.
spec fn Level.is_all_rejected(self, reason: Reason) -> Bool {
  @flow == :rejected(Rejection { reason })
    and every beam in 0..4 { @beam_rejections[beam] == reason }
}

// There are four speeds, and one is too far from what the flow that's fitted to them has along its
// beam.
spec fn has_misfit(speeds: [BeamSpeed], max_misfit_m_s: Positive?) -> Bool {
  speeds.size == 4 and max_misfit_m_s is some(limit) and any beam in speeds {
    fitted_m_s = beam.direction.dot(velocity.fit_unrounded(speeds))
    not rounding.is_within_limit((beam.speed_m_s - fitted_m_s).abs(), limit)
  }
}

// Four good readings that disagree are all rejected. Otherwise a level gives these readings'
// reasons, and any velocity is the fit to the good ones.
spec fn Level.is_made_from(
  self,
  readings: [Reading; 4],
  directions: [Vector; 4],
  max_misfit_m_s: Positive?,
) -> Bool {
  speeds = good_speeds(readings, directions)
  if has_misfit(speeds, max_misfit_m_s) { return @is_all_rejected(:beams_disagree) }

  (every beam in 0..4 {
    match readings[beam] {
      :good(_) => @beam_rejections[beam] is none
      :rejected(reason) => @beam_rejections[beam] == reason
    }
  }) and (if @velocity() is some(given) { speeds.size >= 3 and given == velocity.fit(speeds) })
}

spec fn good_speeds(readings: [Reading; 4], directions: [Vector; 4]) -> [BeamSpeed] {
  speed_of(readings[0], directions[0])
    + speed_of(readings[1], directions[1])
    + speed_of(readings[2], directions[2])
    + speed_of(readings[3], directions[3])
}

spec fn speed_of(reading: Reading, direction: Vector) -> [BeamSpeed] {
  if reading is :good(speed_m_s) { [BeamSpeed { direction, speed_m_s }] } else { [] }
}

// Whether a level is made from what screening found where each beam crosses its height.
spec fn Level.follows_screening(
  self,
  cells: [[Reading; 4]],
  depth_m: F64,
  instrument: Instrument,
  directions: [Vector; 4],
  max_misfit_m_s: Positive?,
) -> Bool {
  due = by_beam(beam => {
    match instrument.crossing(directions[beam], F64(@height_m)) {
      _ if F64(@height_m) > depth_m => Reading.rejected(:above_surface)
      none => Reading.rejected(:out_of_range)
      some(position) => due_at(cells, beam, position)
    }
  })

  @is_made_from(due, directions, max_misfit_m_s)
}

// Too great a depth comes before all other reasons, and then too great a tilt.
pub spec fn Level.follows_ping(
  self,
  ping: Ping,
  instrument: Instrument,
  settings: Settings,
) -> Bool {
  if ping_limits.is_too_deep(ping, settings) { return @is_all_rejected(:impossible_depth) }
  if ping_limits.is_too_tilted(ping, settings) { return @is_all_rejected(:too_tilted) }
  @follows_screening(
    dropouts.screen_and_fill(ping, instrument, settings),
    ping.depth_m,
    instrument,
    aim(ping, instrument),
    settings.max_misfit_m_s,
  )
}

// Returns what a beam read at a position that's counted in cells, from the middle of the first.
// The cell that holds the position decides whether there's a reading, so no gap is filled in here.
// Its speed is interpolated toward the next nearest cell's, but only if that one is good too.
fn read_beam(cells: [[Reading; 4]], beam: Int, position: F64) -> Reading {
  proved require 0 <= beam < 4

  claim identical(result, due_at(cells, beam, position))

  nearest = (position + 0.5).floor().to_int() else return :rejected(:out_of_range)
  cell = cells.get(nearest) else return :rejected(:out_of_range)
  :good(own) = cell[beam] else return cell[beam]

  past_middle = position - F64(nearest)
  neighbor =
    cells.get(if past_middle < 0.0 { nearest - 1 } else { nearest + 1 }) else return :good(own)
  :good(other) = neighbor[beam] else return :good(own)
  :good(own + (other - own) * past_middle.abs())
}

fn commonest(rejections: [Reason?]) -> Reason {
  claim if rejections.any(found => found is not none) { rejections.has(result) }

  reasons.commonest(reason => rejections.count(found => found == reason))
}

fn reject_all_beams(height_m: Height, reason: Reason) -> Level {
  Level { height_m, flow: :rejected(Rejection { reason }), beam_rejections: [reason; 4] }
}

fn beams_agree(beams: [BeamSpeed], max_misfit_m_s: Positive?) -> Bool {
  proved require beams.size == 4

  claim result == not has_misfit(beams, max_misfit_m_s)

  limit = max_misfit_m_s else return true
  flow = velocity.fit_unrounded(beams)
  beams.all(beam => rounding.is_within_limit(beam.misfit(flow), limit))
}

// Combines what the four beams read at one height.
fn combine(
  height_m: Height,
  readings: [Reading; 4],
  directions: [Vector; 4],
  max_misfit_m_s: Positive?,
) -> Level {
  claim result.height_m == height_m and result.agrees_with_beams()
  claim result.is_made_from(readings, directions, max_misfit_m_s)

  var good = List<BeamSpeed>(), beam_rejections: [Reason?; 4] = [none; 4]
  good.reserve(4)
  for beam, reading in readings {
    match reading {
      :good(speed_m_s) => good.push(BeamSpeed { direction: directions[beam], speed_m_s })
      :rejected(reason) => beam_rejections[beam] = reason
    }
  }

  prove identical(good[..], good_speeds(readings, directions))
  prove good.size == beam_rejections.count(rejection => rejection is none)

  // Any three beams fit some flow exactly, so nothing shows which of the four is wrong.
  if good.size == 4 and not beams_agree(good, max_misfit_m_s) {
    return reject_all_beams(height_m, :beams_disagree)
  }

  flow: Flow = match good.size {
    4 => :four_beams(velocity.fit(good))
    3 => :three_beams(velocity.fit(good))
    else => :rejected(Rejection { reason: commonest(beam_rejections) })
  }

  Level { height_m, flow, beam_rejections }
}

// Returns where each beam pointed during a ping.
pub fn aim(ping: Ping, instrument: Instrument) -> [Vector; 4] {
  attitude = Attitude {
    heading_deg: ping.heading_deg + instrument.heading_offset_deg,
    pitch_deg: ping.pitch_deg,
    roll_deg: ping.roll_deg,
  }

  by_beam(beam => instrument.beams[beam].direction(attitude))
}

fn measure_level(
  height_m: Height,
  cells: [[Reading; 4]],
  depth_m: F64,
  instrument: Instrument,
  directions: [Vector; 4],
  max_misfit_m_s: Positive?,
) -> Level {
  claim result.height_m == height_m and result.agrees_with_beams()
  claim result.follows_screening(cells, depth_m, instrument, directions, max_misfit_m_s)

  readings = by_beam(beam => {
    if F64(height_m) > depth_m { return :rejected(:above_surface) }
    position =
      instrument.crossing(directions[beam], F64(height_m)) else return :rejected(:out_of_range)
    read_beam(cells, beam, position)
  })

  combine(height_m, readings, directions, max_misfit_m_s)
}

// Returns a level for each of the heights, judged by its own four beams alone.
pub fn measure(
  ping: Ping,
  heights: [Height],
  instrument: Instrument,
  settings: Settings,
) -> List<Level> {
  claim result.size == heights.size
  claim every at, level in result { level.height_m == heights[at] and level.agrees_with_beams() }
  claim every level in result { level.follows_ping(ping, instrument, settings) }

  if ping_limits.ping_fault(ping, settings) is some(reason) {
    return heights.map(height_m => reject_all_beams(height_m, reason))
  }

  cells = dropouts.screen_and_fill(ping, instrument, settings)
  directions = aim(ping, instrument)
  heights.map(height_m => {
    measure_level(height_m, cells, ping.depth_m, instrument, directions, settings.max_misfit_m_s)
  })
}
