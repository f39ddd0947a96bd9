// One line of output with --period: the mean flow from the seabed up, over a period of time.
import format { Flat }
import json { Json }
import time { Timestamp }
import ./levels { Level }
import ./period { Period, Second }
import ./ping { Ping }
import ./profile
import ./heights { Heights }
import ./rotor { Extent }
import ./setup { Setup }
import ./tally { Percent, Row, Tally }
import ./velocity { Direction, Speed, Velocity }

// A profile's rotor.Mean, with two more fields in the middle of it as it's written.
pub data RotorMean {
  velocity: Flat<Velocity>,
  speed_m_s: Speed,
  toward_deg: Direction?,
  power_speed_m_s: Speed,
  extent: Flat<Extent>,
}

pub RotorMean is Json { writes_null = true }

pub type RotorAverage = averaged(RotorMean) | no_data
pub RotorAverage is Json { tag = :member("status") }

pub data Summary { start: Timestamp, pings: Int, rotor: RotorAverage, heights: List<Row> }
pub Summary is Json

// It meets all that's claimed of a profile's rotor, and has the right direction and power speed.
spec fn RotorAverage.averages(self, rows: [Row], setup: Setup) -> Bool {
  step_m = setup.heights.step_m
  :averaged(disc) = self else return setup.rotor.is_average(:no_data, rows, step_m)
  setup.rotor.is_mean(disc.velocity.value, disc.speed_m_s, disc.extent.value, rows, step_m)
    and setup.rotor.is_power_speed(disc.power_speed_m_s, rows, step_m)
    and disc.toward_deg == disc.velocity.value.toward_deg()
}

fn average_rotor(rows: [Row], setup: Setup) -> RotorAverage {
  claim result.averages(rows, setup)

  :averaged(mean) = setup.rotor.average(rows, setup.heights.step_m) else return :no_data
  :averaged(RotorMean {
    velocity: mean.velocity,
    speed_m_s: mean.speed_m_s,
    toward_deg: mean.velocity.value.toward_deg(),
    power_speed_m_s: setup.rotor.power_speed(rows, setup.heights.step_m),
    extent: mean.extent,
  })
}

// A run of pings that are all in one period.
type Run { start: Second, pings: Int, tallies: List<Tally> }
  // Every ping counts at every height, as either good or lost.
  claim every total in @tallies { total.good.size + total.lost.size == @pings }

spec fn Run.lists(self, wanted: Heights) -> Bool {
  wanted.are_listed_in(@tallies.map(total => total.height_m))
}

// A run has one more ping than it had, whose profile has these levels.
spec fn Run.adds_to(self, before: Run, measured: [Level]) -> Bool {
  @start == before.start
    and @pings == before.pings + 1
    and @tallies.size == before.tallies.size
    and @tallies.size == measured.size
    and every at, total in @tallies { total.adds_to(before.tallies[at], measured[at]) }
}

spec fn Summary.sums_up(self, run: Run, setup: Setup, min_good: Percent) -> Bool {
  @start.to_parts() == (run.start, 0)
    and @pings == run.pings
    and @heights.size == run.tallies.size
    and (every at, row in @heights { row.sums_up(run.tallies[at], min_good) })
    and @rotor.averages(@heights, setup)
}

fn Run.new(start: Second, setup: Setup) -> Run {
  claim result.start == start and result.pings == 0 and result.lists(setup.heights)

  Run { start, pings: 0, tallies: setup.heights.list().map(height_m => Tally(height_m)) }
}

fn Run.add(edit self, measured: [Level]) {
  require measured.size == @tallies.size

  claim @adds_to(old self, measured)

  @pings += 1
  for at, edit total in @tallies { total.add(measured[at]) }
}

fn Run.summary(self, setup: Setup, min_good: Percent) -> Summary {
  claim result.sums_up(self, setup, min_good)

  rows = @tallies.map(total => total.row(min_good))
  Summary {
    start: period.timestamp(@start),
    pings: @pings,
    rotor: average_rotor(rows, setup),
    heights: rows,
  }
}

// Gathers pings as they arrive. It keeps only the latest period's totals.
pub type Summarizer { setup: Setup, length: Period, min_good: Percent, open: Run? = none }
  claim if @open is some(run) {
    run.pings > 0 and run.start.floor_mod(@length) == 0 and run.lists(@setup.heights)
  }

pub fn Summarizer.new(setup: Setup, length: Period, min_good: Percent) -> Summarizer {
  Summarizer { setup, length, min_good }
}

// Counts a ping. If it's of another period than the last one, returns that period's summary.
pub fn Summarizer.add(edit self, second: Second, ping: Ping) -> Summary? {
  claim identical(self, Summarizer { ..old self, open: @open })

  // The ping is in a period that holds its time, and no ping is lost or counted twice.
  claim @open is some(run) and run.start <= second < run.start + @length
  claim (result?.pings else 0) + (@open?.pings else 0) == ((old @open)?.pings else 0) + 1

  // It's added as its profile would show it, to the open period or else to a new one.
  claim @open is some(run) and match old @open {
    some(before) if before.start <= second < before.start + @length =>
      result is none and run.adds_to(before, profile.levels_of(ping, @setup))
    else => run.adds_to(Run(run.start, @setup), profile.levels_of(ping, @setup))
  }

  claim if result is some(ended) {
    old @open is some(before) and ended.sums_up(before, @setup, @min_good)
  }

  start = period.start_of(second, @length)
  ended = if @open?.start == start { none } else { @finish() }
  var run = @open.take() else Run(start, @setup)
  run.add(profile.levels_of(ping, @setup))
  @open = run
  ended
}

// Ends the open period, and returns its summary.
pub fn Summarizer.finish(edit self) -> Summary? {
  claim identical(self, Summarizer { ..old self, open: none })
  claim match old @open {
    some(before) => result is some(ended) and ended.sums_up(before, @setup, @min_good)
    none => result is none
  }

  claim if result is some(ended) {
    @setup.heights.are_listed_in(ended.heights.map(row => row.height_m))
  }

  run = try @open.take()
  run.summary(@setup, @min_good)
}
