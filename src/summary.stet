// One line of output with --period: the mean flow from the seabed up, over a period of time.
import json { Json }
import time { Timestamp }
import ./levels { Level }
import ./period { Period, Second }
import ./ping { Ping }
import ./rotor { Mean, Share }
import ./setup { Setup }
import ./tally { Percent, Row, Tally }
import ./velocity { Direction, Speed, Velocity }

pub data RotorMean {
  east_m_s: Speed,
  north_m_s: Speed,
  up_m_s: Speed,
  speed_m_s: Speed,
  toward_deg: Direction?,
  power_speed_m_s: Speed,
  coverage: Share,
  heights_used: Int,
  three_beam_heights: Int,
}

pub RotorMean is Json { writes_null = true }

pub type RotorAverage = averaged(RotorMean) | no_data
pub RotorAverage is Json { tag = :member("status") }

pub data Summary { start: Timestamp, pings: Int, rotor: RotorAverage, heights: List<Row> }
pub Summary is Json

// It meets all that's claimed of a profile's rotor, and has the right direction and power speed.
spec fn RotorAverage.averages(self, rows: [Row], setup: Setup) -> Bool {
  step_m = setup.heights.step_m
  :averaged(disc) = self else return setup.rotor.is_fair_average(:no_data, rows, step_m)
  velocity = Velocity { east_m_s: disc.east_m_s, north_m_s: disc.north_m_s, up_m_s: disc.up_m_s }
  mean = Mean {
    east_m_s: disc.east_m_s,
    north_m_s: disc.north_m_s,
    up_m_s: disc.up_m_s,
    speed_m_s: disc.speed_m_s,
    coverage: disc.coverage,
    heights_used: disc.heights_used,
    three_beam_heights: disc.three_beam_heights,
  }

  setup.rotor.is_fair_average(:averaged(mean), rows, step_m)
    and setup.rotor.has_weighted_means(mean, rows, step_m)
    and setup.rotor.has_true_coverage(mean, rows, step_m)
    and disc.three_beam_heights == setup.rotor.count_three_beams(rows, step_m)
    and setup.rotor.is_power_speed(disc.power_speed_m_s, rows, step_m)
    and disc.toward_deg == velocity.toward_deg()
}

fn average_rotor(rows: [Row], setup: Setup) -> RotorAverage {
  claim result.averages(rows, setup)

  :averaged(mean) = setup.rotor.average(rows, setup.heights.step_m) else return :no_data
  velocity = Velocity { east_m_s: mean.east_m_s, north_m_s: mean.north_m_s, up_m_s: mean.up_m_s }
  :averaged(RotorMean {
    east_m_s: mean.east_m_s,
    north_m_s: mean.north_m_s,
    up_m_s: mean.up_m_s,
    speed_m_s: mean.speed_m_s,
    toward_deg: velocity.toward_deg(),
    power_speed_m_s: setup.rotor.power_speed(rows, setup.heights.step_m),
    coverage: mean.coverage,
    heights_used: mean.heights_used,
    three_beam_heights: mean.three_beam_heights,
  })
}

// A run of pings that are all in one period.
type Run { start: Second, pings: Int, tallies: List<Tally> }

fn Run.new(start: Second, setup: Setup) -> Run {
  Run { start, pings: 0, tallies: setup.heights.list().map(height_m => Tally(height_m)) }
}

fn Run.add(edit self, measured: [Level]) {
  @pings += 1
  for at, edit total in @tallies { total.add(measured[at]) }
}

fn Run.summary(self, setup: Setup, min_good: Percent) -> Summary {
  rows = @tallies.map(total => total.row(min_good))
  Summary {
    start: period.timestamp(@start),
    pings: @pings,
    rotor: average_rotor(rows, setup),
    heights: rows,
  }
}

// Gathers pings as they arrive. It keeps only the latest period's totals.
pub type Summarizer { setup: Setup, length: Period, min_good: Percent, open: Run? = none }

pub fn Summarizer.new(setup: Setup, length: Period, min_good: Percent) -> Summarizer {
  Summarizer { setup, length, min_good }
}

// Counts a ping. If it's of another period than the last one, returns that period's summary.
pub fn Summarizer.add(edit self, second: Second, ping: Ping) -> Summary? {
  start = period.start_of(second, @length)
  ended = if @open?.start == start { none } else { @finish() }
  var run = @open.take() else Run(start, @setup)
  run.add(levels.measure(ping, @setup.heights.list(), @setup.instrument, @setup.screening))
  @open = run
  ended
}

// Ends the open period, and returns its summary.
pub fn Summarizer.finish(edit self) -> Summary? {
  run = try @open.take()
  run.summary(@setup, @min_good)
}
