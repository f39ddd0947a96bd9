// One line of output: the flow from the seabed up, at one time.
import json { Json }
import ./levels { Level }
import ./ping { Ping }
import ./rotor { Average }
import ./setup { Setup }

pub data Profile { time: Text, rotor: Average, heights: List<Level> }
pub Profile is Json

pub fn straighten(ping: Ping, setup: Setup) -> Profile {
  measured = levels.measure(ping, setup.heights.list(), setup.instrument, setup.screening)
  Profile {
    time: ping.time,
    rotor: setup.rotor.average(measured, setup.heights.step_m),
    heights: measured,
  }
}
