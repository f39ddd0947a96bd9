// An instrument and a ping for tests to start from.
import ./geometry { Beam, Distance, Instrument }
import ./ping { Cell, Ping }
import ./screening/settings { Settings }

pub const usual = Settings { min_echo: 50.0, spike_echo: 30.0 }

// The beams point forward, right, backward and left. Cell n reaches from n + 1 to n + 2 metres.
pub const instrument = Instrument {
  height_m: 0.5,
  beams: [
    Beam { slant_deg: 30.0, azimuth_deg: 0.0 },
    Beam { slant_deg: 30.0, azimuth_deg: 90.0 },
    Beam { slant_deg: 30.0, azimuth_deg: 180.0 },
    Beam { slant_deg: 30.0, azimuth_deg: 270.0 },
  ],
  first_cell_m: 1.5,
  cell_size_m: 1.0,
}

// The instrument is level and faces north, in a flow of 2 m/s east and 1 m/s north.
pub fn steady_ping(cells: Size, depth_m: Distance = 100.0) -> Ping {
  cell = Cell { speed_m_s: [0.5, 1.0, -0.5, -1.0], echo: [100.0, 100.0, 100.0, 100.0] }
  Ping {
    time: "noon",
    heading_deg: 0.0,
    pitch_deg: 0.0,
    roll_deg: 0.0,
    depth_m,
    cells: List.filled(cells, cell),
  }
}
