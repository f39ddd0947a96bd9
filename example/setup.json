{
  "instrument": {
    "height_m": 0.6,
    "beams": [
      {"slant_deg": 20, "azimuth_deg": 0},
      {"slant_deg": 20, "azimuth_deg": 90},
      {"slant_deg": 20, "azimuth_deg": 180},
      {"slant_deg": 20, "azimuth_deg": 270}
    ],
    "first_cell_m": 3,
    "cell_size_m": 2,
    "heading_offset_deg": -17
  },
  "screening": {"min_echo": 50, "spike_echo": 30, "spike_speed_m_s": 0.8, "surface_margin_m": 1},
  "heights": {"lowest_m": 4, "highest_m": 24, "step_m": 4},
  "rotor": {"hub_height_m": 12, "diameter_m": 14}
}
