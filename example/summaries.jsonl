{"start":"2027-01-08T12:00:00Z","pings":4,"rotor":{"status":"averaged","east_m_s":2.605,"north_m_s":-0.947,"up_m_s":0.000,"speed_m_s":2.772,"toward_deg":110.0,"power_speed_m_s":2.793,"coverage":0.968,"heights_used":4,"three_beam_heights":1},"heights":[{"height_m":4.000,"flow":{"status":"averaged","east_m_s":2.242,"north_m_s":-0.816,"up_m_s":0.000,"speed_m_s":2.386,"toward_deg":110.0,"turbulence":0.074},"good_pings":4,"three_beam_pings":0},{"height_m":8.000,"flow":{"status":"averaged","east_m_s":2.480,"north_m_s":-0.902,"up_m_s":0.000,"speed_m_s":2.640,"toward_deg":110.0,"turbulence":0.074},"good_pings":4,"three_beam_pings":0},{"height_m":12.000,"flow":{"status":"averaged","east_m_s":2.627,"north_m_s":-0.954,"up_m_s":-0.001,"speed_m_s":2.795,"toward_deg":110.0,"turbulence":0.075},"good_pings":4,"three_beam_pings":0},{"height_m":16.000,"flow":{"status":"averaged","east_m_s":2.741,"north_m_s":-0.997,"up_m_s":0.000,"speed_m_s":2.917,"toward_deg":110.0,"turbulence":0.074},"good_pings":4,"three_beam_pings":1},{"height_m":20.000,"flow":{"status":"rejected","reason":"too_few_pings"},"good_pings":1,"three_beam_pings":0},{"height_m":24.000,"flow":{"status":"rejected","reason":"above_surface"},"good_pings":0,"three_beam_pings":0}]}
