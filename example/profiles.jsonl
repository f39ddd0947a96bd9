{"time":"2027-01-08T12:00:00Z","rotor":{"status":"averaged","east_m_s":2.558,"north_m_s":-0.929,"up_m_s":-0.001,"speed_m_s":2.721,"coverage":0.968,"heights_used":4,"three_beam_heights":1},"heights":[{"height_m":4.000,"flow":{"status":"four_beams","east_m_s":2.204,"north_m_s":-0.801,"up_m_s":0.000},"beam_rejections":[null,null,null,null]},{"height_m":8.000,"flow":{"status":"four_beams","east_m_s":2.437,"north_m_s":-0.887,"up_m_s":0.000},"beam_rejections":[null,null,null,null]},{"height_m":12.000,"flow":{"status":"four_beams","east_m_s":2.576,"north_m_s":-0.933,"up_m_s":-0.003},"beam_rejections":[null,null,null,null]},{"height_m":16.000,"flow":{"status":"three_beams","east_m_s":2.694,"north_m_s":-0.979,"up_m_s":0.000},"beam_rejections":[null,null,null,"weak_echo"]},{"height_m":20.000,"flow":{"status":"rejected","reason":"near_surface"},"beam_rejections":["near_surface","near_surface","near_surface","near_surface"]},{"height_m":24.000,"flow":{"status":"rejected","reason":"above_surface"},"beam_rejections":["above_surface","above_surface","above_surface","above_surface"]}]}
