{"time":"2027-01-08T12:00:00Z","heading_deg":57,"pitch_deg":4,"roll_deg":-3,"depth_m":22,"cells":[{"speed_m_s":[0.111,0.58,-0.425,-0.892],"echo":[140,142,139,141]},{"speed_m_s":[0.118,0.618,-0.452,-0.95],"echo":[135,137,134,136]},{"speed_m_s":[0.123,0.645,-0.472,-0.992],"echo":[130,132,129,131]},{"speed_m_s":[0.127,0.667,-0.488,-1.025],"echo":[125,127,124,126]},{"speed_m_s":[0.131,0.685,-0.501,-1.053],"echo":[120,122,119,121]},{"speed_m_s":[0.134,-0.4,-0.513,-1.077],"echo":[115,185,114,116]},{"speed_m_s":[0.137,0.715,-0.523,-1.099],"echo":[110,112,109,111]},{"speed_m_s":[0.139,0.727,-0.532,-1.118],"echo":[105,107,104,41]},{"speed_m_s":[0.141,0.739,-0.54,-1.135],"echo":[100,102,99,101]},{"speed_m_s":[0.02,-0.01,0.03,0],"echo":[210,210,210,210]},{"speed_m_s":[0.02,-0.01,0.03,0],"echo":[210,210,210,210]}]}
