{"time":"2027-01-08T12:00:00Z","heading_deg":57,"pitch_deg":4,"roll_deg":-3,"depth_m":22,"cells":[{"speed_m_s":[0.111,0.58,-0.425,-0.892],"echo":[140,142,139,141]},{"speed_m_s":[0.118,0.618,-0.452,-0.95],"echo":[135,137,134,136]},{"speed_m_s":[0.123,0.645,-0.472,-0.992],"echo":[130,132,129,131]},{"speed_m_s":[0.127,0.667,-0.488,-1.025],"echo":[125,127,124,126]},{"speed_m_s":[0.131,0.685,-0.501,-1.053],"echo":[120,122,119,121]},{"speed_m_s":[0.134,-0.4,-0.513,-1.077],"echo":[115,185,114,116]},{"speed_m_s":[0.137,0.715,-0.523,-1.099],"echo":[110,112,109,111]},{"speed_m_s":[0.139,0.727,-0.532,-1.118],"echo":[105,107,104,41]},{"speed_m_s":[0.141,0.739,-0.54,-1.135],"echo":[100,102,99,101]},{"speed_m_s":[0.02,-0.01,0.03,0],"echo":[210,210,210,210]},{"speed_m_s":[0.02,-0.01,0.03,0],"echo":[210,210,210,210]}]}
{"time":"2027-01-08T12:02:30Z","heading_deg":57,"pitch_deg":4,"roll_deg":-3,"depth_m":22,"cells":[{"speed_m_s":[0.101,0.528,-0.387,-0.812],"echo":[140,142,139,141]},{"speed_m_s":[0.107,0.562,-0.411,-0.864],"echo":[135,137,134,136]},{"speed_m_s":[0.112,0.587,-0.43,-0.903],"echo":[130,132,129,131]},{"speed_m_s":[0.116,0.607,-0.444,-0.933],"echo":[125,127,124,126]},{"speed_m_s":[0.119,0.623,-0.456,-0.958],"echo":[120,122,119,121]},{"speed_m_s":[0.122,0.638,-0.467,-0.98],"echo":[115,117,114,116]},{"speed_m_s":[0.125,0.651,-0.476,-1.0],"echo":[110,112,109,111]},{"speed_m_s":[0.126,0.662,-0.484,-1.017],"echo":[105,107,104,106]},{"speed_m_s":[0.128,0.672,-0.491,-1.033],"echo":[100,102,99,101]},{"speed_m_s":[0.02,-0.01,0.03,0],"echo":[210,210,210,210]},{"speed_m_s":[0.02,-0.01,0.03,0],"echo":[210,210,210,210]}]}
{"time":"2027-01-08T12:05:00Z","heading_deg":57,"pitch_deg":4,"roll_deg":-3,"depth_m":22,"cells":[{"speed_m_s":[0.124,0.65,-0.476,-0.999],"echo":[140,142,139,141]},{"speed_m_s":[0.132,0.692,-0.506,-1.064],"echo":[135,137,134,136]},{"speed_m_s":[0.138,0.722,-0.529,-1.111],"echo":[130,132,129,131]},{"speed_m_s":[0.142,0.747,-0.547,-1.148],"echo":[125,127,124,126]},{"speed_m_s":[0.147,0.767,-0.561,-1.179],"echo":[120,122,119,121]},{"speed_m_s":[0.15,0.785,-0.575,-1.206],"echo":[115,117,114,116]},{"speed_m_s":[0.153,0.801,-0.586,-1.231],"echo":[110,112,109,111]},{"speed_m_s":[0.156,0.814,-0.596,-1.252],"echo":[105,107,104,106]},{"speed_m_s":[0.158,0.828,-0.605,-1.271],"echo":[100,102,99,101]},{"speed_m_s":[0.02,-0.01,0.03,0],"echo":[210,210,210,210]},{"speed_m_s":[0.02,-0.01,0.03,0],"echo":[210,210,210,210]}]}
{"time":"2027-01-08T12:07:30Z","heading_deg":57,"pitch_deg":4,"roll_deg":-3,"depth_m":24.5,"cells":[{"speed_m_s":[0.115,0.603,-0.442,-0.928],"echo":[140,142,139,141]},{"speed_m_s":[0.123,0.643,-0.47,-0.988],"echo":[135,137,134,136]},{"speed_m_s":[0.128,0.671,-0.491,-1.032],"echo":[130,132,129,131]},{"speed_m_s":[0.132,0.694,-0.508,-1.066],"echo":[125,127,124,126]},{"speed_m_s":[0.136,0.712,-0.521,-1.095],"echo":[120,122,119,121]},{"speed_m_s":[0.139,0.729,-0.534,-1.12],"echo":[115,117,114,116]},{"speed_m_s":[0.142,0.744,-0.544,-1.143],"echo":[110,112,109,111]},{"speed_m_s":[0.145,0.756,-0.553,-1.163],"echo":[105,107,104,106]},{"speed_m_s":[0.147,0.769,-0.562,-1.18],"echo":[100,102,99,101]},{"speed_m_s":[0.149,0.78,-0.57,-1.198],"echo":[95,97,94,96]},{"speed_m_s":[0.02,-0.01,0.03,0],"echo":[210,210,210,210]}]}
