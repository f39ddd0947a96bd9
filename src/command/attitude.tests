// Correcting for heading and tilt. profile.tests tries many more, in a simulated sea.
import server/scenarios
import ./helpers { Thousandths, cells, example, four_beams, rotor, velocity }

test "a sheared current gives one profile at two attitudes" with scenarios {
  first = [
    "0.029458,0.318172,-0.221743,-0.510952",
    "0.039666,0.332183,-0.251493,-0.544836",
    "0.049873,0.346194,-0.281243,-0.578721",
    "0.06008,0.360206,-0.310993,-0.612606",
    "0.070287,0.374217,-0.340743,-0.646491",
    "0.080494,0.388229,-0.370493,-0.680376",
    "0.090702,0.40224,-0.400243,-0.714261",
    "0.100909,0.416252,-0.429993,-0.748146",
    "0.111116,0.430263,-0.459743,-0.782031",
    "0.121323,0.444274,-0.489493,-0.815915",
    "0.13153,0.458286,-0.519243,-0.8498",
    "0.141738,0.472297,-0.548993,-0.883685",
    "0.151945,0.486309,-0.578743,-0.91757",
    "0.162152,0.50032,-0.608493,-0.951455",
    "0.172359,0.514332,-0.638243,-0.98534",
  ].flat_map(speeds => cells(1, speeds))
  second = [
    "-0.354258,-0.510669,0.078464,0.23594",
    "-0.389033,-0.538293,0.094115,0.24515",
    "-0.423809,-0.565918,0.109767,0.25436",
    "-0.458584,-0.593542,0.125418,0.26357",
    "-0.49336,-0.621166,0.14107,0.27278",
    "-0.528135,-0.648791,0.156721,0.28199",
    "-0.56291,-0.676415,0.172373,0.2912",
    "-0.597686,-0.704039,0.188024,0.30041",
    "-0.632461,-0.731663,0.203675,0.30962",
    "-0.667236,-0.759288,0.219327,0.31883",
    "-0.702012,-0.786912,0.234978,0.32804",
    "-0.736787,-0.814536,0.25063,0.33725",
    "-0.771563,-0.842161,0.266281,0.34646",
    "-0.806338,-0.869785,0.281932,0.35567",
    "-0.841113,-0.897409,0.297584,0.36488",
  ].flat_map(speeds => cells(1, speeds))
  easts: [Thousandths; 6] = [1.2, 1.4, 1.6, 1.8, 2, 2.2]
  levels = easts.map(east => four_beams(velocity(east, -0.5, 0.02)))
  expected = example.profile(rotor(velocity(1.6, -0.5, 0.02), 1.677, used: 5), levels)
  example.expect_profiles([
    (example.ping(first, heading_deg: 57, pitch_deg: 6.0, roll_deg: -4.0, depth_m: 40.0), expected),
    (
      example.ping(second, heading_deg: 250, pitch_deg: -3.0, roll_deg: 7.0, depth_m: 40.0),
      expected,
    ),
  ])
}
