// Filling lone dropouts.
import server/scenarios { CommandResult }
import ./helpers {
  Site, cells, due_east, due_north, example, example_east, four_beams, mean, mean_rotor, mean_row,
  no_data, noon, rejected, rotor, small, small_north, three_beams, velocity,
}

// The small site, with a rotor that reaches a fourth height.
const unfilled = Site {
  ..small
    .replace(`"highest_m":6`, `"highest_m":8`)
    .replace(`"hub_height_m":4,"diameter_m":4`, `"hub_height_m":5,"diameter_m":6`),
  heights: 4,
  heights_in_rotor: 4,
}

const site = unfilled.screened_by(`"fill_dropouts":true`)

const usual_shear = [0.4, 0.6, 0.7, 0.8, 0.85]

// The flow is 0.4 m/s to the east, and the forward beam has these speeds. Each gap is the cell and
// the beam of a speed that's null.
fn sheared(gaps: [(Int, Int)], forward: [F64] = usual_shear) -> List<Text> {
  List
    .filled_by(forward.size, at => {
      speeds = [forward[at], 0.2, -forward[at], -0.2]
      written =
        [0, 1, 2, 3].map(beam => if gaps.has((at, beam)) { "null" } else { "{speeds[beam]}" })
      cells(1, written.join(","))
    })
    .flatten()
}

// These are what the usual shear gives when the forward beam's second cell drops out.
const filled_2_m = four_beams(velocity(0.4, 0.854, -0.002))
const filled_4_m = four_beams(velocity(0.4, 1.227, -0.01))
const unfilled_2_m = four_beams(velocity(0.4, 0.831, -0.009))
const unfilled_4_m = three_beams(velocity(0.4, 1.262), 0)
const whole_6_m = four_beams(velocity(0.4, 1.493))
const whole_8_m = four_beams(velocity(0.4, 1.662))

const filled_profile = site.profile(rotor(velocity(0.4, 1.338, -0.004), 1.398, used: 4), [
  filled_2_m,
  filled_4_m,
  whole_6_m,
  whole_8_m,
])

test "lone dropouts are filled in one beam, in two or in a whole cell" with scenarios {
  var blanked = sheared([], [0.48, 0.72, 0.84, 0.96, 1.02])
  blanked[1] = cells(1, "null,null,null,null", "null,null,null,null")[0]
  site.expect_profiles([
    (site.ping(sheared([(1, 0)])), filled_profile),
    (site.ping(sheared([(1, 0), (1, 1)])), filled_profile),
    (
      site.ping(blanked),
      site.profile(rotor(velocity(0.4, 1.588), 1.639, used: 4), [
        four_beams(velocity(0.4, 1.016)),
        four_beams(velocity(0.4, 1.431)),
        four_beams(velocity(0.4, 1.791)),
        four_beams(velocity(0.4, 1.994)),
      ]),
    ),
  ])
}

test "nothing is filled if fill_dropouts is false or left out" with scenarios {
  each(unfilled.screened_by(`"fill_dropouts":false`), unfilled).expect_profiles([
    (
      site.ping(sheared([(1, 0)])),
      site.profile(rotor(velocity(0.4, 1.349, -0.001), 1.409, used: 4, marked: 1), [
        unfilled_2_m,
        unfilled_4_m,
        whole_6_m,
        whole_8_m,
      ]),
    ),
    (
      site.ping(sheared([(1, 0), (1, 1)])),
      site.profile(rotor(velocity(0.4, 1.404, -0.002), 1.463, used: 3, coverage: 0.609), [
        unfilled_2_m,
        rejected("missing", [0, 1]),
        whole_6_m,
        whole_8_m,
      ]),
    ),
  ])
}

test "a speed with no echo is replaced, and every other cell may be filled" with scenarios {
  var unheard = sheared([])
  unheard[1] = cells(1, "0.9,0.2,-0.6,-0.2", "null,90,90,90")[0]
  site.expect_profiles([
    (site.ping(unheard), filled_profile),
    (
      site.ping(sheared([(1, 0), (3, 0)])),
      site.profile(rotor(velocity(0.4, 1.332, -0.006), 1.393, used: 4), [
        filled_2_m,
        filled_4_m,
        four_beams(velocity(0.4, 1.481, -0.003)),
        four_beams(velocity(0.4, 1.652, -0.003)),
      ]),
    ),
  ])
}

test "two dropouts in a row stay missing, as does one in the first or last cell" with scenarios {
  site.expect_profiles([
    (
      site.ping(sheared([(1, 0), (2, 0)])),
      site.profile(rotor(velocity(0.4, 1.349, -0.001), 1.409, used: 4, marked: 2), [
        unfilled_2_m,
        unfilled_4_m,
        three_beams(velocity(0.4, 1.493), 0),
        whole_8_m,
      ]),
    ),
    (
      site.ping(sheared([(0, 0), (3, 2)], usual_shear[..4])),
      site.profile(rotor(velocity(0.4, 1.293, 0.006), 1.355, used: 3, coverage: 0.89, marked: 1), [
        three_beams(velocity(0.4, 0.862), 0),
        four_beams(velocity(0.4, 1.262)),
        four_beams(velocity(0.4, 1.446, 0.013)),
        rejected("out_of_range"),
      ]),
    ),
    (
      site.ping(sheared([(1, 0), (1, 1), (2, 1)])),
      site.profile(rotor(velocity(0.386, 1.338, -0.008), 1.394, used: 4, marked: 2), [
        filled_2_m,
        three_beams(velocity(0.365, 1.227, -0.02), 1),
        three_beams(velocity(0.4, 1.493), 1),
        whole_8_m,
      ]),
    ),
  ])
}

test "a dropout beside a weak echo or a spike stays missing" with scenarios {
  gap = cells(1, "0,null,0,-0.684")
  weak = cells(1, "0,0,0,-0.684", "90,49,90,90")
  fish = cells(1, "0,1.2,0,-0.684", "90,150,90,90")
  four = four_beams(due_east)
  levels = [four, four, three_beams(due_east, 1), four, four, four]
  marked = example.profile(rotor(due_east, 2, used: 5, marked: 1), levels)
  example.screened_by(`"fill_dropouts":true`).expect_profiles([
    (example.ping(cells(4, example_east) + weak + gap + cells(6, example_east)), marked),
    (example.ping(cells(5, example_east) + gap + fish + cells(5, example_east)), marked),
    (
      example.ping(cells(5, example_east) + gap + cells(6, example_east)),
      example.profile(rotor(due_east, 2, used: 5), [four; 6]),
    ),
  ])
}

test "a filled beam is checked for a misfit" with scenarios {
  (gap, stuck) = (cells(1, "null,0,-1,0"), "0,0,-1,0")
  small.screened_by(`"fill_dropouts":true,"max_misfit_m_s":0.2`).expect_profiles([
    (
      small.ping(cells(1, small_north) + gap + cells(2, small_north)),
      small.profile(rotor(due_north, 2, used: 3), [four_beams(due_north); 3]),
    ),
    (
      small.ping(cells(1, stuck) + gap + cells(2, stuck)),
      small.profile(no_data, [rejected("beams_disagree"); 3]),
    ),
  ])
}

test "a filled beam counts as good in a summary" with scenarios {
  faster = sheared([(1, 0), (1, 1)], [0.8, 1.2, 1.4, 1.6, 1.7])
  patchier = sheared([(1, 0), (2, 0), (3, 2)], [0.6, 0.9, 1.05, 1.2, 1.275])
  pings = [
    site.ping(sheared([])),
    site.ping(faster, "2027-01-08T12:01:00Z"),
    site.ping(patchier, "2027-01-08T12:02:00Z"),
  ]
  disc = mean_rotor(mean(velocity(0.4, 2.012, -0.003), 2.055, "11.2"), 2.237, used: 4, marked: 2)
  expected = site.summary(noon, 3, disc, [
    mean_row(mean(velocity(0.4, 1.272, -0.006), 1.338, "17.5"), "0.246", good: 3),
    mean_row(mean(velocity(0.4, 1.87, -0.007), 1.915, "12.1"), "0.248", good: 3, marked: 1),
    mean_row(mean(velocity(0.4, 2.228), 2.266, "10.2"), "0.264", good: 3, marked: 1),
    mean_row(mean(velocity(0.4, 2.488, 0.001), 2.523, "9.1"), "0.265", good: 3),
  ])
  expect site.run(pings, "--period 600 --min-good 100") == CommandResult { stdout: expected }
}
