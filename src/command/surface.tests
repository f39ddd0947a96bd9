// Finding the surface by its echo.
import server/scenarios
import ./helpers {
  cells, due_east, example, example_east, four_beams, rejected, rotor, three_beams,
}

const site = example.screened_by(`"surface_rise":40`)
const loud = "210,210,210,210"

const four = four_beams(due_east)
const drowned = rejected("near_surface")
const whole_profile = site.profile(rotor(due_east, 2, used: 5), [four; 6])

test "the surface's echo isn't taken as flow when the depth is too great" with scenarios {
  (three, dry) = (three_beams(due_east, 0), rejected("above_surface"))
  site.expect_profiles([
    (
      site.ping(cells(7, example_east) + cells(5, "0,0,0,0", loud), depth_m: 20.0),
      site.profile(rotor(due_east, 2, used: 3, coverage: 0.679), [
        four,
        four,
        four,
        drowned,
        drowned,
        dry,
      ]),
    ),
    (
      site.ping(cells(7, "null,0.684,0,-0.684") + cells(5, "null,0,0,0", "null,210,210,210")),
      site.profile(rotor(due_east, 2, used: 3, coverage: 0.679, marked: 3), [
        three,
        three,
        three,
        drowned,
        drowned,
        drowned,
      ]),
    ),
  ])
}

test "it takes a rise of over surface_rise, in three beams, to mark the surface" with scenarios {
  (below, above) = (cells(5, example_east), cells(6, example_east))
  site.expect_profiles([
    (site.ping(cells(7, example_east) + cells(5, example_east, "130,130,130,130")), whole_profile),
    (
      site.ping(below + cells(1, example_east, "90,200,200,90") + above),
      site.profile(rotor(due_east, 2, used: 4, coverage: 0.641), [
        four,
        four,
        rejected("spike", [1, 2]),
        four,
        four,
        four,
      ]),
    ),
    (
      site.ping(below + cells(1, example_east, "90,131,131,131") + above),
      site.profile(rotor(due_east, 2, used: 2, coverage: 0.32), [
        four,
        four,
        drowned,
        drowned,
        drowned,
        drowned,
      ]),
    ),
  ])
}

test "beams that recover from a weak cell are taken for the surface" with scenarios {
  faded = cells(2, example_east) + cells(1, example_east, "40,40,40,40") + cells(9, example_east)
  levels = [four, rejected("weak_echo"), drowned, drowned, drowned, drowned]
  site.expect_profiles([
    (site.ping(faded), site.profile(rotor(due_east, 2, used: 1, coverage: 0.031), levels)),
  ])
}

test "no echo marks the surface if surface_rise is null or left out" with scenarios {
  each(example, example.screened_by(`"surface_rise":null`)).expect_profiles([
    (example.ping(cells(7, example_east) + cells(5, example_east, loud)), whole_profile),
  ])
}
