// Which readings get into a velocity: weak echoes, fish, echo offsets and the code for no reading.
import server/scenarios
import ./helpers {
  cells, due_east, due_north, example, example_east, four_beams, no_data, rejected, rotor, small,
  small_north, three_beams, velocity,
}

test "each reason is written by the name that README.md gives it" with scenarios {
  level = cells(4, small_north)
  (ping, reason) = each(
    (small.ping(level, depth_m: 1.9), "above_surface"),
    (small.ping(level, depth_m: 2.0), "near_surface"),
    (small.ping(level, roll_deg: 180.0), "out_of_range"),
    (small.ping(cells(4, "null,0,-1,0")), "missing"),
    (small.ping(cells(4, small_north, "49,60,60,60")), "weak_echo"),
    (small.ping(cells(4, "-32.768,0,-1,0")), "impossible_speed"),
    (small.ping(cells(1, small_north, "150,45,45,45") + cells(3, small_north)), "spike"),
  )
  expect small.run([ping]).stdout.cut_text(`"beam_rejections":[`).1 is some(rest)
    and rest.starts_with("\"{reason}\",")
}

const four = four_beams(due_east)

test "a speed is a spike from just over spike_speed_m_s" with scenarios {
  (below, above) = (cells(5, example_east), cells(6, example_east))
  (lost, kept) = (three_beams(due_east, 1, "spike"), four_beams(velocity(2.662, 0, 0.12)))
  example.expect_profiles([
    (
      example.ping(below + cells(1, "0,1.485,0,-0.684") + above),
      example.profile(rotor(due_east, 2, used: 5, marked: 1), [four, four, lost, four, four, four]),
    ),
    (
      example.ping(below + cells(1, "0,1.484,0,-0.684") + above),
      example.profile(rotor(velocity(2.238, 0, 0.043), 2.238, used: 5), [
        four,
        four,
        kept,
        four,
        four,
        four,
      ]),
    ),
  ])
}

test "two impossible speeds or two weak echoes cost a height" with scenarios {
  spoiled = cells(2, example_east)
    + cells(1, "-32.768,0.684,20.001,-0.684")
    + cells(4, example_east)
    + cells(1, example_east, "50,49,50,49")
    + cells(4, example_east)
  (fast, weak) = (rejected("impossible_speed", [0, 2]), rejected("weak_echo", [1, 3]))
  disc = rotor(due_east, 2, used: 3, coverage: 0.422)
  example.expect_profiles([
    (example.ping(spoiled), example.profile(disc, [four, fast, four, weak, four, four])),
  ])
}

// The last two beams are dim, and the third has this echo in the second cell.
fn dim_ping(echo: Int) -> Text {
  dim = "120,120,85,85"
  small.ping(
    cells(1, small_north, dim)
      + cells(1, small_north, "120,120,{echo},85")
      + cells(2, small_north, dim)
  )
}

test "without offsets, two dim beams make the others look like fish" with scenarios {
  small.expect_profiles([(dim_ping(85), small.profile(no_data, [rejected("spike", [0, 1]); 3]))])
}

test "offsets save a profile from two dim beams, and fish and weak echoes are still rejected"
    with scenarios {
  (first, second, offset) = each((":180", ":270", 35), (`_deg":0`, ":90", -35))
  site = small
    .replace(first, "{first},\"echo_offset\":{offset}")
    .replace(second, "{second},\"echo_offset\":{offset}")
  sound = four_beams(due_north)
  whole = site.profile(rotor(due_north, 2, used: 3), [sound; 3])
  marked = rotor(due_north, 2, used: 3, marked: 1)
  site.expect_profiles([
    (dim_ping(85), whole),
    (dim_ping(116), site.profile(marked, [sound, three_beams(due_north, 2, "spike"), sound])),
    (dim_ping(115), whole),
    (dim_ping(49), site.profile(marked, [sound, three_beams(due_north, 2, "weak_echo"), sound])),
  ])
}

const coded_ping = example.ping(cells(12, "-9.99,-9.99,-9.99,-9.99"))

test "a code for no reading is missing, and a lone one may be filled" with scenarios {
  patchy = cells(2, example_east)
    + cells(1, "0,-9.99,0,-0.684")
    + cells(4, example_east)
    + cells(2, "0,0.684,0,-9.99")
    + cells(3, example_east)
  levels = [four, four, four, three_beams(due_east, 3), four, four]
  example.screened_by(`"no_reading_m_s":-9.99,"fill_dropouts":true`).expect_profiles([
    (coded_ping, example.profile(no_data, [rejected("missing"); 6])),
    (example.ping(patchy), example.profile(rotor(due_east, 2, used: 5, marked: 1), levels)),
  ])
}

test "a speed is believed unless it equals no_reading_m_s" with scenarios {
  site = each(
    example,
    example.screened_by(`"no_reading_m_s":null`),
    example.screened_by(`"no_reading_m_s":9.99`),
    example.screened_by(`"no_reading_m_s":-9.990000001`),
  )
  sinking = velocity(0, 0, -10.631)
  site.expect_profiles([
    (coded_ping, site.profile(rotor(sinking, 0, used: 5), [four_beams(sinking); 6])),
  ])
}
